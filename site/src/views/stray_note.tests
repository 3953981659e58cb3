import test_tabs { BrowserTab, css }
import ../garage { open_sets, totals }
import ../rules/fixtures { by_pounds, large_pairs, pinned, warm_up, work }

with test_tabs

// Reads the notices of the only set, and checks that the lifting screen has the same.
fn notices(tab: BrowserTab) -> List<Text> {
  listed = notices_in(tab, ".set")
  tab.click("Start lifting")
  expect notices_in(tab, ".stage") == listed
  tab.click("Close")
  listed
}

fn notices_in(tab: BrowserTab, place: Str) -> List<Text> {
  tab.texts(css("{place} .notice.quiet")).map(text => "Quiet: {text}")
    + tab.texts(css("{place} .notice:not(.quiet)")).map(text => "Loud: {text}")
}

fn set_leeway(tab: BrowserTab, amount: Str) {
  tab.type("Work sets may stray", amount)
  tab.press("enter")
}

test "a work set that strays has a quiet note, and one on its target has none" {
  set_time_limit(120s)
  tab = open_sets([work(220)], pairs: large_pairs, work_leeway: by_pounds(5))
  expect totals(tab) == ["225 lb"]
  expect notices(tab) == ["Quiet: This is 5 lb over its target of 220 lb."]
  match each(0..3) {
    0 => set_leeway(tab, "0")
    1 => {
      set_leeway(tab, "2")
      tab.type("Work sets may stray, unit", "%")
    }
    else => tab.click("Exact, for set 1")
  }

  expect totals(tab) == ["220 lb"] and notices(tab).is_empty()
}

test "a warm-up that strays has no note" {
  tab = open_sets([warm_up(220)], pairs: large_pairs, work_leeway: by_pounds(5))
  expect totals(tab) == ["225 lb"] and notices(tab).is_empty()
}

test "a work set's flag is quiet only within its leeway, and takes the note's place" {
  set_time_limit(120s)
  flag = "222 lb can't be made exactly. Below: 220 lb Above: 225 lb"
  tab = open_sets([work(222)], pairs: large_pairs, work_leeway: by_pounds(5))
  expect totals(tab) == ["225 lb"] and notices(tab) == ["Quiet: {flag}"]
  tab.click("Below: 220 lb, for set 1")
  expect totals(tab) == ["220 lb"] and notices(tab) == ["Quiet: {flag}"]
  tab.click("Below: 220 lb, for set 1")
  if each(true, false) { set_leeway(tab, "1") } else { tab.click("Exact, for set 1") }
  expect totals(tab) == ["220 lb"] and notices(tab) == ["Loud: {flag}"]
}

test "a pinned work set has the note within its leeway, and the warning beyond it" {
  set_time_limit(120s)
  tab = open_sets([pinned(work(140), [45])], pairs: large_pairs, work_leeway: by_pounds(5))
  expect notices(tab) == ["Quiet: This is 5 lb under its target of 140 lb."]
  if each(true, false) { set_leeway(tab, "4") } else { tab.click("Exact, for set 1") }
  expect totals(tab) == ["135 lb"] and tab.texts(css(".pin")) == ["Pinned"]
  expect notices(tab) == ["Loud: Pinned at 135 lb, 5 lb under its target of 140 lb. Unpin"]
}

test "pinning the stack that a work set strayed to raises no warning" {
  tab = open_sets([work(220)], pairs: large_pairs, work_leeway: by_pounds(5))
  tab.click("Pin set 1")
  expect notices(tab) == ["Quiet: This is 5 lb over its target of 220 lb."]
}
