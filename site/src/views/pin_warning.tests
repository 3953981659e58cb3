import test_tabs { BrowserTab, css }
import ../garage { open_garage, open_sets, totals }
import ../rules/fixtures { by_pounds, pinned, warm_up, work }
import ../rules/weight { Amount, lb }
import ../rules/workout { Kind, LiftSet }

with test_tabs

fn warnings(tab: BrowserTab) -> List<Text> { tab.texts(css(".set .pin-warning")) }

test "a pin that a heavier bar takes off its target is warned of, until it's unpinned" {
  tab = open_garage([135])
  tab.click("Pin set 1")
  expect warnings(tab).is_empty()
  tab.type("Bar", "65")
  tab.press("enter")
  warning = "Pinned at 155 lb, 20 lb over its target of 135 lb. Unpin"
  expect totals(tab) == ["155 lb"] and tab.count(css(".flag")) == 0
  expect warnings(tab) == [warning]

  tab.click("Unpin set 1")
  expect totals(tab) == ["135 lb"] and warnings(tab).is_empty()
  tab.click("Undo")
  expect warnings(tab) == [warning] and tab.texts(css(".pin")) == ["Pinned"]

  tab.click("Start lifting")
  expect tab.texts(css(".stage .pin-warning")) == [warning]
  tab.click(css(".stage .pin-warning button"))
  expect tab.texts(css(".stage strong")) == ["135 lb"] and tab.count(css(".pin-warning")) == 0

  // The button has gone, and the keys still work.
  tab.press("right")
  expect tab.is_visible("That's the workout")
  tab.click("Done")
  tab.click("Undo")
  expect warnings(tab) == [warning]
}

test "a pin on either load that the flag names has no warning, and one beyond them has both" {
  tab = open_sets([pinned(work(125), [35]), pinned(work(125), [45]), pinned(work(125), [45, 10])])
  expect totals(tab) == ["115 lb", "135 lb", "155 lb"]
  expect tab.texts(css(".flag"))
    == List.filled(3, "125 lb can't be made exactly. Below: 115 lb Above: 135 lb")
  expect warnings(tab) == ["Pinned at 155 lb, 30 lb over its target of 125 lb. Unpin"]
  expect tab.count(css("#set-3 .pin-warning")) == 1
}

test "a pinned warm-up is warned of only beyond its leeway" {
  tab = open_sets([pinned(warm_up(115), [45])], leeway: by_pounds(20))
  expect totals(tab) == ["135 lb"] and warnings(tab).is_empty()
  tab.type("Warm-ups may stray", "19")
  tab.press("enter")
  expect warnings(tab) == ["Pinned at 135 lb, 20 lb over its target of 115 lb. Unpin"]
}

test "a work set that's pinned light is warned of, and its warm-up stays under it" {
  sets = [warm_up(105), pinned(work(135), [35])]
  tab = open_sets(sets, leeway: by_pounds(30))
  expect totals(tab) == ["95 lb", "115 lb"]
  expect warnings(tab) == ["Pinned at 115 lb, 20 lb under its target of 135 lb. Unpin"]
}

// A stack for each load that the garage makes from 65 to 185 lb.
const ladder: List<(Int, List<Amount>)> = [
  (65, [10]),
  (95, [25]),
  (115, [35]),
  (135, [45]),
  (155, [45, 10]),
  (165, [35, 25]),
  (185, [45, 25]),
]

test "in the list and while lifting, just the pins that nothing else accounts for are warned of" {
  set_time_limit(120s)
  kind = each(Kind.work, Kind.warm_up)
  (target, nearest) = each((135, [135, 135]), (125, [115, 135]), (400, [275, 275]))
  sets = ladder.map(((_, plates)) => pinned(LiftSet { ..work(Amount(target)), kind }, plates))
  tab = open_sets(sets, leeway: by_pounds(30))
  tab.click("Start lifting")
  for at, (total, _) in ladder {
    is_excused = nearest.has(total) or (kind == :warm_up and (total - target).abs() <= 30)
    shown = tab.texts(css(".stage .pin-warning"))
    expect shown.is_empty() == is_excused
    expect shown.all(it => it.starts_with("Pinned at {total} lb, {(total - target).abs()} lb "))
    expect tab.texts(css("#set-{at + 1} .pin-warning")) == shown
    tab.press("right")
  }
}
