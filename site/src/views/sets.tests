import test_tabs { BrowserTab, css, role }
import ../garage { floor_switch, open_garage, open_sets, stacks, totals }
import ../rules/fixtures { by_pounds, floor_pairs, large_pairs, partners, warm_up, work }

with test_tabs

test "a set that's moved takes its pin along" {
  tab = open_garage([95, 135, 185])
  tab.click("Pin set 3")
  pinned_stack = stacks(tab)[2]
  tab.press_in("Move set 3", "space")
  tab.press("up")
  tab.press("space")
  expect totals(tab) == ["95 lb", "185 lb", "135 lb"]
  expect tab.texts(css(".pin")) == ["Pin", "Pinned", "Pin"] and stacks(tab)[1] == pinned_stack
}

test "each way to share the bar shows its changes before it's picked" {
  tab = open_garage([135, 135, 95, 95])
  expect not tab.is_visible("Share the bar")
  tab.type("Lifter of set 3", "Partner")
  tab.type("Lifter of set 4", "Partner")
  tab.click("Share the bar")
  expect tab.texts(role(:menuitem)) == [
    "Take turns 8 changes",
    "Lighter set goes next 4 changes",
    "One lifter, then the other 4 changes",
  ]
  tab.click("Take turns 8 changes")
  expect totals(tab) == ["135 lb", "95 lb", "135 lb", "95 lb"]
}

test "Share the bar's counts keep each warm-up under its work set" {
  sets = [partners(work(135)), partners(work(135)), warm_up(105), work(115)]
  tab = open_sets(sets, leeway: by_pounds(30))
  tab.click("Share the bar")
  tab.click("Take turns 8 changes")
  expect totals(tab) == ["135 lb", "95 lb", "135 lb", "115 lb"]
  expect tab.is_visible("8 plate changes on each end")
}

test "Share the bar's counts let work sets stray" {
  tab = open_sets(
    [work(220), work(220), partners(work(140))],
    pairs: large_pairs,
    work_leeway: by_pounds(5),
  )
  tab.click("Share the bar")
  tab.click("Take turns 6 changes")
  expect totals(tab) == ["225 lb", "135 lb", "225 lb"]
  expect tab.is_visible("6 plate changes on each end")
}

fn prices(tab: BrowserTab) -> List<Text> {
  tab.click("Share the bar")
  shown = tab.texts(role(:menuitem))
  tab.press("escape")
  shown
}

test "Share the bar's counts have full-size plates, when lifting from the floor" {
  tab = open_sets([work(255), work(165), work(275), work(185)], pairs: floor_pairs)
  for number in [2, 4] { tab.type("Lifter of set {number}", "Partner") }
  expect prices(tab) == [
    "Take turns 10 changes",
    "Lighter set goes next 10 changes",
    "One lifter, then the other 10 changes",
  ]
  tab.click(floor_switch)
  expect prices(tab) == [
    "Take turns 12 changes",
    "Lighter set goes next 12 changes",
    "One lifter, then the other 14 changes",
  ]
  tab.click("Share the bar")
  tab.click("One lifter, then the other 14 changes")
  expect tab.is_visible("14 plate changes on each end")
}
