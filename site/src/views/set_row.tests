import test_tabs { css, role }
import ../garage { floor_switch, open_garage, open_on_phone, open_sets, stacks, totals }
import ../rules/fixtures { by_pounds, exact, large_pairs, work }
import ../rules/weight { lb }

with test_tabs

test "each set says what to take off, outermost first, and what to put on" {
  tab = open_garage([95, 255, 255, 65])
  expect stacks(tab) == ["25 lb", "25 lb, 45 lb, 35 lb", "25 lb, 45 lb, 35 lb", "10 lb"]
  expect tab.texts(css(".instructions")) == [
    "On 25 lb",
    "On 45 lb 35 lb",
    "Leave the bar as it is",
    "Off 35 lb 45 lb 25 lb On 10 lb",
    "Off 10 lb",
  ]
}

test "changing one target plans its neighbors again" {
  tab = open_garage([135, 185])
  expect stacks(tab) == ["45 lb", "45 lb, 25 lb"]
  tab.type("Target of set 1", "95")
  tab.press("enter")
  expect stacks(tab) == ["25 lb", "25 lb, 45 lb"]
}

test "only a warm-up strays, and only as far as it may" {
  tab = open_garage([115, 135])
  tab.type("Warm-ups may stray", "20")
  tab.type("Warm-ups may stray, unit", "lb")
  expect totals(tab) == ["115 lb", "135 lb"] and stacks(tab) == ["35 lb", "35 lb, 10 lb"]
  tab.type("Kind of set 1", "Warm-up")
  expect totals(tab) == ["115 lb", "135 lb"]  // It may not reach its own lifter's work set.
  tab.type("Lifter of set 2", "Partner")
  expect stacks(tab) == ["45 lb", "45 lb"]
  tab.type("Warm-ups may stray", "19.9")
  tab.press("enter")
  expect totals(tab) == ["115 lb", "135 lb"]
}

test "a set's lifter and reps are saved, and impossible reps are turned down" {
  tab = open_garage([135, 95])
  tab.type("Lifter of set 2", "Partner")
  tab.type("Reps of set 2", "12")
  tab.type("Reps of set 1", "0")
  tab.press("enter")
  expect tab.value("Reps of set 1") == "5"
  tab.reload()
  expect tab.value("Lifter of set 2") == "second" and tab.value("Reps of set 2") == "12"
}

test "sets are repeated, removed and cleared, and Undo brings them back" {
  tab = open_garage([95, 135, 185])
  tab.click("Repeat set 1")
  tab.click("Remove set 3")
  tab.click("Clear all sets")
  expect totals(tab).is_empty() and tab.has_text(css(".sets"), "There are no sets yet.")
  tab.click("Undo")
  expect totals(tab) == ["95 lb", "95 lb", "185 lb"]
}

test "a click on Pin counts, though the target that was just typed moves the button" {
  tab = open_garage([135, 185, 95])
  before = tab.bounding_box("Pin set 1")
  tab.type("Target of set 1", "257")
  tab.click("Pin set 1")
  expect tab.bounding_box("Pin set 1").y > before.y + before.height / 2.0
  expect totals(tab)[0] == "255 lb" and tab.texts(css(".pin")) == ["Pinned", "Pin", "Pin"]
}

test "Exact takes a work set's leeway away, until it's undone or the set is a warm-up" {
  tab = open_sets([work(220)], pairs: large_pairs, work_leeway: by_pounds(5))
  expect totals(tab) == ["225 lb"] and not tab.is_checked("Exact, for set 1")
  tab.click("Exact, for set 1")
  expect totals(tab) == ["220 lb"] and tab.is_checked("Exact, for set 1")
  tab.press("ctrl+z")
  expect totals(tab) == ["225 lb"] and not tab.is_checked("Exact, for set 1")
  tab.click(role(:button, "Redo"))
  tab.type("Kind of set 1", "Warm-up")
  expect totals(tab) == ["225 lb"] and tab.texts(role(:switch)) == ["Lifting from the floor"]
  tab.type("Kind of set 1", "Work set")
  expect totals(tab) == ["220 lb"] and tab.is_checked("Exact, for set 1")
}

test "Exact keeps a pin or a chosen load" {
  tab = open_sets([work(222)], pairs: large_pairs, work_leeway: by_pounds(5))
  tab.click(each("Pin set 1", "Above: 225 lb, for set 1"))
  tab.click("Exact, for set 1")
  expect totals(tab) == ["225 lb"] and tab.count(css(`.set [aria-pressed="true"]`)) == 1
}

test "a click on Exact counts, though the target that was just typed moves the switch" {
  tab = open_garage([135, 185, 95])
  before = tab.bounding_box("Exact, for set 2")
  tab.type("Target of set 1", "257")
  if each(true, false) { tab.click("Exact, for set 2") } else { tab.tap("Exact, for set 2") }
  expect tab.bounding_box("Exact, for set 2").y > before.y + before.height
  expect totals(tab)[0] == "255 lb" and tab.is_checked("Exact, for set 2")
}

test "Exact and the work sets' leeway can be set on a phone" {
  tab = open_on_phone(320, 568)
  tab.tap("Work sets may stray")
  tab.type("Work sets may stray", "5")
  tab.tap("Exact, for set 9")
  tab.reload()
  expect tab.value("Work sets may stray") == "5" and tab.is_checked("Exact, for set 9")
  expect tab.bounding_box("Exact, for set 9").height >= 44.0
  expect not tab.overflows_horizontally(css("html"))
}

test "a printout has just the Exact switches that are on" {
  sets = [work(95), exact(work(135))]
  tab = open_sets(sets, pairs: [lb(45), lb(25)])
  switches: List<Text> = ["Exact, for set 1", "Exact, for set 2", floor_switch]
  expect switches.map(it => tab.is_visible(it)) == [true, true, true]
  tab.set_printing(true)
  expect switches.map(it => tab.is_visible(it)) == [false, true, false]
}
