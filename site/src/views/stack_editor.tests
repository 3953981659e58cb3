import test_tabs { BrowserTab, css, open_tab }
import ../garage { is_in_window, is_inside, open_garage, open_on_phone, open_sets, stacks, totals }
import ../rules/example
import ../rules/fixtures { long_day, work }
import ../rules/weight { lb }
import ../rules/workout { no_leeway }

with test_tabs

// Replaces the first set's 35 with a 10 and a 25, and leaves the editor open.
fn rebuild_first_set() -> BrowserTab {
  tab = open_garage([115, 205])
  expect stacks(tab) == ["35 lb", "35 lb, 45 lb"]
  tab.click("Build the stack for set 1")
  tab.click("Take off 35 lb")
  tab.click("Put on 10 lb")
  expect tab.texts(css("dialog .total")) == ["65 lb 29.5 kg · 50 lb under"]
  tab.click("Put on 25 lb")
  tab
}

test "a pinned stack is kept in its order, and the others are planned around it" {
  tab = rebuild_first_set()
  expect tab.is_disabled("Put on 25 lb") and not tab.is_disabled("Put on 35 lb")
  tab.click("Pin this stack")
  tab.reload()
  expect stacks(tab) == ["10 lb, 25 lb", "10 lb, 25 lb, 45 lb"]
  tab.click("Pin set 1")
  expect stacks(tab) == ["35 lb", "35 lb, 45 lb"]
}

test "plates can be put in order, by a button or one at a time" {
  tab = rebuild_first_set()
  if each(true, false) {
    tab.click("Heaviest inside")
  } else {
    tab.press_in("Move 25 lb", "space")
    tab.press("left")
    tab.press("space")
  }

  tab.click("Pin this stack")
  expect stacks(tab)[0] == "25 lb, 10 lb"
}

test "an editor that's closed changes nothing, and starts afresh" {
  tab = rebuild_first_set()
  if each(true, false) { tab.click("Cancel") } else { tab.press("escape") }
  expect stacks(tab)[0] == "35 lb" and tab.is_disabled("Undo")
  tab.click("Build the stack for set 1")
  expect tab.texts(css("dialog .end-left .plate")) == ["35 lb"]
}

test "a stack can't be pinned once another tab has taken its plates" {
  tab = rebuild_first_set()
  open_tab("/").click("One fewer 25 lb")
  expect tab.is_disabled("Pin this stack")
}

test "a pin outlasts changes to other sets, but not to its own target" {
  tab = open_garage([135, 185])
  tab.click("Pin set 2")
  tab.type("Target of set 1", "95")
  tab.press("enter")
  expect stacks(tab) == ["25 lb", "45 lb, 25 lb"]
  tab.type("Target of set 2", "165")
  tab.press("enter")
  expect totals(tab) == ["95 lb", "165 lb"] and tab.texts(css(".pin")) == ["Pin", "Pin"]
}

test "a pin gives way while its plates are missing, and says so" {
  tab = open_garage([135])
  tab.click("Pin set 1")
  tab.click("One fewer 45 lb")
  expect stacks(tab) == ["35 lb, 10 lb"]
  expect tab.has_text(css(".lost-pin"), "This set was pinned to 45 lb.")
  expect tab.texts(css(".pin")) == ["Unpin"]
  tab.click("One more 45 lb")
  expect tab.count(css(".set.pinned")) == 1 and tab.count(css(".lost-pin")) == 0
}

test "pinning straight after typing a target pins the stack for the new one" {
  tab = open_garage([135])
  tab.type("Target of set 1", "95")
  tab.click("Pin set 1")
  expect stacks(tab) == ["25 lb"] and tab.texts(css(".pin")) == ["Pinned"]
}

test "a plate is dragged within the editor, and the sets behind it stay put" {
  tab = rebuild_first_set()
  tab.drag("Move 25 lb", "Move 10 lb")
  tab.click("Pin this stack")
  expect stacks(tab)[0] == "25 lb, 10 lb" and totals(tab) == ["115 lb", "205 lb"]
}

test "a plate that has no partner can't be put on" {
  tab = open_garage([135])
  tab.click("One fewer 25 lb")
  tab.click("One more 45 lb")
  tab.click("Build the stack for set 1")
  expect tab.is_disabled("Put on 25 lb") and tab.is_disabled("Put on 45 lb")
}

test "the bare bar can be pinned, which takes no changes and gets a warning" {
  tab = open_sets([work(135)], pairs: [lb(45), lb(25)])
  tab.click("Build the stack for set 1")
  tab.click("Take off 45 lb")
  expect tab.is_visible("Just the bar. Pick plates from the rack.")
  tab.click("Pin this stack")
  expect tab.is_visible("0 plate changes on each end") and tab.count(css(".savings .badge")) == 0
  expect tab.texts(css(".set .instructions")) == ["Leave the bar as it is"]
  expect tab.texts(css(".set .notice"))
    == ["Pinned at 45 lb, 90 lb under its target of 135 lb. Unpin"]
}

// The total and the target are in the window, and the dialog doesn't cut them off.
fn expect_reading_in_view(tab: BrowserTab, width: Int, height: Int) {
  dialog = tab.bounding_box(css(".editor"))
  expect is_in_window(dialog, width, height)
  for part in [".editor .total", ".editor hgroup p"] {
    expect is_inside(tab.bounding_box(css(part)), dialog)
  }
}

test "on a phone, the total and the target are in view as a stack is built" {
  set_time_limit(120s)
  (width, height) = each((375, 667), (320, 568), (480, 320))
  tab = open_on_phone(width, height, workout: example.squat_day())
  tab.tap("Build the stack for set 7")
  expect tab.texts(css(".editor :is(hgroup p, strong)")) == ["You, aiming for 320 lb", "320 lb"]
  expect_reading_in_view(tab, width, height)
  tab.tap("Put on 5 lb")
  expect tab.texts(css(".editor strong")) == ["330 lb"]
  expect_reading_in_view(tab, width, height)
  tab.tap("Pin this stack")
  expect totals(tab)[6] == "330 lb" and tab.texts(css("#set-7 .pin")) == ["Pinned"]
}

test "however full the editor is, each control can be reached with the total and target in view" {
  set_time_limit(120s)
  (width, height) = each((320, 568), (375, 667), (480, 320), (640, 320), (1024, 600))
  var workout = long_day(no_leeway)
  workout.rename(:first, "W".repeat(20))
  workout.retarget_set(1, lb(812.125))
  tab = open_on_phone(width, height, workout: workout)
  tab.tap("Build the stack for set 1")
  expect tab.count(css(".editor .loaded li")) >= 10

  controls = List.filled_by(
    tab.count(css(".editor .loaded li")),
    at => css(".editor .loaded li:nth-child({at + 1}) button:last-child"),
  ) + ["Put on 1.25 lb", "Cancel", "Pin this stack"]
  for control in controls + controls.reversed() {
    tab.focus(control)
    expect_reading_in_view(tab, width, height)
    box = tab.bounding_box(control)
    expect is_inside(box, tab.bounding_box(css(".editor")))
    expect not box.overlaps(tab.bounding_box(css(".editor header")))
    expect not tab.overflows_horizontally(css(".editor"))
  }
}
