import test_tabs { css, open_tab, role }
import ../garage { floor_switch, open_garage, open_on_phone, open_sets, stacks, totals }
import ../rules/fixtures { floor_pairs, large_pairs, work }

with test_tabs

test "the bar and both collars count toward a set" {
  tab = open_garage([135])
  tab.type("Each collar", "10")
  tab.press("enter")
  expect stacks(tab) == ["35 lb"] and totals(tab) == ["135 lb"]
  expect tab.is_visible("65 lb before plates") and tab.count(css(".set .collar")) == 2

  // 20 kg is 44.1 lb.
  tab.type("Bar", "20")
  tab.type("Bar, unit", "kg")
  expect totals(tab) == ["134.1 lb"]
  expect tab.texts(css(".set .total small")) == ["60.8 kg · 0.9 lb under"]
}

test "a weight that can't be read is turned down, and the field goes back" {
  tab = open_garage([135])
  tab.type("Bar", each("", "-3", "heavy"))
  tab.press("enter")
  expect tab.value("Bar") == "45" and tab.has_text(css(".toast"), "Bar wasn't changed.")
}

test "work sets may stray by nothing in the example, nor in an empty garage" {
  tab = open_tab("/")
  expect tab.value("Work sets may stray") == "0"
    and tab.count(css(`.exact[aria-checked="true"]`)) == 0
  tab.click("Start empty")
  expect tab.value("Work sets may stray") == "0"
}

test "the work sets' leeway has its own amount and unit, which are saved and can be undone" {
  tab = open_sets([work(220)], pairs: large_pairs)
  expect totals(tab) == ["220 lb"]
  tab.type("Work sets may stray", "2.3")
  tab.type("Work sets may stray, unit", "kg")
  expect totals(tab) == ["225 lb"]
  tab.click(role(:button, "Undo"))
  expect totals(tab) == ["220 lb"] and tab.value("Work sets may stray, unit") == "lb"
  tab.type("Work sets may stray, unit", "%")
  tab.reload()
  expect totals(tab) == ["225 lb"] and tab.value("Work sets may stray") == "2.3"
  expect tab.value("Warm-ups may stray") == "5"
}

test "the work sets' leeway has the same limits as the warm-ups'" {
  tab = open_garage([135])
  tab.type("Work sets may stray", "2000")
  tab.press("enter")
  tab.type("Work sets may stray", each("2000.001", "-1", ""))
  tab.press("enter")
  expect tab.value("Work sets may stray") == "2000"
  expect tab.has_text(css(".toast"), "Work sets may stray wasn't changed.")
}

test "lifting from the floor is off in the example, and in an empty garage" {
  tab = open_tab("/")
  expect not tab.is_checked(floor_switch)
  tab.click("Start empty")
  expect not tab.is_checked(floor_switch)
}

test "lifting from the floor can be switched on and off on a phone" {
  tab = open_on_phone(320, 568)
  tab.tap(floor_switch)
  expect tab.is_checked(floor_switch) and tab.bounding_box(floor_switch).height >= 44.0
  expect not tab.overflows_horizontally(css("html"))
  tab.tap(floor_switch)
  expect not tab.is_checked(floor_switch)
}

test "a press on Lifting from the floor counts, though the weight that was just typed moves it" {
  tab = open_sets([work(165)], pairs: floor_pairs)
  tab.resize(390, 2400)
  before = tab.bounding_box(floor_switch)
  tab.type("Target of set 1", "167")
  if each(true, false) { tab.click(floor_switch) } else { tab.tap(floor_switch) }
  expect tab.bounding_box(floor_switch).y > before.y + before.height
  expect tab.is_checked(floor_switch) and stacks(tab) == ["45 lb, 10 lb, 5 lb"]
}

test "a lifter's name is trimmed, and a blank one gives way to the stand-in" {
  tab = open_garage([135])
  tab.type("Lifter of set 1", "Partner")
  tab.type("Lifter 2", "  Jo  ")
  tab.press("enter")
  expect tab.value("Lifter 2") == "Jo"
  tab.type("Lifter 2", "   ")
  tab.press("enter")
  expect tab.value("Lifter 2") == "Partner"
  tab.click("Start lifting")
  expect tab.texts(css(".stage h2")) == ["Partner: 5 reps"]
}
