import test_tabs { css }
import ../garage { open_garage, stacks, totals }

with test_tabs

test "the bar and both collars count toward a set" {
  tab = open_garage([135])
  tab.type("Each collar", "10")
  tab.press("enter")
  expect stacks(tab) == ["35 lb"] and totals(tab) == ["135 lb"]
  expect tab.is_visible("65 lb before plates") and tab.count(css(".set .collar")) == 2

  // 20 kg is 44.1 lb.
  tab.type("Bar", "20")
  tab.type("Bar, unit", "kg")
  expect totals(tab) == ["134.1 lb"]
  expect tab.texts(css(".set .total small")) == ["60.8 kg · 0.9 lb under"]
}

test "a weight that can't be read is turned down, and the field goes back" {
  tab = open_garage([135])
  tab.type("Bar", each("", "-3", "heavy"))
  tab.press("enter")
  expect tab.value("Bar") == "45" and tab.has_text(css(".toast"), "Bar wasn't changed.")
}
