import test_tabs { css }
import ../garage { open_garage, open_workout, stacks, totals }
import ../rules/fixtures { workout_of }
import ../rules/rack { Rack }
import ../rules/weight { lb }

with test_tabs

test "a new pair is listed by its weight, and used at once" {
  tab = open_garage([89])
  tab.type("New plate", "10")
  tab.type("New plate, unit", "kg")
  tab.click("Add a pair")
  expect tab.texts(css(".stock b")) == ["45 lb", "35 lb", "25 lb", "10 kg", "10 lb"]
  expect stacks(tab) == ["10 kg"] and totals(tab) == ["89.1 lb"]
  expect tab.value("New plate") == "" and tab.is_visible("10 single plates")
}

test "a plate that has lost its partner stays off the bar" {
  tab = open_garage([135])
  expect stacks(tab) == ["45 lb"]
  tab.click("One fewer 45 lb")
  expect stacks(tab) == ["35 lb, 10 lb"]
  expect tab.texts(css(".owned")) == ["1", "2", "2", "2"]
  expect tab.texts(css(".size"))
    == ["45 lb One has no partner", "35 lb", "25 lb Not needed today", "10 lb"]
  tab.click("One more 45 lb")
  expect stacks(tab) == ["45 lb"]
}

test "a size that isn't a plate is refused" {
  tab = open_garage([])
  tab.type("New plate", each("", "0", "big", "450"))
  tab.click("Add a pair")
  expect tab.has_text(css("#plates [role=alert]"), "Enter one plate's weight")
  expect tab.count(css(".stock")) == 4 and tab.is_disabled("Undo")
}

test "a rack with room for one more plate refuses a pair, and takes a single" {
  tab = open_workout(workout_of(Rack { plates: List.filled(119, lb(25)) }, []))
  tab.type("New plate", "10")
  tab.click("Add a pair")
  expect tab.texts(css("#plates [role=alert]")) == ["There's room for 120 plates in all."]
  expect tab.is_visible("119 single plates") and tab.is_enabled("One more 25 lb")
  tab.click("One more 25 lb")
  expect tab.is_visible("120 single plates") and tab.is_disabled("One more 25 lb")
}
