import test_tabs { css }
import ../garage { open_garage, totals }

with test_tabs

test "work sets are added for a named partner, after their warm-ups" {
  tab = open_garage([135])
  tab.type("Lifter 2", "Jo")
  tab.press("enter")
  tab.type("For", "Jo")
  tab.type("Kind", "Work sets, with warm-ups")
  tab.type("Sets", "2")
  tab.type("Reps", "8")
  tab.type("Weight", "165")
  tab.click("Add")

  // The warm-ups aim at 65, 100 and 130 lb.
  expect totals(tab) == ["135 lb", "65 lb", "95 lb", "135 lb", "165 lb", "165 lb"]
  expect tab.count(css(".set.lifter-second")) == 5
  expect tab.texts(css(".position.work")) == ["1", "5", "6"]
  expect tab.value("Reps of set 6") == "8" and tab.value("Weight") == ""
}

test "a warm-up is added in kilograms, and shown in them" {
  tab = open_garage([])
  tab.type("Kind", "Warm-ups")
  tab.type("Weight", "60")
  tab.type("Weight, unit", "kg")
  tab.click("Add")
  expect tab.texts(css(".set .total")) == ["61.2 kg 135 lb · 1.2 kg over"]
  expect tab.value("Kind of set 1") == "warm_up"
}

test "a mistake adds nothing, and is explained" {
  (field, text, message) = each(
    ("Weight", "", "Enter the weight"),
    ("Sets", "0", "Add from 1 to 60 sets."),
    ("Sets", "60", "A workout has room for 60 sets."),
    ("Reps", "2.5", "A set has from 1 to 99 reps."),
  )
  tab = open_garage([135])
  tab.type("Weight", "95")
  tab.type(field, text)
  tab.click("Add")
  expect tab.has_text(css("form [role=alert]"), message) and totals(tab) == ["135 lb"]
}

test "no warm-up is added that's lighter than this bar with its collars" {
  tab = open_garage([])
  tab.type("Each collar", "15")
  tab.type("Kind", "Work sets, with warm-ups")
  tab.type("Weight", "165")
  tab.click("Add")
  expect tab.count(css(".set")) == 3 and tab.value("Target of set 1") == "100"
}
