import test_tabs { BrowserTab, css }
import ../garage { open_garage, open_workout, stacks, totals, work }
import ../rules/model { rack_of_pairs, workout_of }
import ../rules/weight { lb }
import ../rules/workout { LiftSet }

with test_tabs

// Each of these changes the height of the plan, and so moves every button below.
const entries: List<(Text, Text)> = [
  ("Target of set 1", "277"), ("Bar", "2"), ("Each collar", "12"),
]

fn outcome(tab: BrowserTab) -> List<Text> { tab.texts(css(".total, .pin, form [role=alert]")) }

test "a button does the same straight after typing as it does after Enter" {
  set_time_limit(120s)
  (field, text) = entries[each(0..entries.size)]
  button = each("Pin set 1", "Build the stack for set 2", "Remove set 2", "Add")
  is_touch = each(false, true)

  var outcomes = List<List<Text>>()
  for presses_enter in [true, false] {
    tab = open_garage([135, 135])
    tab.resize(1280, 1400)
    before = tab.bounding_box(css(".sets"))
    tab.type(field, text)
    if presses_enter {
      tab.press("enter")
      expect tab.bounding_box(css(".sets")) != before
    }

    if is_touch { tab.tap(button) } else { tab.click(button) }
    outcomes.push(outcome(tab))
    tab.close()
  }

  expect outcomes[1] == outcomes[0]
}

test "a field keeps the focus if selecting its text ends over a button" {
  tab = open_garage([135])
  tab.point_at("Target of set 1", 50.0, 10.0)
  tab.pointer_down()
  tab.point_at("Move set 1", 5.0, 5.0)
  tab.pointer_up()
  expect tab.is_focused("Target of set 1")
}

test "a set that's dragged straight after typing keeps what was typed" {
  tab = open_garage([135, 185])
  (number, expected) = each((1, "185 lb, 205 lb"), (2, "205 lb, 135 lb"))
  tab.type("Target of set {number}", "205")
  tab.drag("Move set 2", "Move set 1")
  expect totals(tab).join(", ") == expected
}

fn target_and_bar(tab: BrowserTab) -> List<Text> {
  [tab.value("Target of set 1")] + tab.texts(css(".set :is(.total strong, .pin)"))
}

test "Ctrl+Z after Enter brings back a set's target and its pin" {
  rack = rack_of_pairs([lb(45), lb(45), lb(25), lb(25), lb(10), lb(10), lb(5), lb(2.5)])
  tab = open_workout(workout_of(rack, [LiftSet { ..work(165), pin: [lb(25), lb(25), lb(10)] }]))
  tab.type("Target of set 1", "225")
  tab.press("enter")
  tab.press("ctrl+z")
  expect target_and_bar(tab) == ["165", "165 lb", "Pinned"]
  expect stacks(tab) == ["25 lb, 25 lb, 10 lb"]
  tab.press("ctrl+shift+z")
  expect target_and_bar(tab) == ["225", "225 lb", "Pin"]
  tab.type("Target of set 1", "230")
  tab.press("ctrl+z")
  expect target_and_bar(tab) == ["225", "225 lb", "Pin"]
}
