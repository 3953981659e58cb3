import random
import test_tabs { BrowserTab, css }
import ../garage { open_garage, open_sets, save_in, stacks, totals }
import ../rules/fixtures { gapless_pairs, pinned, work }

with test_tabs

// Each of these changes the height of the plan, and so moves every button below.
const entries: List<(Text, Text)> = [
  ("Target of set 1", "277"), ("Bar", "2"), ("Each collar", "12"),
]

fn outcome(tab: BrowserTab) -> List<Text> { tab.texts(css(".total, .pin, form [role=alert]")) }

test "a button does the same straight after typing as it does after Enter" {
  set_time_limit(120s)
  (field, text) = entries[each(0..entries.size)]
  button = each("Pin set 1", "Build the stack for set 2", "Remove set 2", "Add")
  is_touch = each(false, true)

  var outcomes = List<List<Text>>()
  for presses_enter in [true, false] {
    tab = open_garage([135, 135])
    tab.resize(1280, 1400)
    before = tab.bounding_box(css(".sets"))
    tab.type(field, text)
    if presses_enter {
      tab.press("enter")
      expect tab.bounding_box(css(".sets")) != before
    }

    if is_touch { tab.tap(button) } else { tab.click(button) }
    outcomes.push(outcome(tab))
    tab.close()
  }

  expect outcomes[1] == outcomes[0]
}

test "a field keeps the focus if selecting its text ends over a button" {
  tab = open_garage([135])
  tab.point_at("Target of set 1", 50.0, 10.0)
  tab.pointer_down()
  tab.point_at("Move set 1", 5.0, 5.0)
  tab.pointer_up()
  expect tab.is_focused("Target of set 1")
}

test "a set that's dragged straight after typing keeps what was typed" {
  tab = open_garage([135, 185])
  (number, expected) = each((1, "185 lb, 205 lb"), (2, "205 lb, 135 lb"))
  tab.type("Target of set {number}", "205")
  tab.drag("Move set 2", "Move set 1")
  expect totals(tab).join(", ") == expected
}

fn target_and_bar(tab: BrowserTab) -> List<Text> {
  [tab.value("Target of set 1")] + tab.texts(css(".set :is(.total strong, .pin)"))
}

test "Ctrl+Z after Enter brings back a set's target and its pin" {
  tab = open_sets([pinned(work(165), [25, 25, 10])], pairs: gapless_pairs)
  tab.type("Target of set 1", "225")
  tab.press("enter")
  tab.press("ctrl+z")
  expect target_and_bar(tab) == ["165", "165 lb", "Pinned"]
  expect stacks(tab) == ["25 lb, 25 lb, 10 lb"]
  tab.press("ctrl+shift+z")
  expect target_and_bar(tab) == ["225", "225 lb", "Pin"]
  tab.type("Target of set 1", "230")
  tab.press("ctrl+z")
  expect target_and_bar(tab) == ["225", "225 lb", "Pin"]
}

// These are all of the fields that show part of the saved workout, in a garage with one set.
const saved_fields: List<Text> = [
  "Target of set 1", "Reps of set 1", "Bar", "Each collar", "Warm-ups may stray",
  "Work sets may stray", "Lifter 1", "Lifter 2",
]

fn fields_in(tab: BrowserTab) -> List<Text> { saved_fields.map(field => tab.value(field)) }

// A plain account of one field, from README.md. `entered` has each of its values in turn, with the
// save that went with it, and Undo has gone back to the one `at`.
type FieldModel {
  entered: List<(Text, Text?)>,
  at: Int = 0,
  text: Text,
  undone_typing: Text? = none,
}

fn FieldModel.is_typing(self) -> Bool { @text != @entered[@at].0 }

fn FieldModel.undo(edit self) {
  @undone_typing = if @is_typing() { some(@text) } else { none }
  if not @is_typing() { @at = max(@at - 1, 0) }
  @text = @entered[@at].0
}

fn FieldModel.redo(edit self) {
  if @undone_typing.take() is some(typing) {
    @text = typing
  } else if not @is_typing() {
    @at = min(@at + 1, @entered.size - 1)
    @text = @entered[@at].0
  }
}

test "in every saved field, Ctrl+Z and Ctrl+Shift+Z act on its typing, or else on the workout" {
  set_time_limit(120s)
  number = each(0..saved_fields.size)
  field = saved_fields[number]
  var rng = random.new(number)
  tab = open_garage([135])
  expect tab.count(css("input:not(form input)")) == saved_fields.size
  var model = FieldModel { entered: [(tab.value(field), save_in(tab))], text: tab.value(field) }
  tab.focus(field)
  for turn in 0..40 {
    match rng.below(10) {
      0..=2 => {
        if model.text.size == 1 and model.text != "0" {
          tab.press("end")
          tab.press("7")
          model.text += "7"
        } else {
          model.text = "{1 + rng.below(9)}"
          tab.type(field, model.text)
        }

        model.undone_typing = none
      }
      3..=4 => if model.is_typing() {
        if rng.below(2) == 0 { tab.press("enter") } else { tab.focus("New plate") }
        tab.focus(field)
        expect save_in(tab) != model.entered[model.at].1
        model.entered = model.entered[..=model.at] + [(model.text, save_in(tab))]
        model.at += 1
      }
      5..=7 => {
        tab.press("ctrl+z")
        model.undo()
      }
      else => {
        tab.press("ctrl+shift+z")
        model.redo()
      }
    }

    expect (turn, tab.value(field), save_in(tab)) == (turn, model.text, model.entered[model.at].1)
  }
}

// The browser has one history for all of a page's fields.
test "Ctrl+Z in a form takes back its own typing, and never a saved field's" {
  set_time_limit(120s)
  tab = open_garage([135])
  tab.type(saved_fields[each(0..saved_fields.size)], "12")
  tab.press("enter")
  (fields, save) = (fields_in(tab), save_in(tab))
  tab.type("New plate", "5")
  for _ in 0..3 { tab.press("ctrl+z") }
  expect fields_in(tab) == fields and save_in(tab) == save
  expect tab.value("New plate") == "" and tab.is_focused("New plate")
}

test "typing that Ctrl+Z took back isn't entered by leaving the field" {
  tab = open_garage([135])
  save = save_in(tab)
  tab.type("Lifter 1", "Al")
  tab.press("ctrl+z")
  tab.click("New plate")
  expect tab.value("Lifter 1") == "You" and save_in(tab) == save and tab.is_disabled("Undo")
}

test "Ctrl+Shift+Z empties a field again, if that's what Ctrl+Z took back" {
  tab = open_garage([135])
  tab.type("Bar", "")
  tab.press("ctrl+z")
  expect tab.value("Bar") == "45"
  tab.press("ctrl+shift+z")
  expect tab.value("Bar") == ""
}

test "Ctrl+Z undoes one edit, even if that takes away the field that it's pressed in" {
  tab = open_garage([135])
  for _ in 0..2 { tab.click("Repeat set 1") }
  tab.press_in(each("Target of set 2", "Target of set 2, unit"), "ctrl+z")
  expect totals(tab).size == 2
  tab.press("ctrl+shift+z")
  expect totals(tab).size == 3
}
