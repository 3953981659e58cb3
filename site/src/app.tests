import test_tabs { BrowserTab, css, open_tab }
import ./garage { open_garage, open_save, save_in, stacks }

with test_tabs

test "both ends of every bar are drawn with the same plates, as mirror images" {
  tab = open_tab("/")
  expect tab.count(css(".set .barbell")) == 9
  expect tab.count(css(".end-left .plate")) > 9
  expect tab.texts(css(".end-left .plate")) == tab.texts(css(".end-right .plate"))
  expect tab.count(css(`.end-left .plate:not([transform^="translate(-"])`)) == 0
  expect tab.count(css(`.end-right .plate[transform^="translate(-"]`)) == 0
}

test "changes are saved, and can be undone and redone" {
  tab = open_garage([135])
  tab.click("One fewer 45 lb")
  tab.click("Undo")
  expect stacks(tab) == ["45 lb"] and tab.is_disabled("Undo")
  tab.click("Redo")
  tab.press("ctrl+z")
  expect stacks(tab) == ["45 lb"]
  tab.press("ctrl+shift+z")
  tab.reload()
  expect stacks(tab) == ["35 lb, 10 lb"]
}

test "two tabs share the workout, and one can't undo over the other's change" {
  tab = open_garage([135])
  other = open_tab("/")
  tab.click("One more 10 lb")
  other.click("One more 25 lb")
  expect tab.texts(css(".owned")) == ["2", "2", "3", "3"] and tab.is_disabled("Undo")
  other.click("Undo")
  expect tab.texts(css(".owned")) == ["2", "2", "2", "3"]
}

test "a damaged save gives way to the example, with a notice" {
  tab = open_save(`{"rack":{"plates":[{"amount":0,"unit":"lb"}]}}`)
  expect tab.is_visible("Your saved workout couldn't be read, so this is the example.")
}

// Opens a save that has a set for each id, as someone might write it by hand.
fn open_saved_ids(ids: [Int]) -> BrowserTab {
  sets = ids.map(id => `{"target":{"amount":95,"unit":"lb"},"id":` + "{id}" + `}`)
  open_save(`{"sets":[` + sets.join(",") + `]}`)
}

test "a save with a repeated id or too many sets isn't used, but its text is kept" {
  tab = open_saved_ids(each(List.filled_by(3, at => at % 2), List.filled_by(61, at => at)))
  expect tab.is_visible("Your saved workout couldn't be read, so this is the example.")
  damaged = save_in(tab)
  tab.click("Remove set 1")
  expect tab.count(css(".set")) == 8 and tab.stored(:unsent, "workout.unread") == damaged
}

test "a save with 60 sets is read, and has no room for another" {
  tab = open_saved_ids(List.filled_by(60, at => at))
  expect tab.count(css(".set")) == 60 and tab.is_disabled("Repeat set 1")
}

test "sets can be added to a save that has the largest id" {
  tab = open_saved_ids([Int.max_value(), 1])
  tab.click("Repeat set 1")
  tab.click("Repeat set 1")
  tab.reload()
  expect tab.count(css(".set")) == 4
}

test "a first visit shows an example, which can be swapped for an empty garage" {
  tab = open_tab("/")
  tab.click("Start empty")
  expect tab.count(css(".set, .stock, .welcome")) == 0 and tab.is_focused("New plate")
  tab.click("Undo")
  expect tab.count(css(".set")) == 9
}

test "no run of clicks and keys breaks the page" {
  set_time_limit(300s)
  open_tab("/").run_random_steps(80)
}

test "the page fits a phone, a tablet and a laptop" {
  set_time_limit(120s)
  tab = open_tab("/")
  tab.type("Lifter 1", "Maximilian Wojciech")
  tab.press("enter")
  for width in [320, 390, 768, 1024] {
    tab.resize(width, 800)
    expect not tab.overflows_horizontally(css("html"))
  }
}

// These are the steps of README.md's example.
fn plan_first_workout() -> BrowserTab {
  tab = open_tab("/")
  tab.click("Start empty")
  for size in [45, 25] {
    tab.type("New plate", "{size}")
    tab.click("Add a pair")
  }

  for target in [95, 185, 95] {
    tab.type("Weight", "{target}")
    tab.click("Add")
  }

  tab
}

test "a newcomer plans three sets from an empty garage, and the 25 stays on for all of them" {
  tab = plan_first_workout()
  expect tab.texts(css(".set .instructions")) == ["On 25 lb", "On 45 lb", "Off 45 lb"]
  expect tab.texts(css(".finish")) == ["To finish Off 25 lb"]
  expect tab.is_visible("4 plate changes on each end") and tab.is_visible("4 saved by planning")
  expect tab.has_text(
    css(".caption"),
    "Giving each set its closest load, heaviest plate first, would take 8.",
  )
}

test "pinning a planned stack keeps the counts, and the overview allows for the pin" {
  tab = plan_first_workout()
  tab.click("Pin set 1")
  expect tab.is_visible("4 plate changes on each end") and tab.is_visible("4 saved by planning")
  expect tab.has_text(css(".caption"), "no plan that keeps your pins")
  expect tab.has_text(
    css(".caption"),
    "Giving each of the other sets its closest load, heaviest plate first, would take 8.",
  )
}
