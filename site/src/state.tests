import json
import test_tabs { BrowserTab, css }
import ./garage { open_garage }

with test_tabs

fn saved_in(tab: BrowserTab) -> Workout {
  json.decode<Workout>(tab.stored(:local, "workout") else panic("nothing is saved"))
}

// A tab that's frozen in the background isn't told of another's save.
fn rename_unheard(tab: BrowserTab) {
  var theirs = saved_in(tab)
  theirs.rename(:second, "Jo")
  tab.store(:local, "workout", json.encode(theirs), is_heard: false)
}

test "Undo and Redo don't erase another tab's change that this one hasn't heard of" {
  tab = open_garage([135])
  tab.click("Repeat set 1")
  tab.click("Repeat set 1")
  tab.click("Undo")
  rename_unheard(tab)
  theirs = saved_in(tab)
  tab.click(each("Undo", "Redo"))
  expect saved_in(tab) == theirs and tab.value("Lifter 2") == "Jo"
  expect tab.is_disabled("Undo") and tab.is_disabled("Redo")
}

test "an edit keeps a change that this tab hasn't heard of, and Undo goes back only that far" {
  tab = open_garage([135])
  tab.click("Repeat set 1")
  rename_unheard(tab)
  theirs = saved_in(tab)
  tab.click("Repeat set 1")
  expect tab.count(css(".set")) == 3 and tab.value("Lifter 2") == "Jo"
  tab.click("Undo")
  expect saved_in(tab) == theirs and tab.is_disabled("Undo")
}

test "while nothing can be saved the page says so, and edits and Undo still work" {
  tab = open_garage([135])
  tab.set_storage_full(true)
  for _ in 0..3 { tab.click("Repeat set 1") }
  expect tab.is_visible("Your changes couldn't be saved on this device.")
  tab.click("Undo")
  expect tab.count(css(".set")) == 3 and saved_in(tab).sets.size == 1
  tab.set_storage_full(false)
  tab.click("Redo")
  expect saved_in(tab).sets.size == 4
}
