import json
import random
import test_tabs { BrowserTab, css, open_blank_tab, open_tab, role }
import ./garage { floor_switch, open_garage, open_save, save_in, stacks, totals, write_save }

with test_tabs

fn saved_workout(tab: BrowserTab) -> Workout {
  json.decode<Workout>(save_in(tab) else panic("nothing is saved"))
}

// A tab that's frozen in the background isn't told of another's save.
fn rename_unheard(tab: BrowserTab) {
  var theirs = saved_workout(tab)
  theirs.rename(:second, "Jo")
  write_save(tab, json.encode(theirs), is_heard: false)
}

test "Undo and Redo don't erase another tab's change that this one hasn't heard of" {
  tab = open_garage([135])
  tab.click("Repeat set 1")
  tab.click("Repeat set 1")
  tab.click("Undo")
  rename_unheard(tab)
  theirs = saved_workout(tab)
  tab.click(each("Undo", "Redo"))
  expect saved_workout(tab) == theirs and tab.value("Lifter 2") == "Jo"
  expect tab.is_disabled("Undo") and tab.is_disabled("Redo")
}

test "an edit keeps a change that this tab hasn't heard of, and Undo goes back only that far" {
  tab = open_garage([135])
  tab.click("Repeat set 1")
  rename_unheard(tab)
  theirs = saved_workout(tab)
  tab.click("Repeat set 1")
  expect tab.count(css(".set")) == 3 and tab.value("Lifter 2") == "Jo"
  tab.click("Undo")
  expect saved_workout(tab) == theirs and tab.is_disabled("Undo")
}

test "while nothing can be saved the page says so, and edits and Undo still work" {
  tab = open_garage([135])
  tab.set_storage_full(true)
  for _ in 0..3 { tab.click("Repeat set 1") }
  expect tab.is_visible("Your changes couldn't be saved on this device.")
  tab.click("Undo")
  expect tab.count(css(".set")) == 3 and saved_workout(tab).sets.size == 1
  tab.set_storage_full(false)
  tab.click("Redo")
  expect saved_workout(tab).sets.size == 4
}

// A plain account of what the page should show, and of what each tab can undo.
data Row { pounds: Int, reps: Int = 5, is_pinned: Bool = false }
data ModelTab { tab: BrowserTab, past: List<List<Row>> = [], future: List<List<Row>> = [] }
type Edit = add | repeat | remove | retarget | recount | pin

// The garage can make each of these exactly.
const targets = [95, 135, 185]

// Makes the edit both on the page and in `rows`.
fn make_edit(edit rng: random.Rng, tab: BrowserTab, edit rows: List<Row>) {
  pounds = targets[rng.below(targets.size)]
  at = rng.below(max(rows.size, 1))
  match if rows.is_empty() { Edit.add } else { Edit.all[rng.below(Edit.all.size)] } {
    :add => {
      tab.type("Weight", "{pounds}")
      tab.click("Add")
      rows.push(Row { pounds })
    }
    :repeat => {
      tab.click("Repeat set {at + 1}")
      rows.insert(at + 1, rows[at])
    }
    :remove => {
      tab.click("Remove set {at + 1}")
      _ = rows.remove(at)
    }
    :retarget => {
      tab.type("Target of set {at + 1}", "{pounds}.0")
      tab.press("enter")
      if pounds != rows[at].pounds { rows[at] = Row { pounds, reps: rows[at].reps } }
    }
    :recount => {
      rows[at].reps = 5 + rng.below(2)
      tab.type("Reps of set {at + 1}", "0{rows[at].reps}")
      tab.press("enter")
    }
    :pin => {
      tab.click("Pin set {at + 1}")
      rows[at].is_pinned = not rows[at].is_pinned
    }
  }
}

fn expect_shown(model: ModelTab, rows: [Row]) {
  tab = model.tab
  expect totals(tab) == rows.map(row => "{row.pounds} lb")
  expect tab.texts(css(".pin")).map(text => text == "Pinned") == rows.map(row => row.is_pinned)
  for at, row in rows { expect tab.value("Reps of set {at + 1}") == "{row.reps}" }
  expect tab.is_disabled(role(:button, "Undo")) == model.past.is_empty()
  expect tab.is_disabled(role(:button, "Redo")) == model.future.is_empty()
}

test "edits, Undo, Redo and reloads in two tabs agree with a plain list" {
  set_time_limit(120s)
  var rng = random.new(each(0..10))  // There are few sessions, since each takes seconds.
  var rows: List<Row> = [Row { pounds: 95 }, Row { pounds: 135 }]
  var active = ModelTab { tab: open_garage([95, 135]) }, idle = ModelTab { tab: open_tab("/") }
  for _ in 0..30 {
    match rng.below(16) {
      0 => {
        active.tab.reload()
        active = ModelTab { tab: active.tab }
      }
      1..=2 => (active, idle) = (idle, active)
      3..=6 => if active.past.pop() is some(earlier) {
        active.tab.click(role(:button, "Undo"))
        active.future.push(replace(edit rows, earlier))
      }
      7..=9 => if active.future.pop() is some(later) {
        active.tab.click(role(:button, "Redo"))
        active.past.push(replace(edit rows, later))
      }
      else => {
        before = copy rows
        make_edit(edit rng, active.tab, edit rows)
        if rows != before {
          active = ModelTab { tab: active.tab, past: active.past + [before] }
          idle = ModelTab { tab: idle.tab }
        }
      }
    }

    expect_shown(active, rows)
    expect_shown(idle, rows)
  }
}

// A browser that's killed may not have written its last minute of local storage to disk. This takes
// some steps, loses what they put there, and opens the page again.
fn killed_after(tab: BrowserTab, steps: fn()) -> BrowserTab {
  on_disk = Map.of(tab.stored_keys(:local), key => (key, tab.stored(:local, key)))
  steps()
  for key in tab.stored_keys(:local) {
    tab.store(:local, key, on_disk.get(key) else none, is_heard: false)
  }

  tab.close()
  open_tab("/")
}

test "an edit outlasts a browser that's killed" {
  tab = open_garage([135])
  expect totals(killed_after(tab, () => tab.click("Repeat set 1"))) == ["135 lb", "135 lb"]
}

// The claim in app.stet says that there are no other ways to save than these three.
test "what's shown after any edit, Undo or Redo is what's shown after a crash" {
  set_time_limit(120s)
  tab = if each(true, false) { open_tab("/") } else { open_garage([135, 95]) }
  presses = ["Remove set 1", "One fewer 25 lb", "Undo", "Redo"]
  count = each(1..=presses.size)
  var shown = List<Text>()
  reopened = killed_after(tab, () => {
    for button in presses[..count] { tab.click(button) }
    shown = tab.texts(css(".set, .stock, .welcome"))
  })

  expect reopened.texts(css(".set, .stock, .welcome")) == shown
}

fn open_old_save(text: Str) -> BrowserTab {
  tab = open_blank_tab()
  tab.store(:local, "workout", text)
  tab.visit("/")
  tab
}

test "a workout that an earlier version saved is carried over, and its old copy is kept" {
  text = `{"first_name":"Al","sets":[{"id":1,"target":{"amount":45,"unit":"lb"}}]}`
  tab = open_old_save(text)
  expect totals(tab) == ["45 lb"] and tab.count(css(".welcome")) == 0
  tab.click("Repeat set 1")
  tab.reload()
  expect totals(tab) == ["45 lb", "45 lb"] and tab.value("Lifter 1") == "Al"
  expect tab.stored(:local, "workout") == text
}

test "if an earlier version's save is damaged, the page says so until the next edit" {
  tab = open_old_save("[")
  expect tab.is_visible("Your saved workout couldn't be read, so this is the example.")
  tab.click("Remove set 1")
  expect tab.count(css(".welcome")) == 0 and tab.stored(:local, "workout") == "["
}

// The page wrote this before work sets could stray.
const save_without_work_leeway =
  `{"bar":{"weight":{"amount":45.000,"unit":"lb"},"collar":{"amount":0.000,"unit":"lb"}},`
    + `"rack":{"plates":[`
    + `{"amount":45.000,"unit":"lb"},{"amount":25.000,"unit":"lb"},{"amount":10.000,"unit":"lb"},`
    + `{"amount":5.000,"unit":"lb"},{"amount":2.500,"unit":"lb"},{"amount":45.000,"unit":"lb"},`
    + `{"amount":25.000,"unit":"lb"},{"amount":10.000,"unit":"lb"},{"amount":5.000,"unit":"lb"},`
    + `{"amount":2.500,"unit":"lb"}]},`
    + `"leeway":{"amount":5.000,"measure":"percent"},"first_name":"","second_name":"","sets":[`
    + `{"id":1,"lifter":"first","kind":"warm_up","target":{"amount":135.000,"unit":"lb"},"reps":5},`
    + `{"id":2,"lifter":"first","kind":"work","target":{"amount":220.000,"unit":"lb"},"reps":5}]}`

test "an older save has no work leeway and no Exact set, and keeps both once they're set" {
  tab = open_save(save_without_work_leeway)
  expect tab.value("Work sets may stray") == "0"
    and tab.count(css(`.exact[aria-checked="true"]`)) == 0
  expect totals(tab) == ["135 lb", "220 lb"] and tab.is_visible("10 plate changes on each end")

  tab.type("Work sets may stray", "5")
  tab.click("Exact, for set 2")
  tab.type("Target of set 2", "210")
  tab.click("Repeat set 2")
  tab.reload()
  expect tab.value("Work sets may stray") == "5" and tab.value("Work sets may stray, unit") == "lb"
  expect tab.is_checked("Exact, for set 2") and tab.is_checked("Exact, for set 3")
  expect totals(tab) == ["135 lb", "210 lb", "210 lb"]
}

// The page wrote this before it had the switch for lifting from the floor.
const save_without_floor =
  `{"bar":{"weight":{"amount":45.000,"unit":"lb"},"collar":{"amount":0.000,"unit":"lb"}},`
    + `"rack":{"plates":[`
    + `{"amount":45.000,"unit":"lb"},{"amount":45.000,"unit":"lb"},{"amount":35.000,"unit":"lb"},`
    + `{"amount":25.000,"unit":"lb"},{"amount":25.000,"unit":"lb"},{"amount":10.000,"unit":"lb"},`
    + `{"amount":5.000,"unit":"lb"},{"amount":45.000,"unit":"lb"},{"amount":45.000,"unit":"lb"},`
    + `{"amount":35.000,"unit":"lb"},{"amount":25.000,"unit":"lb"},{"amount":25.000,"unit":"lb"},`
    + `{"amount":10.000,"unit":"lb"},{"amount":5.000,"unit":"lb"}]},`
    + `"leeway":{"amount":5.000,"measure":"percent"},"work_leeway":{"amount":0.000,"measure":"lb"},`
    + `"first_name":"","second_name":"","sets":[{"id":1,"lifter":"first","kind":"work",`
    + `"target":{"amount":165.000,"unit":"lb"},"reps":5,"is_exact":false}]}`

fn expect_floor(tab: BrowserTab, is_on: Bool) {
  expect tab.is_checked(floor_switch) == is_on
  expect stacks(tab) == [if is_on { "45 lb, 10 lb, 5 lb" } else { "35 lb, 25 lb" }]
  expect tab.is_visible("{if is_on { 6 } else { 4 }} plate changes on each end")
}

test "an older save isn't lifted from the floor, and the switch is saved and can be undone" {
  tab = open_save(save_without_floor)
  expect_floor(tab, false)
  tab.click(floor_switch)
  expect_floor(tab, true)
  tab.click(role(:button, "Undo"))
  expect_floor(tab, false)
  tab.click(role(:button, "Redo"))
  expect_floor(tab, true)
  tab.reload()
  expect_floor(tab, true)
}

test "a tab plans again when another switches Lifting from the floor" {
  tab = open_tab("/")
  write_save(tab, save_without_floor)
  other = open_tab("/")
  other.click(floor_switch)
  expect_floor(tab, true)
  tab.click(floor_switch)
  expect_floor(other, false)
}
