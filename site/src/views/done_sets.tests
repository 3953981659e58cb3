// Which sets are done, and so which one the lifting screen shows.
import random { Rng }
import test_tabs { BrowserTab, css, open_tab, role }
import ../garage { open_sets, save_in, write_save }
import ../rules/fixtures { gapless_pairs, partners, work }
import ../rules/weight { Amount, lb }
import ../rules/workout { LiftSet }
import ./follower { Follower }

with test_tabs

fn open_lifts(sets: [LiftSet]) -> BrowserTab { open_sets(sets, pairs: gapless_pairs) }

fn stop_at_fourth(sets: [LiftSet]) -> BrowserTab {
  tab = open_lifts(sets)
  tab.click("Start lifting")
  for _ in 0..3 { tab.click("Next set") }
  tab.click("Close")
  tab
}

const ladder = [work(135), work(155), work(185), work(205), work(225), work(275)]

// Gives the screen's place and weight, as in "2: 65 lb".
fn showing(tab: BrowserTab) -> Text {
  line = tab.texts(css(".stage hgroup p")).first() else return tab.texts(css(".stage h2"))[0]
  "{line.words().list()[1]}: {tab.texts(css(".stage strong"))[0]}"
}

// Goes on to the end of the workout, and lists each screen from this one on.
fn lift_the_rest(tab: BrowserTab) -> List<Text> {
  var screens = List<Text>()
  while not tab.is_visible("That's the workout") {
    screens.push(showing(tab))
    tab.click(css(".session .primary"))
  }

  screens
}

fn lit_marks(tab: BrowserTab) -> List<Int> {
  numbers = List.filled_by(tab.count(css(".tick")), at => at + 1)
  numbers.filter(number => tab.count(css(".tick.reached:nth-child({number})")) == 1)
}

fn move_set(tab: BrowserTab, from: Int, to: Int) {
  tab.press_in("Move set {from}", "space")
  for _ in 0..(to - from).abs() {
    tab.press(if to > from { "down" } else { "up" })
  }

  tab.press("space")
}

test "after Share the bar, the sets that nobody has lifted come next" {
  tab = stop_at_fourth([
    work(135), work(185), work(225), work(275), partners(work(65)), partners(work(85)),
    partners(work(95)),
  ])
  tab.click("Share the bar")
  tab.click(css("[role=menuitem]", showing: "Take turns"))
  tab.click("Resume set 2")
  expect showing(tab) == "2: 65 lb" and lit_marks(tab) == [1, 2, 3, 5]
  tab.click("Next set")
  expect tab.texts(css(".stage .instructions")) == ["On 10 lb"]
  expect lift_the_rest(tab) == ["4: 85 lb", "6: 95 lb", "7: 275 lb"]
}

test "a set that's put off to the end is lifted last" {
  tab = stop_at_fourth(ladder)
  move_set(tab, 4, 6)
  tab.click("Resume set 4")
  expect lift_the_rest(tab) == ["4: 225 lb", "5: 275 lb", "6: 205 lb"]
}

test "removing the set that they stopped at keeps their place, and so does undoing that" {
  tab = stop_at_fourth(ladder)
  tab.click("Remove set 4")
  undoes = each(false, true)
  if undoes { tab.click("Undo") }
  tab.click("Resume set 4")
  expect showing(tab) == if undoes { "4: 205 lb" } else { "4: 225 lb" }
}

test "the repeat of a done set isn't done" {
  tab = stop_at_fourth(ladder)
  tab.click("Repeat set 2")
  tab.click("Resume set 3")
  expect showing(tab) == "3: 155 lb"
  tab.click("Next set")
  expect showing(tab) == "5: 205 lb"
}

test "going to a set by its mark counts just the sets before it as done" {
  tab = stop_at_fourth(ladder)
  tab.click("Resume set 4")
  tab.click("Skip to set 2")
  tab.click("Next set")
  expect showing(tab) == "3: 185 lb"
}

test "a removed set that Undo brings back isn't done, if a mark was pressed in between" {
  tab = stop_at_fourth(ladder)
  tab.click("Remove set 2")
  tab.click("Resume set 3")
  tab.click("Skip to set 3")
  tab.click("Close")
  tab.click("Undo")
  tab.click("Resume set 2")
  expect showing(tab) == "2: 155 lb"
  tab.click("Next set")
  expect showing(tab) == "4: 205 lb"
}

test "the bar is cleared after the last set that's left, though done ones come after it" {
  tab = stop_at_fourth(ladder[..4])
  move_set(tab, 4, 1)
  tab.click("Resume set 1")
  tab.click("Clear the bar")
  tab.click("Done")
  tab.click("Start lifting")
  expect lift_the_rest(tab) == ["1: 205 lb", "2: 135 lb", "3: 155 lb", "4: 185 lb"]
}

test "the workout is over once the last set that's left is removed" {
  tab = stop_at_fourth(ladder[..4])
  tab.click("Remove set 4")
  tab.click("Finish lifting")
  expect tab.texts(css(".stage :is(h2, .instructions)"))
    == ["That's the workout", "Take off any plates"]
  tab.click("Done")
  expect tab.is_enabled("Start lifting")
}

test "a reload starts afresh" {
  tab = stop_at_fourth(ladder)
  tab.reload()
  tab.click("Start lifting")
  expect showing(tab) == "1: 135 lb" and lit_marks(tab) == [1]
}

// A plain account of the list, from README.md. No two rows ever have the same `tag`.
data Row { tag: Int, pounds: Int }
type Tally { rows: List<Row>, done: Set<Int> = Set() }

fn Tally.at(self) -> Int {
  @rows.find_where(row => not @done.has(row.tag)) else @rows.size
}

fn Tally.go_to(edit self, at: Int) { @done = Set.of(@rows[..at].map(row => row.tag)) }

// Makes an edit both on the page and in `rows`. A new row gets this `tag`.
fn edit_list(edit rng: Rng, tab: BrowserTab, edit rows: List<Row>, tag: Int) {
  (at, to) = (rng.below(rows.size), rng.below(rows.size))
  pounds = 95 + 20 * rng.below(4)
  before = copy rows
  match rng.below(6) {
    0 => {
      tab.type("Weight", "{pounds}")
      tab.click("Add")
      rows.push(Row { tag, pounds })
    }
    1 => {
      tab.click("Repeat set {at + 1}")
      rows.insert(at + 1, Row { ..rows[at], tag })
    }
    2 => if rows.size > 1 {
      tab.click("Remove set {at + 1}")
      _ = rows.remove(at)
    }
    3 => {
      tab.type("Target of set {at + 1}", "{pounds}")
      tab.press("enter")
      rows[at].pounds = pounds
    }
    else => {
      move_set(tab, at + 1, to + 1)
      row = rows.remove(at)
      rows.insert(to, row)
    }
  }

  if rows != before and rng.below(4) == 0 {
    tab.click(role(:button, "Undo"))
    rows = before
  }
}

fn expect_screen(tab: BrowserTab, tally: Tally) {
  at = tally.at()
  expect showing(tab)
    == if tally.rows.get(at) is some(row) {
      "{at + 1}: {row.pounds} lb"
    } else {
      "That's the workout"
    }

  numbers = List.filled_by(tally.rows.size, it => it + 1)
  expect lit_marks(tab)
    == numbers.filter(it => it == at + 1 or tally.done.has(tally.rows[it - 1].tag))
}

test "however the list is edited, the screen has the first set that they haven't gone past" {
  set_time_limit(300s)
  var rng = random.new(each(0..6))  // There are few sessions, since each takes seconds.
  var tally = Tally { rows: List.filled_by(4, tag => Row { tag, pounds: 95 + 20 * tag }) }
  tab = open_lifts(tally.rows.map(row => work(Amount(row.pounds))))
  var lifter = Follower { tab }
  tab.click("Start lifting")
  for turn in 2..26 {
    at = tally.at()
    expect_screen(tab, tally)
    lifter.arrive_at(tally.rows.get(at)?.tag else -1)
    action = rng.below(10)
    if action >= 6 or at == tally.rows.size or rng.below(2) == 0 { lifter.load_bar() }
    match action {
      0 => {
        tab.press("left")
        if at > 0 { tally.go_to(at - 1) }
      }
      1 => {
        to = rng.below(tally.rows.size)
        tab.click("Skip to set {to + 1}")
        tally.go_to(to)
      }
      2..=5 => {
        tab.click("Close")
        if at == tally.rows.size { tally.go_to(0) }
        for count in 0..=rng.below(2) {
          edit_list(edit rng, tab, edit tally.rows, 2 * turn + count)
        }

        tab.click(css(".page > header > .primary"))
      }
      else => {
        tab.click(css(".session .primary"))
        if tally.rows.get(at) is some(row) {
          tally.done.add(row.tag)
        } else {
          tally.go_to(0)
          tab.click("Start lifting")
        }
      }
    }
  }
}

// A tab that's frozen in the background gets another's edits all at once.
test "a set that takes the place of a done one isn't done, even if this tab missed the removal" {
  tab = open_lifts([work(95), work(135)])
  tab.click("Start lifting")
  tab.click("Next set")
  tab.click("Close")
  tab.click("Repeat set 1")
  tab.click("Resume set 2")
  tab.click("Next set")

  other = open_tab("/", browser: "other")
  write_save(other, save_in(tab))
  other.click("Remove set 2")
  other.click("Repeat set 1")
  write_save(tab, save_in(other))
  expect lift_the_rest(tab) == ["2: 95 lb", "3: 135 lb"]
}
