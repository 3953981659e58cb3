// Which sets are done, and so which one the lifting screen shows.
import test_tabs { BrowserTab, css }
import ../garage { open_workout, work }
import ../rules/model { rack_of_pairs, workout_of }
import ../rules/weight { Amount, lb }
import ../rules/workout { LiftSet }

with test_tabs

fn partners(pounds: Amount) -> LiftSet { LiftSet { ..work(pounds), lifter: :second } }

fn open_lifts(sets: [LiftSet]) -> BrowserTab {
  pairs = [lb(45), lb(45), lb(25), lb(25), lb(10), lb(10), lb(5), lb(2.5)]
  open_workout(workout_of(rack_of_pairs(pairs), sets))
}

fn stop_at_fourth(sets: [LiftSet]) -> BrowserTab {
  tab = open_lifts(sets)
  tab.click("Start lifting")
  for _ in 0..3 { tab.click("Next set") }
  tab.click("Close")
  tab
}

const ladder = [work(135), work(155), work(185), work(205), work(225), work(275)]

// Gives the screen's place and weight, as in "2: 65 lb".
fn showing(tab: BrowserTab) -> Text {
  line = tab.texts(css(".stage hgroup p")).first() else return tab.texts(css(".stage h2"))[0]
  "{line.words().list()[1]}: {tab.texts(css(".stage strong"))[0]}"
}

// Goes on to the end of the workout, and lists each screen from this one on.
fn lift_the_rest(tab: BrowserTab) -> List<Text> {
  var screens = List<Text>()
  while not tab.is_visible("That's the workout") {
    screens.push(showing(tab))
    tab.click(css(".session .primary"))
  }

  screens
}

fn lit_marks(tab: BrowserTab) -> List<Int> {
  numbers = List.filled_by(tab.count(css(".tick")), at => at + 1)
  numbers.filter(number => tab.count(css(".tick.reached:nth-child({number})")) == 1)
}

fn move_set(tab: BrowserTab, from: Int, to: Int) {
  tab.press_in("Move set {from}", "space")
  for _ in 0..(to - from).abs() {
    tab.press(if to > from { "down" } else { "up" })
  }

  tab.press("space")
}

test "after Share the bar, the sets that nobody has lifted come next" {
  tab = stop_at_fourth([
    work(135), work(185), work(225), work(275), partners(65), partners(85), partners(95),
  ])
  tab.click("Share the bar")
  tab.click(css("[role=menuitem]", showing: "Take turns"))
  tab.click("Resume set 2")
  expect showing(tab) == "2: 65 lb" and lit_marks(tab) == [1, 2, 3, 5]
  tab.click("Next set")
  expect tab.texts(css(".stage .instructions")) == ["On 10 lb"]
  expect lift_the_rest(tab) == ["4: 85 lb", "6: 95 lb", "7: 275 lb"]
}

test "a set that's put off to the end is lifted last" {
  tab = stop_at_fourth(ladder)
  move_set(tab, 4, 6)
  tab.click("Resume set 4")
  expect lift_the_rest(tab) == ["4: 225 lb", "5: 275 lb", "6: 205 lb"]
}

test "removing the set that they stopped at keeps their place, and so does undoing that" {
  tab = stop_at_fourth(ladder)
  tab.click("Remove set 4")
  undoes = each(false, true)
  if undoes { tab.click("Undo") }
  tab.click("Resume set 4")
  expect showing(tab) == if undoes { "4: 205 lb" } else { "4: 225 lb" }
}

test "the repeat of a done set isn't done" {
  tab = stop_at_fourth(ladder)
  tab.click("Repeat set 2")
  tab.click("Resume set 3")
  expect showing(tab) == "3: 155 lb"
  tab.click("Next set")
  expect showing(tab) == "5: 205 lb"
}

test "going to a set by its mark counts just the sets before it as done" {
  tab = stop_at_fourth(ladder)
  tab.click("Resume set 4")
  tab.click("Skip to set 2")
  tab.click("Next set")
  expect showing(tab) == "3: 185 lb"
}
