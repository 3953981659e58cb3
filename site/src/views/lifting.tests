import random { Rng }
import test_tabs { BoundingBox, BrowserTab, css, open_tab }
import ../garage { is_in_window, is_inside, open_garage, open_sets, open_workout }
import ../rules/example
import ../rules/fixtures { exact, partners, rack_of_pairs, warm_up, work, workout_of }
import ../rules/weight { kg, lb }
import ../rules/workout { Leeway, LiftSet }
import ./follower { Follower }

with test_tabs

fn shown(tab: BrowserTab) -> List<Text> {
  tab.texts(css(".stage h2, .stage strong, .stage .instructions"))
}

test "the lifters step through every set, and then clear the bar" {
  tab = open_garage([95, 187])
  tab.type("Lifter of set 1", "Partner")
  tab.click("Start lifting")
  expect shown(tab) == ["Partner: 5 reps", "95 lb", "On 25 lb"]
  tab.click("Next set")
  expect shown(tab) == ["You: 5 reps", "185 lb", "On 45 lb"]
  expect tab.texts(css(".stage .end-right .plate")) == ["25 lb", "45 lb"]
  expect tab.has_text(css(".stage .flag"), "187 lb can't be made exactly.")
  tab.click("Clear the bar")
  expect shown(tab) == ["That's the workout", "Off 45 lb 25 lb"]
  tab.click("Done")
  tab.click("Start lifting")
  expect tab.is_visible("Set 1 of 2 · Work set")
}

test "the arrow keys move between sets, and stop at the ends" {
  tab = open_garage([95, 185])
  tab.click("Start lifting")
  tab.press("left")
  expect shown(tab)[1] == "95 lb"
  for _ in 0..4 { tab.press("right") }
  tab.press("left")
  expect shown(tab)[1] == "185 lb"
}

test "the lifters keep their place through an edit, even one that removes their set" {
  tab = open_garage([95, 135, 185])
  tab.click("Start lifting")
  tab.click("Skip to set 3")
  tab.press("escape")
  tab.click("Remove set 1")
  tab.click("Resume set 2")
  expect shown(tab)[1] == "185 lb"
  tab.click("Close")
  tab.click("Remove set 2")
  tab.click("Repeat set 1")
  expect not tab.is_disabled("Resume set 2")
  tab.click("Clear all sets")
  expect tab.is_disabled("Start lifting")
}

test "adding a set doesn't start lifting, after another tab has cleared the workout" {
  tab = open_garage([95])
  tab.click("Start lifting")
  open_tab("/").click("Clear all sets")
  tab.type("Weight", "135")
  tab.click("Add")
  expect tab.count(css(".session")) == 0
}

test "wherever they had got to, lifting is over once the workout has no sets" {
  set_time_limit(120s)
  tab = open_garage([95, 135])
  other = open_tab("/")
  tab.click("Start lifting")
  for _ in 0..each(0..=2) { tab.press("right") }
  expect tab.count(css(".session")) == 1
  if each(true, false) {
    other.click("Clear all sets")
  } else {
    for number in [2, 1] { other.click("Remove set {number}") }
  }

  other.click("Undo")
  expect tab.count(css(".session")) == 0
  tab.click("Start lifting")
  expect shown(tab)[1] == "95 lb"
}

test "choosing a load while lifting doesn't give instructions for a bar that was never loaded" {
  tab = open_garage([115, 150])
  tab.click("Start lifting")
  expect shown(tab)[2] == "On 10 lb 25 lb"
  tab.click("Next set")

  // The plan now has a 35 for the first set, but the 10 and the 25 are on the bar.
  tab.click(css(".stage .choice", showing: "Below"))
  expect shown(tab)[1..] == ["135 lb", "From the inside out 35 lb 10 lb"]
}

test "an edit between sets doesn't give instructions for a bar that was never loaded" {
  tab = open_garage([115, 155])
  tab.click("Start lifting")
  expect shown(tab)[2] == "On 10 lb 25 lb"
  tab.press("escape")
  tab.type("Target of set 2", "205")
  tab.press("enter")
  tab.click("Start lifting")
  tab.click("Next set")
  expect shown(tab)[1..] == ["205 lb", "From the inside out 35 lb 45 lb"]
  tab.click("Clear the bar")
  expect shown(tab)[1] == "Off 45 lb 35 lb"
}

// There are four sets, and then a screen for clearing the bar.
fn move_on(edit lifter: Follower) {
  lifter.load_bar()
  lifter.arrive_at((lifter.at + 1) % 5)
}

// The garage can make only some of these, and some in two ways.
const targets = [95, 115, 130, 150, 155, 190, 205, 250]

fn stop_to_edit(edit rng: Rng, tab: BrowserTab, number: Int) {
  tab.click("Close")
  if rng.below(3) == 0 and tab.is_enabled("Undo") {
    tab.click("Undo")
  } else {
    tab.type("Target of set {number}", "{targets[rng.below(targets.size)]}")
    tab.press("enter")
  }

  tab.click(css(".page > header > .primary"))
}

test "whatever he edits or skips, a lifter who follows the instructions gets the stack that's drawn" {
  set_time_limit(120s)
  var rng = random.new(each(0..8))  // There are few sessions, since each takes seconds.
  tab = open_garage([115, 150, 130, 190])
  var lifter = Follower { tab }
  tab.click("Start lifting")
  for _ in 0..30 {
    if rng.below(2) == 0 { lifter.load_bar() }
    number = 1 + rng.below(4)
    match rng.below(10) {
      0 => {
        tab.press("left")
        lifter.arrive_at(max(lifter.at - 1, 0))
      }
      1 => {
        tab.click("Skip to set {number}")
        lifter.arrive_at(number - 1)
      }
      2..=3 => {
        if lifter.at == 4 { move_on(edit lifter) }  // Closing the last screen ends the workout.
        stop_to_edit(edit rng, tab, number)
      }
      4..=5 => if tab.count(css(".stage .flag")) > 0 {
        tab.click(css(".stage .choice:nth-child({1 + rng.below(2)})"))
      }
      else => {
        move_on(edit lifter)
        tab.click(css(".session .primary"))
        if lifter.at == 0 { tab.click("Start lifting") }
      }
    }
  }
}

test "on a phone that's turned sideways, a set and its button fit on the screen" {
  tab = open_garage([187])
  tab.resize(740, 340)
  tab.click("Start lifting")
  expect is_in_window(tab.bounding_box(css(".stage h2")), 740, 340)
  expect is_in_window(tab.bounding_box("Clear the bar"), 740, 340)
}

test "every screen of the example's workout fits a phone either way up, a tablet and a laptop" {
  set_time_limit(120s)
  (width, height) = each((360, 640), (640, 320), (844, 390), (768, 1024), (1024, 600), (1366, 650))
  tab = open_tab("/")
  tab.resize(width, height)
  tab.click("Start lifting")
  for _ in 0..10 {
    for box in tab.bounding_boxes(css(".session :is(button, .stage > *, .plate-tag)")) {
      expect is_in_window(box, width, height)
    }

    expect is_inside(tab.bounding_box(css(".stage")), tab.bounding_box(css(".scroller")))
    tab.press("right")
  }
}

test "Below and Above are tall enough for a thumb while lifting, on a quiet flag too" {
  tab = open_sets([warm_up(150), work(187)])
  tab.click("Start lifting")
  expect tab.count(css(".stage .flag.quiet")) == 1
  for _ in 0..2 {
    expect tab.bounding_boxes(css(".stage button")).map(box => box.height >= 44.0) == [true, true]
    tab.press("right")
  }
}

// Small phones either way up, low laptops and a tablet.
const windows = [
  (320, 568), (360, 560), (360, 640), (375, 553), (480, 320), (568, 320), (640, 320), (740, 340),
  (844, 390), (1024, 600), (1024, 640), (1366, 650), (768, 1024),
]

test "with a flag and a pin's warning together, all of a set fits, and its buttons are 44 pixels tall" {
  set_time_limit(120s)
  var workout = example.squat_day()
  workout.change_set(workout.sets[8].id, it => it.pin = [lb(45), kg(20), kg(15), lb(25), lb(10)])
  is_exact = each(false, true)
  workout.change_set(workout.sets[8].id, it => it.is_exact = is_exact)
  tab = open_workout(workout)
  tab.click("Start lifting")

  // Coming from the set before gives instructions, and skipping lists the whole stack.
  number = each(8, 9)
  tab.click("Skip to set {number}")
  if number == 8 { tab.press("right") }
  expect tab.count(css(".stage .flag")) == 1 and tab.count(css(".stage .pin-warning")) == 1
  expect_fit(tab)
}

test "all of a set fits the lifting screen, with the note that it's off its target" {
  set_time_limit(120s)
  var workout = example.squat_day()
  workout.work_leeway = Leeway { amount: 15 }
  workout.change_set(workout.sets[6].id, it => it.pin = [lb(45), kg(20), kg(15), lb(25), lb(5)])
  tab = open_workout(workout)
  tab.click("Start lifting")
  tab.click("Skip to set 7")
  expect tab.texts(css(".stage .notice")) == ["This is 34.3 lb over its target of 320 lb."]
  expect_fit(tab, has_buttons: false)
}

test "all of a set that sits low fits, with a flag and a warning, or with a note" {
  set_time_limit(120s)
  var workout = example.squat_day()
  workout.is_from_floor = true
  (number, notices) = each((9, 3), (7, 2))
  if number == 7 { workout.work_leeway = Leeway { amount: 25 } }
  workout.change_set(workout.sets[number - 1].id, it => it.pin = [
    kg(15), lb(25), kg(10), lb(10), lb(10),
  ])
  tab = open_workout(workout)
  tab.click("Start lifting")
  if each(true, false) {
    tab.click("Skip to set {number}")
  } else {
    tab.click("Skip to set {number - 1}")
    tab.press("right")
  }

  expect tab.count(css(".stage .notice")) == notices and tab.count(css(".stage .low-note")) == 1
  expect_fit(tab, has_buttons: number == 9)
}

// These windows are too low for any set, so the stage is as tall as the set needs.
test "a set needs no more height when it sits low" {
  set_time_limit(120s)
  (width, height) = each((320, 330), (480, 200))
  var heights = List<F64>()
  for is_from_floor in [false, true] {
    var workout = example.squat_day()
    workout.is_from_floor = is_from_floor
    workout.change_set(workout.sets[0].id, it => it.pin = [kg(15), lb(25)])
    tab = open_workout(workout)
    tab.click("Start lifting")
    tab.resize(width, height)
    expect tab.count(css(".stage .low-note")) == if is_from_floor { 1 } else { 0 }
    heights.push(tab.bounding_box(css(".stage")).height)
    expect tab.bounding_box(css(".stage")).height > tab.bounding_box(css(".scroller")).height
    tab.close()
  }

  expect heights[1] <= heights[0]
}

fn expect_fit(tab: BrowserTab, has_buttons: Bool = true) {
  for (width, height) in windows {
    tab.resize(width, height)
    if has_buttons {
      expect tab.bounding_boxes(css(".stage button")).all(box => box.height >= 44.0)
    }

    parts = tab.bounding_boxes(
      css(
        ".session :is(button, hgroup, .total, .barbell, .plate-tag, .notice > :first-child, .stray-note, .low-note)"
      )
    )
    for at, box in parts {
      expect is_in_window(box, width, height)
      expect not parts[..at].any(other => other.overlaps(box))
    }

    expect is_inside(tab.bounding_box(css(".stage")), tab.bounding_box(css(".scroller")))
    expect tab.bounding_box(css(".stage .barbell")).height >= 40.0
  }
}

test "the lifting screen says that a work set is Exact, and never that a warm-up is" {
  tab = open_sets([exact(warm_up(95)), work(135), work(185)])
  tab.click("Exact, for set 3")
  tab.click("Start lifting")
  for line in ["Set 1 of 3 · Warm-up", "Set 2 of 3 · Work set", "Set 3 of 3 · Exact"] {
    expect tab.texts(css(".stage hgroup p")) == [line]
    tab.press("right")
  }
}

// Goes on from 405 lb to the partner's 101 lb, which takes many plates off and puts many on.
fn open_long_change(partner: Str) -> BrowserTab {
  pounds = [lb(45), lb(45), lb(45), lb(35), lb(25), lb(25), lb(10), lb(10), lb(5), lb(2.5)]
  rack = rack_of_pairs(pounds + [kg(20), kg(15), kg(10), kg(1.25)])
  var workout = workout_of(rack, [work(405), partners(work(101))])
  workout.rename(:second, partner)
  tab = open_workout(workout)
  tab.resize(480, 320)
  tab.click("Start lifting")
  tab.press("right")
  tab
}

fn expect_buttons_in_view(tab: BrowserTab, width: Int, height: Int) {
  buttons = tab.bounding_boxes(css(".session footer button"))
  expect buttons.size == 2
  for box in buttons { expect is_in_window(box, width, height) }
}

const stage_parts = ".stage :is(button, hgroup > *, .total, .barbell, .plate-tag, .notice)"

// Each part of the set is wholly in view at some point, as it's scrolled from the top.
fn expect_within_reach(tab: BrowserTab, width: Int, height: Int, scrolls: Int = 0) {
  var is_seen = List.filled(tab.count(css(stage_parts)), false)
  for _ in 0..=scrolls {
    expect_buttons_in_view(tab, width, height)
    header = tab.bounding_box(css(".session header"))
    expect is_in_window(header, width, height)
    top = header.y + header.height
    bottom = tab.bounding_box(css(".session footer")).y
    between = BoundingBox { x: 0.0, y: top, width: F64(width), height: bottom - top }
    for at, box in tab.bounding_boxes(css(stage_parts)) {
      if is_inside(box, between) { is_seen[at] = true }
    }

    if not is_seen.has(false) { return }
    tab.scroll_by(css(".stage"), 0.0, 40.0)
  }

  expect not is_seen.has(false)
}

test "a long change of plates fits the lowest window, with nothing to scroll to" {
  tab = open_long_change("")
  expect tab.is_visible("Clear the bar")
  expect_within_reach(tab, 480, 320, scrolls: 0)
}

test "with a long change and a long name, the buttons are in view and the rest can be reached" {
  expect_within_reach(open_long_change("Alexandria Wainright"), 480, 320, scrolls: 5)
}

test "whatever a screen holds, its buttons are in view, and the rest can be reached from the top" {
  set_time_limit(120s)
  (width, height) = each((320, 568), (480, 320), (844, 390), (1024, 640))
  pairs = List.filled(25, lb(10)) + List.filled(5, kg(1.25))
  sets = [LiftSet { ..work(101), pin: pairs }, work(549), work(45)]
  var workout = workout_of(rack_of_pairs(pairs), sets, is_from_floor: true)
  workout.rename(:first, "W".repeat(20))
  tab = open_workout(workout)
  tab.resize(width, height)
  tab.click("Start lifting")
  for _ in 0..=sets.size {
    expect_within_reach(tab, width, height, scrolls: 25)
    expect not tab.overflows_horizontally(css(".stage"))
    tab.press("right")
  }
}
