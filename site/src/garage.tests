// What the page tests share: a small garage whose answers can be worked out by hand.
import json
import test_tabs { BoundingBox, BrowserTab, css, open_blank_tab, open_tab }
import ./rules/fixtures {
  by_pounds, floor_pairs, large_pairs, rack_of_pairs, small_pairs, work, workout_of,
}
import ./rules/weight { Amount }
import ./rules/workout { Leeway, LiftSet, Workout }

// Opens the page with a 45 lb bar, no collars, a pair each of 45, 35, 25 and 10 lb plates, and a
// work set at each of these weights.
pub fn open_garage(targets: [Amount]) -> BrowserTab { open_sets(targets.map(work)) }

// The same garage, with any sets.
pub fn open_sets(sets: [LiftSet], leeway: Leeway = Leeway {}) -> BrowserTab {
  open_workout(workout_of(rack_of_pairs(small_pairs), sets, leeway: leeway))
}

// The same bar, with three pairs of 45, two of 10, and one each of 25, 5 and 2.5 lb, and this many
// pounds of leeway for work sets.
pub fn open_large_garage(sets: [LiftSet], work_leeway: Amount = 5) -> BrowserTab {
  rack = rack_of_pairs(large_pairs)
  open_workout(workout_of(rack, sets, work_leeway: by_pounds(work_leeway)))
}

// The same bar, with two pairs each of 45 and 25 lb, and one each of 35, 10 and 5 lb. Lifting from
// the floor is switched off.
pub fn open_deadlift_garage(sets: [LiftSet], work_leeway: Amount = 0) -> BrowserTab {
  rack = rack_of_pairs(floor_pairs)
  open_workout(workout_of(rack, sets, work_leeway: by_pounds(work_leeway)))
}

pub const floor_switch = "Lifting from the floor"

pub fn open_workout(workout: Workout) -> BrowserTab {
  tab = open_tab("/")
  tab.store(:unsent, "workout", json.encode(workout))
  tab.reload()
  tab
}

pub fn totals(tab: BrowserTab) -> List<Text> { tab.texts(css(".set .total strong")) }

// Reads the plates that are drawn for each set, and checks that both ends have the same.
pub fn stacks(tab: BrowserTab) -> List<Text> {
  List.filled_by(tab.count(css(".set")), at => {
    left = tab.texts(css("#set-{at + 1} .end-left .plate"))
    expect left == tab.texts(css("#set-{at + 1} .end-right .plate"))
    left.join(", ")
  })
}

// Opens the page on a touch screen of this size.
pub fn open_on_phone(workout: Workout, width: Int, height: Int) -> BrowserTab {
  tab = open_blank_tab()
  tab.add_touch_screen()
  tab.resize(width, height)
  tab.visit("/")
  tab.store(:unsent, "workout", json.encode(workout))
  tab.reload()
  tab
}

pub fn is_inside(box: BoundingBox, frame: BoundingBox) -> Bool {
  // Scrolling goes by whole pixels, and layout doesn't.
  box.x > frame.x - 1.0
    and box.y > frame.y - 1.0
    and box.x + box.width < frame.x + frame.width + 1.0
    and box.y + box.height < frame.y + frame.height + 1.0
}

pub fn window_of(width: Int, height: Int) -> BoundingBox {
  BoundingBox { x: 0.0, y: 0.0, width: F64(width), height: F64(height) }
}
