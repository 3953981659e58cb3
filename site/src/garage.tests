// What the page tests share: ways to open the page on a workout, and to read it back.
import json
import test_tabs { BoundingBox, BrowserTab, css, open_blank_tab, open_tab }
import ./rules/fixtures { rack_of_pairs, small_pairs, work, workout_of }
import ./rules/weight { Amount, Weight }
import ./rules/workout { Leeway, LiftSet, Workout, no_leeway }

pub const floor_switch = "Lifting from the floor"

// Opens the page with a 45 lb bar, no collars, the small rack and a work set at each target.
pub fn open_garage(targets: [Amount]) -> BrowserTab { open_sets(targets.map(work)) }

// The same bar, with any sets and plates.
pub fn open_sets(
  sets: [LiftSet],
  pairs: [Weight] = small_pairs,
  leeway: Leeway = Leeway {},
  work_leeway: Leeway = no_leeway,
) -> BrowserTab {
  open_workout(workout_of(rack_of_pairs(pairs), sets, leeway: leeway, work_leeway: work_leeway))
}

pub fn open_workout(workout: Workout) -> BrowserTab { open_save(json.encode(workout)) }

pub fn open_save(text: Str) -> BrowserTab {
  tab = open_tab("/")
  reload_with(tab, text)
  tab
}

// Opens the page on a touch screen of this size. With no workout, it's a first visit.
pub fn open_on_phone(width: Int, height: Int, workout: Workout? = none) -> BrowserTab {
  tab = open_blank_tab()
  tab.add_touch_screen()
  tab.resize(width, height)
  tab.visit("/")
  if workout is some(saved) { reload_with(tab, json.encode(saved)) }
  tab
}

fn reload_with(tab: BrowserTab, save: Str) {
  write_save(tab, save)
  tab.reload()
}

// The page takes this for another tab's edit, if it hears of it.
pub fn write_save(tab: BrowserTab, text: Str?, is_heard: Bool = true) {
  tab.store(:unsent, "workout", text, is_heard: is_heard)
}

pub fn save_in(tab: BrowserTab) -> Text? { tab.stored(:unsent, "workout") }

pub fn totals(tab: BrowserTab) -> List<Text> { tab.texts(css(".set .total strong")) }

// Reads the plates that are drawn for each set, and checks that both ends have the same.
pub fn stacks(tab: BrowserTab) -> List<Text> {
  List.filled_by(tab.count(css(".set")), at => {
    left = tab.texts(css("#set-{at + 1} .end-left .plate"))
    expect left == tab.texts(css("#set-{at + 1} .end-right .plate"))
    left.join(", ")
  })
}

pub fn is_inside(box: BoundingBox, frame: BoundingBox) -> Bool {
  // Scrolling goes by whole pixels, and layout doesn't.
  box.x > frame.x - 1.0
    and box.y > frame.y - 1.0
    and box.x + box.width < frame.x + frame.width + 1.0
    and box.y + box.height < frame.y + frame.height + 1.0
}

pub fn is_in_window(box: BoundingBox, width: Int, height: Int) -> Bool {
  box.x >= 0.0
    and box.y >= 0.0
    and box.x + box.width <= F64(width)
    and box.y + box.height <= F64(height)
}
