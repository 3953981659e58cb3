import test_tabs { BoundingBox, BrowserTab, css }
import ../garage { open_workout }
import ../rules/model { rack_of_pairs, workout_of }
import ../rules/weight { Weight, kg, lb }
import ../rules/workout { LiftSet }

with test_tabs

// The 45 stays on throughout, the 25 for three sets in every five, and `odd` for one of those.
fn open_long_workout(count: Int, odd: Weight = kg(1.25)) -> BrowserTab {
  pairs = [lb(45), lb(25), odd]
  sets = List.filled_by(count, at => LiftSet {
    id: 0,
    target: lb(135),
    pin: pairs[..[1, 2, 3, 2, 1][at % 5]],
  })

  open_workout(workout_of(rack_of_pairs(pairs), sets))
}

fn right(box: BoundingBox) -> F64 { box.x + box.width }

test "a printout has the last of 16 sets" {
  tab = open_long_workout(16)
  tab.resize(700, 900)
  tab.set_printing(true)
  expect right(tab.bounding_box("Go to set 16")) <= 700.0
}

test "a phone says how many of 16 sets are out of view" {
  tab = open_long_workout(16, odd: lb(10))
  tab.resize(390, 800)
  expect tab.is_visible("7 later sets")
}

test "a 1.25 kg plate's row is as tall as the others on a phone" {
  tab = open_long_workout(16)
  tab.resize(390, 800)
  blocks = tab.bounding_boxes(css(".stay"))
  expect blocks.all(box => box.height == blocks[0].height)
}
