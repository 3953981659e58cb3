import test_tabs { BoundingBox, BrowserTab, css }
import ../garage { open_sets }
import ../rules/weight { Weight, kg, lb }
import ../rules/workout { LiftSet }

with test_tabs

// The 45 stays on throughout, the 25 for three sets in every five, and `odd` for one of those.
fn stack_at(at: Int, odd: Weight) -> List<Weight> {
  [lb(45), lb(25), odd][..[1, 2, 3, 2, 1][at % 5]]
}

fn open_long_workout(count: Int, odd: Weight = kg(1.25)) -> BrowserTab {
  sets = List.filled_by(count, at => LiftSet { id: 0, target: lb(135), pin: stack_at(at, odd) })
  open_sets(sets, pairs: [lb(45), lb(25), odd])
}

fn right(box: BoundingBox) -> F64 { box.x + box.width }

// Scrolling stops on whole pixels, so this allows for one.
fn spans(outer: BoundingBox, inner: BoundingBox) -> Bool {
  outer.x - 1.0 <= inner.x and right(inner) <= right(outer) + 1.0
}

test "a printout has the last of 16 sets" {
  tab = open_long_workout(16)
  tab.resize(700, 900)
  tab.set_printing(true)
  expect right(tab.bounding_box("Go to set 16")) <= 700.0
}

test "a phone says how many of 16 sets are out of view" {
  tab = open_long_workout(16, odd: lb(10))
  tab.resize(390, 800)
  expect tab.is_visible("7 later sets")
}

test "a 1.25 kg plate's row is as tall as the others on a phone" {
  tab = open_long_workout(16)
  tab.resize(390, 800)
  blocks = tab.bounding_boxes(css(".stay"))
  expect blocks.all(box => box.height == blocks[0].height)
}

// The second has the longest label that a plate can.
const odd_plates = [kg(1.25), kg(149.995)]

test "a printout has every set, under just its own plates" {
  set_time_limit(120s)
  (count, odd) =
    each((1, odd_plates[0]), (12, odd_plates[1]), (13, odd_plates[0]), (60, odd_plates[1]))
  tab = open_long_workout(count, odd: odd)
  tab.set_printing(true)
  for width in [480, 700, 1000] {
    tab.resize(width, 900)
    sheet = tab.bounding_box(css(".caption"))
    stops = tab.bounding_boxes(css(".stop"))
    blocks = tab.bounding_boxes(css(".stay"))
    weights = tab.texts(css(".stay"))
    expect tab.texts(css(".stop .lifter")) == List.filled_by(count, at => "{at + 1}")
    for at, stop in stops {
      expect spans(sheet, stop)
      top = stops.filter(it => it.y < stop.y).map(it => it.y).last() else 0.0
      var plates = List<(Int, Text)>()
      for index, block in blocks {
        if top < block.y < stop.y and spans(block, stop) {
          plates.push(((stop.y - block.y).to_int_clamped(0, 1000), weights[index]))
        }
      }

      expect plates.sorted().map(it => it.1) == stack_at(at, odd).map(it => it.label())
    }

    for index, label in tab.bounding_boxes(css(".stay span")) { expect spans(blocks[index], label) }
  }
}

fn expect_all_accounted_for(tab: BrowserTab) {
  frame = tab.bounding_box(css(".timeline"))
  stops = tab.bounding_boxes(css(".stop"))
  earlier = stops.count(it => it.x < frame.x - 1.0)
  later = stops.count(it => right(it) > right(frame) + 1.0)
  expect tab.texts(css(".earlier"))
    == if earlier == 0 { [] } else { [earlier.with_noun("earlier set", "earlier sets")] }
  expect tab.texts(css(".later"))
    == if later == 0 { [] } else { [later.with_noun("later set", "later sets")] }

  blocks = tab.bounding_boxes(css(".stay"))
  labels = tab.bounding_boxes(css(".stay span"))
  for index, block in blocks {
    expect block.height == blocks[0].height
    if block.overlaps(frame) {
      expect spans(frame, labels[index]) and spans(block, labels[index])
    }
  }
}

test "a scrolled timeline counts the sets out of view, and each block in view has its weight" {
  set_time_limit(120s)
  (count, odd) = each((5, odd_plates[0]), (16, odd_plates[0]), (60, odd_plates[1]))
  tab = open_long_workout(count, odd: odd)
  for width in [320, 390, 768, 1280] {
    tab.resize(width, 800)
    for distance in [0.0, 70.0, 130.0, 5000.0, -95.0, -5000.0] {
      tab.scroll_by(css(".timeline"), distance, 0.0)
      expect_all_accounted_for(tab)
    }

    expect not tab.overflows_horizontally(css("html"))
  }
}

test "the timeline's counts follow the sets, and their buttons turn the page" {
  set_time_limit(120s)
  tab = open_long_workout(20, odd: lb(10))
  tab.resize(390, 800)
  tab.click("11 later sets")
  expect tab.texts(css(".pager button")) == ["9 earlier sets", "2 later sets"]
  tab.click("2 later sets")
  expect tab.texts(css(".pager button")) == ["11 earlier sets"]
  tab.click("Remove set 1")
  expect_all_accounted_for(tab)
  tab.click("10 earlier sets")
  expect tab.texts(css(".pager button")) == ["1 earlier set", "9 later sets"]
  tab.set_printing(true)
  tab.set_printing(false)
  expect_all_accounted_for(tab)
  tab.click("1 earlier set")
  for _ in 0..10 { tab.click("Remove set 1") }
  expect tab.count(css(".pager")) == 0 and not tab.overflows_horizontally(css(".timeline"))
  tab.click("Repeat set 1")
  expect tab.texts(css(".pager button")) == ["1 later set"]
}
