import json
import test_tabs { BrowserTab, css, open_tab }
import ../garage { floor_switch, open_garage, open_sets, open_workout, totals, write_save }
import ../rules/fixtures {
  by_pounds, crowded_pairs, floor_pairs, large_pairs, long_day, rack_of_pairs, warm_up, work,
  workout_of,
}
import ../rules/weight { Amount, Weight, lb }
import ../rules/workout { LiftSet, no_leeway }

with test_tabs

test "the overview counts the changes, and what planning saved" {
  // The 25 goes on, the 45 goes on and off, and the 25 comes off. With the 45 inside, the 25 would
  // go on and off three times.
  tab = open_garage([95, 185, 95])
  expect tab.is_visible("4 plate changes on each end")
  expect tab.texts(css(".saving")) == ["4 saved by planning"]
  expect tab.has_text(css(".caption"), "would take 8.")
  expect tab.has_text(css(".caption"), "no plan does the sets in this order with fewer changes.")

  tab.click("Build the stack for set 2")
  tab.click("Heaviest inside")
  tab.click("Pin this stack")
  expect tab.is_visible("8 plate changes on each end") and tab.count(css(".saving")) == 0
  expect tab.has_text(
    css(".caption"),
    "no plan that keeps your pins does the sets in this order with fewer changes.",
  )
}

test "the count is of the plates that the instructions list, with the final unloading" {
  tab = if each(true, false) { open_tab("/") } else { open_garage([95, 255, 45]) }
  listed = tab.count(css(".sets .instructions .plate-tag"))
  expect listed > 0 and tab.is_visible("{listed} plate changes on each end")
}

test "a plate's block covers just the sets that it stays on for" {
  tab = open_garage([95, 185, 95])
  expect tab.texts(css(".stay")) == ["25 lb", "45 lb"]
  expect tab.texts(css(".stop")) == ["1 95 lb", "2 185 lb", "3 95 lb"]
  inner = tab.bounding_box(css(".stay", text: "25 lb"))
  outer = tab.bounding_box(css(".stay", text: "45 lb"))
  second = tab.bounding_box("Go to set 2")
  expect outer.x == second.x and outer.width == second.width and outer.y < inner.y
  expect inner.x == tab.bounding_box("Go to set 1").x and inner.width > 3.0 * second.width
}

test "a plan isn't called the best when there were too many stacks to try" {
  rack = rack_of_pairs(crowded_pairs())
  tab = open_garage([])
  write_save(tab, json.encode(workout_of(rack, [LiftSet { id: 1, target: lb(405) }])))

  expect tab.has_text(css(".caption"), "so a shorter plan may exist.")
}

test "the timeline gives each set's real weight, and not its target" {
  expect open_garage([150]).texts(css(".stop")) == ["1 155 lb"]
}

test "a plan isn't called the shortest of all when a chosen load has made it longer" {
  tab = open_garage([135, 137])
  expect tab.is_visible("2 plate changes on each end")
  tab.click("Above: 155 lb, for set 2")
  expect tab.is_visible("4 plate changes on each end")
  expect tab.has_text(css(".caption"), "no plan that keeps your chosen loads does the sets")
}

test "whatever the overview says with no exception is true with nothing pinned or chosen" {
  set_time_limit(120s)
  tab = open_garage([95, 185, 95, 137, 150])
  free = tab.texts(css("h2 b"))
  said_when_free = tab.texts(css(".caption"))[0]
  for number in [4, 5] {
    match each(0..4) {
      0 => {}
      1 => tab.click(css("#set-{number} .choice", showing: "Below"))
      2 => tab.click(css("#set-{number} .choice", showing: "Above"))
      else => {
        tab.click("Build the stack for set {number}")
        tab.click("Put on 25 lb")
        tab.click("Pin this stack")
      }
    }
  }

  caption = tab.texts(css(".caption"))[0]
  expect not caption.contains("no plan does") or tab.texts(css("h2 b")) == free
  if caption.cut_text("Giving each set").1 is some(rest) { expect said_when_free.ends_with(rest) }
}

test "a plan isn't called the shortest of all when a warm-up was held under its work set" {
  // Both closest loads are 115 lb, which takes 2 changes, so planning has saved nothing.
  tab = open_sets([warm_up(110), work(115)], leeway: by_pounds(30))
  expect totals(tab) == ["95 lb", "115 lb"] and tab.is_visible("4 plate changes on each end")
  expect tab.count(css(".saving")) == 0
  expect tab.texts(css(".caption"))[0]
    .ends_with("fewer changes, unless a warm-up is as heavy as its work set.")

  tab.type("Lifter of set 1", "Partner")
  expect tab.is_visible("2 plate changes on each end")
  expect tab.texts(css(".caption"))[0].ends_with("fewer changes.")
}

fn caption_of(tab: BrowserTab) -> Text { tab.texts(css(".caption"))[0] }

test "a pound of leeway saves the owner's day 24 changes, and quiets every flag" {
  set_time_limit(120s)
  tab = open_workout(long_day(no_leeway))
  expect tab.is_visible("76 plate changes on each end") and tab.count(css(".stray-saving")) == 0
  expect tab.count(css(".flag:not(.quiet)")) == 8

  tab.type("Work sets may stray", "1")
  tab.press("enter")
  expect tab.is_visible("52 plate changes on each end")
  expect tab.texts(css(".stray-saving")) == ["Letting work sets stray saves 24"]
  expect caption_of(tab).contains("With no leeway for work sets, the plan would take 76.")
  expect tab.count(css(".flag.quiet")) == 16 and tab.count(css(".flag:not(.quiet)")) == 0
}

test "a plan isn't called the shortest of all when an Exact set has made it longer" {
  tab = open_sets([work(220)], pairs: large_pairs, work_leeway: by_pounds(5))
  expect tab.texts(css(".stray-saving")) == ["Letting work sets stray saves 6"]
  expect caption_of(tab).contains("no plan does the sets in this order with fewer changes.")

  tab.click("Exact, for set 1")
  expect tab.is_visible("10 plate changes on each end") and tab.count(css(".stray-saving")) == 0
  expect caption_of(tab).contains("no plan that keeps your Exact sets does the sets")
}

test "a plan isn't called the shortest of all when a work set's leeway was held back" {
  (first, second) = each((work(220), work(225)), (warm_up(130), work(140)))
  tab = open_sets([first, second], pairs: large_pairs, work_leeway: by_pounds(5))
  expect caption_of(tab).contains(
    "fewer changes, unless a work set uses leeway that's held back to keep its lifter's weights in order."
  )

  tab.type("Lifter of set 1", "Partner")
  expect caption_of(tab).contains("fewer changes.")
}

test "a warm-up is said to be held under its work set's plain load, when that set may stray" {
  // The warm-up can't have 220 lb, though the work set could have 225 lb.
  tab = open_sets([warm_up(215), work(220)], pairs: large_pairs, work_leeway: by_pounds(5))
  expect caption_of(tab)
    .contains("unless a warm-up is as heavy as its work set would be with no leeway, or a work set")
}

test proviso {
  true, true, false => " that keeps your pins and chosen loads"
  true, true, true  => " that keeps your pins, chosen loads and Exact sets"
}

test "a plan isn't called the shortest of all when a full-size plate has made it longer" {
  tab = open_sets([work(165)], pairs: floor_pairs)
  expect caption_of(tab).ends_with(
    "no plan does the sets in this order with fewer changes. Giving each set its closest load, heaviest plate first, would take 6."
  )
  tab.click(floor_switch)
  expect tab.is_visible("6 plate changes on each end") and tab.count(css(".saving")) == 0
  expect caption_of(tab).ends_with("fewer changes, unless a set gives up its full-size plate.")
}

test "what the work sets' leeway saves is counted with full-size plates on both sides" {
  // At 0 this is a 45, a 10 and a 5, and not the 35 and 25 that would take 4.
  tab = open_sets([work(165)], pairs: floor_pairs, work_leeway: by_pounds(10))
  tab.click(floor_switch)
  expect totals(tab) == ["155 lb"] and tab.is_visible("4 plate changes on each end")
  expect tab.texts(css(".stray-saving")) == ["Letting work sets stray saves 2"]
  expect caption_of(tab).contains("With no leeway for work sets, the plan would take 6.")
}

test "the overview says why a work set doesn't stray to a full-size plate" {
  reason = "A work set could stray to a full-size plate, but sits low"
  tab = open_sets([work(95), work(115), work(95)], pairs: floor_pairs, work_leeway: by_pounds(20))
  expect not caption_of(tab).contains(reason)
  tab.click(floor_switch)
  expect totals(tab) == ["95 lb", "115 lb", "95 lb"] and caption_of(tab).contains(reason)
  tab.click("Remove set 3")
  expect totals(tab) == ["95 lb", "135 lb"] and not caption_of(tab).contains(reason)
}

// Returns the plan's changes, and what the overview says of loading these work sets by hand.
fn savings_for(pairs: [Weight], targets: [Amount]) -> List<Text> {
  tab = open_sets(targets.map(work), pairs: pairs)
  said = tab.texts(css("h2 b, .saving"))
  if caption_of(tab).cut_text("heaviest plate first, ").1 is some(rest) {
    said + [rest]
  } else {
    said
  }
}

test "no saving is shown when loading by hand gives the same plan" {
  pairs = [lb(45), lb(25), lb(5)] + List.filled(each(0, 1), lb(25))
  expect savings_for(pairs, [135, 145]) == ["4"]
}

test "the saving is against a 45 and a 5, though two 25s make the same load" {
  expect savings_for([lb(45), lb(25), lb(25), lb(5)], [145, 95, 145])
    == ["6", "4 saved by planning", "would take 10."]
}

test "by hand, a plate is left out if the load can't be made with it" {
  expect savings_for([lb(45), lb(35), lb(25)], [165, 115, 255])
    == ["8", "2 saved by planning", "would take 10."]
}

test "planning saves the example 24 changes" {
  expect open_tab("/").texts(css("h2 b, .saving")) == ["26", "24 saved by planning"]
}
