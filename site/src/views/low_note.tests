import test_tabs { BrowserTab, css }
import ../garage { floor_switch, open_sets, open_workout, stacks }
import ../rules/fixtures { floor_pairs, pinned, rack_of_pairs, warm_up, work, workout_of }
import ../rules/weight { kg, lb }
import ../rules/workout { Bar, LiftSet }

with test_tabs

// Returns the numbers of the sets that say so, and checks that the lifting screen has the same.
fn low_sets(tab: BrowserTab) -> List<Int> {
  var numbers = List<Int>()
  tab.click("Start lifting")
  for number in 1..=tab.count(css(".set")) {
    listed = tab.texts(css("#set-{number} .low-note"))
    expect tab.texts(css(".stage .low-note.quiet")) == listed
    if not listed.is_empty() {
      expect listed == ["No full-size plate, so the bar sits low."]
      numbers.push(number)
    }

    tab.press("right")
  }

  expect tab.count(css(".stage .low-note")) == 0
  tab.click("Done")
  numbers
}

test "sets with no full-size plate say that the bar sits low, but only from the floor" {
  set_time_limit(120s)
  tab = open_sets([warm_up(132), work(182)], pairs: [lb(43.5), lb(25)])
  expect low_sets(tab) == []
  tab.click(floor_switch)
  expect stacks(tab) == ["43.5 lb", "43.5 lb, 25 lb"]
  expect tab.is_visible("4 plate changes on each end") and low_sets(tab) == [1, 2]
}

test "the bare bar and a low pin sit low, and a set that's given a full-size plate doesn't" {
  set_time_limit(120s)
  tab = open_sets([warm_up(45), work(165), pinned(work(165), [35, 25])], pairs: floor_pairs)
  expect low_sets(tab) == []
  tab.click(floor_switch)
  expect low_sets(tab) == [1, 3]
  tab.click("Pin set 3")
  expect low_sets(tab) == [1]
}

test "a set on a 20 kg plate, or on a 44 lb one, isn't said to sit low" {
  set_time_limit(120s)
  in_kilos = workout_of(
    rack_of_pairs([kg(20), kg(15), kg(10), kg(10), kg(5)]),
    [LiftSet { id: 0, target: kg(70) }, LiftSet { id: 0, target: kg(90) }],
    bar: Bar { weight: kg(20) },
  )
  tab = open_workout(each(in_kilos, workout_of(rack_of_pairs([lb(44)]), [work(133)])))
  tab.click(floor_switch)
  expect tab.is_checked(floor_switch) and low_sets(tab) == []
}
