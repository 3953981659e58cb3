import ./fixtures { by_pounds, pinned, rack_of_pairs, warm_up, work }
import ./weight { kg, lb, mass_label }
import ./workout { Leeway, Workout }

// With its collars, this bar can be 50, 70, 100, 120, 140, 160, 190 or 210 lb.
const bar = Bar { weight: lb(45), collar: lb(2.5) }

fn allowed(set: LiftSet, leeway: Leeway = Leeway { amount: 10 }) -> Text {
  goal = goal_for(
    set,
    bar,
    Workout(leeway: leeway).leeway_for(set),
    Loads(rack_of_pairs([lb(45), lb(25), lb(10)])),
  )
  low = mass_label(goal.low + lb(50).mass(), :lb)
  high = mass_label(goal.high + lb(50).mass(), :lb)
  if low == high { low } else { "{low} to {high}" }
}

test "a work set gets its target, or else the closest load, with ties going light" {
  expect allowed(work(140)) == "140 lb"
  expect allowed(work(151)) == "160 lb"
  expect allowed(work(150)) == "140 lb"
  expect allowed(work(45)) == "50 lb"
  expect allowed(LiftSet { id: 0, target: kg(200) }) == "210 lb"
}

test "a warm-up may stray by a percentage, pounds or kilograms" {
  expect allowed(warm_up(140)) == "126 lb to 154 lb"
  expect allowed(warm_up(145), leeway: by_pounds(5)) == "140 lb to 150 lb"
  expect allowed(warm_up(140), leeway: Leeway { amount: 1, measure: :kg }) == "137.8 lb to 142.2 lb"
}

test "a warm-up with no load in its leeway gets the closest" {
  expect allowed(warm_up(86)) == "100 lb"
}

test "the lifter may choose the side, if it has a load and the target can't be made" {
  expect allowed(LiftSet { ..work(141), rounding: :up }) == "160 lb"
  expect allowed(LiftSet { ..warm_up(159), rounding: :down }) == "140 lb"
  expect allowed(LiftSet { ..work(300), rounding: :up }) == "210 lb"
  expect allowed(LiftSet { ..warm_up(140), rounding: :up }) == "126 lb to 154 lb"
}

test "a pin holds only while the rack has its plates" {
  expect allowed(pinned(work(140), [10])) == "70 lb"
  expect allowed(pinned(work(140), [10, 10])) == "140 lb"
}
