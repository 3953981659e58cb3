import ./model { rack_of_pairs }
import ./weight { kg, lb, mass_label }
import ./workout { Leeway, Workout }

// With its collars, this bar can be 50, 70, 100, 120, 140, 160, 190 or 210 lb.
const bar = Bar { weight: lb(45), collar: lb(2.5) }

fn allowed(set: LiftSet, leeway: Leeway = Leeway { amount: 10 }) -> Text {
  goal = goal_for(
    set,
    bar,
    Workout(leeway: leeway).slack_for(set),
    Loads(rack_of_pairs([lb(45), lb(25), lb(10)])),
  )
  low = mass_label(goal.low + lb(50).mass(), :lb)
  high = mass_label(goal.high + lb(50).mass(), :lb)
  if low == high { low } else { "{low} to {high}" }
}

fn work(target: Weight) -> LiftSet { LiftSet { id: 1, target } }
fn warm_up(target: Weight) -> LiftSet { LiftSet { id: 1, target, kind: :warm_up } }

test "a work set gets its target, or else the closest load, with ties going light" {
  expect allowed(work(lb(140))) == "140 lb"
  expect allowed(work(lb(151))) == "160 lb"
  expect allowed(work(lb(150))) == "140 lb"
  expect allowed(work(lb(45))) == "50 lb"
  expect allowed(work(kg(200))) == "210 lb"
}

test "a warm-up may stray by a percentage, pounds or kilograms" {
  expect allowed(warm_up(lb(140))) == "126 lb to 154 lb"
  expect allowed(warm_up(lb(145)), leeway: Leeway { amount: 5, measure: :lb }) == "140 lb to 150 lb"
  expect allowed(warm_up(lb(140)), leeway: Leeway { amount: 1, measure: :kg })
    == "137.8 lb to 142.2 lb"
}

test "a warm-up with no load in its leeway gets the closest" {
  expect allowed(warm_up(lb(86))) == "100 lb"
}

test "the lifter may choose the side, if it has a load and the target can't be made" {
  expect allowed(LiftSet { ..work(lb(141)), rounding: :up }) == "160 lb"
  expect allowed(LiftSet { ..warm_up(lb(159)), rounding: :down }) == "140 lb"
  expect allowed(LiftSet { ..work(lb(300)), rounding: :up }) == "210 lb"
  expect allowed(LiftSet { ..warm_up(lb(140)), rounding: :up }) == "126 lb to 154 lb"
}

test "a pin holds only while the rack has its plates" {
  expect allowed(LiftSet { ..work(lb(140)), pin: some([lb(10)]) }) == "70 lb"
  expect allowed(LiftSet { ..work(lb(140)), pin: some([lb(10), lb(10)]) }) == "140 lb"
}
