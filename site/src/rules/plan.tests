import ./fixtures {
  by_pounds, crowded_pairs, exact, floor_pairs, large_pairs, long_day, partners, pinned,
  rack_of_pairs, small_pairs, warm_up, work, workout_of,
}
import ./stack { describe }
import ./weight { Amount, Thousandths, Weight, kg, lb, mass_label }
import ./workout { Bar, Kind, Leeway, no_leeway }

fn planned(workout: Workout) -> Planned {
  make_plan(workout, Loads(workout.rack, is_from_floor: workout.is_from_floor))
}

fn plan_with(
  pairs: [Weight],
  sets: [LiftSet],
  bar: Bar = Bar {},
  leeway: Leeway = Leeway {},
  work_leeway: Leeway = no_leeway,
  is_from_floor: Bool = false,
) -> Plan {
  workout = workout_of(
    rack_of_pairs(pairs),
    sets,
    bar: bar,
    leeway: leeway,
    work_leeway: work_leeway,
    is_from_floor: is_from_floor,
  )
  planned(workout).plan
}

fn stacks_of(plan: Plan) -> List<Text> { plan.steps.map(step => describe(step.stack)) }

// Says what each set weighs, and how many changes that takes.
fn outcome(plan: Plan) -> Text {
  "{plan.steps.map(step => mass_label(step.total, :lb)).join(", ")} in {plan.changes}"
}

// Gives each set's stack, and how many changes they take.
fn loading(plan: Plan) -> Text { "{stacks_of(plan).join("; ")} in {plan.changes}" }

fn straying(sets: [LiftSet], work_leeway: Leeway = by_pounds(5)) -> Text {
  outcome(plan_with(large_pairs, sets, work_leeway: work_leeway))
}

fn from_floor(sets: [LiftSet], pairs: [Weight] = floor_pairs, work_leeway: Amount = 0) -> Text {
  loading(plan_with(pairs, sets, work_leeway: by_pounds(work_leeway), is_from_floor: true))
}

test "a total includes the bar and both collars" {
  plan = plan_with([lb(45)], [work(145)], bar: Bar { weight: kg(20), collar: kg(2.5) })
  expect plan.steps[0].total == kg(25).mass() + lb(90).mass()
}

test "a target that can't be made is flagged with the loads on each side" {
  plan = plan_with([lb(45), kg(10)], [work(135), work(150), work(40), work(500)])
  expect plan.steps.map(step => step.is_flagged()) == [false, true, true, true]
  expect plan.steps.map(step => step.below.map(it => mass_label(it, :lb)) else "none")
    == ["135 lb", "135 lb", "none", "179.1 lb"]
  expect plan.steps.map(step => step.above.map(it => mass_label(it, :lb)) else "none")
    == ["135 lb", "179.1 lb", "45 lb", "none"]
  expect stacks_of(plan)[..3] == ["45 lb", "45 lb", "no plates"]
}

test "there's a plan with no sets, and with no plates" {
  expect plan_with([lb(45)], []).changes == 0
  expect stacks_of(plan_with([], [work(135)])) == ["no plates"]
}

test "the most sets are planned on the most sizes of plate" {
  set_time_limit(120s)
  pairs = List.filled_by(60, at => {
    amount = Thousandths.units((at / 2 + 1) * 1250)
    if at % 2 == 0 { lb(amount) } else { kg(amount) }
  })

  sets =
    List.filled_by(60, at => LiftSet { ..work(Amount(at * 677 % 2001)), kind: Kind.all[at % 2] })
  work_leeway = each(no_leeway, Leeway { amount: 2000 })
  Planned { plan, figures } =
    planned(workout_of(rack_of_pairs(pairs), sets, work_leeway: work_leeway))
  expect plan.steps.size == 60 and not plan.is_best and plan.changes <= figures.changes_by_hand
}

test "the heaviest of everything is planned" {
  rack = rack_of_pairs(List.filled(60, kg(150)))
  sets = [
    LiftSet { id: 1, target: kg(2000), kind: :warm_up },
    LiftSet { id: 2, target: kg(0), pin: List.filled(60, kg(150)) },
  ]
  bar = Bar { weight: kg(2000), collar: kg(2000) }
  plan = planned(workout_of(rack, sets, bar: bar, leeway: Leeway { amount: 2000 })).plan
  expect plan.steps.map(step => mass_label(step.total, :kg)) == ["6000 kg", "24000 kg"]
  expect plan.changes == 120
}

test "a warm-up that's midway gets the lighter load, unless the heavier saves a change" {
  pairs = [lb(45), lb(2.5)]
  expect stacks_of(plan_with(pairs, [warm_up(137.5), work(140)])) == ["45 lb", "45 lb, 2.5 lb"]
  expect stacks_of(plan_with(pairs, [work(140), partners(warm_up(137.5)), work(140)]))[1]
    == "45 lb, 2.5 lb"
  expect stacks_of(plan_with(pairs, [work(140), warm_up(137.5), work(140)]))[1] == "45 lb"
  expect stacks_of(plan_with([lb(45), lb(44.5)], [warm_up(134.5)])) == ["44.5 lb"]
}

test "a warm-up doesn't stray for nothing, even by under a gram" {
  // These miss by 0.06 g and 0.45 g.
  expect stacks_of(plan_with([kg(25), lb(55.115)], [warm_up(155.231)])) == ["25 kg"]
}

test "the least iron is carried, even if that saves under a kilogram" {
  // One of the plates has to go on twice, and 20 kg is a little lighter than 45 lb.
  expect stacks_of(plan_with([lb(45), kg(20)], [work(133), work(223), work(135)]))[1]
    == "45 lb, 20 kg"
  expect stacks_of(plan_with([lb(45), kg(20)], [work(135), work(223), work(133)]))[1]
    == "45 lb, 20 kg"
}

test "a warm-up isn't given its work set's weight to save changes" {
  expect outcome(plan_with(large_pairs, [warm_up(300), work(315)])) == "295 lb, 315 lb in 10"
}

test "a warm-up stays under its own lifter's work set, and not the partner's" {
  sets = [partners(work(135)), warm_up(105), partners(work(135)), work(115)]
  expect outcome(plan_with(small_pairs, sets, leeway: by_pounds(30)))
    == "135 lb, 95 lb, 135 lb, 115 lb in 8"
  expect outcome(plan_with(large_pairs, [warm_up(130), partners(work(135)), work(185)]))
    == "135 lb, 135 lb, 185 lb in 4"
}

test "a warm-up with no lighter load in its leeway gets its closest" {
  plan = plan_with(small_pairs, [warm_up(110), work(115)])
  expect outcome(plan) == "115 lb, 115 lb in 2"
  expect plan.steps[0].below == lb(95).mass() and plan.steps[0].above == lb(115).mass()
}

test "a warm-up whose target isn't lower than its work set's may stray to it" {
  expect outcome(plan_with(large_pairs, [warm_up(140), work(135)])) == "135 lb, 135 lb in 2"
  expect outcome(plan_with(small_pairs, [warm_up(135), work(135)], leeway: by_pounds(30)))
    == "135 lb, 135 lb in 2"
}

test "a warm-up stays under the load that its work set gets, whether that's chosen or pinned" {
  (work_set, expected) = each(
    (LiftSet { ..work(125), rounding: :up }, "115 lb, 135 lb in 4"),
    (LiftSet { ..work(125), rounding: :down }, "95 lb, 115 lb in 4"),
    (pinned(work(135), [35]), "95 lb, 115 lb in 4"),
  )
  expect outcome(plan_with(small_pairs, [warm_up(105), work_set], leeway: by_pounds(30)))
    == expected
}

test "a pin or a chosen load on a warm-up stands, though it's the work set's weight" {
  first = each(LiftSet { ..warm_up(105), rounding: :up }, pinned(warm_up(105), [35]))
  expect outcome(plan_with(small_pairs, [first, work(115)], leeway: by_pounds(30)))
    == "115 lb, 115 lb in 2"
}

test "a work set strays to the edge of its leeway, though its target can be made" {
  expect straying([work(220)]) == "225 lb in 4"
  expect straying([work(220)], work_leeway: each(by_pounds(0), by_pounds(4.999), Leeway {
    amount: 2,
  })) == "220 lb in 10"

  expect straying(
    [work(220)],
    work_leeway: each(Leeway { amount: 2.5 }, Leeway { amount: 2.3, measure: :kg }),
  ) == "225 lb in 4"
}

test "Exact takes away a work set's leeway, and not a warm-up's" {
  expect straying([exact(work(220))]) == "220 lb in 10"
  expect straying([exact(warm_up(220))]) == "225 lb in 4"
}

test "a work set keeps clear of its own lifter's others, and goes nearer to one that's pinned" {
  expect straying([work(220), work(225)]) == "215 lb, 225 lb in 10"
  expect straying([partners(work(220)), work(225)]) == "225 lb, 225 lb in 4"
  expect straying([pinned(work(230), [45, 45, 2.5]), work(220)]) == "230 lb, 225 lb in 6"
  expect straying([exact(work(230)), work(220)]) == "230 lb, 220 lb in 12"
}

test "work sets with one target may differ" {
  expect straying([work(140), partners(exact(work(135))), exact(work(140))])
    == "135 lb, 135 lb, 140 lb in 4"
}

test "a work set goes under its plain load only if that's above all that its warm-ups may get" {
  expect straying([warm_up(130), work(140)]) == "135 lb, 140 lb in 4"
  expect straying([partners(warm_up(130)), work(140)]) == "135 lb, 135 lb in 2"
  expect straying([warm_up(120), work(140)]) == "115 lb, 135 lb in 6"
  expect straying([pinned(warm_up(120), [45]), work(140)]) == "135 lb, 140 lb in 4"
}

test "a work set's chosen load stands, and one with no load in its leeway gets its closest" {
  expect straying([work(222)]) == "225 lb in 4"
  expect straying([LiftSet { ..work(222), rounding: :down }]) == "220 lb in 10"
  expect straying([work(222)], work_leeway: by_pounds(1)) == "220 lb in 10"
}

test "work sets with different targets and the same plain load don't stray" {
  sets = [work(113), work(120), partners(work(135))]
  expect outcome(plan_with(small_pairs, sets, work_leeway: by_pounds(25)))
    == "115 lb, 115 lb, 115 lb in 2"
  expect outcome(plan_with(small_pairs, sets[1..], work_leeway: by_pounds(25)))
    == "135 lb, 135 lb in 2"
}

test "of the shortest plans, the work sets' misses count before the warm-ups'" {
  sets = [partners(warm_up(95)), work(110)]
  expect outcome(plan_with(small_pairs, sets, leeway: by_pounds(20), work_leeway: by_pounds(25)))
    == "115 lb, 115 lb in 2"
}

test "a pound of leeway takes the owner's day from 76 changes to 52" {
  set_time_limit(120s)
  strict = planned(long_day(no_leeway))
  expect strict.plan.changes == 76 and strict.figures.saved_by_straying == 0
  Planned { plan, figures } = planned(long_day(by_pounds(1)))
  expect plan.changes == 52 and figures.saved_by_straying == 24 and plan.is_best
}

test "with too many stacks to try, leeway for work sets never costs a change" {
  set_time_limit(120s)
  var workout = long_day(by_pounds(each(25, 2000)))
  if each(false, true) { workout.rack = rack_of_pairs(crowded_pairs()) }

  Planned { plan, figures } = planned(workout)
  workout.work_leeway.amount = 0
  strict = planned(workout).plan
  expect not plan.is_best and plan.changes <= strict.changes
  expect figures.saved_by_straying == strict.changes - plan.changes
}

test "from the floor, a set has a full-size plate even if that takes more changes" {
  expect loading(plan_with(floor_pairs, [work(165)])) == "35 lb, 25 lb in 4"
  expect from_floor([each(work(165), partners(work(165)))]) == "45 lb, 10 lb, 5 lb in 6"
}

test "of the plans that have full-size plates, the shortest is taken" {
  sets = [work(155), work(245), work(145)]
  off = plan_with(floor_pairs, sets)
  expect off.changes == 8
  expect off.steps.map(step => step.stack.has(lb(45))) == [false, true, false]
  expect from_floor(sets) == "45 lb, 10 lb; 45 lb, 10 lb, 45 lb; 45 lb, 5 lb in 8"
}

test "the full-size plate needn't be innermost, or the same one" {
  expect from_floor([work(155), work(265)], pairs: [lb(100), lb(45), lb(10)])
    == "10 lb, 45 lb; 10 lb, 100 lb in 6"
}

test "a 20 kg plate is full-size" {
  pairs = [kg(20), kg(15), kg(10), kg(10), kg(5)]
  sets = [LiftSet { id: 0, target: kg(70) }, LiftSet { id: 0, target: kg(90) }]
  expect loading(plan_with(pairs, sets, bar: Bar { weight: kg(20) }, is_from_floor: true))
    == "20 kg, 5 kg; 20 kg, 5 kg, 10 kg in 6"
}

test "a set strays to a full-size plate only within its leeway" {
  expect from_floor([warm_up(129)]) == "45 lb in 2"
  expect from_floor([warm_up(128)]) == "35 lb, 5 lb in 4"
  expect from_floor([work(125)], work_leeway: 10) == "45 lb in 2"
  expect from_floor([work(125)], work_leeway: 9) == "35 lb, 5 lb in 4"
  expect from_floor([exact(work(125))], work_leeway: 10) == "35 lb, 5 lb in 4"
}

test "a full-size plate doesn't take a warm-up to its work set's weight" {
  expect from_floor([warm_up(129), work(135)]) == "35 lb, 5 lb; 45 lb in 6"
}

test "a pin or a chosen load stands, though it has no full-size plate" {
  expect from_floor([pinned(work(165), [25, 35])]) == "25 lb, 35 lb in 4"
  expect from_floor([LiftSet { ..warm_up(133), rounding: :down }]) == "35 lb, 5 lb in 4"
  expect from_floor([LiftSet { ..work(167), rounding: :down }]) == "45 lb, 10 lb, 5 lb in 6"
}

test "a work set doesn't stray to a full-size plate if that would take more changes than 0 does" {
  sets = [work(95), work(115), work(95)]
  workout =
    workout_of(rack_of_pairs(floor_pairs), sets, work_leeway: by_pounds(20), is_from_floor: true)
  Planned { plan, figures } = planned(workout)
  expect loading(plan) == "25 lb; 25 lb, 10 lb; 25 lb in 4"
  expect plan.is_best and figures.held_back.full_size_plate and figures.saved_by_straying == 0
}

test "work sets stray to full-size plates if the leeway pays for that, the earlier ones first" {
  // At 0, the last set takes 2 changes. Its leeway saves those, which pays for one 45.
  light = exact(work(95))
  sets = [light, work(115), light, work(115), light, partners(work(105))]
  expect from_floor(sets, work_leeway: 20) == "25 lb; 45 lb; 25 lb; 25 lb, 10 lb; 25 lb; 25 lb in 8"
}

test "the most sets are planned when every full-size plate would cost a change" {
  set_time_limit(120s)
  rack = long_day(no_leeway).rack
  sets = [exact(work(95))] + List.filled(59, partners(work(95)))
  workout = workout_of(rack, sets, work_leeway: by_pounds(40), is_from_floor: true)
  Planned { plan, figures } = planned(workout)
  expect plan.changes == 2 and figures.held_back.full_size_plate and not plan.is_best
}
