// Compares whole plans with trying every order of every stack. The model is written from README.md,
// and uses nothing of the goals or the search.
import random { Rng }
import ./fixtures { by_pounds, rack_of_pairs, workout_of }
import ./loads { Loads }
import ./model { every_stack }
import ./plan { Plan, Planned, make_plan }
import ./rack { Rack }
import ./stack { Stack }
import ./weight { Amount, Mass, Thousandths, Unit, Weight, kg, lb }
import ./workout { Bar, Kind, Leeway, LiftSet, Measure, Rounding, Workout }

fn iron_in(plates: [Weight]) -> Mass { plates.sum(plate => plate.mass()) }

fn total_of(stack: [Weight], bar: Bar) -> Mass {
  bar.weight.mass() + 2 * (bar.collar.mass() + iron_in(stack))
}

fn held_pin(set: LiftSet, stacks: [Stack]) -> Stack? {
  if set.pin is some(pin) and stacks.has(pin) { pin } else { none }
}

// Returns those of `stacks` that the rules allow for the set at this position.
fn allowed_for(at: Int, workout: Workout, stacks: [Stack]) -> List<Stack> {
  if held_pin(workout.sets[at], stacks) is some(pin) { return [pin] }

  totals = Set.of(allowed_totals(at, workout, stacks))
  stacks.filter(it => totals.has(total_of(it, workout.bar)))
}

fn has_full_size_plate(stack: [Weight]) -> Bool {
  stack.any(plate => plate.mass() >= lb(44).mass())
}

// Returns the stacks that each set may have. From the floor, those have a full-size plate if any
// do.
fn choices_for(workout: Workout, stacks: [Stack]) -> List<List<Stack>> {
  List.filled_by(workout.sets.size, at => {
    allowed = allowed_for(at, workout, stacks)
    with_full_size = allowed.filter(it => has_full_size_plate(it))
    if workout.is_from_floor and not with_full_size.is_empty() { with_full_size } else { allowed }
  })
}

// A set's pin if that holds, else its chosen load, else its closest.
fn plain_total(set: LiftSet, bar: Bar, stacks: [Stack]) -> Mass {
  if held_pin(set, stacks) is some(pin) { return total_of(pin, bar) }

  target = set.target.mass()
  totals = stacks.map(it => total_of(it, bar))
  closest = totals.min_by(it => ((it - target).abs(), it)) else panic("the bare bar is a load")
  if closest != target {
    if set.rounding == :down { return totals.filter(it => it < target).max() else closest }
    if set.rounding == :up { return totals.filter(it => it > target).min() else closest }
  }

  closest
}

// Returns the position of a warm-up's work set, if that has a heavier target.
fn work_set_above(at: Int, sets: [LiftSet]) -> Int? {
  for later in at + 1..sets.size {
    if sets[later].kind == :work and sets[later].lifter == sets[at].lifter {
      return if sets[at].target.mass() < sets[later].target.mass() { later } else { none }
    }
  }

  none
}

fn allowed_totals(at: Int, workout: Workout, stacks: [Stack]) -> List<Mass> {
  set = workout.sets[at]
  target = set.target.mass()
  totals = Set.of(stacks.map(it => total_of(it, workout.bar))).keys()
  plain = plain_total(set, workout.bar, stacks)
  is_chosen = set.rounding is not none and not totals.has(target)
  if held_pin(set, stacks) is not none or is_chosen { return [plain] }

  if set.kind == :work {
    if set.is_exact { return [plain] }
    near = totals.filter(it => (it - target).abs() <= workout.work_leeway.around(set.target))
    return [plain] + work_set_strays(at, near, workout, stacks)
  }

  var near = totals.filter(it => (it - target).abs() <= workout.leeway.around(set.target))
  if work_set_above(at, workout.sets) is some(later) {
    work_total = plain_total(workout.sets[later], workout.bar, stacks)
    near.retain(it => it < work_total)
  }

  if near.is_empty() { [plain] } else { near }
}

// Returns those of `near` that the lifter's other sets leave to the work set at this position.
fn work_set_strays(
  at: Int,
  take near: List<Mass>,
  workout: Workout,
  stacks: [Stack],
) -> List<Mass> {
  set = workout.sets[at]
  plain = plain_total(set, workout.bar, stacks)
  for other_at, other in workout.sets {
    if other.lifter != set.lifter { continue }
    if other.kind == :warm_up {
      if work_set_above(other_at, workout.sets) != at { continue }
      theirs = allowed_totals(other_at, workout, stacks)
      near.retain(it => it >= plain or theirs.all(load => it > load))
    } else if other.target.mass() != set.target.mass() {
      theirs = plain_total(other, workout.bar, stacks)
      if theirs == plain { return [] }
      if held_pin(other, stacks) is none {
        near.retain(it => (it - plain).abs() < (it - theirs).abs())
      } else {
        near.retain(it => if plain < theirs { it < theirs } else { it > theirs })
      }
    }
  }

  near
}

// Straying never takes more than `most_changes`. This tries every way to excuse the work sets that
// need their leeway for a full-size plate, sparing the earliest first, and takes the first that
// fits.
fn choices_within(most_changes: Int, workout: Workout, stacks: [Stack]) -> List<List<Stack>> {
  wanted = choices_for(workout, stacks)
  var ways: List<List<List<Stack>>> = [copy wanted]
  for at, set in reverse workout.sets {
    plain = plain_total(set, workout.bar, stacks)
    if set.kind == :warm_up or wanted[at].any(it => total_of(it, workout.bar) == plain) { continue }
    for way in copy ways {
      ways.push(way[..at] + [allowed_for(at, workout, stacks)] + way[at + 1..])
    }
  }

  ways.first_where(way => best_score(workout, way).changes <= most_changes)
    else panic("the plain loads always fit")
}

// Puts on the heaviest plate that still lets the total be made, and then the next in the same way.
fn stack_by_hand(total: Mass, bar: Bar, stacks: [Stack]) -> Stack {
  var ways = stacks.filter(it => total_of(it, bar) == total), stack = Stack()
  while ways.filter_map(it => it.get(stack.size)).max_by(plate => plate.mass()) is some(heaviest) {
    ways.retain(it => it[stack.size] == heaviest)
    stack.push(heaviest)
  }

  stack
}

fn changes_by_hand(workout: Workout, stacks: [Stack]) -> Int {
  only_choices: List<List<Stack>> = workout.sets.map(set => [
    held_pin(set, stacks)
      else stack_by_hand(plain_total(set, workout.bar, stacks), workout.bar, stacks),
  ])

  best_score(workout, only_choices).changes
}

// What makes one plan better than another, most important first.
type Score {
  changes: Int = 0,
  work_miss: Mass = 0,
  warm_up_miss: Mass = 0,
  iron: Mass = 0,
  sets_over_target: Int = 0,
}

Score is Ordered

fn Score.after_moving(self, plates: [Weight]) -> Score {
  Score { ..self, changes: @changes + plates.size, iron: @iron + iron_in(plates) }
}

fn Score.after_lifting(self, stack: [Weight], set: LiftSet, bar: Bar) -> Score {
  miss = total_of(stack, bar) - set.target.mass()
  Score {
    ..self,
    work_miss: @work_miss + if set.kind == :work { miss.abs() } else { 0 },
    warm_up_miss: @warm_up_miss + if set.kind == :warm_up { miss.abs() } else { 0 },
    sets_over_target: @sets_over_target + if miss > 0 { 1 } else { 0 },
  }
}

fn score_of(plan: Plan, bar: Bar) -> Score {
  var score = Score {}
  for step in plan.steps {
    score = score.after_moving(step.instructions.take_off + step.instructions.put_on)
    score = score.after_lifting(step.stack, step.set, bar)
  }

  score.after_moving(plan.finish.take_off)
}

// Goes through the sets in turn. `reached` has the best score that leaves each stack on the bar,
// after lifting the sets so far and then taking off any number of plates.
fn best_score(workout: Workout, choices: [List<Stack>]) -> Score {
  var reached = Map.of([Stack()], it => (it, Score {}))
  for at, set in workout.sets {
    var next = Map<Stack, Score>()
    for stack in choices[at] {
      var ways = List<Score>()
      for kept in 0..=stack.size {
        if reached.get(stack[..kept]) is some(score) {
          ways.push(score.after_moving(stack[kept..]))
        }
      }

      loaded = ways.min() else panic("the bar can always be stripped")
      lifted = loaded.after_lifting(stack, set, workout.bar)
      for kept in 0..=stack.size {
        stripped = lifted.after_moving(stack[kept..])
        edit best = next.get_or_insert(stack[..kept], stripped)
        if stripped < best { best = stripped }
      }
    }

    reached = next
  }

  reached[Stack()]
}

// Some of these add up to others, and some nearly match a plate in the other unit.
const pound_plates = [
  lb(45), lb(44.09), lb(35), lb(25), lb(11), lb(10), lb(5), lb(2.5), lb(1.25), lb(0.5), lb(0.25),
]

const kilo_plates = [
  kg(25), kg(20), kg(15), kg(10), kg(5), kg(2.5), kg(1.25), kg(0.5), kg(0.25), kg(0.125),
]

const pound_bars = [Bar {}, Bar { collar: lb(2.5) }, Bar { weight: lb(33), collar: lb(0.5) }]
const kilo_bars = [Bar { weight: kg(20), collar: kg(2.5) }, Bar { weight: kg(15) }]
const garages: List<List<Unit>> = [[:lb], [:kg], [:lb, :kg]]
const leeways: List<Amount> = [0, 1, 2.5, 5, 10, 25, 100]

fn draw<T: Copy>(edit rng: Rng, choices: [T]) -> T { choices[rng.below(choices.size)] }

// Returns a workout, and every stack that its rack can load.
fn draw_workout(edit rng: Rng, pair_count: Int, given: [Weight] = []) -> (Workout, List<Stack>) {
  // Ties are common in a garage that has only one unit.
  units = draw(edit rng, garages)
  sizes = units.flat_map(unit => if unit == :lb { pound_plates[..] } else { kilo_plates[..] })
  bar = draw(edit rng, units.flat_map(unit => if unit == :lb {
    pound_bars[..]
  } else {
    kilo_bars[..]
  }))

  pairs = given + List.filled_by(pair_count, _ => draw(edit rng, sizes))
  single = draw(edit rng, sizes)
  stacks = every_stack(pairs)
  sets = List.filled_by(1 + rng.below(8), id => LiftSet {
    id,
    lifter: if rng.below(3) == 0 { :second } else { :first },
    kind: draw(edit rng, Kind.all),
    target: draw_target(edit rng, stacks, bar, units),
    rounding: Rounding.all.get(rng.below(8)),
    pin: match rng.below(12) {
      0 => draw(edit rng, stacks)
      1 => [single]  // The rack may lack a pair of these.
      else => none
    },
  })

  leeway = Leeway { amount: draw(edit rng, leeways), measure: draw(edit rng, Measure.all) }
  (workout_of(Rack { plates: pairs + [single] + pairs }, sets, bar: bar, leeway: leeway), stacks)
}

// A target is a load, or midway between a load and the next, or anywhere up to beyond the heaviest.
fn draw_target(edit rng: Rng, stacks: [Stack], bar: Bar, units: [Unit]) -> Weight {
  totals = stacks.map(it => total_of(it, bar))
  total = draw(edit rng, totals)
  mass = match rng.below(3) {
    0 => total
    1 => (total + (totals.filter(it => it > total).min() else total)) / 2
    else => total * rng.below(130) / 100
  }

  unit = draw(edit rng, units)
  Weight { amount: Thousandths.units(mass / unit.thousandth), unit }
}

fn expect_best_plan(workout: Workout, stacks: [Stack]) {
  Planned { plan, figures } =
    make_plan(workout, Loads(workout.rack, is_from_floor: workout.is_from_floor))
  at_zero = workout_of(
    workout.rack,
    workout.sets,
    bar: workout.bar,
    leeway: workout.leeway,
    is_from_floor: workout.is_from_floor,
  )
  wanted = choices_for(workout, stacks)
  changes_at_zero = if at_zero == workout {
    plan.changes  // That's compared with the model's below.
  } else {
    best_score(at_zero, choices_for(at_zero, stacks)).changes
  }

  may_clash = workout.is_from_floor and at_zero != workout
  choices = if may_clash { choices_within(changes_at_zero, workout, stacks) } else { wanted }
  expect plan.is_best and figures.held_back.full_size_plate == (choices != wanted)
  for at, step in plan.steps { expect choices[at].has(step.stack) }

  // The overview compares the plan with the closest loads, which are what no leeway gives. Only a
  // rule against one of those, or a full-size plate, can make the plan the longer of the two.
  strict = make_plan(
    workout_of(workout.rack, workout.sets, bar: workout.bar, leeway: Leeway { amount: 0 }),
    Loads(workout.rack),
  )
  expect figures.changes_by_hand == strict.figures.changes_by_hand
  expect figures.changes_by_hand == changes_by_hand(workout, stacks)
  is_allowed = List.filled_by(
    strict.plan.steps.size,
    at => allowed_for(at, workout, stacks).has(strict.plan.steps[at].stack),
  )
  expect plan.changes <= figures.changes_by_hand or is_allowed.has(false) or workout.is_from_floor

  best = best_score(workout, choices)
  expect plan.changes == best.changes
  expect score_of(plan, workout.bar) == best
  expect figures.saved_by_straying == changes_at_zero - best.changes
}

// Gives the work sets some leeway, makes a few sets Exact, and has a few repeat another's target.
fn let_work_stray(edit rng: Rng, take workout: Workout) -> Workout {
  workout.work_leeway = Leeway {
    amount: draw(edit rng, leeways[1..]),
    measure: draw(edit rng, Measure.all),
  }

  for set in copy workout.sets {
    is_exact = rng.below(6) == 0
    target = if rng.below(6) == 0 { draw(edit rng, workout.sets).target } else { set.target }
    workout.change_set(set.id, it => (it.is_exact, it.target) = (is_exact, target))
  }

  workout
}

test "no plan is better, on up to five pairs" (seed: u64) {
  set_time_limit(120s)
  var rng = random.new(seed)
  for round in 0..18 {
    (workout, stacks) = draw_workout(edit rng, round % 6)
    expect_best_plan(workout, stacks)
  }
}

test "no plan is better, on six or seven pairs" (seed: u64) {
  set_time_limit(120s)
  var rng = random.new(seed)
  pair_count = 6 + rng.below(2)
  (workout, stacks) = draw_workout(edit rng, pair_count)
  expect_best_plan(workout, stacks)
}

test "no plan is better when work sets may stray, on up to five pairs" (seed: u64) {
  set_time_limit(120s)
  var rng = random.new(seed)
  for round in 0..18 {
    (workout, stacks) = draw_workout(edit rng, round % 6)
    expect_best_plan(let_work_stray(edit rng, workout), stacks)
  }
}

test "no plan is better when work sets may stray, on six or seven pairs" (seed: u64) {
  set_time_limit(120s)
  var rng = random.new(seed)
  pair_count = 6 + rng.below(2)
  (workout, stacks) = draw_workout(edit rng, pair_count)
  expect_best_plan(let_work_stray(edit rng, workout), stacks)
}

// With only these few loads, sets often crowd each other, and a load is often just halfway.
test "no plan is better when the sets are close together" (seed: u64) {
  set_time_limit(120s)
  var rng = random.new(seed)
  pairs = [lb(25), lb(10), lb(5), lb(2.5)]
  stacks = every_stack(pairs)
  for _ in 0..30 {
    sets = List.filled_by(2 + rng.below(4), id => LiftSet {
      id,
      lifter: if rng.below(4) == 0 { :second } else { :first },
      kind: if rng.below(3) == 0 { :warm_up } else { :work },
      target: lb(Thousandths.units(70_000 + 2500 * rng.below(16))),
      rounding: Rounding.all.get(rng.below(12)),
      pin: if rng.below(6) == 0 { some(draw(edit rng, stacks)) } else { none },
    })

    leeway = by_pounds(Amount(5 * rng.below(3)))
    work_leeway = by_pounds(Amount(5 + 5 * rng.below(4)))
    expect_best_plan(
      workout_of(rack_of_pairs(pairs), sets, leeway: leeway, work_leeway: work_leeway),
      stacks,
    )
  }
}

// The rack has a plate that's just full-size or just short of it, and others that may add up to it.
fn draw_floor_workout(edit rng: Rng, pair_count: Int) -> (Workout, List<Stack>) {
  large = draw(edit rng, [lb(45), lb(45), lb(44), lb(43.5), kg(20)])
  smaller = if large.unit == :lb { [lb(35), lb(10)] } else { [kg(15), kg(5)] }
  (drawn, stacks) = draw_workout(edit rng, pair_count, given: [large] + smaller[..rng.below(3)])
  var workout = drawn
  workout.is_from_floor = true
  (workout, stacks)
}

test "no plan is better from the floor" (seed: u64) {
  set_time_limit(120s)
  var rng = random.new(seed)
  for round in 0..8 {
    (workout, stacks) = draw_floor_workout(edit rng, round % 4)
    expect_best_plan(workout, stacks)
  }
}

test "no plan is better from the floor when work sets may stray" (seed: u64) {
  set_time_limit(120s)
  var rng = random.new(seed)
  for round in 0..6 {
    (workout, stacks) = draw_floor_workout(edit rng, round % 3)
    expect_best_plan(let_work_stray(edit rng, workout), stacks)
  }
}

// These sets are on either side of 135 lb, so straying to a 45 often costs changes.
test "no plan is better when full-size plates cost more than the leeway saves" (seed: u64) {
  set_time_limit(120s)
  var rng = random.new(seed)
  pairs = [lb(45), lb(25), lb(10), lb(5)]
  stacks = every_stack(pairs)
  targets: List<Amount> = [95, 95, 95, 105, 115, 115, 115, 125, 125, 145]
  for _ in 0..12 {
    sets = List.filled_by(3 + rng.below(5), id => LiftSet {
      id,
      lifter: if rng.below(2) == 0 { :second } else { :first },
      kind: if rng.below(3) == 0 { :warm_up } else { :work },
      target: lb(draw(edit rng, targets)),
    })

    work_leeway = by_pounds(Amount(10 + 10 * rng.below(3)))
    expect_best_plan(
      workout_of(rack_of_pairs(pairs), sets, work_leeway: work_leeway, is_from_floor: true),
      stacks,
    )
  }
}

// In either unit, most loads of these can be made in several ways.
test "the count by hand is right when there's a choice of plates" (seed: u64) {
  set_time_limit(120s)
  var rng = random.new(seed)
  sizes = [lb(45), lb(35), lb(25), lb(25), lb(10), lb(10), lb(5), kg(20), kg(15), kg(10), kg(5)]
  pairs = List.filled_by(6, _ => draw(edit rng, sizes))
  stacks = every_stack(pairs)
  sets = List.filled_by(8, id => LiftSet {
    id,
    target: draw_target(edit rng, stacks, Bar {}, [:lb, :kg]),
    rounding: Rounding.all.get(rng.below(6)),
    pin: if rng.below(8) == 0 { some(draw(edit rng, stacks)) } else { none },
  })

  workout = workout_of(rack_of_pairs(pairs), sets)
  figures = make_plan(workout, Loads(workout.rack)).figures
  expect figures.changes_by_hand == changes_by_hand(workout, stacks)
}
