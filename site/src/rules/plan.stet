// A stack for every set. The claims here are the rules that the page keeps.
import ./goal { Goal, goal_for }
import ./loads { Loads }
import ./search { Proposal }
import ./stack {
  Instructions, Stack, instructions_between, count_changes, has_full_size, load_of, true_load,
}
import ./weight { Mass }
import ./workout { Kind, LiftSet, Workout }

part narrowing

// `total`, `below` and `above` include the bar and collars. The last two are the nearest loads to
// the set's target. `instructions` say how to get here from the set before.
pub data Step {
  set: LiftSet,
  stack: Stack,
  total: Mass,
  is_pinned: Bool,
  below: Mass?,
  above: Mass?,
  instructions: Instructions,
}

pub fn Step.is_flagged(self) -> Bool { @below != @set.target.mass() }

// Whether the load is within the set's whole leeway, which makes its flag a quiet one.
pub fn Step.is_close_enough(self, workout: Workout) -> Bool {
  (@total - @set.target.mass()).abs() <= workout.leeway_for(@set)
}

// Whether a pin holds the set at a load that the plan wouldn't offer for its target.
pub fn Step.has_pin_warning(self, workout: Workout) -> Bool {
  @is_pinned and @total != @below and @total != @above and not @is_close_enough(workout)
}

// Whether a work set is off its target, and nothing else says so.
pub fn Step.has_note(self, workout: Workout) -> Bool {
  @set.kind == :work
    and @total != @set.target.mass()
    and not @is_flagged()
    and not @has_pin_warning(workout)
}

// Whether the bar needs blocks under it.
pub fn Step.sits_low(self, workout: Workout) -> Bool {
  claim result
    == (workout.is_from_floor and every plate in @stack { plate.mass() < 44_000 * 45_359_237 })

  workout.is_from_floor and not has_full_size(@stack)
}

// `finish` clears the bar after the last set. Changes are counted for one end of the bar.
// `changes_by_hand` is what the same sets would take if each had its plain load, and was loaded by
// hand. `is_best` says that these are the stacks that an exhaustive search chose, and
// `holds_back_warm_up` and `holds_back_work_set` that it had less than such a set's whole leeway to
// choose from. `saved_by_straying` is how many more changes it would take if work sets had no
// leeway, and `holds_back_full_size` says that one has no full-size plate, though its leeway has
// room for one.
pub data Plan {
  steps: List<Step>,
  finish: Instructions,
  changes: Int,
  changes_by_hand: Int,
  is_best: Bool,
  holds_back_warm_up: Bool,
  holds_back_work_set: Bool,
  holds_back_full_size: Bool,
  saved_by_straying: Int = 0,
}

// No set uses more plates than are owned, and its total includes the bar and collars.
spec fn is_real(step: Step, workout: Workout) -> Bool {
  workout.rack.can_load(step.stack) and step.total == workout.bar.true_total(step.stack)
}

// A pinned stack is kept, plate for plate, for as long as the rack can load it.
spec fn keeps_pin(step: Step, workout: Workout) -> Bool {
  step.is_pinned == (step.set.pin is some(pin) and workout.rack.can_load(pin))
    and if step.is_pinned { step.set.pin == some(step.stack) }
}

// Unless the lifter chose its load, a set has one within its leeway, or else the closest.
spec fn is_close(step: Step, workout: Workout) -> Bool {
  step.is_pinned
    or has_chosen_load(step)
    or is_in_leeway(step.total, step.set, workout)
    or is_closest(step, workout)
}

// No stack comes closer to the target, and none that's just as close is lighter.
spec fn is_closest(step: Step, workout: Workout) -> Bool {
  target = step.set.target.mass()
  miss = (step.total - target).abs()
  every other: Stack {
    total = workout.bar.true_total(other)
    if workout.rack.can_load(other) {
      miss <= (total - target).abs() and if miss == (total - target).abs() { step.total <= total }
    }
  }
}

// If he chose a side for a target that can't be made, the set gets the nearest load on that side.
// If that side has no load, it gets the closest that there is.
spec fn keeps_rounding(step: Step, workout: Workout) -> Bool {
  side = step.set.rounding else return true
  chosen = if side == :down { step.below } else { step.above }
  step.is_pinned
    or not step.is_flagged()
    or if chosen is some(load) { step.total == load } else { is_closest(step, workout) }
}

// No stack comes nearer to the target, from either side, than the loads that the step names.
spec fn names_nearest(step: Step, workout: Workout) -> Bool {
  target = step.set.target.mass()
  every other: Stack {
    total = workout.bar.true_total(other)
    if workout.rack.can_load(other) {
      (if total <= target { step.below is some(below) and total <= below <= target })
        and (if total >= target { step.above is some(above) and target <= above <= total })
    }
  }
}

// The loads that it names can be made.
spec fn names_real_loads(step: Step, workout: Workout) -> Bool {
  target = step.set.target.mass()
  (if step.below is some(below) { below <= target and can_make(below, workout) })
    and (if step.above is some(above) { above >= target and can_make(above, workout) })
}

spec fn can_make(total: Mass, workout: Workout) -> Bool {
  any stack: Stack {
    workout.rack.can_load(stack) and workout.bar.true_total(stack) == total
  }
}

// A set that isn't pinned sits low only if its weight can't be made with a full-size plate. For a
// work set, that's the weight that it would have with no leeway.
spec fn is_low_only_if_forced(step: Step, workout: Workout) -> Bool {
  total = if step.set.kind == :work { plain_load(step) } else { step.total }
  step.is_pinned or not step.sits_low(workout) or every other: Stack {
    if workout.rack.can_load(other) and has_full_size(other) {
      workout.bar.true_total(other) != total
    }
  }
}

spec fn keeps_rules(step: Step, workout: Workout) -> Bool {
  opaque
  is_real(step, workout)
    and keeps_pin(step, workout)
    and is_close(step, workout)
    and keeps_rounding(step, workout)
    and names_nearest(step, workout)
    and names_real_loads(step, workout)
    and is_low_only_if_forced(step, workout)
}

// A set is flagged just when no stack makes its target. A work set that's off its target has a
// note, a flag or a warning, so nobody lifts the wrong weight without being told.
pub proof fn no_silent_miss(step: Step, workout: Workout) {
  spec target = step.set.target.mass()

  require keeps_rules(step, workout)

  claim step.is_flagged() == not can_make(target, workout)
  claim step.has_note(workout)
    == (step.set.kind == :work
      and step.total != target
      and can_make(target, workout)
      and not step.has_pin_warning(workout))

  // A flag is quiet just within the leeway, and outside that there's always something loud.
  spec is_excused = step.total == target or is_in_leeway(step.total, step.set, workout)
  claim step.is_close_enough(workout) == is_excused
  claim is_excused
    or step.has_pin_warning(workout)
    or (step.is_flagged() and not step.is_close_enough(workout))

  // A pin that holds is warned of, unless its load is one of these.
  spec is_named = step.is_flagged() and (step.total == step.below or step.total == step.above)
  claim step.has_pin_warning(workout) == (step.is_pinned and not (is_excused or is_named))
}

// Pinning the stack that the plan gave a set raises no warning. `after` is the workout with that
// pin.
pub proof fn pinning_is_quiet(planned: Step, before: Workout, pinned: Step, after: Workout) {
  require keeps_rules(planned, before) and not planned.is_pinned
  require keeps_rules(pinned, after)
  require pinned.set == LiftSet { ..planned.set, pin: planned.stack }
  require after.bar == before.bar and after.rack == before.rack and after.leeway == before.leeway
  require after.work_leeway == before.work_leeway

  claim pinned.is_pinned and not pinned.has_pin_warning(after)
}

// The set at `at` is a warm-up, and the one at `later` is the same lifter's next work set, and has
// a heavier target.
spec fn leads_up_to(sets: [LiftSet], at: Int, later: Int) -> Bool {
  0 <= at < later < sets.size
    and sets[at].kind == :warm_up
    and sets[later].kind == :work
    and sets[later].lifter == sets[at].lifter
    and sets[at].target.mass() < sets[later].target.mass()
    and every between in at + 1..later {
      sets[between].kind == :warm_up or sets[between].lifter != sets[at].lifter
    }
}

// Unless the lifter chose its load, a warm-up gets one in its leeway that's lighter than
// `work_total`. If there's none, it gets its closest.
spec fn stays_under(step: Step, work_total: Mass, workout: Workout) -> Bool {
  step.is_pinned
    or has_chosen_load(step)
    or (step.total < work_total and is_in_leeway(step.total, step.set, workout))
    or (is_closest(step, workout) and every other: Stack {
      total = workout.bar.true_total(other)
      if workout.rack.can_load(other) and is_in_leeway(total, step.set, workout) {
        total >= work_total
      }
    })
}

spec fn has_chosen_load(step: Step) -> Bool { step.set.rounding is not none and step.is_flagged() }

spec fn is_in_leeway(total: Mass, set: LiftSet, workout: Workout) -> Bool {
  miss = (total - set.target.mass()).abs()
  if set.kind == :warm_up {
    miss <= workout.leeway.around(set.target)
  } else {
    not set.is_exact and miss <= workout.work_leeway.around(set.target)
  }
}

// A set's pin if that holds, else its chosen load, else its closest.
spec fn plain_load(step: Step) -> Mass {
  if step.is_pinned or has_chosen_load(step) { return step.total }
  target = step.set.target.mass()
  below = step.below else return step.above else step.total
  above = step.above else return below
  if target - below <= above - target { below } else { above }
}

// A work set goes under its plain load only to one that's heavier than any which this warm-up has,
// or could have been given.
spec fn stays_above(work: Step, warm_up: Step, workout: Workout) -> Bool {
  work.total >= plain_load(work)
    or (work.total > warm_up.total
      and (warm_up.is_pinned or has_chosen_load(warm_up) or every other: Stack {
        total = workout.bar.true_total(other)
        if workout.rack.can_load(other)
            and is_in_leeway(total, warm_up.set, workout)
            and total < plain_load(work) {
          total < work.total
        }
      }))
}

// These are two of one lifter's work sets, with different targets.
spec fn are_ranked(a: LiftSet, b: LiftSet) -> Bool {
  a.kind == :work
    and b.kind == :work
    and a.lifter == b.lifter
    and a.target.mass() != b.target.mass()
}

// A work set that strays is nearer to its own plain load than to the other's, or on the same side
// of that if it's pinned. If the two are equal, it doesn't stray.
spec fn stays_clear(step: Step, other: Step) -> Bool {
  (own, theirs) = (plain_load(step), plain_load(other))
  if own == theirs {
    step.total == own
  } else if other.is_pinned {
    if own < theirs { step.total < theirs } else { step.total > theirs }
  } else {
    (step.total - own).abs() < (step.total - theirs).abs()
  }
}

// The rules between one set and another.
spec fn keeps_order(steps: [Step], workout: Workout) -> Bool {
  every at, step in steps {
    every other_at, other in steps {
      (if leads_up_to(workout.sets, at, other_at) {
        stays_under(step, plain_load(other), workout) and stays_above(other, step, workout)
      }) and if are_ranked(step.set, other.set) { stays_clear(step, other) }
    }
  }
}

// A warm-up whose load is left to the plan sits low only if each full-size stack in its leeway is
// too heavy for the work set that it leads up to.
spec fn warm_ups_reach_full_size(steps: [Step], workout: Workout) -> Bool {
  every at, step in steps {
    if step.set.kind == :warm_up
        and step.sits_low(workout)
        and not step.is_pinned
        and not has_chosen_load(step) {
      every other: Stack {
        total = workout.bar.true_total(other)
        if workout.rack.can_load(other)
            and has_full_size(other)
            and is_in_leeway(total, step.set, workout) {
          any later, work in steps {
            leads_up_to(workout.sets, at, later) and total >= plain_load(work)
          }
        }
      }
    }
  }
}

spec fn plates_on(step: Step) -> Int { step.instructions.put_on.size }
spec fn plates_off(step: Step) -> Int { step.instructions.take_off.size }

spec fn has_true_instructions(plan: Plan) -> Bool {
  steps = plan.steps

  // Each step's instructions start from what the step before left on the bar.
  is_chained = every at, step in steps {
    step.instructions
      == instructions_between(if at == 0 { Stack() } else { steps[at - 1].stack }, step.stack)
  }

  // The count is of the plates in the instructions, which take off as many as they put on.
  is_chained
    and plan.finish == instructions_between(steps.last()?.stack else Stack(), [])
    and plan.changes == steps.sum(plates_on) + steps.sum(plates_off) + plan.finish.take_off.size
    and steps.sum(plates_on) == steps.sum(plates_off) + plan.finish.take_off.size
}

fn are_for(loads: Loads, workout: Workout) -> Bool {
  loads.rack == workout.rack and loads.is_from_floor() == workout.is_from_floor
}

// `loads` is passed in so that it's only worked out again when the rack or the switch changes.
pub fn make_plan(workout: Workout, loads: Loads) -> Plan {
  require are_for(loads, workout)
  claim result.steps.map(step => step.set) == workout.sets
  claim every step in result.steps { keeps_rules(step, workout) }
  claim keeps_order(result.steps, workout) and warm_ups_reach_full_size(result.steps, workout)
  claim has_true_instructions(result)

  // Leeway never changes which of a lifter's two work sets is the heavier, or makes them equal.
  claim every a in result.steps {
    every b in result.steps {
      if are_ranked(a.set, b.set) { (a.total < b.total) == (plain_load(a) < plain_load(b)) }
    }
  }

  // Nobody is given an extra work set by the leeway. A warm-up that's as heavy as its work set has
  // the load that the lifter picked, or the one that it would have with no leeway at all.
  claim every at, warm_up in result.steps {
    every later, work in result.steps {
      if leads_up_to(workout.sets, at, later) and warm_up.total >= work.total {
        warm_up.is_pinned or has_chosen_load(warm_up) or is_closest(warm_up, workout)
      }
    }
  }

  strict = search_plan([], workout.without_work_leeway(), loads)
  if not workout.lets_work_stray() { return strict }

  // More leeway means more stacks to try, so a search that's cut short is given the strict plan's.
  // It isn't proved to do as well with them, so that's checked.
  plan = search_plan(strict.steps.map(step => step.stack), workout, loads)
  if plan.changes > strict.changes { return Plan { ..strict, is_best: false } }
  Plan { ..plan, saved_by_straying: strict.changes - plan.changes }
}

// Letting work sets stray never takes more changes than a setting of 0, in any unit, and the saving
// is the difference.
pub proof fn straying_costs_nothing(workout: Workout, zeroed: Workout, loads: Loads) {
  require are_for(loads, workout)
  require zeroed.work_leeway.amount == 0
  require identical(zeroed.without_work_leeway(), workout.without_work_leeway())

  claim if make_plan(workout, loads) returns plan {
    if make_plan(zeroed, loads) returns at_zero {
      plan.changes <= at_zero.changes and plan.saved_by_straying == at_zero.changes - plan.changes
    }
  }
}

// `strict` has the stacks of the plan with no leeway for work sets, unless this is that plan.
fn search_plan(strict: [Stack], workout: Workout, loads: Loads) -> Plan {
  proved require are_for(loads, workout)
  claim result.steps.map(step => step.set) == workout.sets
  claim every step in result.steps { keeps_rules(step, workout) }
  claim keeps_order(result.steps, workout) and warm_ups_reach_full_size(result.steps, workout)
  claim has_true_instructions(result) and result.saved_by_straying == 0

  alone = workout.sets.map(set => goal_for(set, workout.bar, workout.leeway_for(set), loads))
  ordered = narrowed(alone, workout, loads)
  goals = if workout.is_from_floor { ordered.map(goal => goal.from_floor(loads)) } else { ordered }
  plan = plan_from(search.propose_within(strict, goals, workout.rack), goals, alone, workout, loads)
  proof order_follows(plan.steps, goals, workout)
  proof reach_follows(plan.steps, goals, workout)
  plan
}

// `alone` has each set's goal as it would be without the others.
fn plan_from(
  proposal: Proposal,
  goals: [Goal],
  alone: [Goal],
  workout: Workout,
  loads: Loads,
) -> Plan {
  proved require all_suit(goals, workout)
  proved require every goal in alone { loads.rack.can_load(goal.plain) }
  proved require every goal in goals { goal.suits_floor(workout.is_from_floor, workout.rack) }

  claim result.steps.map(step => step.set) == workout.sets
  claim every at, step in result.steps {
    keeps_rules(step, workout) and follows(step, goals[at], workout)
  }

  claim has_true_instructions(result) and result.saved_by_straying == 0

  // The search only vouches for its own stacks, so a plan isn't called the best if one was
  // replaced.
  claim result.is_best
    == (proposal.is_best and result.steps.map(step => step.stack) == proposal.stacks)

  var steps = List<Step>()
  for at, set in workout.sets {
    invariant steps.sum(step => step.instructions.changes())
      == steps.sum(plates_on) + steps.sum(plates_off)

    on_bar = steps.last()?.stack else Stack()
    steps.push(step_for(set, goals[at], proposal.stacks[at], on_bar, workout))
  }

  finish = instructions_between(steps.last()?.stack else Stack(), [])
  Plan {
    changes: steps.sum(step => step.instructions.changes()) + finish.changes(),
    changes_by_hand: count_by_hand(alone, loads),
    is_best: proposal.is_best and steps.map(step => step.stack) == proposal.stacks,
    holds_back_warm_up: is_narrowed(:warm_up, goals, alone),
    holds_back_work_set: is_narrowed(:work, goals, alone),
    holds_back_full_size: is_left_low(steps, goals),
    steps,
    finish,
  }
}

fn count_by_hand(goals: [Goal], loads: Loads) -> Int {
  proved require every goal in goals { loads.rack.can_load(goal.plain) }

  count_changes(goals.map(goal => if goal.is_pinned {
    goal.plain
  } else {
    loads.by_hand(goal.plain)
  }))
}

fn is_left_low(steps: [Step], goals: [Goal]) -> Bool {
  for at, step in steps {
    if goals[at].full_size_stack is not none and not has_full_size(step.stack) { return true }
  }

  false
}

fn is_narrowed(kind: Kind, goals: [Goal], alone: [Goal]) -> Bool {
  ranges_of(kind, goals) != ranges_of(kind, alone)
}

fn ranges_of(kind: Kind, goals: [Goal]) -> List<(Mass, Mass)> {
  goals.filter(goal => goal.kind == kind).map(goal => (goal.low, goal.high))
}

// What the rules between sets need to know of a step that was made for this goal.
spec fn follows(step: Step, goal: Goal, workout: Workout) -> Bool {
  bare = workout.bar.true_total([])
  goal.low <= step.total - bare <= goal.high
    and goal.ideal == step.set.target.mass() - bare
    and step.is_pinned == goal.is_pinned
    and has_chosen_load(step) == goal.needs_rounding(step.set.rounding)
    and if step.set.kind == :work {
      plain_load(step) == bare + true_load(goal.plain)
    } else {
      (if step.sits_low(workout) and not step.is_pinned {
        workout.rack.lacks_full_size(goal.low, goal.high)
      })
        and every limit: Mass {
          if goal.is_under(limit, step.set, workout.leeway_for(step.set), workout.rack) {
            stays_under(step, bare + limit, workout)
          }
        }
    }
}

// A proposed stack is only used if it passes the rules, so nothing here relies on how it was found.
fn step_for(set: LiftSet, goal: Goal, proposed: Stack, on_bar: Stack, workout: Workout) -> Step {
  proved require goal.suits(set, workout.bar, workout.leeway_for(set), workout.rack)
  proved require goal.suits_floor(workout.is_from_floor, workout.rack)
  claim result.set == set and result.instructions == instructions_between(on_bar, result.stack)
  claim keeps_rules(result, workout) and follows(result, goal, workout)

  is_allowed = workout.rack.can_load(proposed) and goal.is_met_by(proposed)
  stack = if is_allowed { proposed } else { goal.full_size_stack else goal.plain }
  step = Step {
    set,
    stack,
    total: workout.bar.total_with(stack),
    is_pinned: goal.is_pinned,
    below: goal.nearest.below.map(nearest => workout.bar.total_with(nearest)),
    above: goal.nearest.above.map(nearest => workout.bar.total_with(nearest)),
    instructions: instructions_between(on_bar, stack),
  }

  prove is_real(step, workout)
  prove follows(step, goal, workout)
  spec load = true_load(if set.kind == :work { goal.plain } else { stack })
  prove if step.sits_low(workout) and not goal.is_pinned {
    workout.rack.lacks_full_size(load, load)
  }

  step
}
