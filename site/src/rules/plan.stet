// Plans a stack for every set. Each set gets a goal, the goals are narrowed to keep the sets in
// order, the search proposes stacks that meet them, and those are checked.
import ./goal { Goal, goal_for }
import ./loads { Loads }
import ./search { Proposal }
import ./stack {
  Instructions, Stack, instructions_between, count_changes, has_full_size, load_of, true_load,
}
import ./step { Step }
import ./weight { Mass }
import ./workout { Kind, LiftSet, Workout }

part checking
part guarantees
part lemmas
part narrowing

// `finish` clears the bar after the last set. Changes are counted for one end of the bar.
// `changes_by_hand` is what the same sets would take if each had its plain load, and was loaded by
// hand. `is_best` says that these are the stacks that an exhaustive search chose, and
// `holds_back_warm_up` and `holds_back_work_set` that it had less than such a set's whole leeway to
// choose from. `saved_by_straying` is how many more changes it would take if work sets had no
// leeway, and `holds_back_full_size` says that one has no full-size plate, though its leeway has
// room for one.
pub data Plan {
  steps: List<Step>,
  finish: Instructions,
  changes: Int,
  changes_by_hand: Int,
  is_best: Bool,
  holds_back_warm_up: Bool,
  holds_back_work_set: Bool,
  holds_back_full_size: Bool,
  saved_by_straying: Int = 0,
}

fn are_for(loads: Loads, workout: Workout) -> Bool {
  loads.rack == workout.rack and loads.is_from_floor() == workout.is_from_floor
}

// `loads` is passed in so that it's only worked out again when the rack or the switch changes.
pub fn make_plan(workout: Workout, loads: Loads) -> Plan {
  require are_for(loads, workout)
  claim result.steps.map(step => step.set) == workout.sets
  claim every step in result.steps { keeps_rules(step, workout) }
  claim keeps_order(result.steps, workout) and warm_ups_reach_full_size(result.steps, workout)
  claim has_true_instructions(result)

  // Leeway never changes which of a lifter's two work sets is the heavier, or makes them equal.
  claim every a in result.steps {
    every b in result.steps {
      if are_ranked(a.set, b.set) { (a.total < b.total) == (plain_load(a) < plain_load(b)) }
    }
  }

  // Nobody is given an extra work set by the leeway. A warm-up that's as heavy as its work set has
  // the load that the lifter picked, or the one that it would have with no leeway at all.
  claim every at, warm_up in result.steps {
    every later, work in result.steps {
      if leads_up_to(workout.sets, at, later) and warm_up.total >= work.total {
        warm_up.is_pinned or has_chosen_load(warm_up) or is_closest(warm_up, workout)
      }
    }
  }

  strict = search_plan([], workout.without_work_leeway(), loads)
  if not workout.lets_work_stray() { return strict }

  // More leeway means more stacks to try, so a search that's cut short is given the strict plan's.
  // It isn't proved to do as well with them, so that's checked.
  plan = search_plan(strict.steps.map(step => step.stack), workout, loads)
  if plan.changes > strict.changes { return Plan { ..strict, is_best: false } }
  Plan { ..plan, saved_by_straying: strict.changes - plan.changes }
}

// Letting work sets stray never takes more changes than a setting of 0, in any unit, and the saving
// is the difference.
pub proof fn straying_costs_nothing(workout: Workout, zeroed: Workout, loads: Loads) {
  require are_for(loads, workout)
  require zeroed.work_leeway.amount == 0
  require identical(zeroed.without_work_leeway(), workout.without_work_leeway())

  claim if make_plan(workout, loads) returns plan {
    if make_plan(zeroed, loads) returns at_zero {
      plan.changes <= at_zero.changes and plan.saved_by_straying == at_zero.changes - plan.changes
    }
  }
}

// `strict` has the stacks of the plan with no leeway for work sets, unless this is that plan.
fn search_plan(strict: [Stack], workout: Workout, loads: Loads) -> Plan {
  proved require are_for(loads, workout)
  claim result.steps.map(step => step.set) == workout.sets
  claim every step in result.steps { keeps_rules(step, workout) }
  claim keeps_order(result.steps, workout) and warm_ups_reach_full_size(result.steps, workout)
  claim has_true_instructions(result) and result.saved_by_straying == 0

  alone = workout.sets.map(set => goal_for(set, workout.bar, workout.leeway_for(set), loads))
  ordered = narrowed(alone, workout, loads)
  goals = if workout.is_from_floor { ordered.map(goal => goal.from_floor(loads)) } else { ordered }
  plan = plan_from(search.propose_within(strict, goals, workout.rack), goals, alone, workout, loads)
  proof order_follows(plan.steps, goals, workout)
  proof reach_follows(plan.steps, goals, workout)
  plan
}

fn count_by_hand(goals: [Goal], loads: Loads) -> Int {
  proved require every goal in goals { loads.rack.can_load(goal.plain) }

  count_changes(goals.map(goal => if goal.is_pinned {
    goal.plain
  } else {
    loads.by_hand(goal.plain)
  }))
}

fn is_left_low(steps: [Step], goals: [Goal]) -> Bool {
  for at, step in steps {
    if goals[at].full_size_stack is not none and not has_full_size(step.stack) { return true }
  }

  false
}

fn is_narrowed(kind: Kind, goals: [Goal], alone: [Goal]) -> Bool {
  ranges_of(kind, goals) != ranges_of(kind, alone)
}

fn ranges_of(kind: Kind, goals: [Goal]) -> List<(Mass, Mass)> {
  goals.filter(goal => goal.kind == kind).map(goal => (goal.low, goal.high))
}
