// Plans a stack for every set. Each set gets a goal, the goals are narrowed to keep the sets in
// order, the search proposes stacks that meet them, and those are checked.
import ./figures { Figures, figures_for }
import ./goal { Goal, goal_for }
import ./loads { Loads }
import ./search { Proposal }
import ./stack { Instructions, Stack, has_full_size, instructions_between, load_of, true_load }
import ./step { Step }
import ./weight { Mass }
import ./workout { LiftSet, Workout }

part checking
part guarantees
part lemmas
part narrowing

pub data Plan {
  steps: List<Step>,
  // These clear the bar after the last set.
  finish: Instructions,
  // The plates that go on or come off one end.
  changes: Int,
  // Whether these are the stacks that an exhaustive search chose.
  is_best: Bool,
}

pub data Planned { plan: Plan, figures: Figures }

fn are_for(loads: Loads, workout: Workout) -> Bool {
  loads.rack == workout.rack and loads.is_from_floor() == workout.is_from_floor
}

// `loads` is passed in so that it's only worked out again when the rack or the switch changes.
pub fn make_plan(workout: Workout, loads: Loads) -> Planned {
  require are_for(loads, workout)
  spec steps = result.plan.steps
  claim steps.map(step => step.set) == workout.sets
  claim every step in steps { keeps_rules(step, workout) }
  claim keeps_order(steps, workout) and warm_ups_reach_full_size(steps, workout)
  claim has_true_instructions(result.plan)

  // Leeway never changes which of a lifter's two work sets is the heavier, or makes them equal.
  claim every a in steps {
    every b in steps {
      if are_ranked(a.set, b.set) { (a.total < b.total) == (plain_load(a) < plain_load(b)) }
    }
  }

  // Nobody is given an extra work set by the leeway. A warm-up that's as heavy as its work set has
  // the load that the lifter picked, or the one that it would have with no leeway at all.
  claim every at, warm_up in steps {
    every later, work in steps {
      if leads_up_to(workout.sets, at, later) and warm_up.total >= work.total {
        warm_up.is_pinned or has_chosen_load(warm_up) or is_closest(warm_up, workout)
      }
    }
  }

  strict = search_plan(workout.without_work_leeway(), loads)
  if not workout.lets_work_stray() { return strict }

  // More leeway means more stacks to try, so a search that's cut short is given the strict plan's.
  // It isn't proved to do as well with them, so that's checked.
  straying = search_plan(workout, loads, strict: strict.plan)
  saved = strict.plan.changes - straying.plan.changes
  if saved < 0 {
    return Planned { ..strict, plan: Plan { ..strict.plan, is_best: false } }
  }

  Planned { ..straying, figures: Figures { ..straying.figures, saved_by_straying: saved } }
}

// Letting work sets stray never takes more changes than a setting of 0, in any unit, and the saving
// is the difference.
pub proof fn straying_costs_nothing(workout: Workout, zeroed: Workout, loads: Loads) {
  require are_for(loads, workout)
  require zeroed.work_leeway.amount == 0
  require identical(zeroed.without_work_leeway(), workout.without_work_leeway())

  claim if make_plan(workout, loads) returns straying {
    if make_plan(zeroed, loads) returns at_zero {
      straying.plan.changes <= at_zero.plan.changes
        and straying.figures.saved_by_straying == at_zero.plan.changes - straying.plan.changes
    }
  }
}

// If work sets may stray, `strict` is the plan in which they don't, for the search to improve on.
fn search_plan(workout: Workout, loads: Loads, strict: read Plan? = none) -> Planned {
  proved require are_for(loads, workout)
  spec steps = result.plan.steps
  claim steps.map(step => step.set) == workout.sets
  claim every step in steps { keeps_rules(step, workout) }
  claim keeps_order(steps, workout) and warm_ups_reach_full_size(steps, workout)
  claim has_true_instructions(result.plan) and result.figures.saved_by_straying == 0

  alone = workout.sets.map(set => goal_for(set, workout.bar, workout.leeway_for(set), loads))
  ordered = narrowed(alone, workout, loads)
  goals = if workout.is_from_floor { ordered.map(goal => goal.from_floor(loads)) } else { ordered }
  proposal = match strict {
    some(known) => search.propose_within(known.steps.map(step => step.stack), goals, workout.rack)
    none => search.propose(goals, workout.rack)
  }

  plan = plan_from(proposal, goals, workout)
  proof order_follows(plan.steps, goals, workout)
  proof reach_follows(plan.steps, goals, workout)
  figures = figures_for(plan.steps, goals, alone, loads)
  Planned { plan, figures }
}
