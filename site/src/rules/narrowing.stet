// Narrows each set's goal before the search, so that any stacks which meet the goals keep a
// lifter's sets in order.
part of plan

spec fn all_suit(goals: [Goal], workout: Workout) -> Bool {
  goals.size == workout.sets.size and every at, set in workout.sets {
    goals[at].suits(set, workout.bar, workout.leeway_for(set), workout.rack)
  }
}

// Whichever loads these goals are met with, the sets keep their order.
spec fn are_in_order(goals: [Goal], workout: Workout) -> Bool {
  goals.size == workout.sets.size and every at, set in workout.sets {
    every other_at, other in workout.sets {
      (if leads_up_to(workout.sets, at, other_at) {
        is_below(goals[at], set, goals[other_at], workout)
      }) and if are_ranked(set, other) { goals[at].is_clear_of(goals[other_at]) }
    }
  }
}

spec fn is_below(warm_up: Goal, set: LiftSet, work: Goal, workout: Workout) -> Bool {
  (limit, leeway) = (true_load(work.plain), workout.leeway_for(set))
  warm_up.is_under(limit, set, leeway, workout.rack)
    and warm_up.reaches_up_to(limit, set, leeway, workout.rack)
    and (work.low > warm_up.high or work.low == limit)
}

// The warm-up at `at` is offered all of its leeway, but for loads that are as heavy as its work
// set.
spec fn keeps_leeway(goal: Goal, at: Int, goals: [Goal], workout: Workout) -> Bool {
  set = workout.sets[at]
  set.kind == :work or goal.is_pinned or goal.needs_rounding(set.rounding) or every other: Stack {
    load = true_load(other)
    if workout.rack.can_load(other) and (load - goal.ideal).abs() <= workout.leeway_for(set) {
      goal.low <= load <= goal.high or any later, work in goals {
        leads_up_to(workout.sets, at, later) and load >= true_load(work.plain)
      }
    }
  }
}

// `alone` has each set's goal as it would be without the others.
fn narrowed(alone: [Goal], workout: Workout, loads: Loads) -> List<Goal> {
  proved require loads.rack == workout.rack and all_suit(alone, workout)
  proved require every at, set in workout.sets {
    alone[at].is_unhindered(set, workout.leeway_for(set), workout.rack)
  }

  claim all_suit(result, workout) and are_in_order(result, workout)
  claim every at, goal in result { goal.full_size_stack == alone[at].full_size_stack }
  claim every at, goal in result { keeps_leeway(goal, at, result, workout) }

  held = List.filled_by(alone.size, at => under_work_set(at, alone, workout, loads))
  List.filled_by(held.size, at => in_its_place(at, held, workout))
}

// Narrows the goal of the set at `at`, if it's a warm-up. This goes by its work set's plain load,
// which is known before the search.
fn under_work_set(at: Int, alone: [Goal], workout: Workout, loads: Loads) -> Goal {
  proved require 0 <= at < alone.size
    and alone.size == workout.sets.size
    and loads.rack == workout.rack
  spec set = workout.sets[at]
  spec leeway = workout.leeway_for(set)
  proved require alone[at].suits(set, workout.bar, leeway, workout.rack)
  proved require alone[at].is_unhindered(set, leeway, workout.rack)
  claim result.suits(set, workout.bar, leeway, workout.rack)
  claim set.kind == :warm_up or result == alone[at]
  claim result.full_size_stack == alone[at].full_size_stack
    and keeps_leeway(result, at, alone, workout)
  claim every later, work in alone {
    if leads_up_to(workout.sets, at, later) {
      result.is_under(true_load(work.plain), set, leeway, workout.rack)
        and result.reaches_up_to(true_load(work.plain), set, leeway, workout.rack)
    }
  }

  later = heavier_work_set(workout.sets, at) else return alone[at]
  alone[at].kept_under(load_of(alone[later].plain), loads)
}

// Narrows the goal of the set at `at`, if it's a work set, so that it keeps its place among its
// lifter's other sets whichever loads they get. The warm-ups in `held` have been narrowed already.
fn in_its_place(at: Int, held: [Goal], workout: Workout) -> Goal {
  proved require 0 <= at < held.size and held.size == workout.sets.size
  proved require held[at].low <= true_load(held[at].plain) <= held[at].high
  claim result.narrows(held[at])
  claim workout.sets[at].kind == :work or result == held[at]
  claim every other_at, other in held {
    (if are_ranked(workout.sets[at], workout.sets[other_at]) { result.is_clear_of(other) })
      and if leads_up_to(workout.sets, other_at, at) {
        result.low > other.high or result.low == true_load(result.plain)
      }
  }

  set = workout.sets[at]
  var goal = copy held[at]
  if set.kind == :warm_up or goal.low == goal.high { return goal }

  for other_at, other in workout.sets {
    if other.kind == :work
        and other.lifter == set.lifter
        and other.target.mass() != set.target.mass() {
      goal.keep_clear_of(held[other_at])
    } else if heavier_work_set(workout.sets, other_at) == at {
      goal.keep_above(held[other_at])
    }
  }

  goal
}

fn heavier_work_set(sets: [LiftSet], at: Int) -> Int? {
  claim every later in 0..sets.size { leads_up_to(sets, at, later) == (result == later) }

  set = sets[at]
  if set.kind != :warm_up { return none }
  later = at + 1 + try sets[at + 1..].find_where(it => it.kind == :work and it.lifter == set.lifter)
  if set.target.mass() < sets[later].target.mass() { later } else { none }
}
