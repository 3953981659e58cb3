// The glue in the proof: steps that follow their narrowed goals keep the rules between sets.
part of plan

// What the rules between sets need to know of a step that was made for this goal.
spec fn follows(step: Step, goal: Goal, workout: Workout) -> Bool {
  bare = workout.bar.true_total([])
  goal.low <= step.total - bare <= goal.high
    and goal.ideal == step.set.target.mass() - bare
    and step.is_pinned == goal.is_pinned
    and has_chosen_load(step) == goal.needs_rounding(step.set.rounding)
    and if step.set.kind == :work {
      plain_load(step) == bare + true_load(goal.plain)
    } else {
      (if step.sits_low(workout) and not step.is_pinned {
        workout.rack.lacks_full_size(goal.low, goal.high)
      })
        and every limit: Mass {
          if goal.is_under(limit, step.set, workout.leeway_for(step.set), workout.rack) {
            stays_under(step, bare + limit, workout)
          }
        }
    }
}

proof fn order_follows(steps: [Step], goals: [Goal], workout: Workout) {
  require steps.map(step => step.set) == workout.sets and are_in_order(goals, workout)
  require every at, step in steps { follows(step, goals[at], workout) }

  claim keeps_order(steps, workout)
}

proof fn reach_follows(steps: [Step], goals: [Goal], workout: Workout) {
  require steps.map(step => step.set) == workout.sets and goals.size == steps.size
  require every at, step in steps { follows(step, goals[at], workout) }
  require every at, goal in goals { keeps_leeway(goal, at, goals, workout) }

  claim warm_ups_reach_full_size(steps, workout)
}
