// The check on what the search proposes, which lets the rules be proved though the search isn't.
part of plan

fn plan_from(proposal: Proposal, goals: [Goal], workout: Workout) -> Plan {
  proved require all_suit(goals, workout)
  proved require every goal in goals { goal.suits_floor(workout.is_from_floor, workout.rack) }

  claim result.steps.map(step => step.set) == workout.sets
  claim every at, step in result.steps {
    keeps_rules(step, workout) and follows(step, goals[at], workout)
  }

  claim has_true_instructions(result)

  // The search only vouches for its own stacks, so a plan isn't called the best if one was
  // replaced.
  claim result.is_best
    == (proposal.is_best and result.steps.map(step => step.stack) == proposal.stacks)

  var steps = List<Step>()
  for at, set in workout.sets {
    invariant steps.sum(step => step.instructions.changes())
      == steps.sum(plates_on) + steps.sum(plates_off)

    on_bar = steps.last()?.stack else Stack()
    steps.push(step_for(set, goals[at], proposal.stacks[at], on_bar, workout))
  }

  finish = instructions_between(steps.last()?.stack else Stack(), [])
  Plan {
    changes: steps.sum(step => step.instructions.changes()) + finish.changes(),
    is_best: proposal.is_best and steps.map(step => step.stack) == proposal.stacks,
    steps,
    finish,
  }
}

// A proposed stack is only used if it passes the rules, so nothing here relies on how it was found.
fn step_for(set: LiftSet, goal: Goal, proposed: Stack, on_bar: Stack, workout: Workout) -> Step {
  proved require goal.suits(set, workout.bar, workout.leeway_for(set), workout.rack)
  proved require goal.suits_floor(workout.is_from_floor, workout.rack)
  claim result.set == set and result.instructions == instructions_between(on_bar, result.stack)
  claim keeps_rules(result, workout) and follows(result, goal, workout)

  is_allowed = workout.rack.can_load(proposed) and goal.is_met_by(proposed)
  stack = if is_allowed { proposed } else { goal.full_size_stack else goal.plain }
  step = Step {
    set,
    stack,
    total: workout.bar.total_with(stack),
    is_pinned: goal.is_pinned,
    below: goal.nearest.below.map(nearest => workout.bar.total_with(nearest)),
    above: goal.nearest.above.map(nearest => workout.bar.total_with(nearest)),
    instructions: instructions_between(on_bar, stack),
  }

  prove is_real(step, workout)
  prove follows(step, goal, workout)
  spec load = true_load(if set.kind == :work { goal.plain } else { stack })
  prove if step.sits_low(workout) and not goal.is_pinned {
    workout.rack.lacks_full_size(load, load)
  }

  step
}
