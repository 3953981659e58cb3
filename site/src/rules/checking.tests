import ./fixtures { floor_pairs, rack_of_pairs, work, workout_of }
import ./weight { lb }

// Checks a proposal for a workout of one set, which the search says is the best.
fn checked(proposed: Stack, workout: Workout) -> Plan {
  loads = Loads(workout.rack, is_from_floor: workout.is_from_floor)
  alone = goal_for(workout.sets[0], workout.bar, 0, loads)
  goal = if workout.is_from_floor { alone.from_floor(loads) } else { alone }
  plan_from(Proposal { stacks: [proposed], is_best: true }, [goal], workout)
}

test "a proposed stack that breaks a rule is replaced, and the plan isn't then called the best" {
  workout = workout_of(rack_of_pairs([lb(45), lb(35), lb(10)]), [work(135)])
  kept = checked([lb(10), lb(35)], workout)
  expect kept.steps.map(step => step.stack) == [[lb(10), lb(35)]] and kept.is_best

  too_light: Stack = [lb(35)]
  not_owned: Stack = [lb(25), lb(20)]
  mended = checked(each(too_light, not_owned), workout)
  expect mended.steps.map(step => step.stack) == [[lb(45)]] and not mended.is_best
}

test "a proposed stack that lacks its full-size plate is replaced" {
  workout = workout_of(rack_of_pairs(floor_pairs), [work(165)], is_from_floor: true)
  plan = checked([lb(35), lb(25)], workout)
  expect plan.steps.map(step => step.stack) == [[lb(45), lb(10), lb(5)]]
  expect plan.changes == 6 and not plan.is_best
}
