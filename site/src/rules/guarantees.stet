// The rules that README.md calls proved, as they're put to the prover. make_plan claims that every
// plan keeps them.
part of plan

// No set uses more plates than are owned, and its total includes the bar and collars.
spec fn is_real(step: Step, workout: Workout) -> Bool {
  workout.rack.can_load(step.stack) and step.total == workout.bar.true_total(step.stack)
}

// A pinned stack is kept, plate for plate, for as long as the rack can load it.
spec fn keeps_pin(step: Step, workout: Workout) -> Bool {
  step.is_pinned == (step.set.pin is some(pin) and workout.rack.can_load(pin))
    and if step.is_pinned { step.set.pin == some(step.stack) }
}

// Unless the lifter chose its load, a set has one within its leeway, or else the closest.
spec fn is_close(step: Step, workout: Workout) -> Bool {
  step.is_pinned
    or has_chosen_load(step)
    or is_in_leeway(step.total, step.set, workout)
    or is_closest(step, workout)
}

// No stack comes closer to the target, and none that's just as close is lighter.
spec fn is_closest(step: Step, workout: Workout) -> Bool {
  target = step.set.target.mass()
  miss = (step.total - target).abs()
  every other: Stack {
    total = workout.bar.true_total(other)
    if workout.rack.can_load(other) {
      miss <= (total - target).abs() and if miss == (total - target).abs() { step.total <= total }
    }
  }
}

// If he chose a side for a target that can't be made, the set gets the nearest load on that side.
// If that side has no load, it gets the closest that there is.
spec fn keeps_rounding(step: Step, workout: Workout) -> Bool {
  side = step.set.rounding else return true
  chosen = if side == :down { step.below } else { step.above }
  step.is_pinned
    or not step.is_flagged()
    or if chosen is some(load) { step.total == load } else { is_closest(step, workout) }
}

// No stack comes nearer to the target, from either side, than the loads that the step names.
spec fn names_nearest(step: Step, workout: Workout) -> Bool {
  target = step.set.target.mass()
  every other: Stack {
    total = workout.bar.true_total(other)
    if workout.rack.can_load(other) {
      (if total <= target { step.below is some(below) and total <= below <= target })
        and (if total >= target { step.above is some(above) and target <= above <= total })
    }
  }
}

// The loads that it names can be made.
spec fn names_real_loads(step: Step, workout: Workout) -> Bool {
  target = step.set.target.mass()
  (if step.below is some(below) { below <= target and can_make(below, workout) })
    and (if step.above is some(above) { above >= target and can_make(above, workout) })
}

spec fn can_make(total: Mass, workout: Workout) -> Bool {
  any stack: Stack {
    workout.rack.can_load(stack) and workout.bar.true_total(stack) == total
  }
}

// A set that isn't pinned sits low only if its weight can't be made with a full-size plate. For a
// work set, that's the weight that it would have with no leeway.
spec fn is_low_only_if_forced(step: Step, workout: Workout) -> Bool {
  total = if step.set.kind == :work { plain_load(step) } else { step.total }
  step.is_pinned or not step.sits_low(workout) or every other: Stack {
    if workout.rack.can_load(other) and has_full_size(other) {
      workout.bar.true_total(other) != total
    }
  }
}

spec fn keeps_rules(step: Step, workout: Workout) -> Bool {
  opaque
  is_real(step, workout)
    and keeps_pin(step, workout)
    and is_close(step, workout)
    and keeps_rounding(step, workout)
    and names_nearest(step, workout)
    and names_real_loads(step, workout)
    and is_low_only_if_forced(step, workout)
}

// A set is flagged just when no stack makes its target. A work set that's off its target has a
// note, a flag or a warning, so nobody lifts the wrong weight without being told.
pub proof fn no_silent_miss(step: Step, workout: Workout) {
  spec target = step.set.target.mass()

  require keeps_rules(step, workout)

  claim step.is_flagged() == not can_make(target, workout)
  claim step.has_note(workout)
    == (step.set.kind == :work
      and step.total != target
      and can_make(target, workout)
      and not step.has_pin_warning(workout))

  // A flag is quiet just within the leeway, and outside that there's always something loud.
  spec is_excused = step.total == target or is_in_leeway(step.total, step.set, workout)
  claim step.is_close_enough(workout) == is_excused
  claim is_excused
    or step.has_pin_warning(workout)
    or (step.is_flagged() and not step.is_close_enough(workout))

  // A pin that holds is warned of, unless its load is one of these.
  spec is_named = step.is_flagged() and (step.total == step.below or step.total == step.above)
  claim step.has_pin_warning(workout) == (step.is_pinned and not (is_excused or is_named))
}

// Pinning the stack that the plan gave a set raises no warning. `after` is the workout with that
// pin.
pub proof fn pinning_is_quiet(planned: Step, before: Workout, pinned: Step, after: Workout) {
  require keeps_rules(planned, before) and not planned.is_pinned
  require keeps_rules(pinned, after)
  require pinned.set == LiftSet { ..planned.set, pin: planned.stack }
  require after.bar == before.bar and after.rack == before.rack and after.leeway == before.leeway
  require after.work_leeway == before.work_leeway

  claim pinned.is_pinned and not pinned.has_pin_warning(after)
}

// The set at `at` is a warm-up, and the one at `later` is the same lifter's next work set, and has
// a heavier target.
spec fn leads_up_to(sets: [LiftSet], at: Int, later: Int) -> Bool {
  0 <= at < later < sets.size
    and sets[at].kind == :warm_up
    and sets[later].kind == :work
    and sets[later].lifter == sets[at].lifter
    and sets[at].target.mass() < sets[later].target.mass()
    and every between in at + 1..later {
      sets[between].kind == :warm_up or sets[between].lifter != sets[at].lifter
    }
}

// Unless the lifter chose its load, a warm-up gets one in its leeway that's lighter than
// `work_total`. If there's none, it gets its closest.
spec fn stays_under(step: Step, work_total: Mass, workout: Workout) -> Bool {
  step.is_pinned
    or has_chosen_load(step)
    or (step.total < work_total and is_in_leeway(step.total, step.set, workout))
    or (is_closest(step, workout) and every other: Stack {
      total = workout.bar.true_total(other)
      if workout.rack.can_load(other) and is_in_leeway(total, step.set, workout) {
        total >= work_total
      }
    })
}

spec fn has_chosen_load(step: Step) -> Bool { step.set.rounding is not none and step.is_flagged() }

spec fn is_in_leeway(total: Mass, set: LiftSet, workout: Workout) -> Bool {
  miss = (total - set.target.mass()).abs()
  if set.kind == :warm_up {
    miss <= workout.leeway.around(set.target)
  } else {
    not set.is_exact and miss <= workout.work_leeway.around(set.target)
  }
}

// A set's pin if that holds, else its chosen load, else its closest.
spec fn plain_load(step: Step) -> Mass {
  if step.is_pinned or has_chosen_load(step) { return step.total }
  target = step.set.target.mass()
  below = step.below else return step.above else step.total
  above = step.above else return below
  if target - below <= above - target { below } else { above }
}

// A work set goes under its plain load only to one that's heavier than any which this warm-up has,
// or could have been given.
spec fn stays_above(work: Step, warm_up: Step, workout: Workout) -> Bool {
  work.total >= plain_load(work)
    or (work.total > warm_up.total
      and (warm_up.is_pinned or has_chosen_load(warm_up) or every other: Stack {
        total = workout.bar.true_total(other)
        if workout.rack.can_load(other)
            and is_in_leeway(total, warm_up.set, workout)
            and total < plain_load(work) {
          total < work.total
        }
      }))
}

// These are two of one lifter's work sets, with different targets.
spec fn are_ranked(a: LiftSet, b: LiftSet) -> Bool {
  a.kind == :work
    and b.kind == :work
    and a.lifter == b.lifter
    and a.target.mass() != b.target.mass()
}

// A work set that strays is nearer to its own plain load than to the other's, or on the same side
// of that if it's pinned. If the two are equal, it doesn't stray.
spec fn stays_clear(step: Step, other: Step) -> Bool {
  (own, theirs) = (plain_load(step), plain_load(other))
  if own == theirs {
    step.total == own
  } else if other.is_pinned {
    if own < theirs { step.total < theirs } else { step.total > theirs }
  } else {
    (step.total - own).abs() < (step.total - theirs).abs()
  }
}

// The rules between one set and another.
spec fn keeps_order(steps: [Step], workout: Workout) -> Bool {
  every at, step in steps {
    every other_at, other in steps {
      (if leads_up_to(workout.sets, at, other_at) {
        stays_under(step, plain_load(other), workout) and stays_above(other, step, workout)
      }) and if are_ranked(step.set, other.set) { stays_clear(step, other) }
    }
  }
}

// A warm-up whose load is left to the plan sits low only if each full-size stack in its leeway is
// too heavy for the work set that it leads up to.
spec fn warm_ups_reach_full_size(steps: [Step], workout: Workout) -> Bool {
  every at, step in steps {
    if step.set.kind == :warm_up
        and step.sits_low(workout)
        and not step.is_pinned
        and not has_chosen_load(step) {
      every other: Stack {
        total = workout.bar.true_total(other)
        if workout.rack.can_load(other)
            and has_full_size(other)
            and is_in_leeway(total, step.set, workout) {
          any later, work in steps {
            leads_up_to(workout.sets, at, later) and total >= plain_load(work)
          }
        }
      }
    }
  }
}

spec fn plates_on(step: Step) -> Int { step.instructions.put_on.size }
spec fn plates_off(step: Step) -> Int { step.instructions.take_off.size }

spec fn has_true_instructions(plan: Plan) -> Bool {
  steps = plan.steps

  // Each step's instructions start from what the step before left on the bar.
  is_chained = every at, step in steps {
    step.instructions
      == instructions_between(if at == 0 { Stack() } else { steps[at - 1].stack }, step.stack)
  }

  // The count is of the plates in the instructions, which take off as many as they put on.
  is_chained
    and plan.finish == instructions_between(steps.last()?.stack else Stack(), [])
    and plan.changes == steps.sum(plates_on) + steps.sum(plates_off) + plan.finish.take_off.size
    and steps.sum(plates_on) == steps.sum(plates_off) + plan.finish.take_off.size
}
