// One set of a plan, and which notices it gets.
import ./stack { Instructions, Stack, has_full_size }
import ./weight { Mass }
import ./workout { LiftSet, Workout }

// `total`, `below` and `above` include the bar and collars. The last two are the nearest loads to
// the set's target. `instructions` say how to get here from the set before.
pub data Step {
  set: LiftSet,
  stack: Stack,
  total: Mass,
  is_pinned: Bool,
  below: Mass?,
  above: Mass?,
  instructions: Instructions,
}

pub fn Step.is_flagged(self) -> Bool { @below != @set.target.mass() }

// Whether the load is within the set's whole leeway, which makes its flag a quiet one.
pub fn Step.is_close_enough(self, workout: Workout) -> Bool {
  (@total - @set.target.mass()).abs() <= workout.leeway_for(@set)
}

// Whether a pin holds the set at a load that the plan wouldn't offer for its target.
pub fn Step.has_pin_warning(self, workout: Workout) -> Bool {
  @is_pinned and @total != @below and @total != @above and not @is_close_enough(workout)
}

// Whether a work set is off its target, and nothing else says so.
pub fn Step.has_note(self, workout: Workout) -> Bool {
  @set.kind == :work
    and @total != @set.target.mass()
    and not @is_flagged()
    and not @has_pin_warning(workout)
}

// Whether the bar needs blocks under it.
pub fn Step.sits_low(self, workout: Workout) -> Bool {
  claim result
    == (workout.is_from_floor and every plate in @stack { plate.mass() < 44_000 * 45_359_237 })

  workout.is_from_floor and not has_full_size(@stack)
}

// Returns the stack that the set is pinned to, if the rack can't load it.
pub fn Step.lost_pin(self) -> Stack? {
  if @is_pinned { none } else { @set.pin }
}
