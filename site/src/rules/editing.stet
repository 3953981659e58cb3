// Adding sets to a workout, and changing them.
import ./weight { Thousandths, Unit, Weight }
import ./workout { Bar, LiftSet, Reps, max_sets }

pub data TooManySets {}

// Inserts all of `new_sets` at this position, each with an id of its own, or else none of them.
pub fn insert_sets(edit sets: List<LiftSet>, position: Size, new_sets: [LiftSet]) {
  if sets.size + new_sets.size > max_sets { fail TooManySets {} }

  first_id = (sets.map(set => set.id).max() else 0) + 1
  for at, set in new_sets {
    sets.insert(position + at, LiftSet { ..set, id: first_id + at })
  }
}

pub fn repeat_set(edit sets: List<LiftSet>, id: Int) {
  at = sets.find_where(set => set.id == id) else return
  insert_sets(edit sets, at + 1, [sets[at]])
}

// A pin or a rounding was chosen for the old target, and would hide the new one.
pub fn retarget(edit set: LiftSet, target: Weight) {
  set = LiftSet { ..set, target, rounding: none, pin: none }
}

// Each warm-up's percentage of the work weight, and its reps.
const ramp: List<(Int, Reps)> = [(40, 5), (60, 3), (80, 2)]

table round_step(unit: Unit) -> Thousandths {
  :lb => 5
  :kg => 2.5
}

// Returns warm-ups that climb to a work set by round numbers, starting no lower than the empty bar.
pub fn warm_ups_for(work: LiftSet, bar: Bar) -> List<LiftSet> {
  step = round_step(work.target.unit).units
  var warm_ups = List<LiftSet>(), lightest = bar.total_with([])
  for (percent, reps) in ramp {
    steps = (work.target.amount.units * percent / 100 + step / 2) / step
    target = Weight { ..work.target, amount: Thousandths.units(steps * step) }
    if lightest <= target.mass() < work.target.mass() {
      warm_ups.push(LiftSet { ..work, kind: :warm_up, target, reps })
      lightest = target.mass() + 1
    }
  }

  warm_ups
}
