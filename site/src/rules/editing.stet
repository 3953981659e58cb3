// Adding sets to a workout, and changing them.
part of workout

pub data TooManySets {}

// Adds all of `new_sets` at the end, each with an id of its own, or else none of them.
pub fn Workout.add_sets(edit self, new_sets: [LiftSet]) {
  if @sets.size + new_sets.size > max_sets { fail TooManySets {} }
  for set in new_sets { @sets.push(LiftSet { ..set, id: unused_id(@sets) }) }
}

// An edit that names a set does nothing if another tab has just removed it.
pub fn Workout.repeat_set(edit self, id: Int) {
  at = @sets.find_where(set => set.id == id) else return
  if @sets.size == max_sets { fail TooManySets {} }
  @sets.insert(at + 1, LiftSet { ..@sets[at], id: unused_id(@sets) })
}

// This is one more than the highest, unless a save that was written by hand has left no room there.
fn unused_id(sets: [LiftSet]) -> Int {
  var id = sets.map(set => set.id).max() else 1
  while sets.any(set => set.id == id) { id = id.checked_add(1) else 1 }
  id
}

pub fn Workout.remove_set(edit self, id: Int) { @sets.retain(set => set.id != id) }

pub fn Workout.clear_sets(edit self) { @sets.clear() }

pub fn Workout.move_set(edit self, move: Move<Int>) { move.apply(edit @sets, set => set.id) }

pub fn Workout.share_bar(edit self, order: Order) { @sets = arrange(@sets, order) }

// The set keeps its id, whatever `make_change` does.
pub fn Workout.change_set(edit self, id: Int, make_change: pure fn(edit LiftSet)) {
  at = @sets.find_where(set => set.id == id) else return
  var set = copy @sets[at]
  make_change(edit set)
  @sets[at] = LiftSet { ..set, id }
}

// A pin or a rounding was chosen for the old target, and would hide the new one.
pub fn retarget(edit set: LiftSet, target: Weight) {
  set = LiftSet { ..set, target, rounding: none, pin: none }
}

// Each warm-up's percentage of the work weight, and its reps.
const ramp: List<(Int, Reps)> = [(40, 5), (60, 3), (80, 2)]

table round_step(unit: Unit) -> Thousandths {
  :lb => 5
  :kg => 2.5
}

// Returns warm-ups that climb to a work set by round numbers, starting no lower than the empty bar.
pub fn warm_ups_for(work: LiftSet, bar: Bar) -> List<LiftSet> {
  step = round_step(work.target.unit).units
  var warm_ups = List<LiftSet>(), lightest = bar.total_with([])
  for (percent, reps) in ramp {
    steps = (work.target.amount.units * percent / 100 + step / 2) / step
    target = Weight { ..work.target, amount: Thousandths.units(steps * step) }
    if lightest <= target.mass() < work.target.mass() {
      warm_ups.push(LiftSet { ..work, kind: :warm_up, target, reps })
      lightest = target.mass() + 1
    }
  }

  warm_ups
}
