// Adding sets to a workout, and changing them.
part of workout

pub data TooManySets {}

spec fn differs_only_in_sets(now: Workout, before: Workout) -> Bool {
  now.bar == before.bar
    and now.rack == before.rack
    and now.leeway == before.leeway
    and now.work_leeway == before.work_leeway
    and now.is_from_floor == before.is_from_floor
    and now.first_name == before.first_name
    and now.second_name == before.second_name
}

spec fn differs_only_in_id(a: LiftSet, b: LiftSet) -> Bool { a == LiftSet { ..b, id: a.id } }

// Adds all of `new_sets` at the end, each with an id of its own, or else none of them. The ids are
// the unused ones from `first_id` up.
pub fn Workout.add_sets(edit self, new_sets: [LiftSet], first_id: Int = 1) {
  spec before = old @sets
  claim fails == (before.size + new_sets.size > 60)
  claim never panics
  claim differs_only_in_sets(self, old self)
  claim if fails {
    @sets == before
  } else {
    @sets.size == before.size + new_sets.size
      and @sets[..before.size] == before
      and every at, set in new_sets { differs_only_in_id(@sets[before.size + at], set) }
  }

  if @sets.size + new_sets.size > max_sets { fail TooManySets {} }
  for set in new_sets {
    @sets.push(LiftSet { ..set, id: unused_id(@sets, first_id) })
  }
}

// An edit does nothing if no set has its id, as when another tab has just removed that set.
pub fn Workout.repeat_set(edit self, id: Int, first_id: Int) {
  spec before = old @sets
  spec is_there = before.any(set => set.id == id)
  claim fails == (is_there and before.size == 60)
  claim never panics
  claim differs_only_in_sets(self, old self)
  claim if fails or not is_there { @sets == before }
  claim every at, set in before {
    if succeeds and set.id == id {
      @sets.size == before.size + 1
        and @sets.without(at + 1) == before
        and differs_only_in_id(@sets[at + 1], set)
    }
  }

  at = @sets.find_where(set => set.id == id) else return
  if @sets.size == max_sets { fail TooManySets {} }
  @sets.insert(at + 1, LiftSet { ..@sets[at], id: unused_id(@sets, first_id) })
}

fn unused_id(sets: [LiftSet], first_id: Int) -> Int {
  var id = first_id
  while sets.any(set => set.id == id) { id = id.checked_add(1) else 1 }
  id
}

pub fn Workout.remove_set(edit self, id: Int) {
  claim differs_only_in_sets(self, old self)
  claim @sets == (old @sets).filter(set => set.id != id)

  // No other set goes with it.
  claim @sets.size >= old @sets.size - 1

  @sets.retain(set => set.id != id)
}

pub fn Workout.clear_sets(edit self) {
  claim differs_only_in_sets(self, old self) and @sets.is_empty()

  @sets.clear()
}

pub fn Workout.move_set(edit self, move: Move<Int>) {
  // No set is lost or altered, and the others keep their order.
  claim differs_only_in_sets(self, old self) and is_permutation(@sets, old @sets)
  claim @sets.filter(set => set.id != move.id) == (old @sets).filter(set => set.id != move.id)

  // It lands just before the set that it was dropped in front of, or else last.
  claim if @sets.any(set => set.id == move.id) {
    match move.before {
      none => @sets[@sets.size - 1].id == move.id
      some(next) => if next != move.id and @sets.any(set => set.id == next) {
        any at in 1..@sets.size { @sets[at - 1].id == move.id and @sets[at].id == next }
      }
    }
  }

  move.apply(edit @sets, set => set.id)
}

pub fn Workout.share_bar(edit self, order: Order) {
  claim differs_only_in_sets(self, old self) and @sets == arrange(old @sets, order)

  @sets = arrange(@sets, order)
}

// The set keeps its id, whatever `make_change` does.
pub fn Workout.change_set(edit self, id: Int, make_change: pure fn(edit LiftSet)) {
  claim differs_only_in_sets(self, old self) and @sets.size == old @sets.size
  claim every at, set in old @sets {
    if set.id == id { @sets[at].id == id } else { @sets[at] == set }
  }

  at = @sets.find_where(set => set.id == id) else return
  var set = copy @sets[at]
  make_change(edit set)
  @sets[at] = LiftSet { ..set, id }
}

// A pin or a rounding was chosen for the old target, and would hide the new one.
pub fn Workout.retarget_set(edit self, id: Int, target: Weight) {
  claim differs_only_in_sets(self, old self) and @sets.size == old @sets.size
  claim every at, set in old @sets {
    @sets[at]
      == if set.id == id { LiftSet { ..set, target, rounding: none, pin: none } } else { set }
  }

  @change_set(id, it => (it.target, it.rounding, it.pin) = (target, none, none))
}

// Each warm-up's percentage of the work weight, and its reps.
const ramp: List<(Int, Reps)> = [(40, 5), (60, 3), (80, 2)]

table round_step(unit: Unit) -> Thousandths {
  :lb => 5
  :kg => 2.5
}

// Returns warm-ups that climb to a work set by round numbers, starting no lower than the empty bar.
pub fn warm_ups_for(work: LiftSet, bar: Bar) -> List<LiftSet> {
  claim every set in result {
    set.kind == :warm_up
      and set.lifter == work.lifter
      and bar.true_total([]) <= set.target.mass() < work.target.mass()
  }

  // The work set's pin would load a warm-up with the full weight.
  claim every set in result { set.pin is none and set.rounding is none }
  claim every at in 1..result.size { result[at - 1].target.mass() < result[at].target.mass() }

  step = round_step(work.target.unit).units
  var warm_ups = List<LiftSet>(), lightest = bar.total_with([])
  for (percent, reps) in ramp {
    steps = (work.target.amount.units * percent / 100 + step / 2) / step
    target = Weight { ..work.target, amount: Thousandths.units(steps * step) }
    if lightest <= target.mass() < work.target.mass() {
      warm_ups.push(LiftSet {
        id: work.id,
        lifter: work.lifter,
        kind: :warm_up,
        target,
        reps,
        is_exact: false,
      })

      lightest = target.mass() + 1
    }
  }

  warm_ups
}
