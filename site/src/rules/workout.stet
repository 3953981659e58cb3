// Everything that the lifters enter: their gear, their sets and how far those may stray.
import json { Json }
import extra/sortable/moves { Move }
import ./order { Order, arrange }
import ./rack { Rack }
import ./stack { Stack, load_of }
import ./weight { Amount, Mass, Thousandths, Unit, Weight, kg, lb }

part editing

pub const max_sets = 60
pub const max_reps = 99

pub table Lifter | stand_in: Str {
  first          | "You"
  second         | "Partner"
}

pub type Reps = Int where 1 <= it <= max_reps
pub type Rounding = down | up

pub table Kind | label: Str {
  warm_up      | "Warm-up"
  work         | "Work set"
}

// `rounding` is the lifter's choice of load, if he has made one, for a target that can't be made.
// `is_exact` takes away a work set's leeway, and does nothing to a warm-up.
pub data LiftSet {
  key id: Int,
  lifter: Lifter = :first,
  kind: Kind = :work,
  target: Weight,
  reps: Reps = 5,
  rounding: Rounding? = none,
  pin: Stack? = none,
  is_exact: Bool = false,
}

// `collar` is the weight of one of the two.
pub data Bar { weight: Weight = lb(45), collar: Weight = lb(0) }

pub fn Bar.total_with(self, stack: [Weight]) -> Mass {
  claim result == @true_total(stack)

  @weight.mass() + 2 * @collar.mass() + load_of(stack)
}

// The bar, and a collar and the stack on each end.
pub spec fn Bar.true_total(self, stack: [Weight]) -> Mass {
  @weight.mass() + 2 * (@collar.mass() + stack.sum(plate => plate.mass()))
}

pub table Measure | label: Str {
  percent         | "%"
  lb              | "lb"
  kg              | "kg"
}

// How far a set may stray from its target, in either direction.
pub data Leeway { amount: Amount = 5, measure: Measure = :percent }

pub fn Leeway.around(self, target: Weight) -> Mass {
  claim match @measure {
    :percent => result == target.mass() * @amount.units / (100 * 1000)
    :lb => result == @amount.units * 45_359_237
    :kg => result == @amount.units * 100_000_000
  }

  match @measure {
    :percent => Int(i128(target.mass()) * @amount.units / 100_000)
    :lb => lb(@amount).mass()
    :kg => kg(@amount).mass()
  }
}

pub const no_leeway = Leeway { amount: 0, measure: :lb }

// `leeway` is for warm-ups, and `work_leeway` for work sets. `sets` are in the order that they're
// lifted, and are changed only in editing.stet. If `is_from_floor`, the bar rests on its plates.
pub type Workout {
  pub bar: Bar = Bar {},
  pub rack: Rack = Rack {},
  pub leeway: Leeway = Leeway {},
  pub work_leeway: Leeway = no_leeway,
  pub is_from_floor: Bool = false,
  pub first_name: Text = "",
  pub second_name: Text = "",
  pub readonly sets: List<LiftSet> = [],
}
  // Every edit has to keep these, and a saved workout that breaks one isn't read.
  claim @sets.size <= max_sets
  // allow(slow-guard): A save is only tested for this once it has passed the limit above.
  claim every later in 0..@sets.size {
    every earlier in 0..later { @sets[earlier].id != @sets[later].id }
  }

pub Workout is Json

pub fn Workout.new(bar: Bar = Bar {}, rack: Rack = Rack {}, leeway: Leeway = Leeway {}) -> Workout {
  Workout { bar, rack, leeway }
}

// How far a set may stray from its target, before the other sets are taken into account.
pub fn Workout.leeway_for(self, set: LiftSet) -> Mass {
  match set.kind {
    :warm_up => @leeway.around(set.target)
    :work => if set.is_exact { 0 } else { @work_leeway.around(set.target) }
  }
}

pub fn Workout.lets_work_stray(self) -> Bool {
  @sets.any(set => set.kind == :work and @leeway_for(set) > 0)
}

pub fn Workout.without_work_leeway(self) -> Workout {
  claim result.work_leeway == Leeway { amount: 0, measure: :lb }
  claim identical(Workout { ..result, work_leeway: @work_leeway }, self)

  Workout { ..self, work_leeway: no_leeway }
}

pub fn Workout.name_of(self, lifter: Lifter) -> Text {
  name = if lifter == :first { @first_name } else { @second_name }
  if name.is_blank() { lifter.stand_in } else { name.trim() }
}

pub fn Workout.rename(edit self, lifter: Lifter, name: Str) {
  if lifter == :first { @first_name = name } else { @second_name = name }
}

// A workout is saved as JSON, which loses nothing and can always be read again.
pub proof fn save_reads_back(workout: Workout) {
  claim json.try_decode<Workout>(json.encode(workout)) == workout
}
