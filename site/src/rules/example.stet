// The workout that a first visit shows: squat day for two, on a jumble of plates.
import ./rack { Rack }
import ./weight { Amount, Weight, kg, lb }
import ./workout { Bar, Kind, LiftSet, Lifter, Reps, Workout }

const plates: List<(Weight, Size)> = [
  (lb(45), 4), (kg(20), 2), (kg(15), 2), (lb(25), 2), (kg(10), 2), (lb(10), 5), (lb(5), 2),
  (kg(1.25), 2),
]

const sets: List<(Lifter, Kind, Amount, Reps)> = [
  (:first, :warm_up, 135, 8),
  (:second, :warm_up, 70, 8),
  (:first, :warm_up, 190, 5),
  (:second, :warm_up, 100, 5),
  (:first, :warm_up, 270, 3),
  (:second, :work, 120, 5),
  (:first, :work, 320, 5),
  (:second, :work, 120, 5),
  (:first, :work, 345, 3),
]

pub fn squat_day() -> Workout {
  // allow(slow-guard): This runs once, on a short list.
  rack = Rack { plates: plates.flat_map(((size, count)) => List.filled(count, size)) }
  var workout = Workout(bar: Bar { weight: lb(45), collar: lb(2.5) }, rack: rack)
  workout.add_sets(sets.map(((lifter, kind, pounds, reps)) => LiftSet {
    id: 0,
    lifter,
    kind,
    target: lb(pounds),
    reps,
  })) catch _ {
    panic("the example has too many sets")
  }

  workout
}
