fn ramp_to(target: Weight) -> List<Text> {
  warm_ups_for(LiftSet { id: 0, target }, Bar {}).map(set => "{set.target.label()} × {set.reps}")
}

test "warm-ups climb by round numbers, between the bar and the work weight" {
  expect ramp_to(lb(315)) == ["125 lb × 5", "190 lb × 3", "250 lb × 2"]
  expect ramp_to(kg(142.5)) == ["57.5 kg × 5", "85 kg × 3", "115 kg × 2"]
  expect ramp_to(lb(75)) == ["45 lb × 3", "60 lb × 2"]
  expect ramp_to(lb(45)).is_empty()
}

test "new sets get unused ids, and are refused together if there's no room for all" {
  set = LiftSet { id: 7, target: lb(135) }
  var workout = Workout { sets: [set, LiftSet { ..set, id: 2 }] }
  workout.repeat_set(7, 7)
  expect workout.sets.map(it => it.id) == [7, 8, 2]
  expect workout.add_sets(List.filled(58, set)) fails TooManySets {}
  workout.add_sets(List.filled(57, set))
  expect Set.of(workout.sets.map(it => it.id)).size == 60
  expect workout.repeat_set(7, 1) fails TooManySets {}
}
