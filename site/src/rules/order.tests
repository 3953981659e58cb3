import ./weight { lb }

test "each order weaves the lifters' sets in its own way" {
  sets = [
    LiftSet { id: 1, lifter: :second, target: lb(135) },
    LiftSet { id: 2, lifter: :second, target: lb(225) },
    LiftSet { id: 8, lifter: :first, target: lb(65) },
    LiftSet { id: 9, lifter: :first, target: lb(135) },
    LiftSet { id: 3, lifter: :second, target: lb(95) },
  ]
  expect arrange(sets, :turns).map(set => set.id) == [1, 8, 2, 9, 3]
  expect arrange(sets, :lighter_next).map(set => set.id) == [8, 1, 9, 2, 3]
  expect arrange(sets, :one_at_a_time).map(set => set.id) == [1, 2, 3, 8, 9]
  expect arrange([], :turns).is_empty()
}
