import ./weight { kg, lb }

test "a plate with no partner can't be loaded" {
  rack = Rack { plates: [lb(10), lb(45), lb(45), lb(45), kg(10), lb(10)] }
  expect rack.can_load([lb(10), lb(45)])
  expect not rack.can_load([lb(45), lb(45)])
  expect not rack.can_load([kg(10)])
  expect rack.pairs(:lb) == [lb(45), lb(10)]
  expect rack.pairs(:kg).is_empty()
  expect rack.sizes() == [lb(45), kg(10), lb(10)]
}

test "plates are added and removed" {
  var rack = Rack {}
  rack.add(lb(0.625), 3)
  rack.remove_one(lb(0.625))
  rack.remove_one(kg(0.625))
  expect rack.plates == [lb(0.625), lb(0.625)]
}

test "the rack has limits" {
  var rack = Rack {}
  expect rack.add(each(lb(0), lb(150.5), kg(1.001)), 2) fails :not_a_plate
  rack.add(lb(150), 120)
  expect rack.add(lb(5), 1) fails :full
}
