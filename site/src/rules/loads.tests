import ./model { FewPairs, every_stack, rack_of_pairs }
import ./stack { load_of }
import ./weight { kg, lb }

test "the nearest loads may mix pounds and kilograms" {
  loads = Loads(rack_of_pairs([lb(45), lb(10), kg(20), kg(5)]))

  // These come to 110 lb and 110.2 lb.
  expect loads.at_most(lb(110.1).mass()) == some([lb(45), lb(10)])
  expect loads.at_least(lb(110.1).mass()) == some([kg(20), kg(5)])
}

test "a load is found that taking the heaviest plate first would miss" {
  loads = Loads(rack_of_pairs([lb(45), lb(35), lb(25)]))
  expect loads.at_most(lb(120).mass()) == some([lb(35), lb(25)])
  expect loads.at_least(lb(120).mass()) == some([lb(35), lb(25)])
}

test "nothing is lighter than the bare bar, or heavier than every pair" {
  loads = Loads(Rack { plates: [lb(45), lb(45), lb(45)] })
  expect loads.at_most(-1) is none
  expect loads.at_least(-1) == some([])
  expect loads.at_least(lb(90).mass() + 1) is none
}

test "the nearest loads match trying every stack" (plates: FewPairs, pounds: u8) {
  pairs = plates.map(plate => plate.size)
  all = every_stack(pairs).map(stack => load_of(stack))
  limit = lb(1).mass() * pounds
  loads = Loads(rack_of_pairs(pairs))
  expect loads.at_most(limit).map(it => load_of(it)) == all.filter(it => it <= limit).max()
  expect loads.at_least(limit).map(it => load_of(it)) == all.filter(it => it >= limit).min()
}
