import ./fixtures { FewPairs, rack_of_pairs }
import ./model { every_stack }
import ./stack { load_of }
import ./weight { kg, lb }

test "the nearest loads may mix pounds and kilograms" {
  loads = Loads(rack_of_pairs([lb(45), lb(10), kg(20), kg(5)]))

  // These come to 110 lb and 110.2 lb.
  expect loads.at_most(lb(110.1).mass()) == some([lb(45), lb(10)])
  expect loads.at_least(lb(110.1).mass()) == some([kg(20), kg(5)])
}

test "a load is found that taking the heaviest plate first would miss" {
  loads = Loads(rack_of_pairs([lb(45), lb(35), lb(25)]))
  expect loads.at_most(lb(120).mass()) == some([lb(35), lb(25)])
  expect loads.at_least(lb(120).mass()) == some([lb(35), lb(25)])
}

test "nothing is lighter than the bare bar, or heavier than every pair" {
  loads = Loads(Rack { plates: [lb(45), lb(45), lb(45)] })
  expect loads.at_most(-1) is none
  expect loads.at_least(-1) == some([])
  expect loads.at_least(lb(90).mass() + 1) is none
}

test "the nearest loads match trying every stack" (plates: FewPairs, pounds: u8) {
  pairs = plates.map(plate => plate.size)
  all = every_stack(pairs).map(stack => load_of(stack))
  limit = lb(1).mass() * pounds
  loads = Loads(rack_of_pairs(pairs))
  expect loads.at_most(limit).map(it => load_of(it)) == all.filter(it => it <= limit).max()
  expect loads.at_least(limit).map(it => load_of(it)) == all.filter(it => it >= limit).min()
}

test "a load is made with a full-size plate, though it has a shorter stack without one" {
  loads = Loads(rack_of_pairs([lb(45), lb(35), lb(25), lb(10), lb(5)]), is_from_floor: true)
  expect loads.at_most(lb(120).mass()) == some([lb(35), lb(25)])
  expect loads.full_size_between(lb(120).mass(), lb(120).mass()) == some([lb(45), lb(10), lb(5)])
  expect loads.full_size_between(0, lb(90).mass() - 1) is none
}

test "a full-size stack is found whenever trying every stack finds one" (plates: FewPairs) {
  set_time_limit(120s)
  pairs = plates.map(plate => plate.size)
  stacks = every_stack(pairs)
  with_full_size = stacks.filter(it => it.has(lb(45)) or it.has(kg(20)))
  loads = Loads(rack_of_pairs(pairs), is_from_floor: true)

  // Each range has a load just inside or just outside one of its ends.
  width = lb(15).mass()
  for load in Set.of(stacks.map(it => load_of(it))) {
    for (low, high) in [(load, load), (load + 1, load + width), (load - width, load - 1)] {
      fitting = with_full_size.filter(it => low <= load_of(it) <= high)
      match loads.full_size_between(low, high) {
        some(stack) => expect fitting.has(stack)
        none => expect fitting.is_empty()
      }
    }
  }
}
