// Stacks of plates, and what it takes to turn one into another.
import ./weight { Mass, Weight, lb }

// The plates on one end of the bar, from the inside out. There's no second stack for the other
// end, so the two can't differ.
pub type Stack = List<Weight>

pub fn pair_mass(plate: Weight) -> Mass { 2 * plate.mass() }

// What a stack adds to the bar, counting both ends.
pub fn load_of(stack: [Weight]) -> Mass {
  claim result == true_load(stack)

  stack.sum(pair_mass)
}

// The same for claims, which also speak of stacks that are too long for an Int to add up.
pub spec fn true_load(stack: [Weight]) -> Mass {
  claim result == 2 * stack.sum(plate => plate.mass())

  stack.sum(pair_mass)
}

pub fn copies(plates: [Weight], size: Weight) -> Size { plates.count(plate => plate == size) }

// A full-size plate holds the bar at the height to pull from the floor. A 20 kg plate is one.
pub fn is_full_size(plate: Weight) -> Bool { plate.mass() >= lb(44).mass() }

pub fn has_full_size(stack: [Weight]) -> Bool { stack.any(is_full_size) }

// The plates to take off one end, and then those to put on, each in the order that they're handled.
pub data Instructions { take_off: List<Weight>, put_on: List<Weight> }

pub fn Instructions.changes(self) -> Int { @take_off.size + @put_on.size }

// How many plates can stay where they are. Reaching a plate means removing all those outside it.
pub fn shared_depth(from: [Weight], to: [Weight]) -> Size {
  claim result <= from.size and result <= to.size
  claim from[..result] == to[..result]
  claim result == from.size or result == to.size or from[result] != to[result]

  limit = min(from.size, to.size)
  for depth in 0..limit {
    if from[depth] != to[depth] { return depth }
  }

  limit
}

pub fn instructions_between(from: [Weight], to: [Weight]) -> Instructions {
  // Taking plates off the outside, and then putting plates on, leaves exactly the next stack.
  spec kept = from.size - result.take_off.size
  claim kept >= 0 and result.take_off == from[kept..].reversed()
  claim from[..kept] + result.put_on == to

  // The last plate to come off doesn't go straight back on.
  claim kept == from.size or kept == to.size or from[kept] != to[kept]

  depth = shared_depth(from, to)
  Instructions { take_off: from[depth..].reversed(), put_on: to[depth..] }
}

// Counts the plates that go on or come off one end, from an empty bar back to an empty bar.
pub fn count_changes(stacks: [Stack]) -> Int {
  var changes = 0, on_bar = Stack()
  for stack in stacks {
    changes += instructions_between(on_bar, stack).changes()
    on_bar = stack
  }

  changes + on_bar.size
}

pub fn heaviest_first(plates: [Weight]) -> Stack {
  claim is_permutation(result, plates)
  claim every at in 1..result.size { result[at - 1].mass() >= result[at].mass() }

  plates.sorted_by(plate => -plate.mass())
}

pub fn describe(stack: [Weight]) -> Text {
  if stack.is_empty() { "no plates" } else { stack.map(plate => plate.label()).join(", ") }
}
