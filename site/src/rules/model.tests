// A slow, plain account of what a rack can do, for other tests to compare with.
import ./stack { Stack }
import ./weight { Weight }

// Every stack that these pairs can make, in every order.
pub fn every_stack(pairs: [Weight]) -> List<Stack> {
  var stacks = Set.of([Stack()])
  for at, inner in pairs {
    for rest in every_stack(pairs[..at] + pairs[at + 1..]) { stacks.add([inner] + rest) }
  }

  stacks.keys()
}
