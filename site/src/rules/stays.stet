// How long each plate stays on the bar.
import ./stack { Stack, shared_depth }
import ./weight { Weight }

// A plate that's `depth` places from the inside, for the sets from `first` to `last`.
pub data Stay { plate: Weight, depth: Int, first: Int, last: Int }

pub fn stays_of(stacks: [Stack]) -> List<Stay> {
  kept = List.filled_by(stacks.size, at => if at == 0 {
    0
  } else {
    shared_depth(stacks[at - 1], stacks[at])
  })

  var stays = List<Stay>()
  for first, stack in stacks {
    for depth in kept[first]..stack.size {
      var last = first
      while last + 1 < stacks.size and kept[last + 1] > depth { last += 1 }
      stays.push(Stay { plate: stack[depth], depth, first, last })
    }
  }

  stays
}
