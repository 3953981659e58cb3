// Every load that some of a list of pairs can make.
import ./rack
import ./stack { Stack, has_full_size, is_full_size, pair_mass, true_load }
import ./weight { Mass, Weight }

const heaviest_pair = pair_mass(weight.kg(2000))

// Whether `stack` uses each size no more often than `pairs` lists it.
pub spec fn is_drawn_from(stack: [Weight], pairs: [Weight]) -> Bool {
  every size: Weight {
    stack.count(it => it == size) <= pairs.count(it => it == size)
  }
}

// Whether some of the first `count` pairs add up to `load`.
spec fn can_make(pairs: [Weight], needs_full_size: Bool, count: Int, load: Mass) -> Bool {
  claim if result { 0 <= load <= max(count, 0) * heaviest_pair }

  if count <= 0 or count > pairs.size { return load == 0 }
  rest = load - pair_mass(pairs[count - 1])
  may_take = rest != 0 or is_full_size(pairs[count - 1]) or not needs_full_size
  can_make(pairs, needs_full_size, count - 1, load)
    or (may_take and can_make(pairs, needs_full_size, count - 1, rest))
}

// `loads` is sorted, and `needed` says how far along `pairs` one has to go to make each of them.
// If `needs_full_size`, the first pair that a load takes has to be a full-size one.
pub type Sums {
  pub readonly pairs: List<Weight>,
  pub readonly needs_full_size: Bool,
  pub readonly loads: List<Mass>,
  needed: Map<Mass, Int>,
}
  claim is_rising(@loads) and every load: Mass { @loads.has(load) == @needed.has(load) }
  claim is_table(@needed, @pairs, @needs_full_size, @pairs.size)

spec fn is_table(
  needed: Map<Mass, Int>,
  pairs: [Weight],
  needs_full_size: Bool,
  done: Int,
) -> Bool {
  (every _, count in needed { 0 <= count <= done }) and every count in 0..=done {
    every load: Mass {
      can_make(pairs, needs_full_size, count, load) == (needed.has(load) and needed[load] <= count)
    }
  }
}

pub fn Sums.new(pairs: [Weight], needs_full_size: Bool = false) -> Sums {
  claim result.pairs == pairs and result.needs_full_size == needs_full_size

  var needed = Map<Mass, Int>()
  needed[0] = 0
  for at, plate in pairs {
    invariant is_table(needed, pairs, needs_full_size, at)

    spec before = needed
    add_pair(edit needed, pair_mass(plate), at + 1, is_full_size(plate) or not needs_full_size)
    prove every load: Mass {
      can_make(pairs, needs_full_size, at, load) == before.has(load)
    }
  }

  Sums { pairs, needs_full_size, loads: needed.keys().sorted(), needed }
}

// Adds the loads that one more pair makes possible.
fn add_pair(edit needed: Map<Mass, Int>, mass: Mass, count: Int, may_be_first: Bool) {
  claim every load, before in old needed {
    needed.get(load) == before and if may_be_first or load != 0 { needed.has(load + mass) }
  }

  claim every load, after in needed {
    (old needed).has(load)
      or (after == count and (old needed).has(load - mass) and (may_be_first or load != mass))
  }

  for load in needed.keys() {
    if (may_be_first or load != 0) and not needed.has(load + mass) { needed[load + mass] = count }
  }
}

pub spec fn is_rising(loads: [Mass]) -> Bool {
  every later in 0..loads.size {
    every earlier in 0..later { loads[earlier] <= loads[later] }
  }
}

pub fn Sums.has(self, load: Mass) -> Bool { @needed.has(load) }

// Whether the first `count` pairs are enough for this load.
fn Sums.has_within(self, load: Mass, count: Int) -> Bool {
  @needed.get(load) is some(needed) and needed <= count
}

// Which end of `pairs` to draw on, where a load can be made in several ways.
pub type Preference = early_pairs | late_pairs

pub fn Sums.stack_for(self, load: Mass, preference: Preference) -> Stack {
  proved require @has(load) and (preference == :early_pairs or not @needs_full_size)
  claim true_load(result) == load
  claim is_drawn_from(result, @pairs)
  claim if @needs_full_size and load != 0 { has_full_size(result) }

  var stack = Stack(), left = load
  for at, plate in reverse @pairs {
    invariant can_make(@pairs, @needs_full_size, at, left)
    invariant true_load(stack) + left == load
    invariant is_drawn_from(stack, @pairs[at..])
    invariant if @needs_full_size and load != 0 and left == 0 { has_full_size(stack) }

    // This goes backward, so a pair is taken either only if it must be, or whenever it can be.
    is_taken = match preference {
      :early_pairs => not @has_within(left, at)
      :late_pairs => @has_within(left - pair_mass(plate), at)
    }

    if is_taken {
      stack.push(plate)
      left -= pair_mass(plate)
    }
  }

  stack
}

pub spec fn has_full_size_first(pairs: [Weight]) -> Bool {
  every later in 0..pairs.size {
    every earlier in 0..later {
      if is_full_size(pairs[later]) { is_full_size(pairs[earlier]) }
    }
  }
}

// No load is left out.
pub proof fn has_every_stack(sums: Sums, stack: [Weight]) {
  require is_drawn_from(stack, sums.pairs)
  require if sums.needs_full_size { has_full_size_first(sums.pairs) and has_full_size(stack) }
  require sums.pairs.size <= rack.max_plates
  claim 0 <= true_load(stack) <= Int.max_value()
  claim sums.has(true_load(stack))

  can_make_stack(sums.pairs, sums.needs_full_size, sums.pairs.size, stack)
}

proof fn can_make_stack(pairs: [Weight], needs_full_size: Bool, count: Int, stack: [Weight]) {
  require 0 <= count <= pairs.size and is_drawn_from(stack, pairs[..count])
  require if needs_full_size {
    has_full_size_first(pairs) and (stack.is_empty() or has_full_size(stack))
  }

  claim can_make(pairs, needs_full_size, count, true_load(stack))

  // Either the stack has a plate of the last pair's size, or the earlier pairs are enough for it.
  if count == 0 { return }
  if stack.find(pairs[count - 1]) is some(at) {
    can_make_stack(pairs, needs_full_size, count - 1, stack.without(at))
  } else {
    can_make_stack(pairs, needs_full_size, count - 1, stack)
  }
}
