// Piles are choices of plates that have no order yet. This finds those that are worth searching.
import ./goal { Goal }
import ./rack { Rack }
import ./stack { Stack, pair_mass }
import ./weight { Mass, Weight }

// A pile is a number with one digit for each size of plate, which says how many it has. So adding a
// plate adds that size's `place`, and always gives a larger number. A rack has at most 60 pairs,
// which keeps every pile below 2^60.
pub type Pile = Int

pub data Peg { size: Weight, mass: Mass, pairs: Int, place: Pile }

pub fn Peg.count_in(self, pile: Pile) -> Int { pile / @place % (@pairs + 1) }

// Returns a peg for each size that has a pair, heaviest first.
pub fn pegs_of(rack: Rack) -> List<Peg> {
  var pegs = List<Peg>(), place = 1
  for size in rack.sizes() {
    pairs = rack.owned(size) / 2
    if pairs == 0 { continue }
    pegs.push(Peg { size, mass: pair_mass(size), pairs, place })
    place *= pairs + 1
  }

  pegs
}

pub fn pile_load(pile: Pile, pegs: [Peg]) -> Mass { pegs.sum(peg => peg.count_in(pile) * peg.mass) }

// Returns the piles that the bar holds as this stack is loaded, beginning with the empty one.
pub fn stages_of(stack: [Weight], pegs: [Peg]) -> List<Pile> {
  var pile = 0, stages: List<Pile> = [0]
  for plate in stack {
    peg = pegs.first_where(peg => peg.size == plate) else panic("the rack lacks this plate")
    pile += peg.place
    stages.push(pile)
  }

  stages
}

// If `is_complete`, these are all the piles that could be on the bar on the way to any goal.
pub data Shortlist { piles: Set<Pile>, is_complete: Bool }

// Lists the piles that meet each goal, along with all their parts. A large rack has too many to
// search, so the goals take turns, fewest plates first, until `effort` is used up.
pub fn shortlist(goals: [Goal], known: [Stack], pegs: [Peg], effort: Int) -> Shortlist {
  ranges =
    Set.of(goals.filter(goal => not goal.is_pinned).map(goal => (goal.low, goal.high))).keys()
  hunts = ranges.map(((low, high)) => hunt(pegs, low, high, effort / 20 / ranges.size))
  var gathering = Gathering { pegs, ceilings: goals.map(goal => goal.high), effort_left: effort }
  for rank in 0..(hunts.map(it => it.found.size).max() else 0) {
    for it in hunts {
      if it.found.get(rank) is some(pile) { gathering.add_with_parts(pile) }
    }
  }

  is_complete = gathering.effort_left > 0 and hunts.all(it => it.tries_left > 0)

  // With the goals' own stacks in it, the list has a way through every set, however short it is.
  var piles = take gathering.piles
  for stack in goals.map(goal => goal.plain)
      + goals.filter_map(goal => goal.full_size_stack)
      + known {
    for pile in stages_of(stack, pegs) { piles.add(pile) }
  }

  Shortlist { piles, is_complete }
}

// `ceilings` has the heaviest load that each set allows.
type Gathering { pegs: [Peg], ceilings: List<Mass>, effort_left: Int, piles: Set<Pile> = Set() }

fn Gathering.add_with_parts(edit self, pile: Pile) {
  if @effort_left <= 0 or @piles.has(pile) { return }
  for peg in @pegs {
    if peg.count_in(pile) > 0 { @add_with_parts(pile - peg.place) }
  }

  @piles.add(pile)
  @effort_left -= effort_to_search(pile_load(pile, @pegs), @ceilings, @pegs.size)
}

// The search looks at each run of sets that a pile is light enough to stay on for. It tries every
// place to split that run, and every plate to add.
fn effort_to_search(load: Mass, ceilings: [Mass], sizes: Int) -> Int {
  var effort = 10 * sizes, run = 0
  for ceiling in ceilings {
    run = if load <= ceiling { run + 1 } else { 0 }
    effort += run * run / 2 + (run + 1) * sizes / 2
  }

  effort
}

// `pairs` has a peg once for each of its pairs, and `sums[n]` is the load of the first n of them.
type Hunt {
  pairs: List<Peg>,
  sums: List<Mass>,
  low: Mass,
  high: Mass,
  tries_left: Int,
  found: List<Pile> = [],
}

// Finds the piles whose loads are from `low` to `high`, fewest plates first.
fn hunt(pegs: [Peg], low: Mass, high: Mass, tries: Int) -> Hunt {
  pairs = pegs.flat_map(peg => List.filled(peg.pairs, peg))
  sums = List.filled_by(pairs.size + 1, count => pairs[..count].sum(peg => peg.mass))
  var state = Hunt { pairs, sums, low, high, tries_left: tries }
  for plates in 0..=state.pairs.size { state.extend(0, 0, 0, plates) }
  state
}

// Tries each way to add `wanted` more plates to a pile, from the pair at `from` onward.
fn Hunt.extend(edit self, pile: Pile, load: Mass, from: Int, wanted: Int) {
  lightest = @sums[@pairs.size] - @sums[@pairs.size - wanted]
  @tries_left -= 1
  if @tries_left <= 0 or load + lightest > @high { return }
  if wanted == 0 {
    if load >= @low { @found.push(pile) }
    return
  }

  for at in from..=@pairs.size - wanted {
    heaviest = @sums[at + wanted] - @sums[at]
    if load + heaviest < @low { return }
    is_repeat = at > from and @pairs[at].place == @pairs[at - 1].place
    if not is_repeat {
      @extend(pile + @pairs[at].place, load + @pairs[at].mass, at + 1, wanted - 1)
    }
  }
}
