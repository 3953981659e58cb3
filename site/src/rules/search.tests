import ./fixtures { FewPairs, pinned, rack_of_pairs, small_pairs, warm_up, work }
import ./goal { goal_for }
import ./loads { Loads }
import ./model { every_stack }
import ./stack { count_changes, describe }
import ./weight { Amount, kg, lb }
import ./workout { Bar, Kind, Leeway, LiftSet, Workout }

fn goals_of(sets: [LiftSet], rack: Rack) -> List<Goal> {
  loads = Loads(rack)
  workout = Workout(leeway: Leeway { amount: 15 })
  sets.map(set => goal_for(set, Bar {}, workout.leeway_for(set), loads))
}

fn stacks_for(pairs: [Weight], sets: [LiftSet]) -> List<Text> {
  rack = rack_of_pairs(pairs)
  propose(goals_of(sets, rack), rack).stacks.map(stack => describe(stack))
}

test "the lighter partner's plate goes inside, where it can stay" {
  expect stacks_for([lb(45), lb(25)], [work(95), work(185), work(95)])
    == ["25 lb", "25 lb, 45 lb", "25 lb"]
}

test "a warm-up strays to save a change, and only for that" {
  pairs = [lb(45), lb(35), lb(25)]
  expect stacks_for(pairs, [warm_up(120), work(185)]) == ["45 lb", "45 lb, 25 lb"]
  expect stacks_for(pairs, [warm_up(120)]) == ["35 lb"]
  expect stacks_for(pairs, [warm_up(130)]) == ["45 lb"]
}

test "heavier plates go inside when the order makes no difference" {
  expect stacks_for([lb(10), lb(45), lb(25)], [work(205)]) == ["45 lb, 25 lb, 10 lb"]
}

test "if one of two plates has to be handled twice, it's the lighter" {
  expect stacks_for([lb(45), lb(25)], [work(95), work(185), work(135)])
    == ["25 lb", "45 lb, 25 lb", "45 lb"]
}

test "the other sets are built around a pin" {
  expect stacks_for(small_pairs, [work(115), work(205)]) == ["35 lb", "35 lb, 45 lb"]
  expect stacks_for(small_pairs, [pinned(work(115), [10, 25]), work(205)])
    == ["10 lb, 25 lb", "10 lb, 25 lb, 45 lb"]
}

// `stack` picks one that the rack can load. The set aims at about its weight, and may pin it.
type Wish { stack: u16, kind: Kind, pin_roll: u8 }
type FewWishes = List<Wish> where it.size <= 6

fn set_for(wish: Wish, stacks: [Stack]) -> LiftSet {
  stack = stacks[wish.stack % stacks.size]
  pounds = Bar {}.total_with(stack) / lb(1).mass()
  pin = if wish.pin_roll % 5 == 4 { some(stack) } else { none }
  LiftSet { ..work(Amount(pounds)), kind: wish.kind, pin }
}

fn changes_between(from: [Weight], to: [Weight]) -> Int {
  if from.is_empty() or from.first() != to.first() { return from.size + to.size }
  changes_between(from[1..], to[1..])
}

// Goes through the sets in turn, and keeps the cheapest way to reach every ordered stack.
fn fewest_changes(goals: [Goal], stacks: [Stack]) -> Int {
  var reached: List<(Stack, Int)> = [([], 0)]
  for goal in goals {
    reached = stacks.filter(it => goal.is_met_by(it)).map(it => (it, cheapest(reached, it)))
  }

  cheapest(reached, [])
}

fn cheapest(reached: [(Stack, Int)], to: [Weight]) -> Int {
  reached.map(((from, changes)) => changes + changes_between(from, to)).min() else panic("no stack")
}

test "no sequence of stacks takes fewer changes" (plates: FewPairs, wishes: FewWishes) {
  set_time_limit(120s)
  pairs = plates.map(plate => plate.size)
  (rack, stacks) = (rack_of_pairs(pairs), every_stack(pairs))
  goals = goals_of(wishes.map(wish => set_for(wish, stacks)), rack)
  proposal = propose(goals, rack)
  expect proposal.is_best and meets_all(proposal, goals, rack)
  expect count_changes(proposal.stacks) == fewest_changes(goals, stacks)
}

fn meets_all(proposal: Proposal, goals: [Goal], rack: Rack) -> Bool {
  for at, stack in proposal.stacks {
    if not (goals[at].is_met_by(stack) and rack.can_load(stack)) { return false }
  }

  proposal.stacks.size == goals.size
}

// These take enough effort that a search can be cut short at several points.
const mixed_pairs = [lb(45), lb(45), lb(35), lb(25), lb(10), lb(10), lb(5), kg(20), kg(10)]
const mixed_sets = [warm_up(135), work(95), warm_up(225), work(115), work(315)]

test "a search that's cut short says so, and is no worse than each set's plain stack" {
  rack = rack_of_pairs(mixed_pairs)
  goals = goals_of(mixed_sets, rack)
  best = propose(goals, rack)
  hurried = propose(goals, rack, effort: each(0, 100, 3000, 10_000))
  expect best.is_best and not hurried.is_best and meets_all(hurried, goals, rack)
  expect count_changes(best.stacks) <= count_changes(hurried.stacks)
  expect count_changes(hurried.stacks) <= count_changes(goals.map(goal => goal.plain))
}

// With this many sets, the effort can run out after every pile has been found.
test "however little effort it's given, a search that says it's the best is" {
  rack = rack_of_pairs([lb(45), lb(35), lb(25), lb(10), lb(10)])
  goals = goals_of([work(115), work(135), work(95), work(185)].repeat(8), rack)
  fewest = fewest_changes(goals, every_stack(rack.pairs(:lb)))
  tries = List.filled_by(24, power => propose(goals, rack, effort: 1 << power))
  expect not tries[0].is_best and tries[23].is_best
  for proposal in tries {
    expect meets_all(proposal, goals, rack)
    expect not proposal.is_best or count_changes(proposal.stacks) == fewest
  }
}

test "a search that's cut short does as well as the stacks that it's given" {
  rack = rack_of_pairs(mixed_pairs)
  goals = goals_of(mixed_sets, rack)
  known = propose(goals, rack).stacks
  expect count_changes(propose(goals, rack, effort: 0).stacks) > count_changes(known)
  expect count_changes(propose(goals, rack, known: known, effort: 0).stacks) == count_changes(known)
}

test "a search that's cut short still gives a full-size plate to each set that asks for one" {
  rack = rack_of_pairs([lb(45), lb(35), lb(25), lb(10), lb(5)])
  loads = Loads(rack, is_from_floor: true)
  goals = goals_of([work(165), work(95), warm_up(120)], rack).map(goal => goal.from_floor(loads))
  hurried = propose(goals, rack, effort: 0)
  expect meets_all(hurried, goals, rack)
  expect hurried.stacks.map(stack => stack.has(lb(45))) == [true, false, true]
}
