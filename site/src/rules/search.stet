// Finds the stacks that get through a workout with the fewest plate changes.
//
// Plates come off in the opposite order to how they went on, so each one stays for an unbroken run
// of sets. That makes the question recursive. Given a pile that stays on the bar for a run, either
// one more plate stays for all of that run too, or the run splits in two at a moment when only the
// pile is on the bar. The order within the pile makes no difference to what's built on it.
import ./goal { Goal }
import ./piles { Peg, Pile, pegs_of, pile_load, shortlist, stages_of }
import ./rack { Rack }
import ./stack { Stack, count_changes, has_full_size, is_full_size }
import ./weight { Mass, Weight }

// This is roughly a count of the search's steps, and keeps it quick enough to run at every edit.
const usual_effort = 12_000_000
const full_retries = 8

// Costs are compared a field at a time: the plates put on, how far work sets stray from their
// targets, how far warm-ups do, the iron that's carried, and how many sets stray to the heavy side.
type Cost {
  plates: Int = 0,
  work_stray: Mass = 0,
  warm_up_stray: Mass = 0,
  iron: Mass = 0,
  heavy_sets: Int = 0,
}

fn Cost.plus(self, other: Cost) -> Cost {
  Cost {
    plates: @plates + other.plates,
    work_stray: @work_stray + other.work_stray,
    warm_up_stray: @warm_up_stray + other.warm_up_stray,
    iron: @iron + other.iron,
    heavy_sets: @heavy_sets + other.heavy_sets,
  }
}

// If `is_best`, no plan has fewer changes. Otherwise there were too many piles to try them all.
pub data Proposal { stacks: List<Stack>, is_best: Bool }

// `strict_stacks` are what the sets get when work sets have no leeway. If straying to full-size
// plates takes more changes than those do, the earlier sets get theirs first, for as long as they
// fit.
pub fn propose_within(strict_stacks: [Stack], goals: [Goal], rack: Rack) -> Proposal {
  most_changes = count_changes(strict_stacks)
  straying = goals.count(it => it.strays_for_full_size())
  with_all = propose(goals, rack, known: strict_stacks)
  if straying == 0 or count_changes(with_all.stacks) <= most_changes { return with_all }

  var asked = goals.map(it => if it.strays_for_full_size() {
    Goal { ..it, full_size_stack: none }
  } else {
    it
  })

  var best = propose(asked, rack, known: strict_stacks)

  // Each of these sets may take a search, so beyond a few they share the effort.
  effort = usual_effort * full_retries / max(straying, full_retries)
  for at, goal in goals {
    if not goal.strays_for_full_size() { continue }
    asked[at] = goal
    if has_full_size(best.stacks[at]) { continue }

    with_one_more = propose(asked, rack, known: best.stacks, effort: effort)
    if count_changes(with_one_more.stacks) <= most_changes {
      best.stacks = with_one_more.stacks
    } else {
      asked[at].full_size_stack = none
    }

    if not with_one_more.is_best { best.is_best = false }
  }

  best
}

// The `known` stacks are always tried, however little effort there is.
pub fn propose(
  goals: [Goal],
  rack: Rack,
  known: [Stack] = [],
  effort: Int = usual_effort,
) -> Proposal {
  if goals.is_empty() { return Proposal { stacks: [], is_best: true } }

  pegs = pegs_of(rack)
  list = shortlist(goals, known, pegs, effort)
  pins = goals.map(goal => if goal.is_pinned { some(stages_of(goal.plain, pegs)) } else { none })
  var search = Search { goals, pegs, pins }

  // A pile's costs depend only on those of larger piles.
  for pile in reverse list.piles.keys().sorted() { search.solve(pile) }

  var stacks = List<Stack>()
  search.trace_run(search.nodes[search.positions[0]], 0, goals.size - 1, [], edit stacks)
  Proposal { stacks, is_best: list.is_complete }
}

// For a pinned set, `pins` has the only piles that it can be built on.
type Search {
  goals: [Goal],
  pegs: [Peg],
  pins: List<List<Pile>?>,
  nodes: List<Node> = [],
  positions: Map<Pile, Int> = Map(),
}

// `costs[first][n]` is the least cost of the sets from `first` to `first + n`, if this pile stays
// on for all of them. A row ends where that's no longer possible.
type Node {
  pile: Pile,
  load: Mass,
  has_full_size: Bool,
  links: List<Link>,
  costs: List<List<Cost>>,
}

// Adding a plate from this peg leads to the node at `position`.
type Link { peg: Int, position: Int, cost: Cost }

fn Node.cost(self, first: Int, last: Int) -> read Cost? { @costs[first].get(last - first) }

fn Search.solve(edit self, pile: Pile) {
  var node = Node {
    pile,
    load: pile_load(pile, @pegs),
    has_full_size: @pegs.any(peg => is_full_size(peg.size) and peg.count_in(pile) > 0),
    links: @links_from(pile),
    costs: List.filled(@goals.size, List<Cost>()),
  }

  for first in reverse 0..@goals.size {
    if not @may_build_on(node, first) { continue }
    for last in first..@goals.size {
      if not @may_build_on(node, last) { break }
      cost = @least_cost(node, first, last) else break
      node.costs[first].push(cost)
    }
  }

  @positions[pile] = @nodes.size
  @nodes.push(node)
}

fn Search.links_from(self, pile: Pile) -> List<Link> {
  var links = List<Link>()
  for at, peg in @pegs {
    if peg.count_in(pile) < peg.pairs and @positions.get(pile + peg.place) is some(position) {
      links.push(Link { peg: at, position, cost: Cost { plates: 1, iron: peg.mass } })
    }
  }

  links
}

fn Search.may_build_on(self, node: Node, set: Int) -> Bool {
  if @pins[set] is some(stages) { stages.has(node.pile) } else { node.load <= @goals[set].high }
}

fn Search.least_cost(self, node: Node, first: Int, last: Int) -> Cost? {
  var least = @cost_to_lift(node, first, last)
  for link in node.links {
    if @nodes[link.position].cost(first, last) is some(rest)
        and is_cheaper(link.cost, rest, least) {
      least = link.cost.plus(rest)
    }
  }

  for middle in first..last {
    start = node.costs[first][middle - first]
    if node.cost(middle + 1, last) is some(rest) and is_cheaper(start, rest, least) {
      least = start.plus(rest)
    }
  }

  least
}

// Whether two costs add up to less than `best`. Making each sum would slow the search's inner loop.
fn is_cheaper(a: Cost, b: Cost, best: Cost?) -> Bool {
  least = best else return true
  if a.plates + b.plates != least.plates { return a.plates + b.plates < least.plates }
  work_stray = a.work_stray + b.work_stray
  if work_stray != least.work_stray { return work_stray < least.work_stray }
  warm_up_stray = a.warm_up_stray + b.warm_up_stray
  if warm_up_stray != least.warm_up_stray { return warm_up_stray < least.warm_up_stray }
  if a.iron + b.iron != least.iron { return a.iron + b.iron < least.iron }
  a.heavy_sets + b.heavy_sets < least.heavy_sets
}

// A run of one set can be lifted with the pile as it is, if that's heavy enough and has any
// full-size plate that the set asks for.
fn Search.cost_to_lift(self, node: Node, first: Int, last: Int) -> Cost? {
  goal = @goals[first]
  if first != last or node.load < goal.low { return none }
  if goal.full_size_stack is not none and not node.has_full_size { return none }
  if goal.low == goal.high { return Cost {} }
  miss = node.load - goal.ideal
  heavy_sets = if miss > 0 { 1 } else { 0 }
  match goal.kind {
    :work => Cost { work_stray: miss.abs(), heavy_sets }
    :warm_up => Cost { warm_up_stray: miss.abs(), heavy_sets }
  }
}

fn Search.cost_to_add(self, link: Link, first: Int, last: Int) -> Cost? {
  link.cost.plus(try @nodes[link.position].cost(first, last))
}

fn Node.cost_to_split(self, first: Int, middle: Int, last: Int) -> Cost? {
  (try @cost(first, middle)).plus(try @cost(middle + 1, last))
}

// Follows the choices that gave a run its cost, and adds the stack of each of its sets to `stacks`.
// The links are heaviest first, so the heavier plate goes inside wherever that costs nothing.
fn Search.trace_run(
  self,
  node: Node,
  first: Int,
  last: Int,
  on_bar: [Weight],
  edit stacks: List<Stack>,
) {
  least = node.cost(first, last)
  if @cost_to_lift(node, first, last) == least { return stacks.push(copy on_bar) }

  if node.links.first_where(link => @cost_to_add(link, first, last) == least) is some(link) {
    return @trace_run(
      @nodes[link.position],
      first,
      last,
      on_bar + [@pegs[link.peg].size],
      edit stacks,
    )
  }

  for middle in first..last {
    if node.cost_to_split(first, middle, last) == least {
      @trace_run(node, first, middle, on_bar, edit stacks)
      return @trace_run(node, middle + 1, last, on_bar, edit stacks)
    }
  }
}
