// The loads that a rack can make, and the nearest of them to a target.
import ./rack { Rack }
import ./stack { Stack, copies, has_full_size, heaviest_first, load_of, true_load }
import ./sums { Sums, is_drawn_from, is_rising }
import ./weight { Mass, Unit, Weight }

// Pounds and kilograms hardly ever add up to the same mass, so one list of all their mixtures
// could run to millions. Each unit has a short list instead, and a load is one entry from each.
type Tables { pounds: Sums, kilos: Sums }

fn Tables.new(pounds: [Weight], kilos: [Weight], needs_full_size: Bool = false) -> Tables {
  Tables {
    pounds: Sums(pounds, needs_full_size: needs_full_size),
    kilos: Sums(kilos, needs_full_size: needs_full_size),
  }
}

spec fn Tables.are_of(self, pounds: [Weight], kilos: [Weight], needs_full_size: Bool) -> Bool {
  @pounds.pairs == pounds
    and @kilos.pairs == kilos
    and @pounds.needs_full_size == needs_full_size
    and @kilos.needs_full_size == needs_full_size
}

pub type Loads {
  pub readonly rack: Rack,
  // Every load, from the pairs in the rack's own order, which is heaviest first.
  all: Tables,
  // The same loads, from the pairs in the other order, for loading by hand.
  lightest_first: Tables,
  // Just the loads that can have a full-size plate. It's only made for lifting from the floor.
  with_full_size: Tables?,
}
  claim @all.are_of(@rack.pairs(:lb), @rack.pairs(:kg), false)
  claim @lightest_first.are_of(@all.pounds.pairs.reversed(), @all.kilos.pairs.reversed(), false)
  claim if @with_full_size is some(tables) {
    tables.are_of(@all.pounds.pairs, @all.kilos.pairs, true)
  }

pub fn Loads.new(rack: Rack, is_from_floor: Bool = false) -> Loads {
  claim result.rack == rack and result.is_from_floor() == is_from_floor

  (pounds, kilos) = (rack.pairs(:lb), rack.pairs(:kg))
  Loads {
    rack,
    all: Tables(pounds, kilos),
    lightest_first: Tables(pounds.reversed(), kilos.reversed()),
    with_full_size: if is_from_floor {
      some(Tables(pounds, kilos, needs_full_size: true))
    } else {
      none
    },
  }
}

pub fn Loads.is_from_floor(self) -> Bool { @with_full_size is not none }

// Returns the heaviest stack whose load is at most `limit`.
pub fn Loads.at_most(self, limit: Mass) -> Stack? {
  claim if result is some(found) { @rack.can_load(found) and true_load(found) <= limit }
  claim every other: Stack {
    if @rack.can_load(other) and true_load(other) <= limit {
      result is some(found) and true_load(other) <= true_load(found)
    }
  }

  (lighter, _) = @around(limit)
  @stack_for(try lighter)
}

// Returns the lightest stack whose load is at least `limit`.
pub fn Loads.at_least(self, limit: Mass) -> Stack? {
  claim if result is some(found) { @rack.can_load(found) and true_load(found) >= limit }
  claim every other: Stack {
    if @rack.can_load(other) and true_load(other) >= limit {
      result is some(found) and true_load(other) >= true_load(found)
    }
  }

  (_, heavier) = @around(limit - 1)
  @stack_for(try heavier)
}

// Returns the stack that someone would make this one's load with: the heaviest plate that still
// lets it be made, and then the next in the same way. No rack has enough pounds to make a whole
// number of grams, so the load has only one split between the units, and each is made by itself.
pub fn Loads.by_hand(self, stack: [Weight]) -> Stack {
  proved require @rack.can_load(stack)
  claim @rack.can_load(result) and true_load(result) == true_load(stack)

  pounds = stack.filter(plate => plate.unit == :lb)
  kilos = stack.filter(plate => plate.unit == :kg)
  proof splits_by_unit(self, stack)
  plates = remade(pounds, @lightest_first.pounds) + remade(kilos, @lightest_first.kilos)
  prove every size: Weight { 2 * copies(plates, size) <= @rack.owned(size) }
  heaviest_first(plates)
}

fn remade(plates: [Weight], lightest_first: Sums) -> Stack {
  proved require is_drawn_from(plates, lightest_first.pairs) and not lightest_first.needs_full_size
  proved require lightest_first.pairs.size <= rack.max_plates
  claim true_load(result) == true_load(plates) and is_drawn_from(result, lightest_first.pairs)

  proof sums.has_every_stack(lightest_first, plates)
  lightest_first.stack_for(load_of(plates), :late_pairs)
}

// Returns a stack that has a full-size plate, and whose load is from `low` to `high`.
pub fn Loads.full_size_between(self, low: Mass, high: Mass) -> Stack? {
  proved require @is_from_floor()
  claim if result is some(found) {
    @rack.can_load(found) and has_full_size(found) and low <= true_load(found) <= high
  }

  claim result is not none or @rack.lacks_full_size(low, high)

  full_size = @with_full_size else panic("these loads weren't made for lifting from the floor")
  if mix_between(full_size.pounds, @all.kilos, low, high) is some(stack) { return stack }
  found = mix_between(full_size.kilos, @all.pounds, low, high)
  prove every other: Stack {
    if found is none and @rack.can_load(other) and has_full_size(other) {
      not low <= true_load(other) <= high
    }
  } by {
    splits_by_unit(self, other)
  }

  found
}

// Returns a stack that has some plates from `lead`, and makes up its load from `rest`.
fn mix_between(lead: Sums, rest: Sums, low: Mass, high: Mass) -> Stack? {
  proved require lead.needs_full_size
  claim if result is some(found) {
    is_drawn_from(found, lead.pairs + rest.pairs)
      and has_full_size(found)
      and low <= true_load(found) <= high
  }

  claim result is not none or every a in lead.loads {
    every b in rest.loads { a == 0 or not low <= a + b <= high }
  }

  for load in reverse lead.loads {
    if load == 0 or load > high { continue }
    if neighbors(rest.loads, high - load).0 is some(extra) and load + extra >= low {
      return heaviest_first(
        lead.stack_for(load, :early_pairs) + rest.stack_for(extra, :early_pairs)
      )
    }
  }

  none
}

// A load, as the part that pound plates make and the part that kilogram plates make.
data Mix { pounds: Mass, kilos: Mass }

fn Mix.load(self) -> Mass { @pounds + @kilos }

// Returns the heaviest mix that's within the limit, and the lightest that's over it.
fn Loads.around(self, limit: Mass) -> (Mix?, Mix?) {
  claim if result.0 is some(mix) { @has(mix) and mix.pounds + mix.kilos <= limit }
  claim if result.1 is some(mix) { @has(mix) and mix.pounds + mix.kilos > limit }
  claim every other: Stack {
    if @rack.can_load(other) { is_outside(true_load(other), limit, result.0, result.1) }
  }

  (within, over) = mixes_around(@all.pounds.loads, @all.kilos.loads, limit)
  prove every other: Stack {
    if @rack.can_load(other) { is_outside(true_load(other), limit, within, over) }
  } by {
    splits_by_unit(self, other)
  }

  (within, over)
}

// Whether a load is no nearer to the limit than the mix that's on its side of it.
spec fn is_outside(load: Mass, limit: Mass, within: Mix?, over: Mix?) -> Bool {
  if load <= limit {
    within is some(mix) and load <= mix.pounds + mix.kilos
  } else {
    over is some(mix) and load >= mix.pounds + mix.kilos
  }
}

fn mixes_around(pound_loads: [Mass], kilo_loads: [Mass], limit: Mass) -> (Mix?, Mix?) {
  proved require is_rising(kilo_loads)
  claim is_best_within(result.0, pound_loads, kilo_loads, limit)
  claim is_best_over(result.1, pound_loads, kilo_loads, limit)

  var within: Mix? = none, over: Mix? = none
  for at, pounds in pound_loads {
    // Each is the best among the pound loads that have been tried.
    invariant is_best_within(within, pound_loads[..at], kilo_loads, limit)

    // The same goes for the other side of the limit.
    invariant is_best_over(over, pound_loads[..at], kilo_loads, limit)

    (below, above) = neighbors(kilo_loads, limit - pounds)
    if below is some(kilos) and (within.map(best => pounds + kilos > best.load()) else true) {
      within = Mix { pounds, kilos }
    }

    if above is some(kilos) and (over.map(best => pounds + kilos < best.load()) else true) {
      over = Mix { pounds, kilos }
    }
  }

  (within, over)
}

// Returns the last load that's within the limit, and the first that's over it.
fn neighbors(loads: [Mass], limit: Mass) -> (Mass?, Mass?) {
  proved require is_rising(loads)
  claim if result.0 is some(below) { loads.has(below) and below <= limit }
  claim if result.1 is some(above) { loads.has(above) and above > limit }
  claim every load in loads {
    if load <= limit {
      result.0 is some(below) and load <= below
    } else {
      result.1 is some(above) and load >= above
    }
  }

  split = loads.partition_point(load => load <= limit)
  (loads[..split].last(), loads.get(split))
}

spec fn is_best_within(best: Mix?, pound_loads: [Mass], kilo_loads: [Mass], limit: Mass) -> Bool {
  mix = best else return every a in pound_loads {
    every b in kilo_loads { a + b > limit }
  }

  total = mix.pounds + mix.kilos
  pound_loads.has(mix.pounds)
    and kilo_loads.has(mix.kilos)
    and total <= limit
    and every a in pound_loads {
      every b in kilo_loads { a + b > limit or a + b <= total }
    }
}

spec fn is_best_over(best: Mix?, pound_loads: [Mass], kilo_loads: [Mass], limit: Mass) -> Bool {
  mix = best else return every a in pound_loads {
    every b in kilo_loads { a + b <= limit }
  }

  total = mix.pounds + mix.kilos
  pound_loads.has(mix.pounds)
    and kilo_loads.has(mix.kilos)
    and total > limit
    and every a in pound_loads {
      every b in kilo_loads { a + b <= limit or a + b >= total }
    }
}

fn Loads.has(self, mix: Mix) -> Bool { @all.pounds.has(mix.pounds) and @all.kilos.has(mix.kilos) }

fn Loads.stack_for(self, mix: Mix) -> Stack {
  proved require @has(mix)
  claim @rack.can_load(result) and true_load(result) == mix.pounds + mix.kilos

  plates =
    @all.pounds.stack_for(mix.pounds, :early_pairs) + @all.kilos.stack_for(mix.kilos, :early_pairs)
  prove every size: Weight { 2 * copies(plates, size) <= @rack.owned(size) }
  heaviest_first(plates)
}

spec fn marked_in(unit: Unit, stack: [Weight]) -> [Weight] {
  stack.filter(plate => plate.unit == unit)
}

// Any stack that the rack can load is one of the pound loads plus one of the kilogram loads.
proof fn splits_by_unit(loads: Loads, stack: [Weight]) {
  spec pounds = marked_in(:lb, stack)
  spec kilos = marked_in(:kg, stack)

  require loads.rack.can_load(stack)

  claim true_load(stack) == true_load(pounds) + true_load(kilos)
  claim is_drawn_from(pounds, loads.all.pounds.pairs)
    and is_drawn_from(kilos, loads.all.kilos.pairs)
  claim 0 <= true_load(pounds) <= Int.max_value() and 0 <= true_load(kilos) <= Int.max_value()
  claim loads.all.pounds.has(true_load(pounds)) and loads.all.kilos.has(true_load(kilos))
  claim if has_full_size(stack) and loads.with_full_size is some(full_size) {
    (true_load(pounds) > 0 and full_size.pounds.has(true_load(pounds)))
      or (true_load(kilos) > 0 and full_size.kilos.has(true_load(kilos)))
  }

  prove every size: Weight {
    copies(pounds, size) == if size.unit == :lb { copies(stack, size) } else { 0 }
  }

  prove every size: Weight {
    copies(kilos, size) == if size.unit == :kg { copies(stack, size) } else { 0 }
  }

  sums.has_every_stack(loads.all.pounds, pounds)
  sums.has_every_stack(loads.all.kilos, kilos)
  if loads.with_full_size is some(full_size) {
    if has_full_size(pounds) { sums.has_every_stack(full_size.pounds, pounds) }
    if has_full_size(kilos) { sums.has_every_stack(full_size.kilos, kilos) }
  }
}
