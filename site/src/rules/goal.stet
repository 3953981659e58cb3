// What one set asks of its stack.
import ./loads { Loads }
import ./rack { Rack }
import ./stack { Stack, has_full_size, load_of, true_load }
import ./weight { Mass, Weight }
import ./workout { Bar, Kind, LiftSet, Rounding }

// The stacks that come nearest to a target from each side. If it can be made, they both make it.
pub data Nearest { below: Stack?, above: Stack? }

pub spec fn Nearest.is_right(self, rack: Rack, ideal: Mass) -> Bool {
  (if @below is some(stack) { rack.can_load(stack) and true_load(stack) <= ideal })
    and (if @above is some(stack) { rack.can_load(stack) and true_load(stack) >= ideal })
    and every other: Stack {
      if rack.can_load(other) {
        (if true_load(other) <= ideal {
          @below is some(stack) and true_load(other) <= true_load(stack)
        })
          and (if true_load(other) >= ideal {
            @above is some(stack) and true_load(other) >= true_load(stack)
          })
      }
    }
}

// `ideal`, `low` and `high` are loads of plates, without the bar and collars. `plain` is a stack
// that meets the goal, chosen with no thought for the other sets. If `is_pinned`, no other does.
// If the set is to have a full-size plate, `full_size_stack` meets the goal and has one.
pub data Goal {
  kind: Kind,
  ideal: Mass,
  low: Mass,
  high: Mass,
  plain: Stack,
  is_pinned: Bool,
  nearest: Nearest,
  full_size_stack: Stack? = none,
}

pub fn Goal.is_met_by(self, stack: [Weight]) -> Bool {
  claim result
    == if @is_pinned {
      stack == @plain
    } else {
      is_excused = @full_size_stack is none
        or (@kind == :work
          and @full_size_stack is some(named)
          and true_load(named) != true_load(@plain))
      @low <= true_load(stack) <= @high and (has_full_size(stack) or is_excused)
    }

  if @is_pinned { return stack == @plain }
  @low <= load_of(stack) <= @high
    and (@full_size_stack is none or has_full_size(stack) or @strays_for_full_size())
}

// All that a plan relies on in a set's goal.
pub spec fn Goal.suits(self, set: LiftSet, bar: Bar, leeway: Mass, rack: Rack) -> Bool {
  @kind == set.kind
    and @ideal == set.target.mass() - bar.true_total([])
    and @nearest.is_right(rack, @ideal)
    and rack.can_load(@plain)
    and @low <= true_load(@plain) <= @high
    and @is_pinned == (set.pin is some(pin) and rack.can_load(pin))
    and (if @is_pinned { set.pin == some(@plain) })
    and (@is_pinned or @needs_rounding(set.rounding) or set.kind == :warm_up or @has_closest(rack))
    and (@is_pinned
      or @is_rounded(set.rounding)
      or (not @needs_rounding(set.rounding) and @is_tight(leeway, rack)))
}

pub spec fn Goal.needs_rounding(self, rounding: Rounding?) -> Bool {
  rounding is not none and not (@nearest.below is some(stack) and true_load(stack) == @ideal)
}

// The target can't be made, and the goal allows only the nearest load on the chosen side, or on the
// other if that one has none.
pub spec fn Goal.is_rounded(self, rounding: Rounding?) -> Bool {
  side = rounding else return false
  (chosen, other) = if side == :down {
    (@nearest.below, @nearest.above)
  } else {
    (@nearest.above, @nearest.below)
  }

  allowed = (if chosen is none { other } else { chosen }) else return false
  (if @nearest.below is some(stack) { true_load(stack) < @ideal })
    and @low == true_load(allowed)
    and @high == @low
}

// Every load that the goal allows is within the leeway. Or else it allows only the closest load.
pub spec fn Goal.is_tight(self, leeway: Mass, rack: Rack) -> Bool {
  @is_within(leeway) or (@low == @high and @has_closest(rack))
}

pub spec fn Goal.is_within(self, leeway: Mass) -> Bool {
  @ideal - leeway <= @low and @high <= @ideal + leeway
}

// `plain` has the closest load, which is the lighter if there are two.
pub spec fn Goal.has_closest(self, rack: Rack) -> Bool {
  load = true_load(@plain)
  miss = (load - @ideal).abs()
  every other: Stack {
    other_miss = (true_load(other) - @ideal).abs()
    if rack.can_load(other) {
      miss <= other_miss and if miss == other_miss { load <= true_load(other) }
    }
  }
}

// The goal allows the lifter's own choice. Or else it allows the closest load, and all of the
// leeway if that's within it.
pub spec fn Goal.is_unhindered(self, set: LiftSet, leeway: Mass, rack: Rack) -> Bool {
  if @is_pinned or @needs_rounding(set.rounding) {
    @low == @high
  } else if (true_load(@plain) - @ideal).abs() <= leeway {
    @has_closest(rack) and @low == @ideal - leeway and @high == @ideal + leeway
  } else {
    @has_closest(rack) and @low == @high
  }
}

// Unless the lifter chose its load, the goal allows only loads in the leeway that are lighter than
// `limit`. If there are none, it allows only the closest.
pub spec fn Goal.is_under(self, limit: Mass, set: LiftSet, leeway: Mass, rack: Rack) -> Bool {
  @is_pinned
    or @needs_rounding(set.rounding)
    or (@high < limit and @is_within(leeway))
    or (@low == @high and @has_closest(rack) and every other: Stack {
      if rack.can_load(other) and (true_load(other) - @ideal).abs() <= leeway {
        true_load(other) >= limit
      }
    })
}

// Unless the lifter chose its load, `high` is no less than any load in the leeway that's lighter
// than `limit`.
pub spec fn Goal.reaches_up_to(self, limit: Mass, set: LiftSet, leeway: Mass, rack: Rack) -> Bool {
  @is_pinned or @needs_rounding(set.rounding) or every other: Stack {
    load = true_load(other)
    if rack.can_load(other) and (load - @ideal).abs() <= leeway and load < limit { load <= @high }
  }
}

// This is `wider` with fewer loads, and still has its plain one.
pub spec fn Goal.narrows(self, wider: Goal) -> Bool {
  self == Goal { ..wider, low: @low, high: @high }
    and wider.low <= @low <= true_load(@plain) <= @high <= wider.high
}

pub spec fn Goal.is_clear_of(self, other: Goal) -> Bool {
  (own, theirs) = (true_load(@plain), true_load(other.plain))
  if own < theirs {
    if other.is_pinned { @high < theirs } else { 2 * @high < own + theirs }
  } else if own > theirs {
    if other.is_pinned { @low > theirs } else { 2 * @low > own + theirs }
  } else {
    @low == own and @high == own
  }
}

// From the floor, the goal asks for a full-size plate if any of its loads can have one, and names a
// stack at its plain load if that can.
pub spec fn Goal.suits_floor(self, is_from_floor: Bool, rack: Rack) -> Bool {
  stack = @full_size_stack
    else return not is_from_floor or @is_pinned or rack.lacks_full_size(@low, @high)
  plain_load = true_load(@plain)
  not @is_pinned
    and rack.can_load(stack)
    and has_full_size(stack)
    and @low <= true_load(stack) <= @high
    and (true_load(stack) == plain_load or rack.lacks_full_size(plain_load, plain_load))
}

// Returns what a set would ask if it were the only one.
pub fn goal_for(set: LiftSet, bar: Bar, leeway: Mass, loads: Loads) -> Goal {
  claim result.suits(set, bar, leeway, loads.rack)
  claim result.is_unhindered(set, leeway, loads.rack) and result.full_size_stack is none

  ideal = set.target.mass() - bar.total_with([])
  nearest = Nearest { below: loads.at_most(ideal), above: loads.at_least(ideal) }

  // A pin gives way if its plates have left the rack, and holds again if they come back.
  if set.pin is some(pin) and loads.rack.can_load(pin) {
    return Goal {
      kind: set.kind,
      ideal,
      low: load_of(pin),
      high: load_of(pin),
      plain: pin,
      is_pinned: true,
      nearest,
    }
  }

  prove loads.rack.can_load(Stack())  // The bare bar is on one side of any target.
  plain = nearest.pick(ideal, set.rounding)
  load = load_of(plain)
  is_rounded = set.rounding is not none and load != ideal
  may_stray = (load - ideal).abs() <= leeway and not is_rounded
  (low, high) = if may_stray { (ideal - leeway, ideal + leeway) } else { (load, load) }
  Goal { kind: set.kind, ideal, low, high, plain, is_pinned: false, nearest }
}

// Narrows a warm-up's goal to the loads that are lighter than `limit`, or else to its closest.
pub fn Goal.kept_under(self, limit: Mass, loads: Loads) -> Goal {
  if @low == @high or @high < limit { return self }

  closest = load_of(@plain)
  if closest < limit { return Goal { ..self, high: limit - 1 } }
  if loads.at_most(limit - 1) is some(lighter) and load_of(lighter) >= @low {
    return Goal { ..self, high: limit - 1, plain: lighter }
  }

  Goal { ..self, low: closest, high: closest }
}

// Narrows a work set's goal to its own side of another work set. That one may stray too, so they
// each stop short of halfway, unless it's pinned.
pub fn Goal.keep_clear_of(edit self, other: Goal) {
  (own, theirs) = (load_of(@plain), load_of(other.plain))
  room = max((theirs - own).abs() - 1, 0)
  reach = if other.is_pinned { room } else { room / 2 }
  if theirs >= own { @high = min(@high, own + reach) }
  if theirs <= own { @low = max(@low, own - reach) }
}

// Narrows a work set's goal, so that it only goes under its plain load to one that's heavier than
// any which this warm-up may get.
pub fn Goal.keep_above(edit self, warm_up: Goal) {
  @low = max(@low, min(warm_up.high + 1, load_of(@plain)))
}

// Asks for a full-size plate, if any load that the goal allows can have one.
pub fn Goal.from_floor(self, loads: Loads) -> Goal {
  proved require loads.is_from_floor() and @full_size_stack is none
  proved require loads.rack.can_load(@plain) and @low <= true_load(@plain) <= @high
  claim result == Goal { ..self, full_size_stack: result.full_size_stack }
  claim result.suits_floor(true, loads.rack)

  if @is_pinned { return self }
  if has_full_size(@plain) { return Goal { ..self, full_size_stack: @plain } }

  load = load_of(@plain)
  if loads.full_size_between(load, load) is some(stack) {
    return Goal { ..self, full_size_stack: stack }
  }

  Goal { ..self, full_size_stack: loads.full_size_between(@low, @high) }
}

// Whether this is a work set that needs its leeway to get a full-size plate. It may have to go
// without, since that leeway never costs a change.
pub fn Goal.strays_for_full_size(self) -> Bool {
  @kind == :work and @full_size_stack is some(stack) and load_of(stack) != load_of(@plain)
}

// Left to itself, this takes the closer side. A tie goes to the lighter, which is the safer miss.
fn Nearest.pick(self, ideal: Mass, rounding: Rounding?) -> Stack {
  proved require @below is not none or @above is not none

  below = @below else return @above else panic("one side always has a stack")
  above = @above else return below
  closer = if ideal - load_of(below) <= load_of(above) - ideal { Rounding.down } else { :up }
  match rounding else closer {
    :down => below
    :up => above
  }
}
