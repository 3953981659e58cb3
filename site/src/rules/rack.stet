// The plates that someone owns.
import ./stack { Stack, copies, has_full_size, heaviest_first, true_load }
import ./weight { Mass, Unit, Weight }

// These limits are far beyond a garage's, and keep the list of possible loads short enough to make.
pub const max_plates = 120
pub const max_plate_amount = 150

// Each single plate is listed, so one that has no partner is here too.
pub data Rack { plates: List<Weight> = [] } where plates.size <= max_plates and plates.all(is_plate)

pub type Refusal = not_a_plate | full

// Plates may be marked in hundredths, or in eighths such as 0.625.
pub fn is_plate(size: Weight) -> Bool {
  0 < size.amount.units <= max_plate_amount * 1000 and size.amount.units % 5 == 0
}

pub fn Rack.owned(self, size: Weight) -> Size { copies(@plates, size) }

// Whether there are enough plates to put this stack on both ends of the bar.
pub fn Rack.can_load(self, stack: [Weight]) -> Bool {
  claim result == every size: Weight { 2 * copies(stack, size) <= copies(@plates, size) }

  stack.all(size => 2 * copies(stack, size) <= @owned(size))
}

// No stack with a full-size plate has a load from `low` to `high`.
pub spec fn Rack.lacks_full_size(self, low: Mass, high: Mass) -> Bool {
  every stack: Stack {
    if @can_load(stack) and has_full_size(stack) { not low <= true_load(stack) <= high }
  }
}

pub fn Rack.add(edit self, size: Weight, count: Size) {
  claim succeeds == (is_plate(size) and old @plates.size + count <= 120)
  claim every other: Weight {
    @owned(other) == old @owned(other) + if succeeds and other == size { count } else { 0 }
  }

  if not is_plate(size) { fail Refusal.not_a_plate }
  if count > max_plates - @plates.size { fail Refusal.full }

  // allow(slow-guard): A rack is short, and changes only when someone edits it.
  self = Rack { plates: @plates + List.filled(count, size) }
}

pub fn Rack.remove_one(edit self, size: Weight) {
  claim @owned(size) == max(old @owned(size) - 1, 0)
  claim every other: Weight { other == size or @owned(other) == old @owned(other) }

  if @plates.find(size) is some(at) { _ = @plates.remove(at) }
}

// Each size once, heaviest first.
pub fn Rack.sizes(self) -> List<Weight> {
  var sizes = List<Weight>()
  for plate in heaviest_first(@plates) {
    if not sizes.has(plate) { sizes.push(plate) }
  }

  sizes
}

// One plate for each pair that's marked in this unit, heaviest first.
pub fn Rack.pairs(self, unit: Unit) -> List<Weight> {
  claim result.size <= @plates.size
  claim every later in 0..result.size {
    every earlier in 0..later { result[earlier].mass() >= result[later].mass() }
  }

  claim every size: Weight {
    copies(result, size) == if size.unit == unit { @owned(size) / 2 } else { 0 }
  }

  var pairs = List<Weight>()
  for at, plate in @plates {
    invariant every size: Weight {
      copies(pairs, size)
        == if size.unit == unit { min(copies(@plates[..at], size), @owned(size) / 2) } else { 0 }
    }

    if plate.unit == unit and copies(pairs, plate) < @owned(plate) / 2 { pairs.push(plate) }
  }

  heaviest_first(pairs)
}
