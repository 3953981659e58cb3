// Which sets the lifters have done, and so which one is next.
import ./workout { LiftSet }

// A set is known by its id, so it stays done wherever it's moved.
pub type Progress { done: Set<Int> }

pub fn Progress.new() -> Progress {
  claim every set: LiftSet { not result.is_done(set) }

  Progress { done: Set() }
}

pub fn Progress.is_done(self, set: LiftSet) -> Bool { @done.has(set.id) }

// Returns the position of the set to lift, or none if the workout is over.
pub fn Progress.position(self, sets: [LiftSet]) -> Size? {
  claim if result is some(at) { at < sets.size and not @is_done(sets[at]) }

  // Only done sets are passed over.
  claim every at in 0..(result else sets.size) { @is_done(sets[at]) }

  sets.find_where(set => not @is_done(set))
}

pub fn Progress.go_on_from(edit self, lifted: LiftSet) {
  claim every set: LiftSet { @is_done(set) == (old @is_done(set) or set.id == lifted.id) }

  @done.add(lifted.id)
}

pub fn Progress.go_to(edit self, position: Size, sets: [LiftSet]) {
  require position <= sets.size
  claim every set: LiftSet {
    @is_done(set) == any at in 0..position { sets[at].id == set.id }
  }

  @done = Set.of(sets[..position].map(set => set.id))
}
