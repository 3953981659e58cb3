// The workout that's saved in this browser, its history and its plan.
import storage
import extra/undo { History }
import ./rules/example
import ./rules/loads { Loads }
import ./rules/plan { make_plan }
import ./rules/workout { LiftSet, Workout }

var history = History<Workout>.new()

// Earlier versions of the page saved here. It's only read, and stands in until the next edit.
live old_store = storage.slot("workout", example.squat_day())

// `:unsent` is the area that outlasts a crash. Undoing past another tab's change would erase it, so
// the history starts over there.
live store =
  storage.slot("workout", @old_store.value, area: :unsent, on.outside_change: @history.clear())

pub live workout = @store.value
pub live is_example = @store.found is none and @old_store.found is none
pub live is_unreadable = @store.is_unreadable or (@is_example and @old_store.is_unreadable)
pub live can_undo = @history.can_undo()
pub live can_redo = @history.can_redo()

pub live rack = @workout.rack
pub live has_collars = @workout.bar.collar.mass() > 0
pub live is_from_floor = @workout.is_from_floor
pub live loads = Loads(@rack, is_from_floor: @is_from_floor)
live planned = make_plan(@workout, @loads)
pub live plan = @planned.plan
pub live figures = @planned.figures

// Makes and saves one change, which Undo can take back.
pub fn change<E>(make_change: pure fn(edit Workout) fails E) fails E {
  // This is read from storage, which may have another tab's change that the page hasn't heard of.
  before = @store.change(saved => {
    newest = copy saved
    make_change(edit saved)
    newest
  })

  if @workout != before { @history.record(before) }
}

// A tab that was frozen may have missed another's change. Reading it first clears the history.
pub fn undo_change() {
  @store.read_again()
  var shown = copy @workout
  if @history.undo(edit shown) { @store.set(shown) }
}

pub fn redo_change() {
  @store.read_again()
  var shown = copy @workout
  if @history.redo(edit shown) { @store.set(shown) }
}

pub fn change_set(id: Int, make_change: pure fn(edit LiftSet)) {
  change(it => it.change_set(id, make_change))
}

// A new set mustn't get the id of one that has gone, or it could count as done. Undo or another tab
// can hide which ids those were, so a new one is drawn at random.
fn fresh_id() -> Int { Random.below(1 << 52) }

pub fn add_sets(new_sets: [LiftSet]) {
  first_id = fresh_id()
  change(it => it.add_sets(new_sets, first_id: first_id))
}

pub fn repeat_set(id: Int) {
  first_id = fresh_id()
  change(it => it.repeat_set(id, first_id))
}
