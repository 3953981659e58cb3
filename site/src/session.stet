// How far the lifters have got, and what's on their bar. None of this is saved.
import ./rules/progress { Progress }
import ./rules/reckoning { Reckoning, Screen }
import ./state

pub var is_open = false
pub var progress = Progress()
var reckoning = Reckoning()

live sets = state.workout.sets
pub live sets_done = @sets.count(set => @progress.is_done(set))

// With no set left to lift, this is none, and the screen is the one for clearing the bar.
pub live position = @progress.position(@sets)

pub live screen = match @position {
  some(at) => Screen { set_id: @sets[at].id, stack: state.plan.steps[at].stack }
  none => Screen { set_id: none, stack: [] }
}

pub live on_bar = @reckoning.on_bar(@screen)

// A skip changes the screen, and so can an edit, in this tab or another.
task note_screen {
  run while @is_open and not @reckoning.is_showing(@screen)

  @reckoning.show(@screen)
}

// Another tab may remove every set.
task stop_when_empty {
  run while @sets.is_empty()

  (@is_open, @progress) = (false, Progress())
}

pub fn open() { @is_open = true }

pub fn close() {
  @is_open = false
  if @position is none { (@progress, @reckoning) = (Progress(), Reckoning()) }
}

pub fn go_on() {
  at = @position else return
  lifted = copy @screen
  @progress.go_on_from(@sets[at])
  @reckoning.go_on(lifted, @screen)
}

pub fn go_to(at: Size) { @progress.go_to(at, @sets) }

pub fn go_back() {
  sets_before = @position else @sets.size
  if sets_before > 0 { go_to(sets_before - 1) }
}
