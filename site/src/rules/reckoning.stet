// What's on the bar while lifting. An edit plans the finished sets again too, so the plan can't
// say, and this goes by the screens that the lifters were shown.
//
// The bar starts empty, and holds a screen's stack once they go on from it. If they come to a
// screen in any other way, or a set's stack changes after they've seen it, there's no telling.
import ./stack { Stack }

// The screen for clearing the bar has no `set_id`.
pub data Screen { set_id: Int?, stack: Stack }

pub type Reckoning {
  last_shown: Screen?,
  // What the bar held as they came to that screen, if that's known.
  arrived_with: Stack?,
  // Whether its set has been shown with another stack since then, so they may have loaded either.
  has_changed: Bool,
}

pub fn Reckoning.new() -> Reckoning {
  Reckoning { last_shown: none, arrived_with: Stack(), has_changed: false }
}

// Returns the stack that this screen's instructions start from, if that's known.
pub fn Reckoning.on_bar(self, screen: Screen) -> Stack? {
  if @last_shown is none or @is_showing(screen) { @arrived_with } else { none }
}

pub fn Reckoning.is_showing(self, screen: Screen) -> Bool { @last_shown == screen }

pub fn Reckoning.show(edit self, screen: Screen) {
  if @is_showing(screen) { return }
  has_changed = @last_shown is some(last) and last.set_id == screen.set_id
  self = Reckoning { last_shown: screen, arrived_with: @on_bar(screen), has_changed }
}

pub fn Reckoning.go_on(edit self, lifted: Screen, next: Screen) {
  // The next instructions never start from any stack but the one that was just drawn.
  claim if @on_bar(next) is some(stack) { stack == lifted.stack }

  @show(lifted)
  loaded = if @has_changed { none } else { some(lifted.stack) }
  self = Reckoning { last_shown: next, arrived_with: loaded, has_changed: false }
}
