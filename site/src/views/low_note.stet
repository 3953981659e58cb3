// The quiet notice on a set that needs blocks under it, to be lifted from the floor.
import ../rules/step { Step }
import ../state

pub view LowNote(step: Step) {
  if not step.sits_low(state.workout) { return }

  <div class="notice quiet low-note">"No full-size plate, so the bar sits low."</div>
}
