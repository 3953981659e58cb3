// The quiet notice on a work set that's off its target, and has no flag or warning to say so.
import ../rules/step { Step }
import ../rules/weight { miss_label }
import ../state

pub view StrayNote(step: Step) {
  if not step.has_note(state.workout) { return }

  target = step.set.target

  <div class="notice quiet stray-note">
    "This is {miss_label(step.total, target)} its target of {target.label()}."
  </div>
}
