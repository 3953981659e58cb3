// The notice on a set whose pin keeps it far from its target.
import icons { Icon }
import ../rules/step { Step }
import ../rules/weight { miss_label }
import ../state
import ./total { total_label }

pub view PinWarning(number: Int, step: Step) {
  if not step.has_pin_warning(state.workout) { return }

  target = step.set.target

  <div class="notice pin-warning">
    <span>
      <Icon name={icons.pin}/>
      " Pinned at {total_label(step.total, target)}, {miss_label(step.total, target)} its target of {target.label()}."
    </span>
    <button
      class="small"
      aria-label="Unpin set {number}"
      on.click={state.change_set(step.set.id, it => it.pin = none)}
    >
      "Unpin"
    </button>
  </div>
}
