// The notice on a set whose pin has given way, since its plates have left the rack.
import ../rules/stack { describe }
import ../rules/step { Step }

pub view LostPin(step: Step) {
  pin = step.lost_pin() else return

  <div class="notice lost-pin">
    "This set was pinned to {describe(pin)}. You no longer have the plates for that."
  </div>
}
