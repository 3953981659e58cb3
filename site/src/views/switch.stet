// A button that turns something on or off.
import icons { Icon }

// This isn't a checkbox, since only a button is kept from moving under a press (fields.stet).
pub view Switch(is_on: Bool, children: view(), on.flip: Bool, ...button) {
  <button ... class="ghost" role="switch" aria-checked={is_on} on.click={on.flip(not is_on)}>
    <Icon name={if is_on { icons.toggle_right } else { icons.toggle_left }}/>
    children()
  </button>
}
