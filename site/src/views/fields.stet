// Fields that save what's entered as soon as the person leaves them.
import browser
import widgets/shortcuts { Listener }
import widgets/toasts
import ../keys { Shortcut }
import ../rules/weight { Amount, Unit, Weight, amount_text, max_amount, read_amount }

pub const amount_hint = "Use a number from 0 to {max_amount}, such as 45 or 2.5."

fn field_of(event: EventHandle) -> HTMLInputElement {
  browser.event_of(event)?.target?.as<HTMLInputElement>() else panic("only the field is listening")
}

// A field whose `text` is part of the saved workout. The browser's own history would put back text
// that the workout no longer has, so this field never uses it.
pub view SavedField(text: Str, on.enter: Text, ...input) {
  var listener = Listener()
  var undone_typing: Text? = none

  fn run(shortcut: Shortcut, field: HTMLInputElement) {
    undone = @undone_typing.take()
    if field.value != text {
      if shortcut == :redo { return }
      @undone_typing = field.value
      field.value = text
    } else if shortcut == :redo and undone is some(typing) {
      // It's put back as typing, or else Enter wouldn't count it as a change.
      field.select()
      _ = document.exec_command(:insert_text, typing)
    } else {
      keys.run(shortcut)
    }
  }

  // A Listener would leave these keys to the browser, if it knew that they were in a field.
  fn hear_key(key: KeyEvent) {
    shortcut = @listener.press(KeyEvent { ..key, in_text_field: false }, keys.commands) else return
    run(shortcut, field_of(key.handle))
  }

  // The browser's history is also reached by its menus, and by Ctrl+Z in another field.
  fn hear_edit(edit_event: TextEvent) {
    shortcut = match edit_event.input_type {
      "historyUndo" => Shortcut.undo
      "historyRedo" => :redo
      else => {
        @undone_typing = none
        return
      }
    }

    edit_event.prevent_default()
    field = field_of(edit_event.handle)
    if field.matches(":focus") { run(shortcut, field) }
  }

  // This has no `on.input`, since the field would be set to `text` again after each key.
  <input
    ...
    value={text}
    on.change={on.enter(value)}
    on.keydown={hear_key(event)}
    on.beforeinput={hear_edit(event)}
    on.blur={@undone_typing = none}
  />
}

pub view AmountField(label: Str, amount: Amount, on.enter: Amount) {
  fn enter(text: Str) {
    if read_amount(text) is some(entered) {
      if entered != amount { on.enter(entered) }
    } else {
      toasts.show("{label} wasn't changed. {amount_hint}", kind: :warning)
    }
  }

  <SavedField
    inputmode="decimal"
    aria-label={label}
    text={amount_text(amount)}
    on.enter={enter(value)}
  />
}

pub view UnitSelect(label: Str, unit: Unit, on.enter: Unit) {
  <select aria-label={label} value={unit} on.change={on.enter(value)}>
    for choice in Unit.all { <option value={choice.name}>{choice.name}</option> }
  </select>
}

pub view WeightField(label: Str, weight: Weight, on.enter: Weight) {
  <span class="with-unit">
    <AmountField
      label={label}
      amount={weight.amount}
      on.enter={on.enter(Weight { ..weight, amount: value })}
    />
    <UnitSelect
      label="{label}, unit"
      unit={weight.unit}
      on.enter={on.enter(Weight { ..weight, unit: value })}
    />
  </span>
}

// Leaving a field changes the plan, which can move a button from under the pointer before it's let
// go. So the field keeps the focus through the press, and gives it up just before the click.
var held_button: HTMLElement? = none

pub fn begin_press(event: PointerEvent) {
  @held_button = none  // The last press may have ended where the page didn't hear it.
  if document.query_selector("input:focus") is none { return }
  target = browser.event_of(event.handle)?.target?.as<Element>() else return
  @held_button = target.closest("button")?.as<HTMLElement>()
  if @held_button is not none { event.prevent_default() }
}

pub fn end_press() {
  if @held_button.take() is some(button) { button.focus(prevent_scroll: true) }
}
