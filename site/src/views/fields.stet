// Fields that save what's entered as soon as the person leaves them.
import browser
import widgets/toasts
import ../rules/weight { Amount, Unit, Weight, amount_text, max_amount, read_amount }

pub const amount_hint = "Use a number from 0 to {max_amount}, such as 45 or 2.5."

pub view AmountField(label: Str, amount: Amount, on.enter: Amount) {
  fn enter(text: Str) {
    if read_amount(text) is some(entered) {
      if entered != amount { on.enter(entered) }
    } else {
      toasts.show("{label} wasn't changed. {amount_hint}", kind: :warning)
    }
  }

  <input
    inputmode="decimal"
    aria-label={label}
    value={amount_text(amount)}
    on.change={enter(value)}
  />
}

pub view UnitSelect(label: Str, unit: Unit, on.enter: Unit) {
  <select aria-label={label} value={unit} on.change={on.enter(value)}>
    for choice in Unit.all { <option value={choice.name}>{choice.name}</option> }
  </select>
}

pub view WeightField(label: Str, weight: Weight, on.enter: Weight) {
  <span class="with-unit">
    <AmountField
      label={label}
      amount={weight.amount}
      on.enter={on.enter(Weight { ..weight, amount: value })}
    />
    <UnitSelect
      label="{label}, unit"
      unit={weight.unit}
      on.enter={on.enter(Weight { ..weight, unit: value })}
    />
  </span>
}

// Leaving a field changes the plan, which can move a button from under the pointer before it's let
// go. So the field keeps the focus through the press, and gives it up just before the click.
var held_button: HTMLElement? = none

pub fn begin_press(event: PointerEvent) {
  @held_button = none  // The last press may have ended where the page didn't hear it.
  if document.query_selector("input:focus") is none { return }
  target = browser.event_of(event.handle)?.target?.as<Element>() else return
  @held_button = target.closest("button")?.as<HTMLElement>()
  if @held_button is not none { event.prevent_default() }
}

pub fn end_press() {
  if @held_button.take() is some(button) { button.focus(prevent_scroll: true) }
}
