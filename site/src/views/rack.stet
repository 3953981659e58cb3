// The plates that are owned, with a form for a new size.
import icons { Icon }
import ../rules/rack { Refusal, max_plate_amount, max_plates }
import ../rules/weight { Unit, Weight, amount_text, read_amount }
import ../state
import ./fields { UnitSelect }
import ./plate { bulk, paint }

pub view RackPanel() {
  <section class="panel" id="plates" aria-label="Your plates" tabindex="-1">
    <header>
      <h2>"Your plates"</h2>
      <small class="muted">
        {state.rack.plates.size.with_noun("single plate", "single plates")}
      </small>
    </header>
    if state.rack.plates.is_empty() {
      <p class="muted">"Add each size that you own, in pounds or kilograms."</p>
    }
    <ul>
      for size in state.rack.sizes() key size.label() { <Stock size={size}/> }
    </ul>
    <NewSizeForm/>
  </section>
}

view Stock(size: Weight) {
  live owned = state.rack.owned(size)
  live is_used = state.plan.steps.any(step => step.stack.has(size))

  <li class="stock">
    <span class="disc {paint(size)}" style.width="{30.0 + 12.0 * bulk(size)}px" aria-hidden="true">
      {amount_text(size.amount)}
    </span>
    <span class="size">
      <b>{size.label()}</b>
      if @owned % 2 == 1 {
        <small>"One has no partner"</small>
      } else if not @is_used and not state.plan.steps.is_empty() {
        <small>"Not needed today"</small>
      }
    </span>
    <button
      class="icon small"
      aria-label="One fewer {size.label()}"
      on.click={state.change(it => it.rack.remove_one(size))}
    >
      <Icon name={icons.minus}/>
    </button>
    <span class="owned">{@owned}</span>
    <button
      class="icon small"
      aria-label="One more {size.label()}"
      disabled={state.rack.plates.size == max_plates}
      on.click={state.change(it => it.rack.add(size, 1))}
    >
      <Icon name={icons.plus}/>
    </button>
  </li>
}

view NewSizeForm() {
  var typed = ""
  var unit = Unit.lb
  var refusal: Refusal? = none

  fn add_pair() {
    amount = read_amount(@typed) else fail Refusal.not_a_plate
    size = Weight { amount, unit: @unit }
    state.change(it => it.rack.add(size, 2))
    (@typed, @refusal) = ("", none)
  }

  <form on.submit={add_pair() catch reason { @refusal = reason }}>
    <span class="with-unit">
      <input
        inputmode="decimal"
        id="new-plate"
        aria-label="New plate"
        placeholder="Size"
        value={edit @typed}
        on.input={@refusal = none}
      />
      <UnitSelect label="New plate, unit" unit={@unit} on.enter={@unit = value}/>
    </span>
    <button>"Add a pair"</button>
  </form>
  if @refusal is some(reason) { <p class="danger" role="alert">{explain(reason)}</p> }
}

fn explain(refusal: Refusal) -> Text {
  match refusal {
    :not_a_plate =>
      "Enter one plate's weight, up to {max_plate_amount}, such as 45, 44.85 or 0.625."
    :full => "There's room for {max_plates} plates in all."
  }
}
