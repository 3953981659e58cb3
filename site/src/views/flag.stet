// The notice on a set whose target can't be made, with the nearest loads to choose from.
import icons { Icon }
import ../rules/step { Step }
import ../rules/weight { Mass }
import ../rules/workout { Rounding }
import ../state
import ./total { total_label }

pub view Flag(number: Int, step: Step) {
  if not step.is_flagged() { return }

  // A set that's within its leeway is flagged too, but quietly.
  <div class="notice flag" class.quiet={step.is_close_enough(state.workout)}>
    <span><Icon name={icons.flag}/>" {step.set.target.label()} can't be made exactly."</span>
    <span class="choices">
      <Choice number={number} step={step} rounding={:down} load={step.below}/>
      <Choice number={number} step={step} rounding={:up} load={step.above}/>
    </span>
  </div>
}

view Choice(number: Int, step: Step, rounding: Rounding, load: Mass?) {
  live side = if rounding == :down { "Below" } else { "Above" }
  live is_chosen = step.set.rounding == rounding and not step.is_pinned

  // A second press hands the choice back to the planner.
  fn toggle() {
    choice = if @is_chosen { none } else { some(rounding) }
    state.change_set(step.set.id, it => (it.rounding, it.pin) = (choice, none))
  }

  if load is some(total) {
    text = "{@side}: {total_label(total, step.set.target)}"
    <button
      class="small choice"
      aria-label="{text}, for set {number}"
      aria-pressed={@is_chosen}
      data-tip={if @is_chosen { "Let the plan choose again" } else { "Use this load" }}
      on.click={toggle()}
    >
      if total == step.total { <Icon name={icons.check}/> }
      {text}
    </button>
  } else {
    <span class="choice">
      if rounding == :down { "The bar can't go lighter." } else { "No load is heavier." }
    </span>
  }
}
