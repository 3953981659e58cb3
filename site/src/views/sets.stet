// The sets in the order that they're lifted.
import ../rules/stack { change_between }
import ../state
import ./change { Instructions }
import ./set_row { SetRow }

pub view SetList() {
  <section class="panel sets" aria-label="The workout" tabindex="-1">
    <header>
      <h2>"Set by set"</h2>
      <button
        class="small ghost"
        disabled={state.plan.steps.is_empty()}
        on.click={state.change(it => it.sets.clear())}
      >
        "Clear all sets"
      </button>
    </header>
    if state.plan.steps.is_empty() {
      <p class="empty">"There are no sets yet. Add some below, and each one gets its bar here."</p>
    }
    for at, step in state.plan.steps key step.set.id { <SetRow number={at + 1} step={step}/> }
    if state.plan.steps.last() is some(last) and not last.stack.is_empty() {
      <div class="finish">"To finish" <Instructions change={change_between(last.stack, [])}/></div>
    }
  </section>
}
