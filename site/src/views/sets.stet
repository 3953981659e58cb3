// The sets in the order that they're lifted, each with its bar.
import ../rules/plan { Step }
import ../rules/stack { change_between }
import ../state
import ./barbell { Barbell }
import ./change { Instructions }
import ./total { Total }

pub view SetList() {
  <ul class="sets">
    for at, step in state.plan.steps key step.set.id {
      <li><SetRow number={at + 1} step={step}/></li>
    }
  </ul>
  if state.plan.steps.last() is some(last) and not last.stack.is_empty() {
    <div class="finish">"To finish" <Instructions change={change_between(last.stack, [])}/></div>
  }
}

view SetRow(number: Int, step: Step) {
  <article class="set" id="set-{number}">
    <div class="aim">{step.set.target.label()}</div>
    <div class="loading">
      <Instructions change={step.change}/>
      <Barbell stack={step.stack} has_collars={state.has_collars}/>
    </div>
    <Total total={step.total} target={step.set.target}/>
  </article>
}
