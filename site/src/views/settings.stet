// The bar and collars, the warm-ups' leeway and the lifters' names.
import ../rules/weight { mass_label }
import ../rules/workout { Lifter, Measure }
import ../state
import ./fields { AmountField, WeightField }

pub view BarPanel() {
  live bar = state.workout.bar

  <section class="panel" aria-label="Bar and collars">
    <header>
      <h2>"The bar"</h2>
      <small class="muted">
        "{mass_label(@bar.total_with([]), @bar.weight.unit)} before plates"
      </small>
    </header>
    <div class="setting">
      "Bar"
      <WeightField
        label="Bar"
        weight={@bar.weight}
        on.enter={state.change(it => it.bar.weight = value)}
      />
    </div>
    <div class="setting">
      "Each collar"
      <WeightField
        label="Each collar"
        weight={@bar.collar}
        on.enter={state.change(it => it.bar.collar = value)}
      />
    </div>
    <LeewayField/>
  </section>
}

view LeewayField() {
  live leeway = state.workout.leeway

  <div class="setting">
    "Warm-ups may stray"
    <span class="with-unit">
      <AmountField
        label="Warm-ups may stray"
        amount={@leeway.amount}
        on.enter={state.change(it => it.leeway.amount = value)}
      />
      <select
        aria-label="Warm-ups may stray, unit"
        value={@leeway.measure}
        on.change={state.change(it => it.leeway.measure = value)}
      >
        for measure in Measure.all { <option value={measure.name}>{measure.label}</option> }
      </select>
    </span>
  </div>
}

pub view LiftersPanel() {
  <section class="panel" aria-label="Lifters">
    <h2>"Lifters"</h2>
    for at, lifter in Lifter.all key lifter {
      <label class="setting lifter-{lifter.name}">
        <span class="lifter">"Lifter {at + 1}"</span>
        <input
          maxlength="20"
          value={state.workout.name_of(lifter)}
          on.change={state.change(it => it.rename(lifter, value))}
        />
      </label>
    }
  </section>
}
