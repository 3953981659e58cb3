// The bar and collars, whether it's lifted from the floor, how far sets may stray and the lifters'
// names.
import ../rules/weight { Amount, mass_label }
import ../rules/workout { Leeway, Lifter, Measure }
import ../state
import ./fields { AmountField, SavedField, WeightField }
import ./switch { Switch }

pub view BarPanel() {
  live bar = state.workout.bar

  <section class="panel" aria-label="Bar and collars">
    <header>
      <h2>"The bar"</h2>
      <small class="muted">
        "{mass_label(@bar.total_with([]), @bar.weight.unit)} before plates"
      </small>
    </header>
    <div class="setting">
      "Bar"
      <WeightField
        label="Bar"
        weight={@bar.weight}
        on.enter={state.change(it => it.bar.weight = value)}
      />
    </div>
    <div class="setting">
      "Each collar"
      <WeightField
        label="Each collar"
        weight={@bar.collar}
        on.enter={state.change(it => it.bar.collar = value)}
      />
    </div>
    <LeewayField
      label="Warm-ups may stray"
      leeway={state.workout.leeway}
      on.amount={state.change(it => it.leeway.amount = value)}
      on.measure={state.change(it => it.leeway.measure = value)}
    />
    <LeewayField
      label="Work sets may stray"
      leeway={state.workout.work_leeway}
      on.amount={state.change(it => it.work_leeway.amount = value)}
      on.measure={state.change(it => it.work_leeway.measure = value)}
    />
    <Switch
      class="floor"
      data-tip="Put a plate of 44 lb or more on each end, wherever the load allows"
      is_on={state.is_from_floor}
      on.flip={state.change(it => it.is_from_floor = value)}
    >
      "Lifting from the floor"
    </Switch>
  </section>
}

view LeewayField(label: Str, leeway: Leeway, on.amount: Amount, on.measure: Measure) {
  <div class="setting">
    {label}
    <span class="with-unit">
      <AmountField label={label} amount={leeway.amount} on.enter={on.amount(value)}/>
      <select aria-label="{label}, unit" value={leeway.measure} on.change={on.measure(value)}>
        for measure in Measure.all { <option value={measure.name}>{measure.label}</option> }
      </select>
    </span>
  </div>
}

pub view LiftersPanel() {
  <section class="panel" aria-label="Lifters">
    <h2>"Lifters"</h2>
    for at, lifter in Lifter.all key lifter {
      <label class="setting lifter-{lifter.name}">
        <span class="lifter">"Lifter {at + 1}"</span>
        <SavedField
          maxlength="20"
          text={state.workout.name_of(lifter)}
          on.enter={state.change(it => it.rename(lifter, value))}
        />
      </label>
    }
  </section>
}
