// The form that adds sets to the end of the workout.
import ../rules/weight { Unit, Weight, read_amount }
import ../rules/workout {
  Kind, LiftSet, Lifter, Reps, TooManySets, max_reps, max_sets, warm_ups_for,
}
import ../state
import ./fields { UnitSelect, amount_hint }

type Count = Int where 1 <= it <= max_sets

table Batch | label: Str                 | kind: Kind {
  work      | "Work sets"                | :work
  ramp      | "Work sets, with warm-ups" | :work
  warm_up   | "Warm-ups"                 | :warm_up
}

pub view AddSets() {
  var lifter = Lifter.first
  var batch = Batch.work
  var typed_count = "1"
  var typed_reps = "5"
  var typed_weight = ""
  var unit = Unit.lb
  var problem: Text? = none

  // Returns the reason if the sets can't be added.
  fn add() -> Text? {
    count =
      Count.of(@typed_count.trim().to_int() else 0) else return "Add from 1 to {max_sets} sets."
    reps =
      Reps.of(@typed_reps.trim().to_int() else 0) else return "A set has from 1 to {max_reps} reps."
    amount = read_amount(@typed_weight) else return "Enter the weight, with the bar. {amount_hint}"
    set = LiftSet {
      id: 0,
      lifter: @lifter,
      kind: @batch.kind,
      target: Weight { amount, unit: @unit },
      reps,
    }

    warm_ups = if @batch == :ramp { warm_ups_for(set, state.workout.bar) } else { List<LiftSet>() }
    state.add_sets(warm_ups + List.filled(count, set)) catch TooManySets(_) {
      return "A workout has room for {max_sets} sets."
    }

    @typed_weight = ""
    none
  }

  <form
    class="panel"
    id="add-sets"
    aria-label="New sets"
    on.submit={@problem = add()}
    on.input={@problem = none}
  >
    <h2>"Add sets"</h2>
    <div class="fields">
      <label>
        "For"
        <select value={edit @lifter}>
          for choice in Lifter.all {
            <option value={choice.name}>{state.workout.name_of(choice)}</option>
          }
        </select>
      </label>
      <label class="batch">
        "Kind"
        <select value={edit @batch}>
          for choice in Batch.all { <option value={choice.name}>{choice.label}</option> }
        </select>
      </label>
      <label class="short">"Sets" <input inputmode="numeric" value={edit @typed_count}/></label>
      <label class="short">"Reps" <input inputmode="numeric" value={edit @typed_reps}/></label>
      <div class="weight">
        <label for="new-weight">"Weight"</label>
        <span class="with-unit">
          <input id="new-weight" inputmode="decimal" value={edit @typed_weight}/>
          <UnitSelect label="Weight, unit" unit={@unit} on.enter={@unit = value}/>
        </span>
      </div>
      <button>"Add"</button>
    </div>
    if @problem is some(message) { <p class="danger" role="alert">{message}</p> }
  </form>
}
