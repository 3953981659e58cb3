// One set: what's asked for, how to load it, and what that weighs.
import icons { Icon }
import widgets/toasts
import ../rules/step { Step }
import ../rules/workout { Kind, LiftSet, Lifter, Reps, max_reps, max_sets }
import ../state
import ./barbell { Barbell }
import ./fields { SavedField, WeightField }
import ./instructions { OffAndOn }
import ./notices { ListNotices }
import ./stack_editor { StackEditor }
import ./switch { Switch }
import ./total { Total }

pub view SetRow(number: Int, step: Step) {
  <article
    class="set lifter-{step.set.lifter.name}"
    class.pinned={step.is_pinned}
    id="set-{number}"
    aria-label="Set {number}"
  >
    <Aim number={number} set={step.set}/>
    <div class="loading">
      <OffAndOn instructions={step.instructions}/>
      <Barbell stack={step.stack} has_collars={state.has_collars}/>
    </div>
    <div class="outcome">
      <Total total={step.total} target={step.set.target}/>
      <div class="tools">
        <PinButtons number={number} step={step}/>
        <SetButtons number={number} id={step.set.id}/>
      </div>
    </div>
    <ListNotices number={number} step={step}/>
  </article>
}

view Aim(number: Int, set: LiftSet) {
  fn enter_reps(text: Str) {
    if Reps.of(text.trim().to_int() else 0) is some(reps) {
      state.change_set(set.id, it => it.reps = reps)
    } else {
      toasts.show("Reps are a whole number from 1 to {max_reps}.", kind: :warning)
    }
  }

  <div class="aim">
    <div class="who">
      <span class="position" class.work={set.kind == :work}>{number}</span>
      <select
        class="lifter"
        aria-label="Lifter of set {number}"
        value={set.lifter}
        on.change={state.change_set(set.id, it => it.lifter = value)}
      >
        for lifter in Lifter.all {
          <option value={lifter.name}>{state.workout.name_of(lifter)}</option>
        }
      </select>
      <select
        aria-label="Kind of set {number}"
        value={set.kind}
        on.change={state.change_set(set.id, it => it.kind = value)}
      >
        for kind in Kind.all { <option value={kind.name}>{kind.label}</option> }
      </select>
    </div>
    <div class="what">
      <WeightField
        label="Target of set {number}"
        weight={set.target}
        on.enter={state.change(it => it.retarget_set(set.id, value))}
      />
      "×"
      <SavedField
        inputmode="numeric"
        aria-label="Reps of set {number}"
        text="{set.reps}"
        on.enter={enter_reps(value)}
      />
    </div>
    if set.kind == :work {
      <Switch
        class="small exact"
        aria-label="Exact, for set {number}"
        data-tip="An Exact set has no leeway"
        is_on={set.is_exact}
        on.flip={state.change_set(set.id, it => it.is_exact = value)}
      >
        "Exact"
      </Switch>
    }
  </div>
}

view PinButtons(number: Int, step: Step) {
  var is_editing = false
  live has_pin = step.set.pin is not none

  fn toggle_pin() {
    pin = if @has_pin { none } else { some(step.stack) }
    state.change_set(step.set.id, it => it.pin = copy pin)
  }

  <button
    class="small ghost pin"
    aria-label="Pin set {number}"
    aria-pressed={@has_pin}
    data-tip={
      if @has_pin { "Unpin this stack" } else { "Pin this stack, and plan the rest around it" }
    }
    on.click={toggle_pin()}
  >
    <Icon name={icons.pin}/>
    if step.is_pinned { "Pinned" } else if @has_pin { "Unpin" } else { "Pin" }
  </button>
  <button
    class="icon small ghost"
    aria-label="Build the stack for set {number}"
    data-tip="Build this stack yourself"
    on.click={@is_editing = true}
  >
    <Icon name={icons.pencil}/>
  </button>
  if @is_editing {
    <StackEditor number={number} step={step} on.close={@is_editing = false}/>
  }
}

view SetButtons(number: Int, id: Int) {
  <button
    class="icon small ghost"
    aria-label="Repeat set {number}"
    data-tip="Repeat this set"
    disabled={state.workout.sets.size >= max_sets}
    on.click={state.repeat_set(id)}
  >
    <Icon name={icons.copy_plus}/>
  </button>
  <button
    class="icon small ghost"
    aria-label="Remove set {number}"
    data-tip="Remove this set"
    on.click={state.change(it => it.remove_set(id))}
  >
    <Icon name={icons.trash_2}/>
  </button>
}
