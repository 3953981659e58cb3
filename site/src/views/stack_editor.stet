// A dialog for building a set's stack by hand, and pinning it.
import icons { Icon }
import extra/sortable { Sortable }
import widgets/dialog { Dialog }
import ../rules/stack { copies, heaviest_first }
import ../rules/step { Step }
import ../rules/weight { Weight }
import ../state
import ./barbell { Barbell }
import ./plate { PlateTag }
import ./total { Total }

// Two plates of one size need ids to be told apart while they're dragged.
data Placed { key id: Int, plate: Weight }

fn place_all(stack: [Weight]) -> List<Placed> {
  List.filled_by(stack.size, at => Placed { id: at, plate: stack[at] })
}

pub view StackEditor(number: Int, step: Step, on.close) {
  var placed = place_all(step.stack)
  live stack = @placed.map(it => it.plate)

  // Another tab may take plates from the rack while this is open.
  live can_load = state.rack.can_load(@stack)

  fn put_on(plate: Weight) {
    @placed.push(Placed { id: (@placed.map(it => it.id).max() else 0) + 1, plate })
  }

  fn pin() {
    chosen = copy @stack
    state.change_set(step.set.id, it => it.pin = copy chosen)
    on.close()
  }

  <Dialog class="editor" aria-label="Stack for set {number}" on.close={on.close()}>
    <header>
      <hgroup>
        <h2>"Stack for set {number}"</h2>
        <p>"{state.workout.name_of(step.set.lifter)}, aiming for {step.set.target.label()}"</p>
      </hgroup>
      <div class="reading" role="status">
        <Total total={state.workout.bar.total_with(@stack)} target={step.set.target}/>
      </div>
    </header>
    <div class="workbench">
      <Barbell stack={@stack} has_collars={state.has_collars}/>
      <OnTheBar placed={edit @placed}/>
      <InTheRack stack={@stack} on.pick={put_on(value)}/>
    </div>
    if not @can_load {
      <p class="danger" role="alert">"You no longer have the plates for this stack."</p>
    }
    <footer>
      <button
        class="ghost"
        disabled={@stack == heaviest_first(@stack)}
        on.click={@placed = place_all(heaviest_first(@stack))}
      >
        "Heaviest inside"
      </button>
      <button on.click={on.close()}>"Cancel"</button>
      <button class="primary" autofocus disabled={not @can_load} on.click={pin()}>
        <Icon name={icons.pin}/>"Pin this stack"
      </button>
    </footer>
  </Dialog>
}

view OnTheBar(edit placed: List<Placed>) {
  <div class="tray" tabindex="-1">
    <h3>"On each end, from the inside out"</h3>
    if @placed.is_empty() {
      <p class="muted">"Just the bar. Pick plates from the rack."</p>
    }
    <Sortable
      class="loaded"
      items={@placed}
      id={it => it.id}
      name={it => it.plate.label()}
      label="Plates on each end"
      flow={:across}
      on.move={value.apply(edit @placed, it => it.id)}
    >
      view row(it) {
        <PlateTag plate={it.plate}/>
        <button
          class="icon small ghost"
          aria-label="Take off {it.plate.label()}"
          on.click={@placed.retain(other => other.id != it.id)}
        >
          <Icon name={icons.x}/>
        </button>
      }
    </Sortable>
  </div>
}

view InTheRack(stack: [Weight], on.pick: Weight) {
  <div class="tray">
    <h3>"Pairs left in the rack"</h3>
    <div class="spares">
      for size in state.rack.sizes() key size.label() {
        left = max(state.rack.owned(size) / 2 - copies(stack, size), 0)
        <button aria-label="Put on {size.label()}" disabled={left == 0} on.click={on.pick(size)}>
          <PlateTag plate={size}/>"× {left}"
        </button>
      }
    </div>
  </div>
}
