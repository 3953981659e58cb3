// One set at a time, large enough to read from across the garage.
import icons { Icon }
import widgets/dialog { Dialog }
import ../rules/plan { Step }
import ../rules/stack { Stack, change_between }
import ../state
import ./barbell { Barbell }
import ./change { Instructions, WholeStack }
import ./flag { Flag }
import ./low_note { LowNote }
import ./pin_warning { PinWarning }
import ./stray_note { StrayNote }
import ./total { Total }

// A set is known by its id, so that the lifters keep their place if they stop to edit the workout.
type Place = start | set(id: Int) | finish

pub view LiftButton() {
  var is_open = false
  var place = Place.start
  live steps = state.plan.steps
  live at: Int = match @place {
    :start => 0
    :set(id) => @steps.find_where(step => step.set.id == id) else 0
    :finish => @steps.size
  }

  live stack: Stack = @steps.get(@at)?.stack else Stack()

  // An edit plans the finished sets again too, so the plan can't say what's on the bar.
  // `arrived_with` is what it held as they came to this place, if that's known. Since then they may
  // have loaded any of the stacks that they've `seen` here.
  var arrived_with: Stack? = Stack()
  var seen = Set<Stack>()
  live has_changed = @seen.keys().any(other => other != @stack)

  task note_stack {
    run while @is_open and not @seen.has(@stack)

    @seen.add(@stack)
  }

  // A removed set's id may be given to a new one, which isn't where they stopped.
  task forget_removed_set {
    run while @place is :set(id) and not @steps.any(step => step.set.id == id)

    arrive(:start, none)
  }

  // Another tab may remove every set.
  task close_when_empty {
    run while @steps.is_empty()

    close()
  }

  fn arrive(next: Place, on_bar: Stack?) {
    (@place, @arrived_with) = (next, on_bar)
    @seen.clear()
  }

  fn go_to(position: Int, on_bar: Stack?) {
    if position == @at or not 0 <= position <= @steps.size { return }
    next: Place = if @steps.get(position) is some(step) { :set(step.set.id) } else { :finish }
    arrive(next, on_bar)
  }

  fn close() {
    @is_open = false
    if @place == :finish { arrive(:start, Stack()) }
  }

  <button class="primary" disabled={@steps.is_empty()} on.click={@is_open = true}>
    <Icon name={icons.play}/>
    if 0 < @at < @steps.size { "Resume set {@at + 1}" } else { "Start lifting" }
  </button>
  if @is_open {
    <Session
      steps={@steps}
      at={@at}
      on.next={go_to(@at + 1, if @has_changed { none } else { some(@stack) })}
      on.skip={go_to(value, none)}
      on.close={close()}
    >
      view instructions() {
        if @arrived_with is some(on_bar) and not @has_changed {
          <Instructions change={change_between(on_bar, @stack)}/>
        } else {
          <WholeStack stack={@stack}/>
        }
      }
    </Session>
  }
}

// `at` goes one past the last set, for clearing the bar.
view Session(steps: [Step], at: Int, instructions: view(), on.next, on.skip: Int, on.close) {
  <Dialog
    class="session"
    aria-label="Lifting"
    on.close={on.close()}
    on.keydown.left={on.skip(at - 1)}
    on.keydown.right={on.next()}
  >
    <header>
      <nav aria-label="Sets">
        for index, step in steps key index {
          <button
            class="plain tick lifter-{step.set.lifter.name}"
            class.reached={index <= at}
            aria-label="Skip to set {index + 1}"
            on.click={on.skip(index)}
          ></button>
        }
      </nav>
      <button class="icon ghost" aria-label="Close" on.click={on.close()}>
        <Icon name={icons.x}/>
      </button>
    </header>
    <div class="stage" aria-live="polite">
      if steps.get(at) is some(step) {
        <CurrentSet number={at + 1} count={steps.size} step={step}>instructions()</CurrentSet>
      } else {
        <h2>"That's the workout"</h2>
        <Barbell stack={[]} has_collars={false}/>
        <div class="large">instructions()</div>
      }
    </div>
    <footer>
      <button aria-disabled={at == 0} on.click={on.skip(at - 1)}>"Back"</button>
      <button
        class="primary"
        autofocus
        on.click={if at < steps.size { on.next() } else { on.close() }}
      >
        if at + 1 < steps.size {
          "Next set"
        } else if at < steps.size {
          "Clear the bar"
        } else {
          "Done"
        }
      </button>
    </footer>
  </Dialog>
}

view CurrentSet(number: Int, count: Int, step: Step, children: view()) {
  <hgroup class="lifter-{step.set.lifter.name}">
    <h2 class="lifter">
      "{state.workout.name_of(step.set.lifter)}: {step.set.reps.with_noun("rep", "reps")}"
    </h2>
    // "Exact" takes the place of "Work set", since a longer line would wrap in a small window.
    <p>
      "Set {number} of {count} · "
      if step.set.kind == :work and step.set.is_exact {
        <b class="exact">"Exact"</b>
      } else {
        {step.set.kind.label}
      }
    </p>
  </hgroup>
  <div class="large"><Total total={step.total} target={step.set.target}/></div>
  <Barbell stack={step.stack} has_collars={state.has_collars}/>
  <div class="large">children()</div>
  <LowNote step={step}/>
  <div class="remark">
    <PinWarning number={number} step={step}/>
    if step.is_flagged() { <Flag number={number} step={step}/> }
    <StrayNote step={step}/>
  </div>
}
