// One set at a time, large enough to read from across the garage.
import icons { Icon }
import widgets/dialog { Dialog }
import ../rules/stack { instructions_between }
import ../rules/step { Step }
import ../session
import ../state
import ./barbell { Barbell }
import ./instructions { OffAndOn, WholeStack }
import ./notices { LiftingNotices }
import ./total { Total }

pub view LiftButton() {
  <button class="primary" disabled={state.workout.sets.is_empty()} on.click={session.open()}>
    <Icon name={icons.play}/>
    if session.sets_done == 0 {
      "Start lifting"
    } else if session.position is some(at) {
      "Resume set {at + 1}"
    } else {
      "Finish lifting"
    }
  </button>
}

pub view LiftingScreen() {
  live steps = state.plan.steps
  live is_over = session.position is none
  live is_last = session.sets_done == @steps.size - 1

  task show_from_top {
    restart on session.position

    Window.scroll("lifting-scroller", 0, 0)
  }

  <Dialog
    class="session"
    aria-label="Lifting"
    on.close={session.close()}
    on.keydown.left={session.go_back()}
    on.keydown.right={session.go_on()}
  >
    <header>
      <Marks/>
      <button class="icon ghost" aria-label="Close" on.click={session.close()}>
        <Icon name={icons.x}/>
      </button>
    </header>
    <div class="scroller" id="lifting-scroller">
      <div class="stage" aria-live="polite">
        if session.position is some(at) {
          <CurrentSet number={at + 1} count={@steps.size} step={@steps[at]}/>
        } else {
          <h2>"That's the workout"</h2>
          <Barbell stack={[]} has_collars={false}/>
          <Loading/>
        }
      </div>
    </div>
    <footer>
      <button aria-disabled={session.position == 0} on.click={session.go_back()}>"Back"</button>
      <button
        class="primary"
        autofocus
        on.click={if @is_over { session.close() } else { session.go_on() }}
      >
        if @is_over { "Done" } else if @is_last { "Clear the bar" } else { "Next set" }
      </button>
    </footer>
  </Dialog>
}

view Marks() {
  <nav aria-label="Sets">
    for at, set in state.workout.sets key at {
      <button
        class="plain tick lifter-{set.lifter.name}"
        class.reached={session.position == at or session.progress.is_done(set)}
        aria-label="Skip to set {at + 1}"
        on.click={session.go_to(at)}
      ></button>
    }
  </nav>
}

view CurrentSet(number: Int, count: Int, step: Step) {
  <hgroup class="lifter-{step.set.lifter.name}">
    <h2 class="lifter">
      "{state.workout.name_of(step.set.lifter)}: {step.set.reps.with_noun("rep", "reps")}"
    </h2>
    // "Exact" takes the place of "Work set", since a longer line would wrap in a small window.
    <p>
      "Set {number} of {count} · "
      if step.set.kind == :work and step.set.is_exact {
        <b class="exact">"Exact"</b>
      } else {
        {step.set.kind.label}
      }
    </p>
  </hgroup>
  <div class="large"><Total total={step.total} target={step.set.target}/></div>
  <Barbell stack={step.stack} has_collars={state.has_collars}/>
  <Loading/>
  <LiftingNotices class="remark" number={number} step={step}/>
}

view Loading() {
  <div class="large">
    if session.on_bar is some(on_bar) {
      <OffAndOn instructions={instructions_between(on_bar, session.screen.stack)}/>
    } else {
      <WholeStack stack={session.screen.stack}/>
    }
  </div>
}
