// One set at a time, large enough to read from across the garage.
import icons { Icon }
import widgets/dialog { Dialog }
import ../rules/progress { Progress }
import ../rules/reckoning { Reckoning, Screen }
import ../rules/stack { Stack, instructions_between }
import ../rules/step { Step }
import ../state
import ./barbell { Barbell }
import ./instructions { OffAndOn, WholeStack }
import ./notices { LiftingNotices }
import ./total { Total }

pub view LiftButton() {
  var is_open = false
  var progress = Progress()
  var reckoning = Reckoning()
  live steps = state.plan.steps
  live sets = state.workout.sets
  live at = @progress.position(@sets)
  live screen = Screen { set_id: @sets.get(@at)?.id, stack: @steps.get(@at)?.stack else Stack() }

  task note_screen {
    run while @is_open and not @reckoning.is_showing(@screen)

    @reckoning.show(@screen)
  }

  // Another tab may remove every set.
  task stop_when_empty {
    run while @sets.is_empty()

    (@is_open, @progress) = (false, Progress())
  }

  fn go_on() {
    set = @sets.get(@at) else return
    lifted = copy @screen
    @progress.go_on_from(set)
    @reckoning.go_on(lifted, @screen)
  }

  fn close() {
    @is_open = false
    if @at == @sets.size { (@progress, @reckoning) = (Progress(), Reckoning()) }
  }

  <button class="primary" disabled={@sets.is_empty()} on.click={@is_open = true}>
    <Icon name={icons.play}/>
    if not @sets.any(set => @progress.is_done(set)) {
      "Start lifting"
    } else if @at == @sets.size {
      "Finish lifting"
    } else {
      "Resume set {@at + 1}"
    }
  </button>
  if @is_open {
    <Session
      steps={@steps}
      progress={@progress}
      at={@at}
      on.next={go_on()}
      on.skip={if value >= 0 { @progress.go_to(value, @sets) }}
      on.close={close()}
    >
      view instructions() {
        if @reckoning.on_bar(@screen) is some(on_bar) {
          <OffAndOn instructions={instructions_between(on_bar, @screen.stack)}/>
        } else {
          <WholeStack stack={@screen.stack}/>
        }
      }
    </Session>
  }
}

// `at` goes one past the last set, for clearing the bar.
view Session(
  steps: [Step],
  progress: Progress,
  at: Int,
  instructions: view(),
  on.next,
  on.skip: Int,
  on.close,
) {
  live is_last = steps.count(step => not progress.is_done(step.set)) == 1

  task show_from_top {
    restart on at

    Window.scroll("lifting-scroller", 0, 0)
  }

  <Dialog
    class="session"
    aria-label="Lifting"
    on.close={on.close()}
    on.keydown.left={on.skip(at - 1)}
    on.keydown.right={on.next()}
  >
    <header>
      <nav aria-label="Sets">
        for index, step in steps key index {
          <button
            class="plain tick lifter-{step.set.lifter.name}"
            class.reached={index == at or progress.is_done(step.set)}
            aria-label="Skip to set {index + 1}"
            on.click={on.skip(index)}
          ></button>
        }
      </nav>
      <button class="icon ghost" aria-label="Close" on.click={on.close()}>
        <Icon name={icons.x}/>
      </button>
    </header>
    <div class="scroller" id="lifting-scroller">
      <div class="stage" aria-live="polite">
        if steps.get(at) is some(step) {
          <CurrentSet number={at + 1} count={steps.size} step={step}>instructions()</CurrentSet>
        } else {
          <h2>"That's the workout"</h2>
          <Barbell stack={[]} has_collars={false}/>
          <div class="large">instructions()</div>
        }
      </div>
    </div>
    <footer>
      <button aria-disabled={at == 0} on.click={on.skip(at - 1)}>"Back"</button>
      <button
        class="primary"
        autofocus
        on.click={if at < steps.size { on.next() } else { on.close() }}
      >
        if at == steps.size { "Done" } else if @is_last { "Clear the bar" } else { "Next set" }
      </button>
    </footer>
  </Dialog>
}

view CurrentSet(number: Int, count: Int, step: Step, children: view()) {
  <hgroup class="lifter-{step.set.lifter.name}">
    <h2 class="lifter">
      "{state.workout.name_of(step.set.lifter)}: {step.set.reps.with_noun("rep", "reps")}"
    </h2>
    // "Exact" takes the place of "Work set", since a longer line would wrap in a small window.
    <p>
      "Set {number} of {count} · "
      if step.set.kind == :work and step.set.is_exact {
        <b class="exact">"Exact"</b>
      } else {
        {step.set.kind.label}
      }
    </p>
  </hgroup>
  <div class="large"><Total total={step.total} target={step.set.target}/></div>
  <Barbell stack={step.stack} has_collars={state.has_collars}/>
  <div class="large">children()</div>
  <LiftingNotices class="remark" number={number} step={step}/>
}
