// One set at a time, large enough to read from across the garage.
import icons { Icon }
import widgets/dialog { Dialog }
import ../rules/progress { Progress }
import ../rules/stack { Stack, instructions_between }
import ../rules/step { Step }
import ../state
import ./barbell { Barbell }
import ./instructions { OffAndOn, WholeStack }
import ./notices { LiftingNotices }
import ./total { Total }

// `start` comes before any screen is shown, and `finish` is the one for clearing the bar.
type Place = start | set(id: Int) | finish

pub view LiftButton() {
  var is_open = false
  var progress = Progress()
  live steps = state.plan.steps
  live sets = state.workout.sets
  live at = @progress.position(@sets)
  live place: Place = if @sets.get(@at) is some(set) { :set(set.id) } else { :finish }
  live stack: Stack = @steps.get(@at)?.stack else Stack()

  // An edit plans the finished sets again too, so the plan can't say what's on the bar.
  // `arrived_with` is what it held as they came to the place that was last `shown`, if that's
  // known. Since then they may have loaded any of the stacks that they've `seen` there.
  var shown = Place.start
  var arrived_with: Stack? = Stack()
  var seen = Set<Stack>()
  live has_changed = @seen.keys().any(other => other != @stack)
  live has_jumped = @shown != :start and @shown != @place
  live on_bar: Stack? = if @has_changed or @has_jumped { none } else { @arrived_with }

  task note_screen {
    run while @is_open and not (@shown == @place and @seen.has(@stack))

    if @shown != @place { arrive(@place, @on_bar) }
    @seen.add(@stack)
  }

  // Another tab may remove every set.
  task stop_when_empty {
    run while @sets.is_empty()

    (@is_open, @progress) = (false, Progress())
  }

  fn arrive(next: Place, loaded: Stack?) {
    (@shown, @arrived_with) = (next, loaded)
    @seen.clear()
  }

  fn go_on() {
    lifted = @sets.get(@at) else return
    loaded = if @has_changed { none } else { some(@stack) }
    @progress.go_on_from(lifted)
    arrive(@place, loaded)
  }

  fn close() {
    @is_open = false
    if @place != :finish { return }
    @progress = Progress()
    arrive(:start, Stack())
  }

  <button class="primary" disabled={@sets.is_empty()} on.click={@is_open = true}>
    <Icon name={icons.play}/>
    if not @sets.any(set => @progress.is_done(set)) {
      "Start lifting"
    } else if @place == :finish {
      "Finish lifting"
    } else {
      "Resume set {@at + 1}"
    }
  </button>
  if @is_open {
    <Session
      steps={@steps}
      progress={@progress}
      at={@at}
      on.next={go_on()}
      on.skip={if value >= 0 { @progress.go_to(value, @sets) }}
      on.close={close()}
    >
      view instructions() {
        if @on_bar is some(on_bar) {
          <OffAndOn instructions={instructions_between(on_bar, @stack)}/>
        } else {
          <WholeStack stack={@stack}/>
        }
      }
    </Session>
  }
}

// `at` goes one past the last set, for clearing the bar.
view Session(
  steps: [Step],
  progress: Progress,
  at: Int,
  instructions: view(),
  on.next,
  on.skip: Int,
  on.close,
) {
  live is_last = steps.count(step => not progress.is_done(step.set)) == 1

  task show_from_top {
    restart on at

    Window.scroll("lifting-scroller", 0, 0)
  }

  <Dialog
    class="session"
    aria-label="Lifting"
    on.close={on.close()}
    on.keydown.left={on.skip(at - 1)}
    on.keydown.right={on.next()}
  >
    <header>
      <nav aria-label="Sets">
        for index, step in steps key index {
          <button
            class="plain tick lifter-{step.set.lifter.name}"
            class.reached={index == at or progress.is_done(step.set)}
            aria-label="Skip to set {index + 1}"
            on.click={on.skip(index)}
          ></button>
        }
      </nav>
      <button class="icon ghost" aria-label="Close" on.click={on.close()}>
        <Icon name={icons.x}/>
      </button>
    </header>
    <div class="scroller" id="lifting-scroller">
      <div class="stage" aria-live="polite">
        if steps.get(at) is some(step) {
          <CurrentSet number={at + 1} count={steps.size} step={step}>instructions()</CurrentSet>
        } else {
          <h2>"That's the workout"</h2>
          <Barbell stack={[]} has_collars={false}/>
          <div class="large">instructions()</div>
        }
      </div>
    </div>
    <footer>
      <button aria-disabled={at == 0} on.click={on.skip(at - 1)}>"Back"</button>
      <button
        class="primary"
        autofocus
        on.click={if at < steps.size { on.next() } else { on.close() }}
      >
        if at == steps.size { "Done" } else if @is_last { "Clear the bar" } else { "Next set" }
      </button>
    </footer>
  </Dialog>
}

view CurrentSet(number: Int, count: Int, step: Step, children: view()) {
  <hgroup class="lifter-{step.set.lifter.name}">
    <h2 class="lifter">
      "{state.workout.name_of(step.set.lifter)}: {step.set.reps.with_noun("rep", "reps")}"
    </h2>
    // "Exact" takes the place of "Work set", since a longer line would wrap in a small window.
    <p>
      "Set {number} of {count} · "
      if step.set.kind == :work and step.set.is_exact {
        <b class="exact">"Exact"</b>
      } else {
        {step.set.kind.label}
      }
    </p>
  </hgroup>
  <div class="large"><Total total={step.total} target={step.set.target}/></div>
  <Barbell stack={step.stack} has_collars={state.has_collars}/>
  <div class="large">children()</div>
  <LiftingNotices class="remark" number={number} step={step}/>
}
