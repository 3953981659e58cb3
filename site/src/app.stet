// Plans the plates for every set of a workout, with few changes between sets.
import widgets/shortcuts { Listener }
import widgets/toasts { ToastList }
import widgets/tooltips { Tooltips }
import ./keys
import ./rules/workout { Workout }
import ./state
import ./views/add_sets { AddSets }
import ./views/fields
import ./views/masthead { Masthead }
import ./views/overview { Overview }
import ./views/rack { RackPanel }
import ./views/sets { SetList }
import ./views/settings { BarPanel, LiftersPanel }

// No handler saves anything except as an edit that Undo knows of, or as Undo or Redo.
claim never uses Storage.set except [state.change, state.undo_change, state.redo_change]

view Page() {
  var listener = Listener()

  <div
    class="page"
    on.keydown={if @listener.press(event, keys.commands) is some(id) { keys.run(id) }}
    on.mousedown={fields.begin_press(event)}
    on.mouseup={fields.end_press()}
  >
    <Masthead/>
    <main>
      if state.is_example { <Welcome/> }
      <Jumps/>
      if not state.plan.steps.is_empty() {
        <Overview plan={state.plan} figures={state.figures} workout={state.workout}/>
      }
      <SetList/>
      <AddSets/>
    </main>
    <aside id="gear">
      <BarPanel/>
      <RackPanel/>
      <LiftersPanel/>
    </aside>
    <ToastList/>
    <Tooltips/>
  </div>
}

view Welcome() {
  fn start_empty() {
    state.change(it => it = Workout())
    Window.focus("new-plate")
  }

  <div class="welcome">
    if state.is_unreadable {
      <span role="alert">"Your saved workout couldn't be read, so this is the example."</span>
    } else {
      <span>"This is an example squat day. Change anything, and the plan follows."</span>
    }
    <button class="link" on.click={start_empty()}>"Start empty"</button>
  </div>
}

// On a narrow screen, the forms come after a long list of sets.
view Jumps() {
  <nav class="jumps" aria-label="On this page">
    <button on.click={Window.scroll_to("gear")}>"Bar and plates"</button>
    <button on.click={Window.scroll_to("add-sets")}>"Add sets"</button>
  </nav>
}
