// Plans the plates for every set of a workout, with few changes between sets.
import widgets/shortcuts { Command, Listener }
import widgets/toasts { ToastList }
import widgets/tooltips { Tooltips }
import ./state
import ./views/add_sets { AddSets }
import ./views/masthead { Masthead }
import ./views/overview { Overview }
import ./views/rack { RackPanel }
import ./views/sets { SetList }
import ./views/settings { BarPanel, LiftersPanel }

type Shortcut = undo | redo

const commands = [
  Command { id: Shortcut.undo, label: "Undo", keys: "mod+z" },
  Command { id: Shortcut.redo, label: "Redo", keys: "mod+shift+z" },
]

fn run(shortcut: Shortcut) {
  match shortcut {
    :undo => state.undo_change()
    :redo => state.redo_change()
  }
}

view Page() {
  var listener = Listener()

  <div class="page" on.keydown={if @listener.press(event, commands) is some(id) { run(id) }}>
    <Masthead/>
    <main>
      if state.is_unreadable {
        <p class="alert warning" role="alert">
          "Your saved workout couldn't be read, so this is the example."
        </p>
      }
      if not state.plan.steps.is_empty() { <Overview plan={state.plan}/> }
      <SetList/>
      <AddSets/>
    </main>
    <aside>
      <BarPanel/>
      <RackPanel/>
      <LiftersPanel/>
    </aside>
    <ToastList/>
    <Tooltips/>
  </div>
}
