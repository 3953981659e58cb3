// The page's title, and the buttons that act on the whole workout.
import icons { Icon }
import ../session
import ../state
import ./lifting { LiftButton, LiftingScreen }

pub view Masthead() {
  <header>
    <hgroup>
      <h1>"Barbell Plate Sequence"</h1>
      <p>"Odd plates, one shared bar, and less time spent changing it."</p>
    </hgroup>
    <button
      class="icon"
      aria-label="Undo"
      data-tip="Undo"
      disabled={not state.can_undo}
      on.click={state.undo_change()}
    >
      <Icon name={icons.undo_2}/>
    </button>
    <button
      class="icon"
      aria-label="Redo"
      data-tip="Redo"
      disabled={not state.can_redo}
      on.click={state.redo_change()}
    >
      <Icon name={icons.redo_2}/>
    </button>
    <LiftButton/>
    if session.is_open { <LiftingScreen/> }
  </header>
}
