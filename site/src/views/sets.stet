// The sets in the order that they're lifted.
import icons { Icon }
import extra/sortable { Sortable }
import widgets/menus { Menu, MenuItem }
import ../rules/order { Order }
import ../rules/plan { make_plan }
import ../rules/step { Step }
import ../rules/workout { Workout }
import ../state
import ./instructions { OffAndOn }
import ./set_row { SetRow }

data Numbered { number: Int, step: Step }

pub view SetList() {
  live steps = state.plan.steps
  live rows = List.filled_by(@steps.size, at => Numbered { number: at + 1, step: @steps[at] })

  <section class="panel sets" aria-label="The workout" tabindex="-1">
    <header>
      <h2>"Set by set"</h2>
      if not @steps.is_empty() { <ListButtons/> }
    </header>
    if @steps.is_empty() {
      <p class="empty">"There are no sets yet. Add some below, and each one gets its bar here."</p>
    } else {
      <Sortable
        class="rows"
        items={@rows}
        id={it => it.step.set.id}
        name={it => "set {it.number}"}
        label="Sets"
        by_handle_only
        on.move={state.change(it => it.move_set(value))}
      >
        view row(it) { <SetRow number={it.number} step={it.step}/> }
      </Sortable>
    }
    if state.plan.finish.changes() > 0 {
      <div class="finish">"To finish" <OffAndOn instructions={state.plan.finish}/></div>
    }
  </section>
}

view ListButtons() {
  live is_shared = Set.of(state.workout.sets.map(set => set.lifter)).size > 1

  <div class="buttons">
    if @is_shared {
      <Menu class="small">
        view label() { <Icon name={icons.arrow_up_down}/> "Share the bar" }
        for order in Order.all { <OrderItem order={order}/> }
      </Menu>
    }
    <button class="small ghost" on.click={state.change(it => it.clear_sets())}>
      "Clear all sets"
    </button>
  </div>
}

fn in_order(take workout: Workout, order: Order) -> Workout {
  workout.share_bar(order)
  workout
}

// Each order is planned while the menu is open, so that its price is known before it's picked.
view OrderItem(order: Order) {
  live changes = make_plan(in_order(state.workout, order), state.loads).plan.changes

  <MenuItem on.click={state.change(it => it.share_bar(order))}>
    "{order.label} " <small class="price">"{@changes} changes"</small>
  </MenuItem>
}
