// The whole plan at a glance: how many changes it takes, and which plates stay on.
import ../rules/plan { Plan }
import ./timeline { Timeline }

table proviso(has_pins: Bool, has_chosen_loads: Bool) -> Str {
  false | false => ""
  true  | false => " that keeps your pins"
  false | true  => " that keeps your chosen loads"
  true  | true  => " that keeps your pins and chosen loads"
}

pub view Overview(plan: Plan) {
  live has_pins = plan.steps.any(step => step.is_pinned)
  live has_chosen_loads = plan.steps.any(
    step => step.set.rounding is not none and step.is_flagged() and not step.is_pinned
  )

  <section class="panel" aria-label="The plan at a glance">
    <header>
      <h2><b>{plan.moves}</b>" plate changes on each end"</h2>
      if plan.unplanned_moves > plan.moves {
        <span class="badge success saving">
          "{plan.unplanned_moves - plan.moves} saved by planning"
        </span>
      }
    </header>
    <Timeline steps={plan.steps}/>
    <p class="muted caption">
      "Each block is a plate, for as long as it stays on. The innermost are at the bottom. "
      if plan.is_best {
        "From empty bar to empty bar, no plan{proviso(@has_pins, @has_chosen_loads)} does the sets in this order with fewer changes"
        if plan.holds_back_warm_up {
          ", unless a warm-up is as heavy as its work set."
        } else {
          "."
        }
      } else {
        "There were too many stacks to try them all, so a shorter plan may exist."
      }
      if plan.unplanned_moves > plan.moves {
        which = if @has_pins or @has_chosen_loads { "each of the other sets" } else { "each set" }
        " Giving {which} its closest load, heaviest plate first, would take {plan.unplanned_moves}."
      }
    </p>
  </section>
}
