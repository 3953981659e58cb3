// The whole plan at a glance: how many changes it takes, and which plates stay on.
import ../rules/figures { Figures, HeldBack }
import ../rules/plan { Plan }
import ../rules/stack { has_full_size }
import ../rules/workout { Workout }
import ./timeline { Timeline }

// Names the lifters' own choices that a shorter plan might have to give up.
fn proviso(has_pins: Bool, has_chosen_loads: Bool, has_exact_sets: Bool) -> Text {
  var kept = List<Text>()
  if has_pins { kept.push("pins") }
  if has_chosen_loads { kept.push("chosen loads") }
  if has_exact_sets { kept.push("Exact sets") }
  last = kept.pop() else return ""
  " that keeps your {if kept.is_empty() { last } else { "{kept.join(", ")} and {last}" }}"
}

// Names the rules that kept some leeway, or some stacks, from the search.
fn exception(plan: Plan, held_back: HeldBack, workout: Workout) -> Text {
  var cases = List<Text>()
  if held_back.warm_up_leeway {
    // It's held under the work set's plain load, even if that set strays to a heavier one.
    cases.push(
      if workout.lets_work_stray() {
        "a warm-up is as heavy as its work set would be with no leeway"
      } else {
        "a warm-up is as heavy as its work set"
      }
    )
  }

  if held_back.work_leeway {
    cases.push("a work set uses leeway that's held back to keep its lifter's weights in order")
  }

  if workout.is_from_floor and plan.steps.any(it => not it.is_pinned and has_full_size(it.stack)) {
    cases.push("a set gives up its full-size plate")
  }

  if cases.is_empty() { "" } else { ", unless {cases.join(", or ")}" }
}

pub view Overview(plan: Plan, figures: Figures, workout: Workout) {
  live saved_by_planning = figures.changes_by_hand - plan.changes
  live has_pins = plan.steps.any(step => step.is_pinned)
  live has_chosen_loads = plan.steps.any(
    step => step.set.rounding is not none and step.is_flagged() and not step.is_pinned
  )
  live has_exact_sets =
    workout.work_leeway.amount > 0 and workout.sets.any(set => set.kind == :work and set.is_exact)

  <section class="panel" aria-label="The plan at a glance">
    <header>
      <h2><b>{plan.changes}</b>" plate changes on each end"</h2>
      <div class="savings">
        if @saved_by_planning > 0 {
          <span class="badge success saving">"{@saved_by_planning} saved by planning"</span>
        }
        if figures.saved_by_straying > 0 {
          <span class="badge success stray-saving">
            "Letting work sets stray saves {figures.saved_by_straying}"
          </span>
        }
      </div>
    </header>
    <Timeline steps={plan.steps}/>
    <p class="muted caption">
      "Each block is a plate, for as long as it stays on. The innermost are at the bottom. "
      if plan.is_best {
        "From empty bar to empty bar, no plan{proviso(@has_pins, @has_chosen_loads, @has_exact_sets)} does the sets in this order with fewer changes{exception(plan, figures.held_back, workout)}."
      } else {
        "There were too many stacks to try them all, so a shorter plan may exist."
      }
      if figures.held_back.full_size_plate {
        " A work set could stray to a full-size plate, but sits low so that the plan takes no more changes than with no leeway for work sets."
      }
      if figures.saved_by_straying > 0 {
        " With no leeway for work sets, the plan would take {plan.changes + figures.saved_by_straying}."
      }
      if @saved_by_planning > 0 {
        which = if @has_pins or @has_chosen_loads { "each of the other sets" } else { "each set" }
        " Giving {which} its closest load, heaviest plate first, would take {figures.changes_by_hand}."
      }
    </p>
  </section>
}
