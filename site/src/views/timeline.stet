// Which plates stay on for which sets, with a column for each set and a block for each plate.
import icons { Icon }
import ../rules/plan { Step }
import ../rules/stays { Stay, stays_of }
import ./plate { paint }
import ./total { total_label }

const sets_across_paper = 12

pub view Timeline(steps: [Step]) {
  live stays = stays_of(steps.map(step => step.stack))

  // The styles leave room in every column for the longest label.
  live letters = @stays.map(stay => stay.plate.label().size).max() else 1

  <div class="timeline" style.--letters={@letters}>
    <Strip steps={steps} stays={@stays} from={0} to={steps.size}/>
  </div>
  <div
    class="on-paper"
    style.--letters={@letters}
    style.--columns={min(steps.size, sets_across_paper)}
  >
    for row in 0..steps.size.ceil_div(sets_across_paper) {
      from = row * sets_across_paper
      to = min(from + sets_across_paper, steps.size)
      <Strip steps={steps} stays={@stays} from={from} to={to}/>
    }
  </div>
}

// Draws the sets from `from` up to `to`. A block that goes beyond them is cut off with a point.
view Strip(steps: [Step], stays: [Stay], from: Int, to: Int) {
  live tallest = steps[from..to].map(step => step.stack.size).max() else 0

  <div class="strip">
    for at, stay in stays key at {
      if stay.last < from or stay.first >= to { continue }
      (start, end) = (max(stay.first, from) - from, min(stay.last + 1, to) - from)
      <span
        class="stay plate-tag {paint(stay.plate)}"
        class.was-on={stay.first < from}
        class.stays-on={stay.last >= to}
        style.grid-area="{@tallest - stay.depth} / {start + 1} / auto / {end + 1}"
      >
        <span>{stay.plate.label()}</span>
      </span>
    }
    for at in from..to {
      step = steps[at]
      <button
        class="plain stop lifter-{step.set.lifter.name}"
        style.grid-area="{@tallest + 1} / {at - from + 1}"
        aria-label="Go to set {at + 1}"
        on.click={Window.scroll_to("set-{at + 1}")}
      >
        <span class="lifter">
          {at + 1}
          if step.is_pinned { <Icon name={icons.pin}/> }
        </span>
        <small>{total_label(step.total, step.set.target)}</small>
      </button>
    }
  </div>
}
