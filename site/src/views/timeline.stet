// Which plates stay on for which sets, with a column for each set and a block for each plate.
import icons { Icon }
import page
import ../rules/stays { Stay, stays_of }
import ../rules/step { Step }
import ./plate { paint }
import ./total { total_label }

const sets_across_paper = 12

// The pixels between columns, as in the styles.
const gap = 3.0

pub view Timeline(steps: [Step]) {
  live stays = stays_of(steps.map(step => step.stack))

  // The styles leave room in every column for the longest label.
  live letters = @stays.map(stay => stay.plate.label().size).max() else 1

  <div class="on-screen" style.--letters={@letters}>
    <Scroller count={steps.size}>
      <Strip steps={steps} stays={@stays} from={0} to={steps.size}/>
    </Scroller>
  </div>
  <div
    class="on-paper"
    style.--letters={@letters}
    style.--columns={min(steps.size, sets_across_paper)}
  >
    for row in 0..steps.size.ceil_div(sets_across_paper) {
      from = row * sets_across_paper
      to = min(from + sets_across_paper, steps.size)
      <Strip steps={steps} stays={@stays} from={from} to={to}/>
    }
  </div>
}

// Scrolls a strip of `count` sets sideways, and says how many are out of view on each side.
view Scroller(count: Int, children: view()) {
  var frame_width = 0.0
  var strip_width = 0.0
  var left = 0.0
  live earlier = sets_in(@left)
  live later = sets_in(@strip_width - @frame_width - @left)

  task measure_frame {
    await page.watch_rect("#timeline", box => @frame_width = box?.width else 0.0)
  }

  task measure_strip {
    await page.watch_rect("#timeline .strip", box => @strip_width = box?.width else 0.0)
  }

  // Counts the columns in this many pixels, with one that's only partly there.
  fn sets_in(length: F64) -> Int {
    if length <= gap or @strip_width == 0.0 { return 0 }
    ((length - gap) * F64(count) / (@strip_width + gap)).ceil().to_int_clamped(0, count)
  }

  fn turn_page(direction: F64) {
    Window.scroll(
      "timeline",
      (@left + direction * @frame_width).to_int_clamped(0, Int.max_value()),
      0,
    )
  }

  <div
    id="timeline"
    class="timeline"
    class.scrolls={@earlier + @later > 0}
    on.scroll={@left = event.left}
  >
    children()
  </div>
  if @earlier + @later > 0 {
    <div class="pager" tabindex="-1">
      if @earlier > 0 {
        <button class="small earlier" on.click={turn_page(-1.0)}>
          <Icon name={icons.arrow_left}/>{@earlier.with_noun("earlier set", "earlier sets")}
        </button>
      }
      if @later > 0 {
        <button class="small later" on.click={turn_page(1.0)}>
          {@later.with_noun("later set", "later sets")}<Icon name={icons.arrow_right}/>
        </button>
      }
    </div>
  }
}

// Draws the sets from `from` up to `to`. A block that goes beyond them is cut off with a point.
view Strip(steps: [Step], stays: [Stay], from: Int, to: Int) {
  live most_plates = steps[from..to].map(step => step.stack.size).max() else 0

  <div class="strip">
    for at, stay in stays key at {
      if stay.last < from or stay.first >= to { continue }
      (start, end) = (max(stay.first, from) - from, min(stay.last + 1, to) - from)
      <span
        class="stay plate-tag {paint(stay.plate)}"
        class.was-on={stay.first < from}
        class.stays-on={stay.last >= to}
        style.grid-area="{@most_plates - stay.depth} / {start + 1} / auto / {end + 1}"
      >
        <span>{stay.plate.label()}</span>
      </span>
    }
    for at in from..to {
      step = steps[at]
      <button
        class="plain stop lifter-{step.set.lifter.name}"
        style.grid-area="{@most_plates + 1} / {at - from + 1}"
        aria-label="Go to set {at + 1}"
        on.click={Window.scroll_to("set-{at + 1}")}
      >
        <span class="lifter">
          {at + 1}
          if step.is_pinned { <Icon name={icons.pin}/> }
        </span>
        <small>{total_label(step.total, step.set.target)}</small>
      </button>
    }
  </div>
}
