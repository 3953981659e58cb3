// A loaded bar, seen from the front. Distances are measured from its middle.
import ../rules/stack { describe }
import ../rules/weight { Weight }
import ./plate { bulk, paint }

const sleeve_start = 84.0
const sleeve_end = 246.0
const collar_width = 10.0
const room_for_plates = sleeve_end - sleeve_start - collar_width - 4.0

table End | direction: F64 {
  left    | -1.0
  right   | 1.0
}

// Where one plate is drawn. `middle` is its distance from the middle of the bar.
data Slot { plate: Weight, middle: F64, width: F64, height: F64 }

fn thickness(plate: Weight) -> F64 { 13.0 + 11.0 * bulk(plate) }

// A long stack is drawn thinner, so that it stays on the sleeve.
fn lay_out(stack: [Weight]) -> List<Slot> {
  squeeze = room_for_plates / max(stack.sum(thickness), room_for_plates)
  var slots = List<Slot>(), edge = sleeve_start
  for plate in stack {
    width = thickness(plate) * squeeze
    slots.push(Slot { plate, middle: edge + width / 2.0, width, height: 38.0 + 74.0 * bulk(plate) })
    edge += width
  }

  slots
}

pub view Barbell(stack: [Weight], has_collars: Bool) {
  live slots = lay_out(stack)

  <svg
    class="barbell"
    viewBox="-250 -58 500 116"
    role="img"
    aria-label="On each end: {describe(stack)}"
  >
    <rect class="shaft" x={-sleeve_start} y="-4" width={2.0 * sleeve_start} height="8"/>
    <path class="knurling" d="M-68 0h44M-9 0h18M24 0h44"/>
    for end in End.all {
      <Sleeve end={end} slots={@slots} has_collar={has_collars}/>
    }
  </svg>
}

view Sleeve(end: End, slots: [Slot], has_collar: Bool) {
  <g class="end-{end.name}">
    <g transform="scale({end.direction} 1)">
      <rect
        class="sleeve"
        x={sleeve_start}
        y="-7"
        width={sleeve_end - sleeve_start}
        height="14"
        rx="2"
      />
      <rect class="sleeve" x={sleeve_start - 8.0} y="-13" width="8" height="26" rx="2"/>
      if has_collar {
        edge = sleeve_start + slots.sum(slot => slot.width)
        <rect class="collar" x={edge + 1.0} y="-13" width={collar_width} height="26" rx="2"/>
        <path class="collar-screw" d="M{edge + 6.0} -13v-7m-4 0h8"/>
      }
    </g>
    for at, slot in slots key at {
      <g class="plate {paint(slot.plate)}" transform="translate({end.direction * slot.middle} 0)">
        <rect
          x={-slot.width / 2.0}
          y={-slot.height / 2.0}
          width={slot.width}
          height={slot.height}
          rx="4"
        />
        <text transform="rotate(-90)" font-size={min(slot.width * 0.72, 14.0)}>
          {slot.plate.label()}
        </text>
      </g>
    }
  </g>
}
