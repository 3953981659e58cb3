// What a loaded bar weighs, in both units, and how that compares with its target.
import ../rules/weight { Mass, Weight, mass_label, miss_label }

pub fn total_label(total: Mass, target: Weight) -> Text {
  mass_label(total, target.unit, beside: target.mass())
}

pub view Total(total: Mass, target: Weight) {
  <p class="total">
    <strong>{total_label(total, target)}</strong>
    <small>"{mass_label(total, target.unit.other())} · {miss_label(total, target)}"</small>
  </p>
}
