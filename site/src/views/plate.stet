// How a plate looks, wherever it's drawn.
import ../rules/weight { Unit, Weight, kg }

// Kilogram plates have their competition colors, and pound plates look like old painted iron.
pub fn paint(plate: Weight) -> Literal { paint_for(plate.unit, plate.amount.units) }

table paint_for(unit: Unit, thousandths: Int) -> Literal {
  :kg | 0..2000        => "paint-chrome"
  :kg | 2000..4000     => "paint-pink"
  :kg | 4000..7500     => "paint-white"
  :kg | 7500..12_500   => "paint-green"
  :kg | 12_500..17_500 => "paint-yellow"
  :kg | 17_500..22_500 => "paint-blue"
  :kg | _              => "paint-red"
  :lb | 0..2000        => "paint-lilac"
  :lb | 2000..4000     => "paint-sage"
  :lb | 4000..7500     => "paint-brass"
  :lb | 7500..20_000   => "paint-zinc"
  :lb | 20_000..30_000 => "paint-rust"
  :lb | 30_000..40_000 => "paint-olive"
  :lb | _              => "paint-iron"
}

// How large to draw a plate, from 0 for a washer to 1 for one of full diameter.
pub fn bulk(plate: Weight) -> F64 { min(F64(plate.mass()) / F64(kg(20).mass()), 1.0).sqrt() }

pub view PlateTag(plate: Weight) {
  <span class="plate-tag {paint(plate)}">{plate.label()}</span>
}
