// Weights in pounds and kilograms, and the exact masses that let the two be added up.

// A mass counts hundred-billionths of a kilogram. A pound is exactly 0.45359237 kg, so a thousandth
// of either unit is a whole number of these, and no sum or comparison is ever rounded.
pub type Mass = Int

pub table Unit | thousandth: Mass {
  lb           | 45_359_237
  kg           | 100_000_000
}

pub fn Unit.other(self) -> Unit {
  if self == :lb { :kg } else { :lb }
}

pub const max_amount = 2000

pub type Thousandths = Decimal(3)
pub type Amount = Thousandths where 0 <= it.units <= max_amount * 1000

// A weight as someone would write it, such as 2.5 kg.
pub data Weight { amount: Amount, unit: Unit }

pub fn lb(amount: Amount) -> Weight { Weight { amount, unit: :lb } }
pub fn kg(amount: Amount) -> Weight { Weight { amount, unit: :kg } }

pub fn Weight.mass(self) -> Mass {
  claim result == @amount.units * if @unit == :lb { 45_359_237 } else { 100_000_000 }

  @amount.units * @unit.thousandth
}

pub fn Weight.label(self) -> Text { "{amount_text(@amount)} {@unit.name}" }

// Reads a number such as "45", "2.5" or ".625".
pub fn read_amount(text: Str) -> Amount? {
  number = text.trim()
  if not number.bytes.all(c => c.is_digit() or c == '.') { return none }
  lacks_zero = number.starts_with(".") and number != "."
  Amount.of(try Thousandths.read(if lacks_zero { "0{number}" } else { number }))
}

pub fn amount_text(amount: Amount) -> Text { decimal_text(amount.units, 3) }

// Writes a mass to one decimal place. It takes more where they give the mass exactly, as for
// 46.25 lb, or where a near miss would otherwise read as the target that it's shown `beside`.
pub fn mass_label(mass: Mass, unit: Unit, beside: Mass? = none) -> Text {
  require mass >= 0

  if mass % unit.thousandth == 0 {
    return "{decimal_text(mass / unit.thousandth, 3)} {unit.name}"
  }

  var places = 1
  if beside is some(target) and target != mass {
    while rounded(mass, unit, places) == rounded(target, unit, places) { places += 1 }
  }

  "{decimal_text(rounded(mass, unit, places), places)} {unit.name}"
}

// Says how far a load is from its target, as in "1.8 lb under".
pub fn miss_label(load: Mass, target: Weight) -> Text {
  miss = load - target.mass()
  if miss == 0 { return "on target" }
  "{mass_label(miss.abs(), target.unit, beside: 0)} {if miss > 0 { "over" } else { "under" }}"
}

// Returns the mass as a count of the unit's tenths, hundredths and so on.
fn rounded(mass: Mass, unit: Unit, places: Int) -> Int {
  whole = i128(unit.thousandth) * 1000
  Int((i128(mass) * 10.pow(places) + whole / 2) / whole)
}

fn decimal_text(count: Int, places: Int) -> Text {
  if places == 0 { return "{count}" }
  if count % 10 == 0 { return decimal_text(count / 10, places - 1) }
  "{count / 10.pow(places)}.{(count % 10.pow(places)).zero_pad(places)}"
}
