test "amounts are read as people type them" {
  expect read_amount(" 45 ") == some(45)
  expect read_amount(".625") == some(0.625)
  expect read_amount("2000") == some(2000)
  expect read_amount(each("", ".", "heavy", "-5", "2000.001", "1.0001", "1e3", "2,5")) is none
}

test "an amount reads back as it's written" (amount: Amount) {
  expect read_amount(amount_text(amount)) == amount
}

test "a mass is exact in its own unit, and rounded in the other" {
  expect mass_label(lb(46.25).mass(), :lb) == "46.25 lb"
  expect mass_label(kg(100).mass(), :lb) == "220.5 lb"
  expect mass_label(lb(225).mass(), :kg) == "102.1 kg"
  expect mass_label(0, :kg) == "0 kg"
}

test "a near miss never reads as its target" {
  // 20 kg is 44.0925 lb.
  expect mass_label(kg(20).mass(), :lb, beside: lb(44.1).mass()) == "44.09 lb"
  expect mass_label(kg(20).mass(), :lb, beside: lb(44.092).mass()) == "44.0925 lb"
  expect miss_label(kg(20).mass(), lb(44.1)) == "0.01 lb under"
  expect miss_label(kg(20).mass(), lb(40)) == "4.1 lb over"
  expect miss_label(kg(20).mass(), kg(20)) == "on target"
}

test "only the target itself has the target's label" (load: Weight, target: Weight) {
  label = mass_label(load.mass(), target.unit, beside: target.mass())
  expect (label == target.label()) == (load.mass() == target.mass())
}

test "a weight is shown to within a twentieth of its unit" (load: Weight, target: Weight) {
  label = mass_label(load.mass(), target.unit, beside: target.mass())
  shown = label.cut(' ').0.to_float() else panic("a label begins with a number")
  kilos = F64(load.amount.units) / 1000.0 * if load.unit == :lb { 0.45359237 } else { 1.0 }
  truth = if target.unit == :lb { kilos / 0.45359237 } else { kilos }
  expect (shown - truth).abs() < 0.050001 and label.ends_with(target.unit.name)
}
