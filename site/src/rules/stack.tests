import ./weight { kg, lb }

test "reaching an inner plate takes off the outer ones, outermost first" {
  instructions =
    instructions_between([lb(45), lb(25), lb(10), lb(5)], [lb(45), kg(20), lb(10), lb(5)])
  expect instructions.take_off == [lb(5), lb(10), lb(25)]
  expect instructions.put_on == [kg(20), lb(10), lb(5)]
}

test "10 lb and 10 kg are different plates" {
  expect instructions_between([lb(10)], [kg(10)]).changes() == 2
}

test "the changes include loading the empty bar and clearing it" {
  expect count_changes([]) == 0
  expect count_changes([[lb(45)], [lb(45), lb(25)], [lb(45), lb(25)], [lb(45), lb(10)]]) == 6
}

test is_full_size {
  lb(44)     => true
  lb(43.995) => false
  kg(20)     => true
  kg(19.96)  => true
  kg(19.955) => false
}
