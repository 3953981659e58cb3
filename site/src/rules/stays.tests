import ./fixtures { FewPairs }
import ./stack { count_changes }

test "the stays spell out each stack, and each takes two changes" (plates: List<FewPairs>) {
  stacks = plates.map(it => it.map(plate => plate.size))
  stays = stays_of(stacks)
  expect 2 * stays.size == count_changes(stacks)
  for at, stack in stacks {
    on_bar = stays.filter(stay => stay.first <= at <= stay.last).sorted_by(stay => stay.depth)
    expect on_bar.map(stay => stay.plate) == stack
  }
}
