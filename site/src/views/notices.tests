import test_tabs { css }
import ../garage { open_workout, totals }
import ../rules/fixtures { pinned, rack_of_pairs, work, workout_of }
import ../rules/weight { lb }

with test_tabs

test "the list has a flag, a low bar and a lost pin, and the lifting screen just the first two" {
  set = pinned(work(100), [35])
  tab = open_workout(workout_of(rack_of_pairs([lb(25), lb(10)]), [set], is_from_floor: true))
  flag = "100 lb can't be made exactly. Below: 95 lb Above: 115 lb"
  low = "No full-size plate, so the bar sits low."
  lost_pin = "This set was pinned to 35 lb. You no longer have the plates for that."
  expect totals(tab) == ["95 lb"]
  expect tab.texts(css(".set .notice")) == [flag, low, lost_pin]
  tab.click("Start lifting")
  expect tab.texts(css(".stage .notice")) == [low, flag]
}
