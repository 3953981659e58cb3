import test_tabs { BrowserTab, css }
import ../garage { open_garage }

with test_tabs

// Each of these changes the height of the plan, and so moves every button below.
const entries: List<(Text, Text)> = [
  ("Target of set 1", "277"), ("Bar", "2"), ("Each collar", "12"),
]

fn outcome(tab: BrowserTab) -> List<Text> { tab.texts(css(".total, .pin, form [role=alert]")) }

test "a button does the same straight after typing as it does after Enter" {
  set_time_limit(120s)
  (field, text) = entries[each(0..entries.size)]
  button = each("Pin set 1", "Build the stack for set 2", "Remove set 2", "Add")
  is_touch = each(false, true)

  var outcomes = List<List<Text>>()
  for presses_enter in [true, false] {
    tab = open_garage([135, 135])
    tab.resize(1280, 1400)
    before = tab.bounding_box(css(".sets"))
    tab.type(field, text)
    if presses_enter {
      tab.press("enter")
      expect tab.bounding_box(css(".sets")) != before
    }

    if is_touch { tab.tap(button) } else { tab.click(button) }
    outcomes.push(outcome(tab))
    tab.close()
  }

  expect outcomes[1] == outcomes[0]
}
