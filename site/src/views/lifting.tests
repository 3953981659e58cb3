import test_tabs { BrowserTab, css }
import ../garage { open_garage }

with test_tabs

fn shown(tab: BrowserTab) -> List<Text> {
  tab.texts(css(".stage h2, .stage strong, .stage .instructions"))
}

test "the lifters step through every set, and then clear the bar" {
  tab = open_garage([95, 187])
  tab.type("Lifter of set 1", "Partner")
  tab.click("Start lifting")
  expect shown(tab) == ["Partner: 5 reps", "95 lb", "On 25 lb"]
  tab.click("Next set")
  expect shown(tab) == ["You: 5 reps", "185 lb", "On 45 lb"]
  expect tab.texts(css(".stage .end-right .plate")) == ["25 lb", "45 lb"]
  expect tab.has_text(css(".stage .flag"), "187 lb can't be made exactly.")
  tab.click("Clear the bar")
  expect shown(tab) == ["That's the workout", "Off 45 lb 25 lb"]
  tab.click("Done")
  tab.click("Start lifting")
  expect tab.is_visible("Set 1 of 2 · Work set")
}

test "the arrow keys move between sets, and stop at the ends" {
  tab = open_garage([95, 185])
  tab.click("Start lifting")
  tab.press("left")
  expect shown(tab)[1] == "95 lb"
  for _ in 0..4 { tab.press("right") }
  tab.press("left")
  expect shown(tab)[1] == "185 lb"
}

test "they keep their place through an edit, unless it removes their set" {
  tab = open_garage([95, 135, 185])
  tab.click("Start lifting")
  tab.click("Skip to set 3")
  tab.press("escape")
  tab.click("Remove set 1")
  tab.click("Resume set 2")
  expect shown(tab)[1] == "185 lb"
  tab.click("Close")
  tab.click("Remove set 2")
  tab.click("Repeat set 1")
  expect not tab.is_disabled("Start lifting")
  tab.click("Clear all sets")
  expect tab.is_disabled("Start lifting")
}

test "choosing a load while lifting doesn't give instructions for a bar that was never loaded" {
  tab = open_garage([115, 150])
  tab.click("Start lifting")
  expect shown(tab)[2] == "On 10 lb 25 lb"
  tab.click("Next set")

  // The plan now has a 35 for the first set, but the 10 and the 25 are on the bar.
  tab.click(css(".stage .choice", showing: "Below"))
  expect shown(tab)[1..] == ["135 lb", "From the inside out 35 lb 10 lb"]
}

test "nor does an edit that's made while resting after a set" {
  tab = open_garage([115, 155])
  tab.click("Start lifting")
  expect shown(tab)[2] == "On 10 lb 25 lb"
  tab.press("escape")
  tab.type("Target of set 2", "205")
  tab.press("enter")
  tab.click("Start lifting")
  tab.click("Next set")
  expect shown(tab)[1..] == ["205 lb", "From the inside out 35 lb 45 lb"]
}
