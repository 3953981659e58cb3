import test_tabs { css }
import ../garage { open_garage, totals }

with test_tabs

test "only targets that can't be made are flagged, with the loads on each side" {
  tab = open_garage([135, 150, 30, 400])
  expect tab.texts(css(".flag")) == [
    "150 lb can't be made exactly. Below: 135 lb Above: 155 lb",
    "30 lb can't be made exactly. The bar can't go lighter. Above: 45 lb",
    "400 lb can't be made exactly. Below: 275 lb No load is heavier.",
  ]
  expect tab.texts(css(".set .total")) == [
    "135 lb 61.2 kg · on target",
    "155 lb 70.3 kg · 5 lb over",
    "45 lb 20.4 kg · 15 lb over",
    "275 lb 124.7 kg · 125 lb under",
  ]
}

test "either of a flag's loads can be chosen, until it's pressed again or the target changes" {
  tab = open_garage([150])
  tab.click("Below: 135 lb, for set 1")
  expect totals(tab) == ["135 lb"]
  tab.click("Below: 135 lb, for set 1")
  expect totals(tab) == ["155 lb"]
  tab.click("Below: 135 lb, for set 1")
  tab.type("Target of set 1", "184")
  tab.press("enter")
  expect totals(tab) == ["185 lb"]
}

test "a warm-up's flag is quiet only while it's within its leeway" {
  tab = open_garage([150])
  tab.type("Kind of set 1", "Warm-up")
  expect tab.count(css(".flag.quiet")) == 1
  tab.click("Below: 135 lb, for set 1")
  expect tab.count(css(".flag")) == 1 and tab.count(css(".flag.quiet")) == 0
}

test "the load that's on the bar has the tick" {
  expect open_garage([150]).texts(css(".choice:has(svg)")) == ["Above: 155 lb"]
}

test "a chosen side that loses its last load gives way to the closest, until it has one again" {
  tab = open_garage([260])
  tab.click("Above: 275 lb, for set 1")
  tab.click("One fewer 10 lb")
  expect totals(tab) == ["255 lb"] and tab.is_visible("No load is heavier.")
  tab.click("One more 10 lb")
  expect totals(tab) == ["275 lb"]
}

test "choosing a load lets go of the set's pin" {
  tab = open_garage([150])
  tab.click("Pin set 1")
  tab.click("Below: 135 lb, for set 1")
  expect totals(tab) == ["135 lb"] and tab.texts(css(".pin")) == ["Pin"]
}
