import test_tabs { css }
import ../garage { open_garage, stacks }

test "plates are drawn outward from the middle, and a heavier one is taller" with test_tabs {
  tab = open_garage([95, 185])
  expect stacks(tab)[1] == "25 lb, 45 lb"
  [left_outer, left_inner, right_inner, right_outer] = [
    ("left", 45), ("left", 25), ("right", 25), ("right", 45),
  ].map(((end, pounds)) => tab.bounding_box(css("#set-2 .end-{end} .plate", text: "{pounds} lb")))
    else panic("there are four")
  expect left_outer.x < left_inner.x < right_inner.x < right_outer.x
  expect right_outer.height > right_inner.height
}
