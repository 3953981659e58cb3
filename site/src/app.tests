import test_tabs { css, open_tab }

with test_tabs

test "both ends of every bar are drawn with the same plates, as mirror images" {
  tab = open_tab("/")
  expect tab.count(css(".set .barbell")) == 9
  expect tab.count(css(".end-left .plate")) > 9
  expect tab.texts(css(".end-left .plate")) == tab.texts(css(".end-right .plate"))
  expect tab.count(css(`.end-left .plate:not([transform^="translate(-"])`)) == 0
  expect tab.count(css(`.end-right .plate[transform^="translate(-"]`)) == 0
}
