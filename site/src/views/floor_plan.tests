import test_tabs { css, open_tab }

with test_tabs

// The room's 540 cm fill 302 units, and its southwest corner is at (96.3, 336).
test "a swept space is drawn to scale, with north at the top" {
  tab = open_tab("/")
  swept = css(".floor-plan .scope-0 .swept")
  expect tab.attribute(swept, "cx") == "331.2" and tab.attribute(swept, "cy") == "240.9"
  expect tab.attribute(swept, "r") == "34.7"
  expect tab.texts(css(".floor-plan .size")) == ["8.00 m", "5.40 m"]
}
