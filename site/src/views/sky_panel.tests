import test_tabs { css, open_tab }
import ../helpers { count_dots }

with test_tabs

test "the chart has a dot for each 0.01% that's listed" {
  tab = open_tab("/")
  shares = tab.texts(css(".shares .number"))
  (row, patch) = each((1, "walls"), (2, "roof"), (4, "mountains"))
  dots = count_dots(tab, ".patch.cover-{patch}")
  expect shares[row] == "{sky.Percent.units(dots)}%"
}

// These figures were worked out by a separate program, from the example's measurements.
test "the shares are those of the selected telescope" {
  tab = open_tab("/")
  expect tab.texts(css(".shares .cover"))
    == ["Open sky", "Walls", "Open roof", "Neighbors", "Mountains"]
  expect tab.texts(css(".shares .number")) == ["71.81%", "8.93%", "1.87%", "8.59%", "8.80%"]
  tab.press_in("Pika, 6.60 m east and 1.40 m north", "enter")
  expect tab.texts(css(".shares .number")) == ["64.64%", "19.44%", "3.92%", "6.26%", "5.74%"]
  expect tab.texts(css(".hidden-share")) == ["35.36% hidden"]
}

test "pointing at the chart names what's in that direction" {
  tab = open_tab("/")
  tab.point_at("Sky chart", -145.0, -125.0)
  expect tab.texts(css(".reading")) == ["NW, 5° up: blocked by Snow Leopard"]
  tab.point_at("Sky chart", 0.0, -165.0)
  expect tab.texts(css(".reading")) == ["N, 19° up: blocked by the mountains"]
}

test "the arrow keys aim too, and stop at the horizon" {
  tab = open_tab("/")
  expect tab.texts(css(".reading")) == ["WSW, 50° up: open sky"]
  for _ in 0..12 { tab.press_in("Sky chart", "down") }
  for _ in 0..13 { tab.press("left") }
  expect tab.texts(css(".reading")) == ["S, 0° up: blocked by a wall"]
}

test "each neighbor has a patch in its own color, and together they make the neighbors' share" {
  tab = open_tab("/")
  expect [1, 2, 3].sum(id => count_dots(tab, ".patch.scope-{id}")) == 859
}

test "with Shift, the arrow keys aim by a degree, as finely as the reading is given" {
  tab = open_tab("/")
  tab.press_in("Sky chart", "shift+down")
  expect tab.texts(css(".reading")) == ["WSW, 49° up: open sky"]
}

test "each arrow key can stop at every whole degree between two of its long steps" {
  (arrow, right, up) = each(("left", -1, 0), ("right", 1, 0), ("up", 0, 1), ("down", 0, -1))
  tab = open_tab("/")
  for degrees in 1..5 {
    tab.press_in("Sky chart", "shift+{arrow}")
    spot = chart.spot_of(Direction(F64(245 + right * degrees), F64(50 + up * degrees)))
    expect tab.attribute(css(".crosshair"), "transform") == "translate({chart.coordinates(spot)})"
  }
}
