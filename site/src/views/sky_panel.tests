import json
import test_tabs { BrowserTab, css, open_tab }
import ../example
import ../helpers {
  count_dots, csv_column, enter, numbers_in, open_above, open_text, problems_shown,
}
import ../rules/ridge

with test_tabs

test "the chart has a dot for each 0.01% that's listed" {
  tab = open_above(each(0, 10))
  shares = tab.texts(css(".shares .number"))
  (row, patch) = each((1, "walls"), (2, "roof"), (4, "mountains"))
  dots = count_dots(tab, ".patch.cover-{patch}")
  expect shares[row] == "{sky.Percent.units(dots)}%"
}

// These figures were worked out by a separate program, from the example's measurements.
test "the shares are those of the selected telescope" {
  tab = open_tab("/")
  expect tab.texts(css(".shares .cover"))
    == ["Open sky", "Walls", "Open roof", "Neighbors", "Mountains"]
  expect tab.texts(css(".shares .number")) == ["71.81%", "8.93%", "1.87%", "8.59%", "8.80%"]
  tab.press_in("Pika, 6.60 m east and 1.40 m north", "enter")
  expect tab.texts(css(".shares .number")) == ["64.64%", "19.44%", "3.92%", "6.26%", "5.74%"]
  expect tab.texts(css(".hidden-share")) == ["35.36% hidden"]
}

test "pointing at the chart names what's in that direction" {
  tab = open_tab("/")
  tab.point_at("Sky chart", -145.0, -125.0)
  expect tab.texts(css(".reading")) == ["NW, 5° up: blocked by Snow Leopard"]
  tab.point_at("Sky chart", 0.0, -165.0)
  expect tab.texts(css(".reading")) == ["N, 19° up: blocked by the mountains"]
}

test "the arrow keys aim too, and stop at the horizon" {
  tab = open_tab("/")
  expect tab.texts(css(".reading")) == ["WSW, 50° up: open sky"]
  for _ in 0..12 { tab.press_in("Sky chart", "down") }
  for _ in 0..13 { tab.press("left") }
  expect tab.texts(css(".reading")) == ["S, 0° up: blocked by a wall"]
}

test "each neighbor has a patch in its own color, and together they make the neighbors' share" {
  tab = open_tab("/")
  expect [1, 2, 3].sum(id => count_dots(tab, ".patch.scope-{id}")) == 859
}

test "with Shift, the arrow keys aim by a degree, as finely as the reading is given" {
  tab = open_tab("/")
  tab.press_in("Sky chart", "shift+down")
  expect tab.texts(css(".reading")) == ["WSW, 49° up: open sky"]
}

test "each arrow key can stop at every whole degree between two of its long steps" {
  (arrow, right, up) = each(("left", -1, 0), ("right", 1, 0), ("up", 0, 1), ("down", 0, -1))
  tab = open_tab("/")
  for degrees in 1..5 {
    tab.press_in("Sky chart", "shift+{arrow}")
    spot = chart.spot_of(Direction(F64(245 + right * degrees), F64(50 + up * degrees)))
    expect tab.attribute(css(".crosshair"), "transform") == "translate({chart.coordinates(spot)})"
  }
}

const altitude_field = "Lowest useful altitude"

const first_figures: List<Text> = [
  "28.19% hidden", "25.50% hidden", "28.43% hidden", "35.36% hidden",
]

fn listed(tab: BrowserTab) -> List<Text> { tab.texts(css(".entry small")) }

// Open sky, walls, the open roof, neighbors and mountains. A share that's none or all is exact.
fn expect_shares_about(tab: BrowserTab, expected: [F64]) {
  shown = tab.texts(css(".shares .number"))
  for index, wanted in expected {
    share = shown[index].replace("%", "").to_float() else panic("a share isn't a number")
    expect (share - wanted).abs() <= if wanted == 0.0 or wanted == 100.0 { 0.0 } else { 0.1 }
  }
}

test "above 30°, only Pika loses any sky, and one Undo brings back the first figures" {
  tab = open_tab("/")
  expect tab.value(altitude_field) == "0" and listed(tab) == first_figures
  enter(tab, altitude_field, "30")
  for id in 0..3 {
    tab.click(css(".entry.scope-{id}"))
    expect listed(tab)[id] == "0.00% hidden"
    expect_shares_about(tab, [100.0, 0.0, 0.0, 0.0, 0.0])
  }

  unselected = listed(tab)[3]
  tab.click(css(".entry.scope-3"))
  expect_shares_about(tab, [99.03, 0.0, 0.97, 0.0, 0.0])
  expect unselected == "{tab.texts(css(".shares .number"))[2]} hidden"
  tab.click("Undo")
  expect tab.value(altitude_field) == "0" and listed(tab) == first_figures
  expect tab.is_disabled("Undo")
}

test "the list, the sky panel, the curve and the sheet say which sky they mean" {
  tab = open_above(30)
  tab.click("Heights")
  expect tab.texts(css(".which-sky")) == ["Shares are of the sky above 30°."]
  expect tab.texts(css(".hidden-share")) == ["0.00% hidden above 30°"]
  expect tab.texts(css(".now")) == ["100.00% open sky above 30°"]
  tab.click("Final sheet")
  expect tab.has_text(css(".sheet section:last-of-type"), "In percent of the sky above 30°.")
  tab.click("Undo")
  expect tab.has_text(css(".sheet section:last-of-type"), "In percent of the sky above level.")
  tab.click("Back to the planner")
  expect tab.count(css(".which-sky")) == 0 and tab.texts(css(".now")) == ["71.81% open sky"]
}

test "above 30°, a low pier still loses sky to the walls, the open roof and its neighbors" {
  tab = open_above(30)
  tab.click(css(".entry.scope-3"))
  enter(tab, "Pier height", "0.90")
  expect_shares_about(tab, [88.95, 7.61, 2.84, 0.60, 0.0])
}

test "above 30°, a ridge at 45° hides the band between, but for what's nearer" {
  set_time_limit(120s)
  tab = open_above(30)
  tab.click("Ridge line")
  for point in ridge.point_names { enter(tab, point, "45") }
  expect_shares_about(tab, [58.58, 0.0, 0.0, 0.0, 41.42])
  tab.click(css(".entry.scope-3"))
  expect_shares_about(tab, [58.58, 0.0, 0.97, 0.0, 40.45])
  expect listed(tab)[3] == listed(tab)[0]
}

test "above 60°, nothing is hidden, and the checks are as they were" {
  tab = open_above(60)
  expect listed(tab) == List.filled(4, Text("0.00% hidden"))
  tab.click("Final sheet")
  expect csv_column(tab, "Headroom (m)") == ["0.60", "0.35", "0.52", "0.79"]
  tab.click("Back to the planner")
  enter(tab, "Pier height", "2.30")
  expect problems_shown(tab) == ["The roof strikes Ibex, which parks 0.06 m too high."]
}

test "an altitude that isn't a whole number from 0 to 60 is refused, and the field goes back" {
  tab = open_above(60)
  enter(tab, altitude_field, each("61", "-1", "12.5", "", "1e30"))
  expect tab.is_visible("Enter a whole number of degrees from 0 to 60.")
  expect tab.value(altitude_field) == "60"
  tab.click("Undo")
  expect tab.value(altitude_field) == "0" and tab.is_disabled("Undo")
}

test "the altitude is stored, shared, saved and reset with the rest of the layout" {
  tab = open_above(30)
  tab.reload()
  expect tab.value(altitude_field) == "30"
  other = open_tab("/")
  tab.click("Save")
  saved = tab.downloads()[0].text()
  expect saved.replace(`"lowest_altitude":30`, `"lowest_altitude":0`)
    == json.encode(example.high_valley())
  tab.click("Reset")
  tab.click("Replace")
  expect tab.value(altitude_field) == "0" and listed(other) == first_figures
  open_text(tab, saved)
  expect tab.value(altitude_field) == "30" and listed(other)[0] == "0.00% hidden"
  open_text(tab, saved.replace(`"lowest_altitude":30`, `"lowest_altitude":61`))
  expect tab.is_visible("That file isn't a layout that this page can read.")
  expect tab.value(altitude_field) == "30"
}

fn expect_gray_to_ring(tab: BrowserTab, within: Str, ring: Int) {
  radius = numbers_in(tab, css("{within} .low-sky"), "r")[0]
  half_width = numbers_in(tab, css("{within} .low-sky"), "stroke-width")[0] / 2.0
  rim = numbers_in(tab, css("{within} .open"), "r")[0]
  inside = numbers_in(tab, css("{within} circle:nth-child({ring} of .graticule)"), "r")[0]
  expect (radius + half_width - rim).abs() < 0.01 and (radius - half_width - inside).abs() < 0.01
}

test "each chart is gray from its rim to the lowest useful altitude, and a line says why" {
  // The graticule's first line is its cross.
  (degrees, ring) = each((30, 2), (60, 3))
  note = "Gray is the sky below {degrees}°, which no share counts."
  tab = open_above(degrees)
  expect_gray_to_ring(tab, ".sky", ring)
  expect tab.is_visible(note)
  tab.click("Final sheet")
  tab.set_printing(true)
  for position in 1..=4 {
    expect_gray_to_ring(tab, "figure:nth-child({position})", ring)
  }

  expect tab.is_visible(note)
}

test "at 0°, no chart has any gray" {
  tab = open_above(1)
  expect tab.count(css(".low-sky, .gray-note")) == 2
  tab.click("Undo")
  expect tab.count(css(".low-sky, .gray-note")) == 0
  tab.click("Final sheet")
  expect tab.count(css(".low-sky, .gray-note")) == 0
}

test "the gray sky can still be aimed at, and a target is still followed through it" {
  tab = open_above(30)
  for (altitude, sight) in [(5, "blocked by a wall"), (20, "open sky")] {
    spot = chart.spot_of(Direction(180.0, F64(altitude)))
    tab.point_at("Sky chart", spot.x, spot.y)
    expect tab.texts(css(".reading")) == ["S, {altitude}° up: {sight}"]
  }

  expect tab.texts(css(".watch strong")) == ["6 h 19 min"]
  expect count_dots(tab, ".track.in-view") == 379
}
