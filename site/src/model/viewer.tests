import test_tabs { BrowserTab, css, open_tab }
import vectors { vec2 }
import ../helpers { enter, numbers_in, pull }

with test_tabs

test "the telescopes are painted from back to front, whichever way the model faces" {
  tab = open_tab("/")
  expect tab.texts(css(".instrument")) == ["C", "B", "D", "A"]
  for _ in 0..7 { tab.press_in("Model of the observatory", "left") }
  expect tab.is_visible("Facing W. Drag to turn.")
  expect tab.texts(css(".instrument")) == ["B", "A", "C", "D"]
}

test "the model flags overlaps, and a line of sight that's blocked" {
  tab = open_tab("/")
  expect tab.count(css(".sight.blocked")) == 0
  enter(tab, "From west wall", "6.5")
  expect tab.texts(css(".instrument.flagged")) == ["A", "D"]
  expect tab.count(css(".sight.blocked")) == 1
}

test "a drag turns the model, and a click selects a telescope" {
  tab = open_tab("/")
  pull(tab, ".viewer svg", ".floor", 200.0, 0.0)
  tab.pointer_up()
  expect tab.is_visible("Facing E. Drag to turn.")
  tab.click(css(".instrument.scope-1"))
  expect tab.value("Name") == "Snow Leopard"
}

// Measures a swept space by the building that's drawn round it, and not by the camera. The south
// rail starts at the top of the southeast corner and is 850 cm long, and the other is 540 cm north.
fn expect_swept(tab: BrowserTab, id: Int, east: F64, north: F64, up: F64, radius: F64) {
  [south_rail, post, north_rail] = [1, 2, 5].map(
    place => numbers_in(tab, css(".floor" + " + .rail".repeat(place)), "d")
  ) else panic("there are three")
  corner = vec2(south_rail[0], south_rail[1])
  eastward = (vec2(south_rail[2], south_rail[3]) - corner) / 850.0
  northward = (vec2(north_rail[0], north_rail[1]) - corner) / 540.0
  upward = vec2(0.0, post[3] - post[1]) / 200.0
  scale = eastward.x.hypot(northward.x)

  // There's the ball, and the sheen on it.
  pivot = corner + eastward * (east - 800.0) + northward * north + upward * (up - 200.0)
  for circle in [".swept", ".swept + circle"] {
    ball = css(".instrument.scope-{id} {circle}")
    middle = vec2(numbers_in(tab, ball, "cx")[0], numbers_in(tab, ball, "cy")[0])
    expect (middle - pivot).length() / scale < 1.0
    expect (numbers_in(tab, ball, "r")[0] / scale).round() == radius
  }
}

test "a swept space is drawn round its pivot, at the scale of the building, from any side" {
  tab = open_tab("/")
  for _ in 0..each(0, 7) { tab.press_in("Model of the observatory", "left") }
  expect_swept(tab, 0, 420.0, 170.0, 165.0, 62.0)
  expect_swept(tab, 1, 230.0, 330.0, 180.0, 104.0)
  enter(tab, "Tube length", "2")
  expect_swept(tab, 0, 420.0, 170.0, 165.0, 102.0)
  enter(tab, "Tube width", "1.2")
  expect_swept(tab, 0, 420.0, 170.0, 165.0, 117.0)
}
