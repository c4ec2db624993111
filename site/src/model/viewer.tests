import test_tabs { BrowserTab, css, open_tab, wait }
import vectors { Vec2, vec2 }
import ../helpers { enter, equip_ibex, numbers_in, pull }

with test_tabs

test "the telescopes are painted from back to front, whichever way the model faces" {
  tab = open_tab("/")
  expect tab.texts(css(".instrument")) == ["C", "B", "D", "A"]
  for _ in 0..7 { tab.press_in("Model of the observatory", "left") }
  expect tab.is_visible("Facing W. Drag to turn.")
  expect tab.texts(css(".instrument")) == ["B", "A", "C", "D"]
}

test "the model flags overlaps, and a line of sight that's blocked" {
  tab = open_tab("/")
  expect tab.count(css(".sight.blocked")) == 0
  enter(tab, "From west wall", "6.5")
  expect tab.texts(css(".instrument.flagged")) == ["A", "D"]
  expect tab.count(css(".sight.blocked")) == 1
}

test "a drag turns the model, and a click selects a telescope" {
  tab = open_tab("/")
  pull(tab, ".viewer svg", ".floor", 200.0, 0.0)
  tab.pointer_up()
  expect tab.is_visible("Facing E. Drag to turn.")
  tab.click(css(".instrument.scope-1"))
  expect tab.value("Name") == "Snow Leopard"
}

// Finds a place in the picture, and the scale, by the building that's drawn and not by the camera.
// The south rail starts at the top of the southeast corner and is 850 cm long, and the other is
// 540 cm north.
fn locate(tab: BrowserTab, east: F64, north: F64, up: F64) -> (Vec2<F64>, F64) {
  [south_rail, post, north_rail] = [1, 2, 5].map(
    place => numbers_in(tab, css(".floor" + " + .rail".repeat(place)), "d")
  ) else panic("there are three")
  corner = vec2(south_rail[0], south_rail[1])
  eastward = (vec2(south_rail[2], south_rail[3]) - corner) / 850.0
  northward = (vec2(north_rail[0], north_rail[1]) - corner) / 540.0
  upward = vec2(0.0, post[3] - post[1]) / 200.0
  spot = corner + eastward * (east - 800.0) + northward * north + upward * (up - 200.0)
  (spot, eastward.x.hypot(northward.x))
}

fn expect_swept(tab: BrowserTab, id: Int, east: F64, north: F64, up: F64, radius: F64) {
  (pivot, scale) = locate(tab, east, north, up)

  // There's the ball, and the sheen on it.
  for circle in [".swept", ".swept + circle"] {
    ball = css(".instrument.scope-{id} {circle}")
    middle = vec2(numbers_in(tab, ball, "cx")[0], numbers_in(tab, ball, "cy")[0])
    expect (middle - pivot).length() / scale < 1.0
    expect (numbers_in(tab, ball, "r")[0] / scale).round() == radius
  }
}

test "a swept space is drawn round its pivot, at the scale of the building, from any side" {
  tab = open_tab("/")
  for _ in 0..each(0, 7) { tab.press_in("Model of the observatory", "left") }
  expect_swept(tab, 0, 420.0, 170.0, 165.0, 62.0)
  expect_swept(tab, 1, 230.0, 330.0, 180.0, 104.0)
  enter(tab, "Tube length", "2")
  expect_swept(tab, 0, 420.0, 170.0, 165.0, 102.0)
  enter(tab, "Tube width", "1.2")
  expect_swept(tab, 0, 420.0, 170.0, 165.0, 117.0)
}

// Expects the middle of one of Ibex's parts to be drawn this far from its pivot.
fn expect_part(tab: BrowserTab, part: Str, east: F64, north: F64, up: F64) {
  faces = ".instrument.scope-0 .{part} path"
  var corners = List<F64>()
  for face in 1..=tab.count(css(faces)) {
    corners += numbers_in(tab, css("{faces}:nth-child({face})"), "d")
  }

  [x, y] = [0, 1].map(axis => {
    sorted = corners.chunks(2).map(corner => corner[axis]).sorted()
    (sorted[0] + sorted[sorted.size - 1]) / 2.0
  }) else panic("there are two")

  (spot, scale) = locate(tab, 420.0 + east, 170.0 + north, 165.0 + up)
  expect (vec2(x, y) - spot).length() / scale < 1.0
}

// The tube's middle is 10 cm ahead of the bare tube's, and its axis is 35 cm from the pivot.
test "a German mount is drawn as it's aimed, and then as it parks" {
  set_time_limit(120s)
  tab = open_tab("/")
  tab.set_frame_rate(5)
  equip_ibex(tab)
  tab.type("Mount", "German")
  for _ in 0..10 { tab.press_in("Sky chart", "down") }
  for _ in 0..13 { tab.press("left") }
  expect tab.has_text(css(".reading"), "S, 0° up")
  expect_part(tab, "tube", 35.0, -10.0, 0.0)
  expect_part(tab, "counterweight", -25.0, 0.0, 0.0)
  expect_swept(tab, 0, 420.0, 170.0, 165.0, 103.0)

  // The pole is 32.8° up, so the shaft leans that far south of upright.
  for _ in 0..18 { tab.press("left") }
  expect tab.has_text(css(".reading"), "E, 0° up")
  expect_part(tab, "tube", 10.0, -19.0, 29.4)
  expect_part(tab, "counterweight", 0.0, 13.5, -21.0)
  enter(tab, "Latitude, ° north", "-30")
  expect_part(tab, "counterweight", 0.0, -12.5, -21.7)

  tab.type("Tube parks on", "West side")
  tab.click("Close the roof")
  wait(2s)
  expect_part(tab, "tube", -35.0, 10.0, 0.0)
  expect_part(tab, "saddle", -10.0, 0.0, 0.0)
  expect_part(tab, "counterweight", 25.0, 0.0, 0.0)
  tab.type("Mount", "Fork")
  expect_part(tab, "tube", 0.0, 10.0, 0.0)
  expect tab.count(css(".instrument :is(.saddle, .counterweight)")) == 0
}
