import test_tabs { BrowserTab, css, open_tab }
import ../helpers { equip_ibex, numbers_in, problems_shown, pull }

with test_tabs

// The room's 540 cm fill 302 units, and its southwest corner is at (96.3, 336).
test "a swept space is drawn to scale, with north at the top" {
  tab = open_tab("/")
  swept = css(".floor-plan .scope-0 .swept")
  expect tab.attribute(swept, "cx") == "331.2" and tab.attribute(swept, "cy") == "240.9"
  expect tab.attribute(swept, "r") == "34.7"
  expect tab.attribute(css(".floor-plan .scope-0 .tube"), "d") == "M322.8 274.5H339.6V207.4H322.8Z"
  expect tab.texts(css(".floor-plan .size")) == ["8.00 m", "5.40 m"]
}

test "an overlap is flagged while the pier is still being dragged" {
  tab = open_tab("/")
  pull(tab, ".floor-plan", ".scope-0 .letter", 84.0, 0.0)
  expect problems_shown(tab) == ["Ibex and Pika can swing into each other."]
  expect tab.texts(css(".floor-plan .flagged .name")) == ["Pika", "Ibex"]
  tab.pointer_up()
  tab.point_at(css(".floor-plan"), 5.0, 5.0)
  expect tab.is_visible("Ibex, 5.70 m east and 1.70 m north")
  expect tab.texts(css(".verdict")) == ["Layout fails: 1 problem"]
}

test "a pier that's dragged out of the room stops at the wall" {
  tab = open_tab("/")
  pull(tab, ".floor-plan", ".scope-0 .letter", -360.0, -28.0)
  tab.pointer_up()
  expect tab.is_visible("Ibex, 0.15 m east and 1.20 m north")
  expect problems_shown(tab) == ["Ibex can swing as far as the west wall."]
}

test "the arrow keys move a pier by 5 cm, or by 1 cm with Shift" {
  tab = open_tab("/")
  tab.press_in("Ibex, 4.20 m east and 1.70 m north", "left")
  tab.press("shift+up")
  expect tab.is_visible("Ibex, 4.15 m east and 1.71 m north")
}

// The west, east, south and north sides of one of Ibex's parts, in centimeters from the walls.
fn sides_of(tab: BrowserTab, part: Str) -> List<F64> {
  [west, south, east, north, _] =
    numbers_in(tab, css(".floor-plan .scope-0 .{part}"), "d") else panic("it isn't a box")
  [west - 96.3, east - 96.3, 336.0 - south, 336.0 - north].map(it => (it * 540.0 / 302.0).round())
}

test "each part is drawn where it parks" {
  tab = open_tab("/")
  equip_ibex(tab)
  tab.type("Parks", "West")
  expect sides_of(tab, "tube") == [330.0, 490.0, 155.0, 185.0]
  expect tab.count(css(".floor-plan :is(.saddle, .counterweight)")) == 0
  tab.type("Mount", "German")
  expect sides_of(tab, "tube") == [440.0, 470.0, 100.0, 260.0]
  expect sides_of(tab, "saddle") == [420.0, 440.0, 167.0, 173.0]
  expect sides_of(tab, "counterweight") == [370.0, 420.0, 160.0, 180.0]
  tab.type("Tube parks on", "West side")
  tab.type("Parks", "South")
  expect sides_of(tab, "tube") == [370.0, 400.0, 80.0, 240.0]
  expect sides_of(tab, "saddle") == [400.0, 420.0, 167.0, 173.0]
  expect sides_of(tab, "counterweight") == [420.0, 470.0, 160.0, 180.0]
}
