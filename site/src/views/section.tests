import test_tabs { BrowserTab, css, open_tab }
import ../helpers { enter, equip_ibex, numbers_in, problems_shown, pull }

with test_tabs

// The peak's 310 cm fill 200 units, so 42 units are 65 cm.
test "a telescope that's dragged up into the gable is flagged" {
  tab = open_tab("/")
  tab.click("Heights")
  expect tab.attribute(css(".section .scope-0 .tube"), "d") == "M216.8 111.2H294.2V91.9H216.8Z"
  pull(tab, ".section", ".scope-0 .letter", 0.0, 42.0)
  tab.pointer_up()
  expect tab.value("Pier height") == "2.30" and tab.texts(css(".section .flagged")) == ["A"]
  tab.press("down")
  tab.press("shift+down")
  expect tab.value("Pier height") == "2.24" and problems_shown(tab) == []
}

test "the selected telescope can be dragged up, though another stands in line with it" {
  tab = open_tab("/")
  enter(tab, "From south wall", "1.4")
  enter(tab, "Pier height", "1.5")
  tab.click("Heights")
  tab.point_at(css(".section"), 236.0, 111.0)
  tab.pointer_down()
  tab.point_at(css(".section"), 236.0, 98.0)
  tab.pointer_up()
  expect tab.value("Name") == "Ibex" and tab.value("Pier height") == "1.70"
}

// Reads the drawing back in centimeters, from the foot of its left wall.
data Ruler { left: F64, floor: F64, scale: F64 }

fn Ruler.new(tab: BrowserTab, span: F64) -> Ruler {
  [left, _, floor, right, _] =
    numbers_in(tab, css(".section .walls"), "d") else panic("the walls aren't three lines")
  Ruler { left, floor, scale: (right - left) / span }
}

fn Ruler.across(self, x: F64) -> F64 { ((x - @left) / @scale).round() }
fn Ruler.up(self, y: F64) -> F64 { ((@floor - y) / @scale).round() }

fn Ruler.corners(self, numbers: [F64]) -> List<(F64, F64)> {
  numbers.chunks(2).map(corner => (@across(corner[0]), @up(corner[1])))
}

test "each wall is labeled, and the piers stand as far from it as was entered" {
  tab = open_tab("/")
  tab.click("Building")
  rolls_to = each("east", "west", "north", "south")
  tab.type("Roof rolls to the", rolls_to)
  tab.click("Heights")
  (left, right, span, piers) = if rolls_to is "east" | "west" {
    ("South", "North", 540.0, [170.0, 330.0, 380.0, 140.0])
  } else {
    ("West", "East", 800.0, [420.0, 230.0, 560.0, 660.0])
  }

  ruler = Ruler(tab, span)
  expect ruler.across(numbers_in(tab, css(".section text", text: left), "x")[0]) < 0.0
  expect ruler.across(numbers_in(tab, css(".section text", text: right), "x")[0]) > span
  for id, distance in piers {
    pier = numbers_in(tab, css(".section .scope-{id} .pier"), "d")
    expect ruler.across((pier[0] + pier[2]) / 2.0) == distance
    expect ruler.across(numbers_in(tab, css(".section .scope-{id} .letter"), "x")[0]) == distance
  }
}

// The slopes rise 110 cm in 270, so they're 40 cm above the walls at 98 cm from each.
test "the gable is drawn from the beam to the peak, between the slopes" {
  tab = open_tab("/")
  tab.click("Building")
  (typed, beam, inset) = each(("0.4", 240.0, 98.0), ("0", 200.0, 0.0), ("1", 300.0, 245.0))
  enter(tab, "Beam above walls", typed)
  tab.click("Heights")
  ruler = Ruler(tab, 540.0)
  expect ruler.corners(numbers_in(tab, css(".section .gable"), "d"))
    == [(inset, beam), (270.0, 310.0), (540.0 - inset, beam)]
  expect ruler.corners(numbers_in(tab, css(".section .slopes"), "d"))
    == [(0.0, 200.0), (270.0, 310.0), (540.0, 200.0)]
  expect ruler.up(numbers_in(tab, css(".section .leader"), "d")[1]) == beam
  expect ruler.up(numbers_in(tab, css(".section .beam"), "y")[0]) == beam
}

// The bottom left and top right corners of one of Ibex's parts.
fn corners_of(tab: BrowserTab, span: F64, part: Str) -> List<(F64, F64)> {
  Ruler(tab, span).corners(numbers_in(tab, css(".section .scope-0 .{part}"), "d")[..4])
}

test "each part is drawn where it parks, from either end" {
  tab = open_tab("/")
  equip_ibex(tab)
  tab.type("Mount", "German")
  tab.click("Building")
  expect corners_of(tab, 540.0, "tube") == [(100.0, 150.0), (260.0, 180.0)]
  expect corners_of(tab, 540.0, "counterweight") == [(160.0, 155.0), (180.0, 175.0)]
  tab.type("Roof rolls to the", "north")
  tab.type("Parks", "Upright")
  tab.click("Heights")
  expect corners_of(tab, 800.0, "tube") == [(440.0, 95.0), (470.0, 255.0)]
  expect corners_of(tab, 800.0, "saddle") == [(420.0, 162.0), (440.0, 168.0)]
  expect corners_of(tab, 800.0, "counterweight") == [(370.0, 155.0), (420.0, 175.0)]
}
