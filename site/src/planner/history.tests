import test_tabs { BrowserTab, css, open_tab }
import ../helpers { enter, pull }

with test_tabs

test "a whole drag is one step to undo, and a click is none" {
  tab = open_tab("/")
  tab.click(css(".floor-plan .scope-0 .letter"))
  pull(tab, ".floor-plan", ".scope-0 .letter", 84.0, 0.0)
  tab.point_at(css(".floor-plan"), 275.0, 241.0)
  tab.pointer_up()
  tab.press("ctrl+z")
  expect tab.value("From west wall") == "4.20" and tab.is_disabled("Undo")
  tab.press("ctrl+shift+z")
  expect tab.value("From west wall") == "3.20" and tab.is_disabled("Redo")
}

// Ibex's hidden share, and how long it has a clear line to the Galactic center.
fn sky_figures(tab: BrowserTab) -> List<Text> { tab.texts(css(".hidden-share, .watch strong")) }

test "the ridge, the latitude and the lowest useful altitude are each a step to undo" {
  tab = open_tab("/")
  tab.click("Ridge line")
  enter(tab, "S", "40")
  expect sky_figures(tab) == ["30.83% hidden", "5 h 08 min"]
  enter(tab, "Latitude, ° north", "20")
  expect sky_figures(tab) == ["30.83% hidden", "8 h 12 min"]
  enter(tab, "Lowest useful altitude", "20")
  expect sky_figures(tab) == ["5.17% hidden above 20°", "8 h 12 min"]
  for (hidden, hours) in [
    ("30.83%", "8 h 12 min"), ("30.83%", "5 h 08 min"), ("28.19%", "6 h 19 min"),
  ] {
    tab.click("Undo")
    expect sky_figures(tab) == ["{hidden} hidden", hours]
  }

  expect tab.is_disabled("Undo")
}
