import test_tabs { css, open_tab }
import ../helpers { enter, pull }

with test_tabs

test "a peak that's typed in is drawn, and hides the sky in its own direction" {
  tab = open_tab("/")
  tab.click("Ridge line")
  enter(tab, "WSW", "60")
  expect tab.texts(css(".reading")) == ["WSW, 50° up: blocked by the mountains"]
  expect (tab.attribute(css(".crest"), "d") else "").contains("L407 153L443.5 12L480 147L")
}

test "north can be dragged at the far end of the panorama, and stops at the horizon" {
  tab = open_tab("/")
  tab.click("Ridge line")
  pull(tab, ".panorama", ".handle-16", 0.0, 30.0)
  tab.pointer_up()
  expect tab.value("N") == "31.0"
  pull(tab, ".panorama", ".handle-16", 0.0, -110.0)
  tab.pointer_up()
  expect tab.value("N") == "0.0" and tab.value("NNW") == "25.0"
}

test "an impossible angle is refused, with a reason" {
  tab = open_tab("/")
  tab.click("Ridge line")
  enter(tab, "E", each("5400", "-2"))
  tab.focus("W")
  expect tab.value("E") == "7.0" and tab.is_disabled("Undo")
  expect tab.screen().contains("Enter an angle from 0° to 60°.")
}

test "the field and the share follow a point that's being dragged, and Escape puts them back" {
  tab = open_tab("/")
  tab.click("Ridge line")
  pull(tab, ".panorama", ".handle-8", 0.0, 105.0)
  expect tab.value("S") == "40.0" and tab.texts(css(".hidden-share")) == ["30.83% hidden"]
  tab.press("escape")
  tab.pointer_up()
  expect tab.value("S") == "5.0" and tab.texts(css(".hidden-share")) == ["28.19% hidden"]
  expect tab.is_disabled("Undo")
}
