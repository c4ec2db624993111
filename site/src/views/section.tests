import test_tabs { css, open_tab }
import ../helpers { enter, problems_shown, pull }

with test_tabs

// The peak's 310 cm fill 200 units, so 42 units are 65 cm.
test "a telescope that's dragged up into the gable is flagged" {
  tab = open_tab("/")
  tab.click("Heights")
  expect tab.attribute(css(".section .scope-0 .tube"), "d") == "M216.8 111.2H294.2V91.9H216.8Z"
  pull(tab, ".section", ".scope-0 .letter", 0.0, 42.0)
  tab.pointer_up()
  expect tab.value("Pier height") == "2.30" and tab.texts(css(".section .flagged")) == ["A"]
  tab.press("down")
  tab.press("shift+down")
  expect tab.value("Pier height") == "2.24" and problems_shown(tab) == []
}

test "fitting a pier under the roof leaves 5 cm, and lands on the curve" {
  tab = open_tab("/")
  tab.click("Heights")
  expect tab.has_text(css(".limit"), "The roof clears Ibex on a pier of up to 2.24\u{a0}m.")
  expect tab.attribute(css(".forbidden"), "x") == "336.2"
  tab.click("Fit under the roof")
  expect tab.value("Pier height") == "2.20" and tab.texts(css(".now")) == ["74.78% open sky"]
  expect (tab.attribute(css(".curve"), "d") else "").contains("L330 34.7L")
}

test "there's nothing to fit when no pier is low enough" {
  tab = open_tab("/")
  tab.click("Heights")
  enter(tab, "Tube length", "4")
  tab.type("Parks", "Upright")
  expect tab.texts(css(".limit")) == ["No pier is low enough for the roof to clear Ibex."]
}

test "tabbing past the other telescopes to the button fits the one that was selected" {
  tab = open_tab("/")
  tab.click("Heights")
  for _ in 0..10 {
    if not tab.is_focused("Fit under the roof") { tab.press("tab") }
  }

  tab.press("enter")
  expect tab.value("Name") == "Ibex" and tab.value("Pier height") == "2.20"
}

test "the selected telescope can be dragged up, though another stands in line with it" {
  tab = open_tab("/")
  enter(tab, "From south wall", "1.4")
  enter(tab, "Pier height", "1.5")
  tab.click("Heights")
  tab.point_at(css(".section"), 236.0, 111.0)
  tab.pointer_down()
  tab.point_at(css(".section"), 236.0, 98.0)
  tab.pointer_up()
  expect tab.value("Name") == "Ibex" and tab.value("Pier height") == "1.70"
}
