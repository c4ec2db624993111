import test_tabs { css, open_tab }
import ../helpers { enter, pull }

with test_tabs

test "the telescopes are painted from back to front, whichever way the model faces" {
  tab = open_tab("/")
  expect tab.texts(css(".instrument")) == ["C", "B", "D", "A"]
  for _ in 0..7 { tab.press_in("Model of the observatory", "left") }
  expect tab.is_visible("Facing W. Drag to turn.")
  expect tab.texts(css(".instrument")) == ["B", "A", "C", "D"]
}

test "the model flags overlaps, and a line of sight that's blocked" {
  tab = open_tab("/")
  expect tab.count(css(".sight.blocked")) == 0
  enter(tab, "From west wall", "6.5")
  expect tab.texts(css(".instrument.flagged")) == ["A", "D"]
  expect tab.count(css(".sight.blocked")) == 1
}

test "a drag turns the model, and a click selects a telescope" {
  tab = open_tab("/")
  pull(tab, ".viewer svg", ".floor", 200.0, 0.0)
  tab.pointer_up()
  expect tab.is_visible("Facing E. Drag to turn.")
  tab.click(css(".instrument.scope-1"))
  expect tab.value("Name") == "Snow Leopard"
}
