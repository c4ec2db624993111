import test_tabs { css, open_tab }
import ../helpers { pull }

with test_tabs

const ibex_at_first = "Ibex, 4.20 m east and 1.70 m north"

test "Escape puts a dragged pier back, and a shaky click doesn't move it" {
  tab = open_tab("/")
  pull(tab, ".floor-plan", ".scope-0 .letter", 84.0, 0.0)
  tab.press("escape")
  tab.point_at(css(".floor-plan"), 200.0, 100.0)
  tab.pointer_up()
  pull(tab, ".floor-plan", ".scope-0 .letter", 3.0, 0.0)
  tab.pointer_up()
  expect tab.is_visible(ibex_at_first)
}

test "Undo and Redo drop a drag, even when there's no step to take" {
  tab = open_tab("/")
  pull(tab, ".floor-plan", ".scope-0 .letter", 84.0, 0.0)
  expect not tab.is_visible(ibex_at_first)
  tab.press(each("ctrl+z", "ctrl+shift+z"))
  tab.pointer_up()
  expect tab.is_visible(ibex_at_first) and tab.is_disabled("Undo")
}

test "a second finger doesn't disturb the one that's dragging" {
  (tab, plan) = (open_tab("/"), css(".floor-plan"))
  tab.resize(1280, 1000)
  tab.finger_down(plan, 331.0, 241.0)
  tab.finger_down(plan, 130.0, 300.0, finger: 2)
  tab.finger_move(plan, 180.0, 320.0, finger: 2)
  tab.finger_up(finger: 2)
  expect tab.is_visible(ibex_at_first)
  tab.finger_move(plan, 303.0, 269.0)
  tab.finger_up()
  expect tab.is_visible("Ibex, 3.70 m east and 1.20 m north")
}

test "selecting another telescope in the middle of a drag doesn't hand the drag to it" {
  tab = open_tab("/")
  pull(tab, ".floor-plan", ".scope-0 .letter", 84.0, 0.0)
  tab.press_in(css(".floor-plan .scope-1"), "enter")
  tab.point_at(css(".floor-plan"), 200.0, 100.0)
  tab.pointer_up()
  expect tab.value("Name") == "Snow Leopard" and tab.is_disabled("Undo")
}
