import test_tabs { css, open_tab }
import ../helpers { open_with, problems_shown, pull, stored_layout }
import ../rules/building { Building }
import ../rules/ridge { Ridge }

with test_tabs

test "in either drawing, a telescope is selected by a key that presses it or moves it" {
  tab = open_tab("/")
  tab.click(each("Floor plan", "Heights"))
  tab.press_in(css(".piece.scope-2"), each("enter", "space", "up"))
  expect tab.value("Name") == "Kiang" and tab.is_focused(css(".piece.scope-2"))
}

test "where telescopes are drawn over each other, a drag moves the selected one and no other" {
  set_time_limit(120s)
  stacked = List.filled_by(3, id => Telescope { id: Id(id), name: "Yak", x: 400, y: 270 })
  (topic, drawing, y) = each(("Floor plan", ".floor-plan", 185.0), ("Heights", ".section", 118.0))
  chosen = each(0..3)

  tab = open_with(Layout(Building {}, Ridge.level(0), stacked))
  tab.click(css(".entry.scope-{chosen}"))
  tab.click(topic)
  tab.point_at(css(drawing), 320.0, y)
  tab.pointer_down()
  tab.point_at(css(drawing), 320.0, y - 20.0)
  tab.pointer_up()

  moved = stored_layout(tab).telescopes.filter(scope => not stacked.has(scope))
  expect moved.map(scope => Int(scope.id)) == [chosen]
}

test "a telescope that a press selects keeps the pointer outside its drawing, and gets the keys" {
  tab = open_tab("/")
  pull(tab, ".floor-plan", ".scope-1 .letter", -260.0, 0.0)
  tab.pointer_up()
  tab.press("right")
  expect tab.is_visible("Snow Leopard, 0.20 m east and 3.30 m north")
}

test "a half-finished entry stays with the telescope that it was typed for" {
  tab = open_tab("/")
  tab.type("From west wall", "4")
  tab.click(css(".floor-plan .scope-3 .letter"))
  expect tab.is_visible("Ibex, 4.00 m east and 1.70 m north")
  expect tab.is_visible("Pika, 6.60 m east and 1.40 m north") and tab.value("Name") == "Pika"
}

test "an entry isn't lost when a finger taps another telescope" {
  tab = open_tab("/")
  tab.type("Pier height", "2.3")
  tab.tap(css(".floor-plan .scope-3 .letter"))
  expect tab.value("Name") == "Pika"
  expect problems_shown(tab) == ["The roof strikes Ibex, which parks 0.06 m too high."]
}

test "what's typed is kept, however another telescope is chosen" {
  set_time_limit(120s)
  (topic, target) = each(
    ("Floor plan", ".entry.scope-1"),
    ("Floor plan", ".instrument.scope-1"),
    ("Floor plan", ".floor-plan .scope-1 .letter"),
    ("Heights", ".section .scope-1 .letter"),
  )

  tab = open_tab("/")
  tab.click(topic)
  tab.type("Name", "Tahr")
  if each(true, false) { tab.tap(css(target)) } else { tab.click(css(target)) }
  expect tab.value("Name") == "Snow Leopard"
  expect tab.texts(css(".entry .name")) == ["Tahr", "Snow Leopard", "Kiang", "Pika"]
}

test "a finger can go straight from typing to dragging, and both changes are kept" {
  (tab, plan) = (open_tab("/"), css(".floor-plan"))
  tab.resize(1280, 1000)
  tab.type("From west wall", "4")
  tab.finger_down(plan, 465.0, 258.0)
  tab.finger_move(plan, 465.0, 230.0)
  tab.finger_up()
  expect tab.is_visible("Ibex, 4.00 m east and 1.70 m north")
  expect tab.is_visible("Pika, 6.60 m east and 1.90 m north")
}
