import test_tabs { css, open_tab }
import ../helpers { enter, problems_shown, warnings }

with test_tabs

test "a lower beam strikes just the tallest telescope" {
  tab = open_tab("/")
  tab.click("Building")
  enter(tab, "Beam above walls", "0")
  expect problems_shown(tab) == ["The roof strikes Snow Leopard, which parks 0.06 m too high."]
  enter(tab, "Wall height", "2.06")
  expect problems_shown(tab) == [] and tab.texts(css(".beam")) == ["Beam 2.06 m"]
}

test "a flat roof is as low as the walls, whatever its beam" {
  tab = open_tab("/")
  tab.click("Building")
  enter(tab, "Peak above walls", "0")
  expect problems_shown(tab) == ["The roof strikes Snow Leopard, which parks 0.06 m too high."]
}

test "a smaller room pushes a pier in, and one undo restores both" {
  tab = open_tab("/")
  tab.click("Building")
  tab.click(css(".entry.scope-2"))
  enter(tab, "South to north", "3")
  enter(tab, "West to east", "5")
  expect tab.value("From west wall") == "4.85" and tab.value("From south wall") == "2.85"
  tab.click("Undo")
  expect tab.value("From west wall") == "5.60" and tab.value("West to east") == "8.00"
}

// Ibex's pivot is 1.40 m below the gable's edge, which is 32° up from 2.20 m away.
test "the open roof hides the sky on its own side, and less from further off" {
  tab = open_tab("/")
  tab.click("Building")
  tab.point_at("Sky chart", 0.0, 141.0)
  tab.type("Roof rolls to the", "south")
  expect tab.texts(css(".reading")) == ["S, 30° up: blocked by the open roof"]
  enter(tab, "Gap to open roof", "1")
  expect tab.texts(css(".reading")) == ["S, 30° up: open sky"]
}

test "a wall that pushes piers says so once, and moving it back out moves nothing" {
  tab = open_tab("/")
  tab.click("Building")
  enter(tab, "South to north", "3.00")
  told = warnings(tab)
  expect told == ["Snow Leopard moved 0.45 m south and Kiang 0.95 m south. Undo puts them back."]
  enter(tab, "South to north", "5.40")
  expect warnings(tab) == told
  for id in [1, 2] {
    tab.click(css(".entry.scope-{id}"))
    expect tab.value("From south wall") == "2.85"
  }

  for _ in 0..2 { tab.click("Undo") }
  for (id, north) in [(1, "3.30"), (2, "3.80")] {
    tab.click(css(".entry.scope-{id}"))
    expect tab.value("From south wall") == north
  }
}

test "a push of one centimeter is told, and a namesake is given its letter" {
  tab = open_tab("/")
  tab.click("Building")
  enter(tab, "West to east", "6.75")
  expect warnings(tab) == []
  enter(tab, "West to east", "6.74")
  expect warnings(tab) == ["Pika moved 0.01 m west. Undo puts it back."]
  enter(tab, "Name", "Pika")
  enter(tab, "West to east", "6.50")
  expect warnings(tab)[1..] == ["Pika (D) moved 0.24 m west. Undo puts it back."]
}
