import json
import test_tabs { BrowserTab, css, open_tab, wait }
import ../example
import ../helpers {
  csv_column, enter, open_text, problems_shown, save_from_other_tab, stored_layout, warnings,
}
import ../rules/building { Overrun, Rise, WallHeight, WallLength }
import ../rules/layout { Layout }
import ../rules/ridge { Ridge }
import ../wording { Meters }

with test_tabs

test "a lower beam strikes just the tallest telescope" {
  tab = open_tab("/")
  tab.click("Building")
  enter(tab, "Beam above walls", "0")
  expect problems_shown(tab) == ["The roof strikes Snow Leopard, which parks 0.06 m too high."]
  enter(tab, "Wall height", "2.06")
  expect problems_shown(tab) == [] and tab.texts(css(".beam")) == ["Beam 2.06 m"]
}

test "a flat roof is as low as the walls, whatever its beam" {
  tab = open_tab("/")
  tab.click("Building")
  enter(tab, "Peak above walls", "0")
  expect problems_shown(tab) == ["The roof strikes Snow Leopard, which parks 0.06 m too high."]
}

test "a beam that's set above the peak is at the peak, and leaves no gable" {
  tab = open_tab("/")
  tab.click("Building")
  expect tab.count(css(".section :is(.gable, .beam)")) == 2
  enter(tab, "Beam above walls", "2.00")
  expect tab.count(css(".section :is(.gable, .beam)")) == 0
  tab.click("Final sheet")
  expect tab.texts(css(".building"))[0]
    .contains("The roof's peak is 1.10 m above the walls, and its beam 1.10 m.")
  expect csv_column(tab, "Headroom (m)") == ["0.64", "0.70", "0.69", "0.79"]
}

test "a smaller room pushes a pier in, and one undo restores both" {
  tab = open_tab("/")
  tab.click("Building")
  tab.click(css(".entry.scope-2"))
  enter(tab, "South to north", "3")
  enter(tab, "West to east", "5")
  expect tab.value("From west wall") == "4.85" and tab.value("From south wall") == "2.85"
  tab.click("Undo")
  expect tab.value("From west wall") == "5.60" and tab.value("West to east") == "8.00"
}

// Ibex's pivot is 1.40 m below the gable's edge, which is 32° up from 2.20 m away.
test "the open roof hides the sky on its own side, and less from further off" {
  tab = open_tab("/")
  tab.click("Building")
  tab.point_at("Sky chart", 0.0, 141.0)
  tab.type("Roof rolls to the", "south")
  expect tab.texts(css(".reading")) == ["S, 30° up: blocked by the open roof"]
  enter(tab, "Gap to open roof", "1")
  expect tab.texts(css(".reading")) == ["S, 30° up: open sky"]
}

test "a wall that pushes piers says so once, and moving it back out moves nothing" {
  tab = open_tab("/")
  tab.click("Building")
  enter(tab, "South to north", "3.00")
  told = warnings(tab)
  expect told == ["Snow Leopard moved 0.45 m south and Kiang 0.95 m south. Undo puts them back."]
  enter(tab, "South to north", "5.40")
  expect warnings(tab) == told
  for id in [1, 2] {
    tab.click(css(".entry.scope-{id}"))
    expect tab.value("From south wall") == "2.85"
  }

  for _ in 0..2 { tab.click("Undo") }
  for (id, north) in [(1, "3.30"), (2, "3.80")] {
    tab.click(css(".entry.scope-{id}"))
    expect tab.value("From south wall") == north
  }
}

test "a push of one centimeter is told, and a namesake is given its letter" {
  tab = open_tab("/")
  tab.click("Building")
  enter(tab, "West to east", "6.75")
  expect warnings(tab) == []
  enter(tab, "West to east", "6.74")
  expect warnings(tab) == ["Pika moved 0.01 m west. Undo puts it back."]
  enter(tab, "Name", "Pika")
  enter(tab, "West to east", "6.50")
  expect warnings(tab)[1..] == ["Pika (D) moved 0.24 m west. Undo puts it back."]
}

// Every way to change the room. The sizes are those at which a wall is among the example's piers.
type NearPiers = WallLength where it <= 700

type RoomChange =
  | length(NearPiers)
  | width(NearPiers)
  | one_less(is_length: Bool)
  | wall_height(WallHeight)
  | peak(Rise)
  | beam(Rise)
  | rolls_to(Side)
  | gap(Overrun)
  | undo_and_redo

type RoomChanges = List<RoomChange> where it.size <= 5

fn make(tab: BrowserTab, change: RoomChange) {
  match change {
    :length(size) => enter(tab, "West to east", "{Meters.units(size)}")
    :width(size) => enter(tab, "South to north", "{Meters.units(size)}")
    :one_less(is_length) =>
      tab.press_in(if is_length { "West to east" } else { "South to north" }, "down")
    :wall_height(size) => enter(tab, "Wall height", "{Meters.units(size)}")
    :peak(size) => enter(tab, "Peak above walls", "{Meters.units(size)}")
    :beam(size) => enter(tab, "Beam above walls", "{Meters.units(size)}")
    :rolls_to(side) => tab.type("Roof rolls to the", side.name)
    :gap(size) => enter(tab, "Gap to open roof", "{Meters.units(size)}")
    :undo_and_redo => if tab.is_enabled("Redo") { tab.click("Redo") }
  }
}

// Expects that the warnings tell of each pier that's in a new place, and of no other.
fn expect_moves_told(before: Layout, after: Layout, told: [Text]) {
  expect told.size == if after.telescopes == before.telescopes { 0 } else { 1 }
  warning = (told.first() else return).replace(" moved ", " ")
  expect warning.contains("Undo puts")
  for index, was in before.telescopes {
    now = after.telescopes[index]
    expect warning.contains(was.name) == (now != was)
    for (distance, way) in [(was.x - now.x, "west"), (was.y - now.y, "south")] {
      expect warning.contains("{was.name} {Meters.units(distance)} m {way}") == (distance != 0)
    }
  }
}

test "no change to the room moves a pier without a warning of which, how far and which way" (
  changes: RoomChanges,
) {
  set_time_limit(5m)
  tab = open_tab("/")
  tab.click("Building")
  for change in changes {
    if change == :undo_and_redo and tab.is_enabled("Undo") { tab.click("Undo") }
    wait(1m)
    before = stored_layout(tab)
    make(tab, change)
    expect_moves_told(before, stored_layout(tab), warnings(tab).filter(it => it.contains("moved")))
  }
}

test "Redo tells of a push again, but not of a whole layout that has a smaller room" {
  tab = open_tab("/")
  tab.click("Building")
  enter(tab, "West to east", "6.50")
  tab.click("Undo")
  tab.click("Redo")
  expect warnings(tab) == List.filled(2, Text("Pika moved 0.25 m west. Undo puts it back."))
  wait(1m)
  open_text(tab, json.encode(Layout(Building { length: 200 }, Ridge.level(0))))
  for button in ["Replace", "Undo", "Redo"] { tab.click(button) }
  expect tab.value("West to east") == "2.00" and warnings(tab) == []
}

test "Redo tells of a push if an opened file differs only by what a wall would do" {
  tab = open_tab("/")
  var narrower = example.high_valley()
  narrower.rebuild(Building { length: 650 })
  open_text(tab, json.encode(narrower))
  tab.click("Undo")
  expect warnings(tab) == []
  tab.click("Redo")
  expect warnings(tab) == ["Pika moved 0.25 m west. Undo puts it back."]
}

test "no pier is said to have moved if another tab got in first" {
  tab = open_tab("/")
  tab.click("Building")
  save_from_other_tab(tab, Layout(Building {}, Ridge.level(0)), is_heard: false)
  enter(tab, "South to north", "3.00")
  expect warnings(tab)
    == ["Another tab has changed the layout, and this is its version. Try again."]
}
