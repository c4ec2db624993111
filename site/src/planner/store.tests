import test_tabs { css, open_tab }
import ../helpers { enter, pull, save_from_other_tab }
import ../rules/telescope { Id, Name, Telescope }

with test_tabs

test "two tabs share a layout, and neither can undo the other's work" {
  (first, second) = (open_tab("/"), open_tab("/"))
  enter(first, "Pier height", "2")
  enter(second, "Tube length", "1")
  expect second.value("Pier height") == "2.00" and first.value("Tube length") == "1.00"
  expect first.is_disabled("Undo")
}

fn example_naming(id: Id, name: Name) -> Layout {
  var plan = example.high_valley()
  plan.put(Telescope { ..plan.telescopes[id], name })
  plan
}

test "a drag that's under way gives way to another tab's change" {
  tab = open_tab("/")
  pull(tab, ".floor-plan", ".scope-0 .letter", 84.0, 0.0)
  save_from_other_tab(tab, example_naming(0, "Tahr"))
  tab.pointer_up()
  expect tab.is_visible("Tahr, 4.20 m east and 1.70 m north")
}

test "the person is told if what the browser kept can't be read" {
  tab = open_tab("/")
  tab.store(:local, "layout", "damaged")
  tab.reload()
  expect tab.is_visible(
    "The layout that this browser kept couldn't be read, so this is the example."
  )
}

test "an edit in a tab that slept doesn't erase what another tab saved meanwhile" {
  tab = open_tab("/")
  save_from_other_tab(tab, example_naming(3, "Vole"), is_heard: false)
  enter(tab, "Pier height", "2")
  tab.reload()
  expect tab.texts(css(".entry .name")) == ["Ibex", "Snow Leopard", "Kiang", "Vole"]
}

test "whatever is done in a tab that's behind, it catches up and says so, and can then go on" {
  set_time_limit(120s)
  tab = open_tab("/")
  enter(tab, "Pier height", "2")
  enter(tab, "Pier height", "2.1")
  tab.click("Undo")
  save_from_other_tab(tab, example_naming(3, "Vole"), is_heard: false)
  theirs = tab.stored(:local, "layout")

  control = each(
    "Undo",
    "Redo",
    "Reset",
    "Add a telescope",
    "Remove Ibex",
    "Floor plan",
    "Building",
    "Ridge line",
  )
  tab.click(control)
  match control {
    "Reset" => tab.click("Replace")
    "Floor plan" => tab.press_in(css(".piece.scope-0"), "left")
    "Building" => enter(tab, "Wall height", "2.2")
    "Ridge line" => enter(tab, "E", "12")
    else => {}
  }

  expect tab.stored(:local, "layout") == theirs
  expect tab.is_visible("Another tab has changed the layout, and this is its version. Try again.")
  expect tab.count(css(".toast")) == 1 and tab.is_disabled("Undo") and tab.is_disabled("Redo")
  enter(tab, "Name", "Tahr")
  tab.reload()
  expect tab.texts(css(".entry .name")) == ["Tahr", "Snow Leopard", "Kiang", "Vole"]
}

test "editing and undoing go on when the browser's storage is full or damaged" {
  tab = open_tab("/")
  if each(true, false) {
    tab.set_storage_full(true)
  } else {
    tab.store(:local, "layout", "damaged")
  }

  enter(tab, "Name", "Tahr")
  enter(tab, "From west wall", "4")
  enter(tab, "From south wall", "1.5")
  tab.click("Undo")
  expect tab.is_visible("Tahr, 4.00 m east and 1.70 m north")
}

test "a layout that's open is saved again, if the browser's copy has been wiped or damaged unheard" {
  tab = open_tab("/")
  enter(tab, "Name", "Tahr")
  tab.store(:local, "layout", if each(true, false) { "damaged" } else { none }, is_heard: false)
  enter(tab, "From west wall", "4")
  tab.reload()
  expect tab.is_visible("Tahr, 4.00 m east and 1.70 m north")
}
