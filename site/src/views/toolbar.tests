import test_tabs { BrowserTab, css, open_tab, wait }
import ../helpers { enter, open_text, open_with, pull, save_from_other_tab }
import ../rules/building { Building }
import ../rules/layout { Layout }
import ../rules/telescope { Id, Name, Telescope }

with test_tabs

test "a whole drag is one step to undo, and a click is none" {
  tab = open_tab("/")
  tab.click(css(".floor-plan .scope-0 .letter"))
  pull(tab, ".floor-plan", ".scope-0 .letter", 84.0, 0.0)
  tab.point_at(css(".floor-plan"), 275.0, 241.0)
  tab.pointer_up()
  tab.press("ctrl+z")
  expect tab.value("From west wall") == "4.20" and tab.is_disabled("Undo")
  tab.press("ctrl+shift+z")
  expect tab.value("From west wall") == "3.20" and tab.is_disabled("Redo")
}

// Ibex's hidden share, and how long it has a clear line to the Galactic center.
fn sky_figures(tab: BrowserTab) -> List<Text> { tab.texts(css(".hidden-share, .watch strong")) }

test "the ridge, the latitude and the lowest useful altitude are each a step to undo" {
  tab = open_tab("/")
  tab.click("Ridge line")
  enter(tab, "S", "40")
  expect sky_figures(tab) == ["30.83% hidden", "5 h 08 min"]
  enter(tab, "Latitude, ° north", "20")
  expect sky_figures(tab) == ["30.83% hidden", "8 h 12 min"]
  enter(tab, "Lowest useful altitude", "20")
  expect sky_figures(tab) == ["5.17% hidden above 20°", "8 h 12 min"]
  for (hidden, hours) in [
    ("30.83%", "8 h 12 min"), ("30.83%", "5 h 08 min"), ("28.19%", "6 h 19 min"),
  ] {
    tab.click("Undo")
    expect sky_figures(tab) == ["{hidden} hidden", hours]
  }

  expect tab.is_disabled("Undo")
}

test "a reset can be undone, and the layout outlasts a reload" {
  tab = open_tab("/")
  tab.click("Remove Ibex")
  tab.click("Reset")
  tab.click("Replace")
  tab.click("Reset")
  expect tab.count(css(".entry")) == 4
  tab.click("Undo")
  tab.reload()
  expect tab.texts(css(".entry .name")) == ["Snow Leopard", "Kiang", "Pika"]
}

test "two tabs share a layout, and neither can undo the other's work" {
  (first, second) = (open_tab("/"), open_tab("/"))
  enter(first, "Pier height", "2")
  enter(second, "Tube length", "1")
  expect second.value("Pier height") == "2.00" and first.value("Tube length") == "1.00"
  expect first.is_disabled("Undo")
}

fn example_naming(id: Id, name: Name) -> Layout {
  var plan = example.high_valley()
  plan.put(Telescope { ..plan.telescopes[id], name })
  plan
}

test "a drag that's under way gives way to another tab's change" {
  tab = open_tab("/")
  pull(tab, ".floor-plan", ".scope-0 .letter", 84.0, 0.0)
  save_from_other_tab(tab, example_naming(0, "Tahr"))
  tab.pointer_up()
  expect tab.is_visible("Tahr, 4.20 m east and 1.70 m north")
}

test "a saved file opens as it was, and any other is refused" {
  tab = open_tab("/")
  enter(tab, "Name", "Tahr")
  tab.click("Save")
  tab.click("Reset")
  tab.click("Replace")
  open_text(tab, "[1, 2]")
  expect tab.is_visible("That file isn't a layout that this page can read.")
    and tab.value("Name") == "Ibex"
  open_text(tab, tab.downloads()[0].text())
  expect tab.value("Name") == "Tahr"
}

test "the person is told if what the browser kept can't be read" {
  tab = open_tab("/")
  tab.store(:local, "layout", "damaged")
  tab.reload()
  expect tab.is_visible(
    "The layout that this browser kept couldn't be read, so this is the example."
  )
}

test "an edit in a tab that slept doesn't erase what another tab saved meanwhile" {
  tab = open_tab("/")
  save_from_other_tab(tab, example_naming(3, "Vole"), is_heard: false)
  enter(tab, "Pier height", "2")
  tab.reload()
  expect tab.texts(css(".entry .name")) == ["Ibex", "Snow Leopard", "Kiang", "Vole"]
}

test "whatever is done in a tab that's behind, it catches up and says so, and can then go on" {
  set_time_limit(120s)
  tab = open_tab("/")
  enter(tab, "Pier height", "2")
  enter(tab, "Pier height", "2.1")
  tab.click("Undo")
  save_from_other_tab(tab, example_naming(3, "Vole"), is_heard: false)
  theirs = tab.stored(:local, "layout")

  control = each(
    "Undo",
    "Redo",
    "Reset",
    "Add a telescope",
    "Remove Ibex",
    "Floor plan",
    "Building",
    "Ridge line",
  )
  tab.click(control)
  match control {
    "Reset" => tab.click("Replace")
    "Floor plan" => tab.press_in(css(".piece.scope-0"), "left")
    "Building" => enter(tab, "Wall height", "2.2")
    "Ridge line" => enter(tab, "E", "12")
    else => {}
  }

  expect tab.stored(:local, "layout") == theirs
  expect tab.is_visible("Another tab has changed the layout, and this is its version. Try again.")
  expect tab.count(css(".toast")) == 1 and tab.is_disabled("Undo") and tab.is_disabled("Redo")
  enter(tab, "Name", "Tahr")
  tab.reload()
  expect tab.texts(css(".entry .name")) == ["Tahr", "Snow Leopard", "Kiang", "Vole"]
}

test "editing and undoing go on when the browser's storage is full or damaged" {
  tab = open_tab("/")
  if each(true, false) {
    tab.set_storage_full(true)
  } else {
    tab.store(:local, "layout", "damaged")
  }

  enter(tab, "Name", "Tahr")
  enter(tab, "From west wall", "4")
  enter(tab, "From south wall", "1.5")
  tab.click("Undo")
  expect tab.is_visible("Tahr, 4.00 m east and 1.70 m north")
}

test "a file with a misspelled measurement is refused, and not given a made-up one" {
  tab = open_tab("/")
  text = json.encode(example.high_valley()).replace(`"pier_height":165`, `"pier_heigth":265`)
  open_text(tab, text)
  expect tab.value("Pier height") == "1.65"
  expect tab.is_visible("That file isn't a layout that this page can read.")
}

test "a layout that's open is saved again, if the browser's copy has been wiped or damaged unheard" {
  tab = open_tab("/")
  enter(tab, "Name", "Tahr")
  tab.store(:local, "layout", if each(true, false) { "damaged" } else { none }, is_heard: false)
  enter(tab, "From west wall", "4")
  tab.reload()
  expect tab.is_visible("Tahr, 4.00 m east and 1.70 m north")
}

fn is_asking(tab: BrowserTab) -> Bool { tab.count(css("dialog")) == 1 }

test "Reset asks first, and going ahead is one step to undo" {
  tab = open_tab("/")
  enter(tab, "Name", "Tahr")
  tab.click("Reset")
  expect is_asking(tab)
  expect tab.has_text(css("dialog"), "The present layout will be replaced. Save keeps a copy")
  tab.click("Cancel")
  tab.reload()
  expect tab.value("Name") == "Tahr"
  tab.click("Reset")
  tab.click("Replace")
  expect tab.value("Name") == "Ibex"
  tab.click("Undo")
  expect tab.value("Name") == "Tahr" and tab.is_disabled("Undo")
}

test "Open asks only if a good file would replace some work" {
  tab = open_tab("/")
  enter(tab, "Name", "Tahr")
  tab.click("Save")
  saved = tab.downloads()[0].text()
  tab.click("Reset")
  tab.click("Replace")
  for _ in 0..2 {
    open_text(tab, saved)
    expect not is_asking(tab) and tab.value("Name") == "Tahr"
  }

  enter(tab, "Pier height", "2.00")
  open_text(tab, "[1, 2]")
  expect not is_asking(tab) and tab.is_visible("That file isn't a layout that this page can read.")
  open_text(tab, saved)
  expect tab.has_text(css("dialog"), "The present layout will be replaced. Save keeps a copy")
  tab.press("escape")
  expect not is_asking(tab) and tab.value("Pier height") == "2.00"
  open_text(tab, saved)
  tab.click("Replace")
  expect tab.value("Pier height") == "1.65"
}

const withdrawn =
  "Another tab changed the layout while you were being asked, so nothing was replaced."

test "another tab's change withdraws the question, and the reason waits to be read" {
  (first, second) = (open_tab("/"), open_tab("/"))
  enter(first, "Name", "Tahr")
  first.click("Reset")
  enter(second, "Pier height", "2.00")
  wait(1m)
  expect not is_asking(first) and first.is_visible(withdrawn)
  for tab in [first, second] {
    expect tab.value("Name") == "Tahr" and tab.value("Pier height") == "2.00"
  }
}

// Each but the first differs from the example in just one part.
type Version = untouched | renamed | rebuilt | resurveyed | moved_north

fn Version.layout(self) -> Layout {
  var plan = example.high_valley()
  match self {
    :untouched => {}
    :renamed => plan.put(Telescope { ..plan.telescopes[3], name: "Vole" })
    :rebuilt => plan.rebuild(Building { ..plan.room, overrun: 60 })
    :resurveyed => plan.skyline.heights[15] = 0
    :moved_north => plan.latitude = 34
  }

  plan
}

fn is_kept(tab: BrowserTab, version: Version) -> Bool {
  tab.stored(:local, "layout") == json.encode(version.layout())
}

// Opens a file, or presses Reset if there's none.
fn ask_for(tab: BrowserTab, file: Version?) {
  if file is some(version) {
    open_text(tab, json.encode(version.layout()))
  } else {
    tab.click("Reset")
  }
}

test "work in any part of a layout is replaced only by a yes, and nothing else is asked about" {
  set_time_limit(120s)
  present = Version.all[each(0..5)]
  file: Version? = each(none, some(Version.untouched), some(Version.renamed))
  next = file else Version.untouched
  tab = open_with(present.layout())
  ask_for(tab, file)
  expect is_asking(tab) == (present != :untouched and present != next)
  if is_asking(tab) {
    // A second stray key is no more of a yes than Cancel is.
    tab.press(each("escape", "enter"))
    expect not is_asking(tab) and is_kept(tab, present) and tab.is_disabled("Undo")
    ask_for(tab, file)
    tab.click("Replace")
  }

  expect is_kept(tab, next)
  if present != next { tab.click("Undo") }
  expect is_kept(tab, present) and tab.is_disabled("Undo")
}

test "a yes never covers what another tab saved after the question, whether or not that was heard" {
  set_time_limit(120s)
  tab = open_with(Version.renamed.layout())
  file: Version? = each(none, some(Version.rebuilt))
  ask_for(tab, file)
  (theirs, is_heard) =
    (each(Version.untouched, Version.rebuilt, Version.resurveyed), each(true, false))
  save_from_other_tab(tab, theirs.layout(), is_heard: is_heard)
  if not is_heard { tab.click("Replace") }
  expect is_kept(tab, theirs) and not is_asking(tab) and tab.is_disabled("Undo")
  expect tab.is_visible(withdrawn) and tab.count(css(".toast")) == 1

  // The tab has caught up, and can try again.
  tab.click("Save")
  expect tab.downloads()[0].text() == json.encode(theirs.layout())
  ask_for(tab, Version.moved_north)
  if theirs != :untouched { tab.click("Replace") }
  expect is_kept(tab, :moved_north)
}

test "the keys that undo and redo don't change the layout behind the question" {
  tab = open_tab("/")
  for height in ["2", "2.1", "2.2"] { enter(tab, "Pier height", height) }
  tab.click("Undo")
  tab.click("Reset")
  tab.press(each("ctrl+z", "ctrl+shift+z"))
  tab.click("Cancel")
  expect tab.value("Pier height") == "2.10" and tab.is_enabled("Redo")
}

// A field keeps the focus while a file is read, and in some browsers when a button is tapped.
test "an entry that's handed over as the question appears isn't taken for another tab's change" {
  tab = open_with(Version.renamed.layout())
  tab.type("Name", "Tahr")
  tab.fire_event("Reset", "click")
  tab.click("Replace")
  expect is_kept(tab, :untouched) and not tab.is_visible(withdrawn)
  tab.click("Undo")
  expect tab.value("Name") == "Tahr"
}
