import json
import test_tabs { BrowserTab, css, open_tab, wait }
import ../helpers { enter, open_text, open_with, save_from_other_tab }
import ../rules/building { Building }
import ../rules/telescope { Telescope }

with test_tabs

test "a reset can be undone, and the layout outlasts a reload" {
  tab = open_tab("/")
  tab.click("Remove Ibex")
  tab.click("Reset")
  tab.click("Replace")
  tab.click("Reset")
  expect tab.count(css(".entry")) == 4
  tab.click("Undo")
  tab.reload()
  expect tab.texts(css(".entry .name")) == ["Snow Leopard", "Kiang", "Pika"]
}

fn shows_question(tab: BrowserTab) -> Bool { tab.count(css("dialog")) == 1 }

test "Reset asks first, and going ahead is one step to undo" {
  tab = open_tab("/")
  enter(tab, "Name", "Tahr")
  tab.click("Reset")
  expect shows_question(tab)
  expect tab.has_text(css("dialog"), "The present layout will be replaced. Save keeps a copy")
  tab.click("Cancel")
  tab.reload()
  expect tab.value("Name") == "Tahr"
  tab.click("Reset")
  tab.click("Replace")
  expect tab.value("Name") == "Ibex"
  tab.click("Undo")
  expect tab.value("Name") == "Tahr" and tab.is_disabled("Undo")
}

test "Open asks only if a good file would replace some work" {
  tab = open_tab("/")
  enter(tab, "Name", "Tahr")
  tab.click("Save")
  saved = tab.downloads()[0].text()
  tab.click("Reset")
  tab.click("Replace")
  for _ in 0..2 {
    open_text(tab, saved)
    expect not shows_question(tab) and tab.value("Name") == "Tahr"
  }

  enter(tab, "Pier height", "2.00")
  open_text(tab, "[1, 2]")
  expect not shows_question(tab)
    and tab.is_visible("That file isn't a layout that this page can read.")
  open_text(tab, saved)
  expect tab.has_text(css("dialog"), "The present layout will be replaced. Save keeps a copy")
  tab.press("escape")
  expect not shows_question(tab) and tab.value("Pier height") == "2.00"
  open_text(tab, saved)
  tab.click("Replace")
  expect tab.value("Pier height") == "1.65"
}

const withdrawn =
  "Another tab changed the layout while you were being asked, so nothing was replaced."

test "another tab's change withdraws the question, and the reason waits to be read" {
  (first, second) = (open_tab("/"), open_tab("/"))
  enter(first, "Name", "Tahr")
  first.click("Reset")
  enter(second, "Pier height", "2.00")
  wait(1m)
  expect not shows_question(first) and first.is_visible(withdrawn)
  for tab in [first, second] {
    expect tab.value("Name") == "Tahr" and tab.value("Pier height") == "2.00"
  }
}

// Each but the first differs from the example in just one part.
type Version = untouched | renamed | rebuilt | resurveyed | moved_north

fn Version.layout(self) -> Layout {
  var plan = example.high_valley()
  match self {
    :untouched => {}
    :renamed => plan.put(Telescope { ..plan.telescopes[3], name: "Vole" })
    :rebuilt => plan.rebuild(Building { ..plan.room, overrun: 60 })
    :resurveyed => plan.skyline.heights[15] = 0
    :moved_north => plan.latitude = 34
  }

  plan
}

fn is_kept(tab: BrowserTab, version: Version) -> Bool {
  tab.stored(:local, "layout") == json.encode(version.layout())
}

// Opens a file, or presses Reset if there's none.
fn ask_for(tab: BrowserTab, file: Version?) {
  if file is some(version) {
    open_text(tab, json.encode(version.layout()))
  } else {
    tab.click("Reset")
  }
}

test "work in any part of a layout is replaced only by a yes, and nothing else is asked about" {
  set_time_limit(120s)
  present = Version.all[each(0..5)]
  file: Version? = each(none, some(Version.untouched), some(Version.renamed))
  next = file else Version.untouched
  tab = open_with(present.layout())
  ask_for(tab, file)
  expect shows_question(tab) == (present != :untouched and present != next)
  if shows_question(tab) {
    // A second stray key is no more of a yes than Cancel is.
    tab.press(each("escape", "enter"))
    expect not shows_question(tab) and is_kept(tab, present) and tab.is_disabled("Undo")
    ask_for(tab, file)
    tab.click("Replace")
  }

  expect is_kept(tab, next)
  if present != next { tab.click("Undo") }
  expect is_kept(tab, present) and tab.is_disabled("Undo")
}

test "a yes never covers what another tab saved after the question, whether or not that was heard" {
  set_time_limit(120s)
  tab = open_with(Version.renamed.layout())
  file: Version? = each(none, some(Version.rebuilt))
  ask_for(tab, file)
  (theirs, is_heard) =
    (each(Version.untouched, Version.rebuilt, Version.resurveyed), each(true, false))
  save_from_other_tab(tab, theirs.layout(), is_heard: is_heard)
  if not is_heard { tab.click("Replace") }
  expect is_kept(tab, theirs) and not shows_question(tab) and tab.is_disabled("Undo")
  expect tab.is_visible(withdrawn) and tab.count(css(".toast")) == 1

  // The tab has caught up, and can try again.
  tab.click("Save")
  expect tab.downloads()[0].text() == json.encode(theirs.layout())
  ask_for(tab, Version.moved_north)
  if theirs != :untouched { tab.click("Replace") }
  expect is_kept(tab, :moved_north)
}

test "the keys that undo and redo don't change the layout behind the question" {
  tab = open_tab("/")
  for height in ["2", "2.1", "2.2"] { enter(tab, "Pier height", height) }
  tab.click("Undo")
  tab.click("Reset")
  tab.press(each("ctrl+z", "ctrl+shift+z"))
  tab.click("Cancel")
  expect tab.value("Pier height") == "2.10" and tab.is_enabled("Redo")
}

// A field keeps the focus while a file is read, and in some browsers when a button is tapped.
test "an entry that's handed over as the question appears isn't taken for another tab's change" {
  tab = open_with(Version.renamed.layout())
  tab.type("Name", "Tahr")
  tab.fire_event("Reset", "click")
  tab.click("Replace")
  expect is_kept(tab, :untouched) and not tab.is_visible(withdrawn)
  tab.click("Undo")
  expect tab.value("Name") == "Tahr"
}
