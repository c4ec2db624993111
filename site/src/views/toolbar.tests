import test_tabs { open_tab }
import ../helpers { enter, equip_ibex, open_text, radius_shown }

with test_tabs

test "a saved file opens as it was, and any other is refused" {
  tab = open_tab("/")
  enter(tab, "Name", "Tahr")
  tab.click("Save")
  tab.click("Reset")
  tab.click("Replace")
  open_text(tab, "[1, 2]")
  expect tab.is_visible("That file isn't a layout that this page can read.")
    and tab.value("Name") == "Ibex"
  open_text(tab, tab.downloads()[0].text())
  expect tab.value("Name") == "Tahr"
}

test "a file with a misspelled measurement is refused, and not given a made-up one" {
  tab = open_tab("/")
  text = json.encode(example.high_valley()).replace(`"pier_height":165`, `"pier_heigth":265`)
  open_text(tab, text)
  expect tab.value("Pier height") == "1.65"
  expect tab.is_visible("That file isn't a layout that this page can read.")
}

test "a file brings back a German mount, unless it lacks an entry or parks east or west" {
  tab = open_tab("/")
  equip_ibex(tab)
  tab.type("Mount", "German")
  tab.click("Save")
  saved = tab.downloads()[0].text()
  tab.click("Reset")
  tab.click("Replace")
  parked = `"tube_width":30,"parking":`
  for spoiled in [
    saved.replace(`"camera":10,`, ""),
    saved.replace(parked + `"north"`, parked + `"east"`),
    saved.replace(parked + `"north"`, parked + `"west"`),
  ] {
    open_text(tab, spoiled)
    expect tab.is_visible("That file isn't a layout that this page can read.")
    expect radius_shown(tab) == "0.62 m"
  }

  open_text(tab, saved)
  expect radius_shown(tab) == "1.03 m" and tab.stored(:local, "layout") == saved
  expect tab.value("Mount") == "german" and tab.value("Camera") == "0.10"
}
