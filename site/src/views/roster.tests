import test_tabs { css, open_tab }
import ../helpers { csv_column, enter, equip_ibex, figure_for, problems_shown, radius_shown }

with test_tabs

test "each telescope is listed with its own hidden share" {
  tab = open_tab("/")
  expect tab.texts(css(".entry small"))
    == ["28.19% hidden", "25.50% hidden", "28.43% hidden", "35.36% hidden"]
}

test "raising a pier gains sky until the roof can't close" {
  tab = open_tab("/")
  enter(tab, "Pier height", "2.20")
  expect tab.texts(css(".hidden-share")) == ["25.22% hidden"] and problems_shown(tab) == []
  enter(tab, "Pier height", "2.25")
  expect problems_shown(tab) == ["The roof strikes Ibex, which parks 0.01 m too high."]
  expect tab.count(css(".entry .flag")) == 1
}

test "each field changes its own measurement" {
  tab = open_tab("/")
  tab.click(css(".entry.scope-3"))
  enter(tab, "Name", " Vole ")
  enter(tab, "From west wall", "7")
  enter(tab, "From south wall", "1.25")
  enter(tab, "Tube length", "1.9")
  expect tab.is_visible("Vole, 7.00 m east and 1.25 m north") and problems_shown(tab) == []
  enter(tab, "Tube width", "0.6")
  tab.type("Parks", "Upright")

  // Its top is 2.45 m up, and 0.95 m from the eave the slope is only 2.38 m up.
  expect problems_shown(tab) == [
    "Vole can swing as far as the east wall.",
    "The roof strikes Vole, which parks 0.08 m too high.",
  ]
}

test "an entry that makes no sense changes nothing" {
  tab = open_tab("/")
  enter(tab, "From west wall", each("", "-1", "7.86", "1.234", "1e30"))
  expect tab.is_visible("Ibex, 4.20 m east and 1.70 m north")
}

test "a refused entry is explained, and the field goes back" {
  tab = open_tab("/")
  enter(tab, "Pier height", "165")
  enter(tab, "Name", "  ")
  expect tab.is_visible("“Pier height” has to be from 0.40\u{a0}m to 4.00\u{a0}m.")
  expect tab.is_visible("A name needs 1 to 24 characters.")
  expect tab.value("Pier height") == "1.65" and tab.value("Name") == "Ibex"
}

test "new telescopes go where there's room, until the layout is full" {
  tab = open_tab("/")
  for _ in 0..4 { tab.click("Add a telescope") }
  expect tab.is_disabled("Add a telescope") and tab.value("Name") == "Marmot"
  expect tab.texts(css(".verdict")) == ["Layout passes"]
}

test "the floor can be emptied, and started again" {
  tab = open_tab("/")
  for name in ["Ibex", "Snow Leopard", "Kiang", "Pika"] { tab.click("Remove {name}") }
  expect tab.is_visible("Add a telescope to see its sky.")
    and tab.is_visible("Nothing to check yet")
  tab.click("Add a telescope")
  expect tab.texts(css(".entry .name")) == ["Ibex"]
}

test "a new telescope takes a letter and a name that have come free, and goes last" {
  tab = open_tab("/")
  tab.click(css(".entry.scope-1"))
  tab.click("Remove Snow Leopard")
  tab.click("Add a telescope")
  expect tab.texts(css(".entry[aria-pressed=true] .token")) == ["B"]
  expect ["Name", "From west wall", "From south wall", "Pier height"].map(it => tab.value(it))
    == ["Snow Leopard", "2.00", "3.20", "1.40"]
  expect tab.texts(css(".entry .token")) == ["A", "C", "D", "B"]
  tab.click("Save")
  tab.click("Final sheet")
  expect csv_column(tab, "Pier") == ["A", "C", "D", "B"]
  expect tab.downloads().map(file => file.name) == ["observatory.json", "piers.csv"]
}

test "a new telescope isn't given a name that's in use" {
  tab = open_tab("/")
  enter(tab, "Name", "Yak")
  tab.click("Add a telescope")
  expect tab.texts(css(".entry .name")) == ["Yak", "Snow Leopard", "Kiang", "Pika", "Ibex"]
}

test "a dew shield and a camera lengthen their own ends of the tube" {
  set_time_limit(120s)
  tab = open_tab("/")
  expect radius_shown(tab) == "0.62 m"
  equip_ibex(tab)
  expect radius_shown(tab) == "0.92 m" and figure_for(tab, 0, "Headroom (m)") == "0.60"
  tab.type("Parks", "South")
  expect figure_for(tab, 0, "Headroom (m)") == "0.52"
  tab.type("Parks", "Upright")
  expect problems_shown(tab) == ["The roof strikes Ibex, which parks 0.16 m too high."]
  enter(tab, "Dew shield", "0.10")
  enter(tab, "Camera", "0.30")
  expect radius_shown(tab) == "0.92 m" and figure_for(tab, 0, "Headroom (m)") == "0.05"
  expect tab.texts(css(".verdict")) == ["Layout passes"]
}

test "each entry for equipment keeps to its limits, and is stored and undone" {
  set_time_limit(120s)
  (field, at_first, least, most, outside) = each(
    ("Dew shield", "0.00", "0.00", "1.00", ["-0.01", "1.01"]),
    ("Camera", "0.00", "0.00", "1.00", ["-0.01", "1.01"]),
    ("Mount height", "0.00", "0.00", "1.00", ["-0.01", "1.01"]),
    ("Saddle", "0.20", "0.10", "0.60", ["0.09", "0.61"]),
    ("Counterweight", "0.50", "0.20", "1.20", ["0.19", "1.21"]),
  )

  tab = open_tab("/")
  tab.type("Mount", "German")
  for typed in outside {
    enter(tab, field, typed)
    expect tab.value(field) == at_first
  }

  expect tab.has_text(css("body"), "“{field}” has to be from {least}\u{a0}m to {most}\u{a0}m.")
  for typed in [most, least] {
    enter(tab, field, typed)
    expect tab.value(field) == typed
  }

  tab.click("Undo")
  tab.reload()
  expect tab.value(field) == most
}

test "a German mount sweeps more, and takes more of its neighbors' skies" {
  tab = open_tab("/")
  equip_ibex(tab)
  tab.type("Mount", "German")
  expect radius_shown(tab) == "1.03 m" and figure_for(tab, 0, "Headroom (m)") == "0.60"
  expect tab.texts(css(".verdict")) == ["Layout passes"]
  expect tab.texts(css(".entry small"))
    == ["28.19% hidden", "26.41% hidden", "30.13% hidden", "36.84% hidden"]
}

test "a German mount collides where a fork wouldn't" {
  tab = open_tab("/")
  tab.type("Mount", "German")
  enter(tab, "From west wall", "5.60")
  enter(tab, "From south wall", "2.23")
  expect radius_shown(tab) == "0.79 m" and problems_shown(tab) == []
  enter(tab, "From south wall", "2.24")
  expect problems_shown(tab) == ["Ibex and Kiang can swing into each other."]
  tab.type("Mount", "Fork")
  expect radius_shown(tab) == "0.62 m" and problems_shown(tab) == []
}

test "a counterweight can reach further than the tube, and be thicker" {
  tab = open_tab("/")
  tab.click(css(".entry.scope-3"))
  tab.type("Mount", "German")
  enter(tab, "Counterweight", "1.20")
  expect radius_shown(tab) == "1.21 m" and figure_for(tab, 3, "Headroom (m)") == "0.78"
  enter(tab, "From south wall", "1.22")
  expect problems_shown(tab) == []
  enter(tab, "From south wall", "1.21")
  expect problems_shown(tab) == ["Pika can swing as far as the south wall."]
}

test "only a German mount shows its own entries, and it isn't offered east or west" {
  tab = open_tab("/")
  tab.type("Parks", each("East", "West"))
  for (mount, ways) in [
    ("German", "North South Upright"),
    ("Fork", "North South East West Upright"),
  ] {
    tab.type("Mount", mount)
    expect tab.value("Parks") == "north"
    expect tab.texts(css("select:has([value=upright]) option")).join(" ") == ways
    for field in ["Saddle", "Counterweight", "Tube parks on"] {
      expect tab.is_visible(field) == (mount == "German")
    }
  }
}

test "choosing German turns a tube north in the same step, and its side sets the headroom" {
  set_time_limit(120s)
  tab = open_tab("/")
  tab.click(css(".entry.scope-1"))
  tab.type("Mount", "German")
  expect tab.value("Parks") == "north"
  tab.click("Undo")
  expect tab.value("Mount") == "fork" and tab.value("Parks") == "east" and tab.is_disabled("Undo")
  tab.click("Redo")
  tab.click("Building")
  tab.type("Roof rolls to the", "north")
  enter(tab, "From west wall", "1.50")
  tab.click("Heights")
  for (side, headroom, tallest) in [("East side", "0.22", "2.01"), ("West side", "0.17", "1.96")] {
    tab.type("Tube parks on", side)
    expect tab.has_text(css(".limit"), "on a pier of up to {tallest}\u{a0}m.")
    expect figure_for(tab, 1, "Headroom (m)") == headroom
  }
}
