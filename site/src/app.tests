import test_tabs { BrowserTab, css, open_tab, wait }
import ./helpers {
  enter, is_in_sight, open_above, problems_shown, save_from_other_tab, screens, topics,
}
import ./rules/building { Building }
import ./rules/layout { LowestAltitude, Layout }
import ./rules/ridge { Height, Ridge }
import ./rules/telescope { Telescope }

with test_tabs

test "a first visit shows a layout that passes" {
  tab = open_tab("/")
  expect tab.texts(css(".verdict")) == ["Layout passes"]

  // The beam is 2.40 m up, and Snow Leopard parks at 1.80 m plus half of its 0.50 m tube.
  expect tab.texts(css(".findings li")) == [
    "Every tube swings clear of its neighbors, the walls and the floor.",
    "The roof clears every parked telescope, with 0.35 m or more of headroom.",
  ]
}

fn hidden_share(tab: BrowserTab) -> Text { tab.texts(css(".hidden-share strong"))[0] }

// The cells under one heading, from the first of the sheet's tables that has it.
fn sheet_column(tab: BrowserTab, heading: Str) -> List<Text> {
  for position in 1..=4 {
    section = ".sheet section:nth-of-type({position})"
    index = tab.texts(css("{section} thead th")).find(Text(heading)) else continue
    return tab.texts(css("{section} tbody tr > :nth-child({index + 1})"))
  }

  panic("the sheet has no {heading}")
}

test "the worked example in README.md runs as it's shown" {
  set_time_limit(120s)
  tab = open_tab("/")
  tab.set_frame_rate(5)
  expect tab.is_visible("Layout passes") and hidden_share(tab) == "28.19%"

  tab.click("Ridge line")
  enter(tab, "S", "20")
  expect hidden_share(tab) == "28.86%"

  tab.click("Floor plan")
  enter(tab, "From west wall", "5.70")
  expect problems_shown(tab) == ["Ibex and Pika can swing into each other."]
  expect tab.count(css(".floor-plan .flagged")) == 2
  enter(tab, "From west wall", "4.50")
  expect tab.is_visible("Layout passes") and hidden_share(tab) == "28.65%"

  tab.click("Heights")
  enter(tab, "Pier height", "2.30")
  expect hidden_share(tab) == "26.79%"
  expect problems_shown(tab) == ["The roof strikes Ibex, which parks 0.06 m too high."]
  tab.click("Close the roof")
  wait(5s)
  expect tab.is_visible("The roof strikes Ibex after 3.85\u{a0}m of its 8.50\u{a0}m.")

  tab.click("Fit under the roof")
  expect tab.value("Pier height") == "2.20" and hidden_share(tab) == "26.89%"
  wait(5s)
  expect tab.is_visible("The roof is shut, and touched nothing.")

  enter(tab, "Mount height", "0.45")
  tab.click("Final sheet")
  for (heading, cells) in [
    ("Telescope", ["A Ibex", "B Snow Leopard", "C Kiang", "D Pika"]),
    ("East", ["4.50", "2.30", "5.60", "6.60"]),
    ("North", ["1.70", "3.30", "3.80", "1.40"]),
    ("Pier", ["2.20", "1.80", "1.70", "1.50"]),
    ("Concrete", ["1.75", "1.80", "1.70", "1.50"]),
    ("Headroom", ["0.05", "0.35", "0.52", "0.79"]),
    ("Check", ["Passes", "Passes", "Passes", "Passes"]),
    ("All hidden", ["26.89", "27.75", "31.75", "37.22"]),
  ] {
    expect sheet_column(tab, heading).join(", ") == cells.join(", ")
  }
}

test "any layout can be drawn on every screen" (
  room: Building,
  skyline: Height,
  telescopes: List<Telescope>,
  lowest_altitude: LowestAltitude,
) {
  set_time_limit(5m)
  var plan = Layout(room, Ridge.level(skyline), telescopes)
  plan.lowest_altitude = lowest_altitude

  // It arrives while the example is showing, so every drawing has to change over.
  tab = open_tab("/")
  save_from_other_tab(tab, plan)
  expect tab.count(css(".instrument")) == plan.telescopes.size
  for screen in screens {
    tab.click(screen)
    expect tab.count(css("[d*=NaN]")) == 0
  }

  expect tab.count(css("figure")) == plan.telescopes.size
}

test "clicking and typing at random breaks nothing" {
  set_time_limit(120s)
  open_tab("/").run_random_steps(80)
}

test "every screen fits a phone with a long name, with or without extra lines and fields" {
  set_time_limit(120s)
  tab = open_tab("/")
  tab.resize(360, 740)
  enter(tab, "Name", "W".repeat(24))
  if each(false, true) {
    // These bring up the altitude's notes, a German mount's entries and a problem.
    enter(tab, "Lowest useful altitude", "30")
    tab.type("Mount", "German")
    enter(tab, "Pier height", "2.30")
  }

  for screen in screens {
    tab.click(screen)
    expect not tab.overflows_horizontally(css("html"))
  }
}

test "at 1440 by 900, a German mount's problem can be read with its pier in sight" {
  set_time_limit(120s)
  tab = open_above(each(0, 30))
  tab.resize(1440, 900)
  for _ in 0..each(0, 4) { tab.click("Add a telescope") }
  tab.click(css(".entry.scope-0"))
  tab.type("Mount", "German")
  enter(tab, "Pier height", "2.30")
  tab.scroll_by(css(".editor"), 0.0, -2000.0)
  expect is_in_sight(tab, "h1", ".top-bar")
  expect problems_shown(tab) == ["The roof strikes Ibex, which parks 0.06 m too high."]
  expect is_in_sight(tab, ".findings", ".checks") and is_in_sight(tab, ".unchecked", ".checks")
  expect is_in_sight(tab, ".floor-plan .scope-0", ".editor")

  // The end of the form can still be reached.
  tab.click("Remove Ibex")
  expect problems_shown(tab) == []
}

// Above 0°, the sky panel has two more lines, which push the hours below the window's edge.
test "at 1440 by 900 and 0°, the altitude's field and a target's hours are both in sight" {
  tab = open_tab("/")
  tab.resize(1440, 900)
  expect is_in_sight(tab, ".lowest-altitude", ".sky") and is_in_sight(tab, ".watch", ".sky")
}

test "a problem that comes or goes doesn't move the form" {
  tab = open_tab("/")
  tab.resize(1440, 900)
  before = tab.bounding_box("Pier height")
  enter(tab, "From west wall", "6.1")
  expect problems_shown(tab).size == 3 and tab.bounding_box("Pier height") == before
}

test "a full layout can be tuned from the keyboard" {
  tab = open_tab("/")
  for _ in 0..4 { tab.click("Add a telescope") }
  tab.click("Heights")
  tab.focus("Marmot, on a pier of 1.40 m")
  for _ in 0..10 { tab.press("up") }
  expect tab.value("Pier height") == "1.90"
}

test "moving the focus through the page changes nothing" {
  set_time_limit(120s)
  tab = open_tab("/")
  tab.click(each(topics))
  tab.click(css(".entry.scope-1"))
  for _ in 0..50 {
    if tab.is_focused("Latitude, ° north") { break }
    tab.press("tab")
    expect tab.value("Name") == "Snow Leopard"
  }

  expect tab.is_focused("Latitude, ° north") and tab.is_disabled("Undo")
}

test "no screen has a length that a line could break from its unit" {
  tab = open_tab("/")
  tab.set_frame_rate(5)
  enter(tab, "Pier height", each("2.2", "2.3"))
  tab.click("Close the roof")
  wait(5s)
  enter(tab, "Tube width", "9")
  for screen in screens {
    tab.click(screen)

    // `texts` makes every kind of space a plain one, and `has_text` doesn't.
    words = tab.texts(css("body")).join(" ").words().map(word => Text(word))
    for at in 1..words.size {
      if words[at][..] is "m" | "m." | "m," and words[at - 1].to_float() is not none {
        expect not tab.has_text(css("body"), "{words[at - 1]} m")
      }
    }

    expect tab.has_text(css(".toast"), "from 0.06\u{a0}m")
  }
}
