import test_tabs { BoundingBox, BrowserTab, css, open_tab, wait }
import ../example
import ../helpers { count_dots, csv_column, enter, equip_ibex, open_above, open_with }
import ../rules/building { Building }
import ../rules/layout { Layout }
import ../rules/telescope { Name, Telescope }

with test_tabs

test "the sheet gives each position and hidden share" {
  tab = open_tab("/")
  tab.click("Final sheet")
  expect tab.texts(css("tr:has(.scope-0) :is(th, td)"))[4..7] == ["1.20 × 0.30", "North", "0.60"]
  expect tab.texts(css("tr:has(.scope-1) :is(th, td)")) == [
    "B Snow Leopard", "2.30", "3.30", "1.80", "2.00 × 0.50", "East", "0.35", "Passes",
    "B Snow Leopard", "1.80", "0.00", "Fork", "–", "–", "–",
    "B Snow Leopard", "0.00", "0.00", "1.04",
    "B Snow Leopard", "5.85", "0.68", "2.30", "16.67", "25.50", "74.50",
  ]
  expect tab.texts(css(".building")) == [
    "The room is 8.00 m by 5.40 m, with walls 2.00 m high. The roof's peak is 1.10 m above the walls, and its beam 0.40 m. It rolls 8.50 m to the east.",
  ]
  expect tab.has_text(css(".ridge"), "W\u{a0}15.0°, WNW\u{a0}24.0°")
  expect tab.texts(css("figcaption")) == ["A · Ibex", "B · Snow Leopard", "C · Kiang", "D · Pika"]
  expect count_dots(tab, "figure:last-child .cover-walls") == 1944
}

test "the sheet of a layout that fails says so" {
  tab = open_tab("/")
  enter(tab, "Pier height", "2.3")
  enter(tab, "From west wall", "6.1")
  tab.click("Final sheet")
  expect tab.texts(css(".sheet .verdict")) == ["Layout fails: 3 problems"]
  expect tab.texts(css("td.wrap"))
    == ["Collides, and stops the roof", "Passes", "Passes", "Collides"]
  tab.click("Download CSV")
  expect tab.downloads()[0].body.contains(`,"-0.05",`)
  tab.click("Back to the planner")
  expect tab.value("Pier height") == "2.30"
}

test "a telescope that only stops the roof fails the sheet and the spreadsheet" {
  tab = open_tab("/")
  enter(tab, "Pier height", "2.25")
  tab.click("Final sheet")
  expect tab.texts(css(".sheet .verdict.failing")) == ["Layout fails: 1 problem"]
  expect tab.texts(css(".sheet .findings li")) == [
    "The roof strikes Ibex, which parks 0.01 m too high.",
    "Every tube swings clear of its neighbors, the walls and the floor.",
  ]
  expect tab.texts(css("td.wrap")) == ["Stops the roof", "Passes", "Passes", "Passes"]
  tab.click("Download CSV")
  expect tab.downloads()[0].body.contains(",0.00,Stops the roof,")
}

test "the spreadsheet has the same figures" {
  tab = open_tab("/")
  tab.click("Final sheet")
  tab.click("Download CSV")
  rows = tab.downloads()[0].body.utf8_lossy().lines().map(row => Text(row.trim()))
  expect rows.size == 5
  expect rows[0]
    == "Pier,Telescope,East (m),North (m),Pier height (m),Tube length (m),Tube width (m),"
      + "Parks,Headroom (m),Check,Walls (%),Open roof (%),Neighbors (%),Mountains (%),Hidden (%),"
      + "Open sky (%),Dew shield (m),Camera (m),Mount,Mount height (m),Saddle (m),Counterweight (m),"
      + "Tube parks on,Swept radius (m),Concrete (m),Lowest useful altitude (°)"
  expect rows[3]
    == `C,Kiang,5.60,3.80,1.70,1.50,0.36,East,0.52,Passes,9.16,3.45,4.54,11.28,28.43,71.57,0.00,0.00,Fork,0.00,,,,0.78,1.70,0`
}

test "every row of the spreadsheet ends with the altitude that its shares are above" {
  tab = open_above(30)
  tab.click("Final sheet")
  expect csv_column(tab, "Open sky (%)")[..3] == ["100.00", "100.00", "100.00"]
  rows = tab.downloads()[0].text().lines().map(row => Text(row.trim()))
  expect rows.size == 5 and rows[1..].all(row => row.ends_with(",30"))
}

test "the sheet and the spreadsheet give a German mount's entries" {
  tab = open_tab("/")
  equip_ibex(tab)
  tab.type("Mount", "German")
  tab.type("Tube parks on", "West side")
  enter(tab, "Mount height", "0.45")
  tab.click("Final sheet")
  expect tab.texts(css("thead th"))[8..19] == [
    "Telescope", "Concrete", "Mount height", "Mount", "Saddle", "Counterweight", "Tube parks on",
    "Telescope", "Dew shield", "Camera", "Swept radius",
  ]
  expect tab.texts(css("tr:has(.scope-0) :is(th, td)"))[8..19] == [
    "A Ibex", "1.20", "0.45", "German", "0.20", "0.50", "West side",
    "A Ibex", "0.30", "0.10", "1.03",
  ]
  tab.click("Download CSV")
  expect tab.downloads()[0].body
    .contains(",0.30,0.10,German,0.45,0.20,0.50,West side,1.03,1.20,0\r\n")
}

test "a mount's height takes from the concrete, and changes no headroom or share" {
  tab = open_tab("/")
  enter(tab, "Mount height", "1.00")
  tab.click("Final sheet")
  expect tab.texts(css("tr:has(.scope-0) :is(th, td)"))[9..11] == ["0.65", "1.00"]
  expect csv_column(tab, "Concrete (m)") == ["0.65", "1.80", "1.70", "1.50"]
  expect csv_column(tab, "Headroom (m)") == ["0.60", "0.35", "0.52", "0.79"]
  expect csv_column(tab, "Hidden (%)") == ["28.19", "25.50", "28.43", "35.36"]
}

test "an empty sheet doesn't claim to pass" {
  tab = open_tab("/")
  for _ in 0..4 { tab.click(css(".remove")) }
  tab.click("Final sheet")
  expect tab.texts(css(".sheet .verdict")) == ["Nothing to check yet"]
    and tab.is_disabled("Download CSV")
}

test "the spreadsheet is marked as UTF-8, which Excel needs for a dash or a name in Tibetan" {
  tab = open_tab("/")
  enter(tab, "Name", "སྐྱིན")
  tab.click("Final sheet")
  tab.click("Download CSV")
  text = tab.downloads()[0].body
  expect text.starts_with("\u{feff}Pier,") and text.contains("A,སྐྱིན,4.20,")
}

fn right_edge(box: BoundingBox) -> F64 { box.x + box.width }

fn fullest(name: Name) -> Layout {
  widest = Telescope {
    id: 0,
    name,
    x: 2985,
    y: 2985,
    pier_height: 400,
    tube_length: 400,
    tube_width: 120,
    parking: :east,
    dew_shield: 100,
    camera: 100,
    mount_height: 100,
    saddle: 60,
    counterweight: 120,
    tube_side: :west,
  }

  var plan = example.high_valley()
  plan.rebuild(Building { ..plan.room, length: 3000, width: 3000 })
  for id in 0..8 { plan.put(Telescope { ..widest, id }) }

  // This one has the longest words, and fails in every way.
  plan.put(Telescope { ..widest, mount: :german, parking: :upright, pier_height: 40 })
  plan
}

fn example_with_long_name() -> Layout {
  var plan = example.high_valley()
  plan.put(Telescope { ..plan.telescopes[0], name: Name("W".repeat(24)) })
  plan
}

test "the sheet fits on paper with a long name, and with every figure and name at its widest" {
  set_time_limit(120s)
  plan = each(
    example_with_long_name(),
    fullest(Name("W".repeat(24))),
    fullest("GROWTH_INDIA_WIDEFIELD_2"),
    fullest("Himalayan Chandra Tel. 2"),
  )

  tab = open_with(plan)
  tab.click("Final sheet")

  // A4 has room for 718 pixels between margins of a centimeter, and Letter for more.
  tab.resize(718, 1040)
  tab.set_printing(true)
  boxes = tab.bounding_boxes(css(".sheet :is(th, td, p, li, figure)"))
  expect boxes.all(box => right_edge(box) <= 718.0)
  expect tab.count(css("figure")) == plan.telescopes.size
}

// The open roof starts 8.50 m from the west wall, which is drawn at 96.3, and 5.40 m is 302 units.
test "the sheet shows the roof open, and leaves the planner's shut" {
  tab = open_tab("/")
  tab.set_frame_rate(5)
  tab.click("Close the roof")
  wait(5s)
  tab.click("Final sheet")
  expect tab.count(css(".sheet .roof[d^='M571.7 ']")) == 2
  tab.click("Back to the planner")
  expect tab.is_visible("The roof is shut, and touched nothing.")
  expect tab.count(css(".floor-plan .roof[d^='M96.3 ']")) == 2
}

// The class and the outline of an element, and of everything in it, in order.
fn drawn(tab: BrowserTab, selector: Str) -> List<Text> {
  var found = ["class", "d"].filter_map(name => tab.attribute(css(selector), name))
  for position in 1..=tab.count(css("{selector} > *")) {
    found += drawn(tab, "{selector} > :nth-child({position})")
  }

  found
}

fn sheet_of(tab: BrowserTab) -> (List<Text>, Int, List<Text>) {
  tab.click("Final sheet")
  (tab.texts(css(".sheet")), tab.count(css(".sheet *")), drawn(tab, ".sheet .floor-plan"))
}

// All that the page remembers, apart from the layout.
type Habit = select | start_closing | close_roof | aim | turn_model | trace | change_topic | sort

test "a layout's sheet is the same as on a first visit, whatever was done before it" {
  set_time_limit(120s)
  tab = open_tab("/")
  tab.set_frame_rate(5)
  enter(tab, "Pier height", "2.3")
  enter(tab, "From west wall", "6.1")
  first_visit = sheet_of(open_tab("/"))
  for habit in Habit.all {
    match habit {
      :select => tab.click(css(".entry.scope-3"))
      :start_closing => {
        tab.click("Close the roof")
        wait(1500ms)
      }
      :close_roof => wait(5s)
      :aim => tab.press_in("Sky chart", "down")
      :turn_model => tab.press_in("Model of the observatory", "left")
      :trace => tab.type("Trace the path of", "Polaris")
      :change_topic => tab.click("Heights")
      :sort => for control in ["Final sheet", "Headroom", "Walls", "Back to the planner"] {
        tab.click(control)
      }
    }

    expect sheet_of(tab) == first_visit
    tab.click("Back to the planner")
  }
}

// That's about four spaces, and there's one on each side of a tube's "×".
const least_gap = 14.0

fn expect_tidy_columns(tab: BrowserTab, table: Str) {
  titles = tab.texts(css("{table} thead th span"))
  headings = tab.bounding_boxes(css("{table} thead th span"))
  cells = tab.bounding_boxes(css("{table} tbody tr > * > *"))
  expect not cells.is_empty() and cells.size == tab.count(css("{table} tbody tr > *"))
  for row in (headings + cells).chunks(headings.size) {
    for index, box in row {
      offset = if titles[index] is "Telescope" | "Parks" | "Check" | "Mount" | "Tube parks on" {
        box.x - headings[index].x
      } else {
        right_edge(box) - right_edge(headings[index])
      }

      expect offset.abs() < 1.0
      expect titles[index] is "Telescope" | "Check" or box.height < 1.5 * headings[index].height
      if index > 0 { expect box.x - right_edge(row[index - 1]) >= least_gap }
    }
  }
}

test "every heading is over its column and the columns are apart, on any screen and on paper" {
  set_time_limit(120s)
  tab = if each(true, false) { open_tab("/") } else { open_with(fullest(Name("W".repeat(24)))) }
  tab.click("Final sheet")
  tab.click("Walls")
  for (width, is_printing) in [
    (1280, false), (718, false), (360, false), (718, true), (1047, true),
  ] {
    tab.resize(width, 1040)
    tab.set_printing(is_printing)
    for position in 1..=4 {
      expect_tidy_columns(tab, ".sheet section:nth-of-type({position})")
    }
  }
}

test "every point of the ridge line is tied to its angle, and a length to its unit" {
  tab = open_tab("/")
  tab.click("Final sheet")
  for point, angle in example.high_valley().skyline.heights {
    expect tab.has_text(css(".ridge"), " {ridge.point_names[point]}\u{a0}{angle}°")
  }

  expect tab.has_text(css(".building"), "8.00\u{a0}m")
}

test "the spreadsheet has an apostrophe before a name that it would run as a formula" {
  name = each("=A1", "+A", "-A", "@A")
  tab = open_tab("/")
  enter(tab, "Name", name)
  tab.click("Final sheet")
  expect csv_column(tab, "Telescope") == ["'{name}", "Snow Leopard", "Kiang", "Pika"]
}
