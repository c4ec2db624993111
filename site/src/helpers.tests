import csv
import json
import test_tabs { BrowserTab, css, open_blank_tab, open_tab }
import ./example
import ./rules/layout { Layout }

// The editor's tabs.
pub const topics: List<Text> = ["Floor plan", "Heights", "Building", "Ridge line"]

// Clicking these in turn shows every screen.
pub const screens: List<Text> = topics + ["Final sheet"]

// Opens the page in a browser that has kept this layout.
pub fn open_with(plan: Layout) -> BrowserTab { open_stored(json.encode(plan)) }

// The same, for a layout in any format.
pub fn open_stored(text: Str) -> BrowserTab {
  tab = open_blank_tab()
  tab.store(:local, "layout", text)
  tab.visit("/")
  tab
}

// The example, with this as its lowest useful altitude.
pub fn open_above(degrees: Int) -> BrowserTab {
  tab = open_tab("/")
  enter(tab, "Lowest useful altitude", "{degrees}")
  tab
}

// Saves a layout as another tab would. A tab that's frozen, or in the browser's back/forward cache,
// doesn't hear of that.
pub fn save_from_other_tab(tab: BrowserTab, plan: Layout, is_heard: Bool = true) {
  tab.store(:local, "layout", json.encode(plan), is_heard: is_heard)
}

// Nothing is stored until the example has been changed.
pub fn stored_layout(tab: BrowserTab) -> Layout {
  json.decode<Layout>(tab.stored(:local, "layout") else return example.high_valley())
}

// Chooses a file with this text for Open.
pub fn open_text(tab: BrowserTab, text: Str) {
  tab.add_file("chosen.json", "application/json", text.bytes)
  tab.type(css("input[type=file]"), "chosen.json")
}

// Presses a piece of a drawing and moves it by some of the drawing's units, without letting go.
pub fn pull(tab: BrowserTab, drawing: Str, piece: Str, right: F64, up: F64) {
  tab.hover(css("{drawing} {piece}"))
  (frame, start) = (tab.bounding_box(css(drawing)), tab.bounding_box(css("{drawing} {piece}")))
  pixels_per_unit = frame.width / 640.0
  tab.pointer_down()
  tab.point_at(
    css(drawing),
    (start.x + start.width / 2.0 - frame.x) / pixels_per_unit + right,
    (start.y + start.height / 2.0 - frame.y) / pixels_per_unit - up,
  )
}

pub fn problems_shown(tab: BrowserTab) -> List<Text> { tab.texts(css(".findings .failing")) }

pub fn enter(tab: BrowserTab, field: Str, text: Str) {
  tab.type(field, text)
  tab.press("enter")
}

pub fn count_dots(tab: BrowserTab, selector: Str) -> Int {
  path = tab.attribute(css(selector), "d") else panic("the path isn't drawn")
  path.bytes.count(byte => byte == 'M')
}

// The numbers in an attribute of a shape, such as a path's coordinates.
pub fn numbers_in(tab: BrowserTab, target: Str, attribute: Str) -> List<F64> {
  var text = tab.attribute(target, attribute) else panic("the shape has no {attribute}")
  for command in ["M", "L", "H", "V", "Z"] { text = text.replace(command, " ") }
  text.words().map(word => word.to_float() else panic("{word} isn't a number"))
}

// The cells under one heading of the CSV. The sheet has to be showing.
pub fn csv_column(tab: BrowserTab, heading: Str) -> List<Text> {
  tab.click("Download CSV")
  file = tab.downloads().last() else panic("nothing was downloaded")
  text = file.text()
  var reader = csv.named_reader(text, ','), cells = List<Text>()
  while reader.next() {
    cells.push(reader.get(heading) else panic("there's no {heading}"))
  }

  cells
}

pub fn equip_ibex(tab: BrowserTab) {
  enter(tab, "Dew shield", "0.30")
  enter(tab, "Camera", "0.10")
}

pub fn radius_shown(tab: BrowserTab) -> Text { tab.texts(css(".worked-out strong"))[0] }

// Reads one telescope's cell from the CSV, and comes back to the planner.
pub fn figure_for(tab: BrowserTab, id: Int, heading: Str) -> Text {
  tab.click("Final sheet")
  cells = csv_column(tab, heading)
  tab.click("Back to the planner")
  cells[id]
}

// The warnings that are showing, oldest first.
pub fn warnings(tab: BrowserTab) -> List<Text> {
  tab.texts(css(".toast[data-kind=warning]"))
    .reversed()
    .map(text => Text(text.strip_suffix(" ×") else text))
}

// Whether all of something is in a window 900 high, and isn't cut off by its panel.
pub fn is_in_sight(tab: BrowserTab, target: Str, panel: Str) -> Bool {
  (box, frame) = (tab.bounding_box(css(target)), tab.bounding_box(css(panel)))
  box.y >= max(0.0, frame.y) and box.y + box.height <= min(900.0, frame.y + frame.height)
}

pub type Method = typing | pasting
pub type EndingKey = enter | tab

// Replaces what's in a field, and ends the entry.
pub fn enter_by(tab: BrowserTab, field: Str, text: Str, method: Method, ending: EndingKey) {
  match method {
    :typing => tab.type(field, text)
    :pasting => {
      tab.press_in(field, "ctrl+a")
      tab.paste(field, text)
    }
  }

  tab.press(ending.name)
}
