import test_tabs { BrowserTab, css, open_tab }
import ../helpers { csv_column, enter, numbers_in, open_above, pull }

with test_tabs

test "fitting a pier under the roof leaves 5 cm, and lands on the curve" {
  tab = open_tab("/")
  tab.click("Heights")
  expect tab.has_text(css(".limit"), "The roof clears Ibex on a pier of up to 2.24\u{a0}m.")
  expect tab.attribute(css(".forbidden"), "x") == "336.2"
  tab.click("Fit under the roof")
  expect tab.value("Pier height") == "2.20" and tab.texts(css(".now")) == ["74.78% open sky"]
  expect (tab.attribute(css(".curve"), "d") else "").contains("L330 34.7L")
}

fn expect_dot_on_curve(tab: BrowserTab) {
  dot = ["cx", "cy"].map(name => numbers_in(tab, css(".trade-off circle"), name)[0])
  corners = numbers_in(tab, css(".curve"), "d").chunks(2).map(pair => (pair[0], pair[1]))
  expect corners.has((dot[0], dot[1]))
  for at in 1..corners.size { expect corners[at - 1].0 < corners[at].0 }
}

test "a telescope's share is the same figure wherever it's shown, and the curve goes through it" {
  set_time_limit(120s)
  (degrees, pier_height) = each((30, "0.90"), (7, "0.40"), (12, "4.00"), (45, "0.53"))
  tab = open_above(degrees)
  tab.click(css(".entry.scope-3"))
  enter(tab, "Pier height", pier_height)
  tab.click("Heights")
  open = tab.texts(css(".shares .number"))[0].replace("%", "")
  hidden = tab.texts(css(".hidden-share strong"))[0].replace("%", "")
  expect tab.texts(css(".now")) == ["{open}% open sky above {degrees}°"]
  expect_dot_on_curve(tab)
  for selected in [3, 0] {
    tab.click(css(".entry.scope-{selected}"))
    expect tab.texts(css(".entry.scope-3 small")) == ["{hidden}% hidden"]
  }

  tab.click("Final sheet")
  expect tab.texts(css("section:last-of-type tr:has(.scope-3) :is(th, td)"))[5..] == [hidden, open]
  expect csv_column(tab, "Hidden (%)")[3] == hidden and csv_column(tab, "Open sky (%)")[3] == open
}

test "the whole curve is of the useful sky" {
  tab = open_above(30)
  tab.click("Heights")

  // Ibex loses nothing on a pier of 2.20 m, which is drawn at 330, and 100% is drawn at 10.
  expect (tab.attribute(css(".curve"), "d") else "").contains("L330 10L")
}

test "the curve goes through a pier's share while it's being dragged" {
  tab = open_above(30)
  tab.click("Heights")
  pull(tab, ".section", ".scope-0 .letter", 0.0, -48.0)
  expect tab.value("Pier height") == "0.90"
  expect_dot_on_curve(tab)
}

test "there's nothing to fit when no pier is low enough" {
  tab = open_tab("/")
  tab.click("Heights")
  enter(tab, "Tube length", "4")
  tab.type("Parks", "Upright")
  expect tab.texts(css(".limit")) == ["No pier is low enough for the roof to clear Ibex."]
}

test "there's nothing to fit if the pier would be too low for its mount" {
  tab = open_tab("/")
  tab.click("Heights")
  tab.type("Parks", "Upright")
  enter(tab, "Dew shield", "1.00")
  for mount_height in ["1.00", "0.76"] {
    enter(tab, "Mount height", mount_height)
    expect not tab.is_visible("Fit under the roof")
  }

  enter(tab, "Mount height", "0.75")
  tab.click("Fit under the roof")
  expect tab.value("Pier height") == "0.75"
}

test "tabbing past the other telescopes to the button fits the one that was selected" {
  tab = open_tab("/")
  tab.click("Heights")
  for _ in 0..10 {
    if not tab.is_focused("Fit under the roof") { tab.press("tab") }
  }

  tab.press("enter")
  expect tab.value("Name") == "Ibex" and tab.value("Pier height") == "2.20"
}
