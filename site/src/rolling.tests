import test_tabs { BrowserTab, css, open_tab, wait }
import ./helpers { enter }

with test_tabs

fn start_closing() -> BrowserTab {
  tab = open_tab("/")
  tab.set_frame_rate(5)
  tab.click("Close the roof")
  tab
}

test "the roof shuts over a layout that passes, and opens again" {
  tab = start_closing()
  wait(5s)
  expect tab.is_visible("The roof is shut, and touched nothing.") and tab.count(css(".sight")) == 0
  tab.click("Open the roof")
  wait(5s)
  expect tab.is_visible("The roof is open.") and tab.count(css(".sight")) == 1
}

test "the roof can be sent back from halfway" {
  tab = start_closing()
  wait(2s)
  expect tab.is_visible("Closing…")
  tab.click("Open the roof")
  wait(2500ms)
  expect tab.is_visible("The roof is open.")
}

// The gable starts 8.50 m from the west wall, and the east side of Ibex is 4.35 m from it.
test "a shut roof goes back to a pier that's raised into its way, and on once that's lowered" {
  tab = start_closing()
  wait(5s)
  enter(tab, "Pier height", "2.3")
  expect tab.is_visible("The roof strikes Ibex after 4.15\u{a0}m of its 8.50\u{a0}m.")
  expect tab.texts(css(".instrument.struck")) == ["A"]
  expect tab.count(css(".floor-plan .roof[d^='M339.6 ']")) == 2
  wait(5s)
  enter(tab, "Pier height", "2.2")
  expect tab.is_visible("Closing…")
  wait(3s)
  expect tab.is_visible("The roof is shut, and touched nothing.")
}

// Snow Leopard's tube then ends 0.50 m past the east wall, and its top is 0.05 m above that wall.
test "the back gable strikes a tube that parks over the end wall, though it's under the beam" {
  tab = start_closing()
  tab.click(css(".entry.scope-1"))
  enter(tab, "From west wall", "7.5")
  wait(5s)
  expect tab.texts(css(".viewer [role=status]"))
    == ["The roof strikes Snow Leopard after 8.00 m of its 8.50 m."]
}

test "how far the roof gets depends on the way that it rolls" {
  tab = start_closing()
  enter(tab, "Pier height", "2.30")
  tab.click("Building")
  for (side, rolled, travel) in [
    ("west", "4.55", "8.50"), ("south", "1.60", "5.90"), ("north", "3.60", "5.90"),
  ] {
    tab.type("Roof rolls to the", side)
    wait(5s)
    expect tab.texts(css(".viewer [role=status]"))
      == ["The roof strikes Ibex after {rolled} m of its {travel} m."]
  }
}

test "the roof stops at the tube or the counterweight, whichever parks toward it" {
  tab = open_tab("/")
  tab.set_frame_rate(5)
  tab.type("Mount", "German")
  enter(tab, "Counterweight", "0.70")
  enter(tab, "Pier height", "2.30")
  tab.click("Close the roof")
  wait(5s)
  for (side, rolled) in [("East side", "3.80"), ("West side", "3.60")] {
    tab.type("Tube parks on", side)
    expect tab.texts(css(".viewer [role=status]"))
      == ["The roof strikes Ibex after {rolled} m of its 8.50 m."]
  }
}
