import test_tabs { css, open_tab }
import ../helpers { count_dots, enter, enter_by, warnings }

with test_tabs

// The sunrise equation gives the first figure, and a separate program gave the second.
test "a low target is in view for only part of the time that it's up" {
  tab = open_tab("/")
  expect tab.texts(css(".watch"))
    == ["It's up for 9 h 12 min a day, and Ibex has a clear line to it for 6 h 19 min."]
  expect count_dots(tab, ".track.in-view") == 379
}

test "going south, Polaris sinks behind the ridge and then below the horizon" {
  tab = open_tab("/")
  tab.type("Trace the path of", "Polaris")
  expect tab.texts(css(".watch strong")) == ["23 h 56 min"]
  enter(tab, "Latitude, ° north", "15")
  expect tab.texts(css(".watch strong")) == ["0 h 00 min"]
  enter(tab, "Latitude, ° north", "-5")
  enter(tab, "Latitude, ° north", "95")
  expect tab.is_visible("It never rises here.")
    and tab.is_visible("Enter a latitude from -90° to 90°.")
}

test "a true minus is a southern latitude, and an S is refused with a word on the sign" {
  field = "Latitude, ° north"
  southern = "It's up for 17 h 12 min a day, and Ibex has a clear line to it for 13 h 41 min."
  tab = open_tab("/")
  tab.type("Trace the path of", "Omega Centauri")
  enter_by(tab, field, each("-30.2", "\u{2212}30.2"), :pasting, :enter)
  expect tab.texts(css(".watch")) == [southern] and warnings(tab) == []
  enter_by(tab, field, "30.2S", :typing, :enter)
  enter_by(tab, field, "30.2° S", :pasting, :enter)
  expect warnings(tab).map(warning => warning.contains("south is negative")) == [true, true]
  expect tab.texts(css(".watch")) == [southern] and tab.value(field) == "-30.2"
  tab.click("Undo")
  expect tab.value(field) == "32.8" and tab.is_disabled("Undo")
  expect tab.texts(css(".watch"))
    == ["It's up for 6 h 02 min a day, and Ibex has a clear line to it for 0 h 00 min."]
}

test "each target has its own hours" {
  tab = open_tab("/")
  for (target, up, clear) in [
    ("Orion Nebula", "11 h 30 min", "9 h 55 min"),
    ("Pleiades", "14 h 12 min", "11 h 03 min"),
    ("Andromeda Galaxy", "16 h 34 min", "11 h 50 min"),
    ("Bode's Galaxy", "23 h 56 min", "13 h 46 min"),
  ] {
    tab.type("Trace the path of", target)
    expect tab.texts(css(".watch"))
      == ["It's up for {up} a day, and Ibex has a clear line to it for {clear}."]
  }
}

test "the latitude goes as far as each pole, and no further" {
  (field, refusal) = ("Latitude, ° north", "Enter a latitude from -90° to 90°.")
  tab = open_tab("/")
  tab.type("Trace the path of", "Pleiades")
  enter(tab, field, "90")
  expect tab.texts(css(".watch"))
    == ["It's up for 23 h 56 min a day, and Ibex has a clear line to it for 20 h 21 min."]
  tab.press("up")
  expect tab.value(field) == "90.0" and warnings(tab) == [refusal]
  enter(tab, field, "-90")
  expect tab.texts(css(".watch")) == ["It never rises here."]
  enter(tab, field, "-90.1")
  expect tab.value(field) == "-90.0" and warnings(tab) == [refusal, refusal]
}
