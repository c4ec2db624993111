import test_tabs { css, open_tab }
import ../helpers { count_dots, enter }

with test_tabs

// The sunrise equation gives the first figure, and a separate program gave the second.
test "a low target is in view for only part of the time that it's up" {
  tab = open_tab("/")
  expect tab.texts(css(".watch"))
    == ["It's up for 9 h 12 min a day, and Ibex has a clear line to it for 6 h 19 min."]
  expect count_dots(tab, ".track.in-view") == 379
}

test "going south, Polaris sinks behind the ridge and then below the horizon" {
  tab = open_tab("/")
  tab.type("Trace the path of", "Polaris")
  expect tab.texts(css(".watch strong")) == ["23 h 56 min"]
  enter(tab, "Latitude, ° north", "15")
  expect tab.texts(css(".watch strong")) == ["0 h 00 min"]
  enter(tab, "Latitude, ° north", "-5")
  enter(tab, "Latitude, ° north", "95")
  expect tab.is_visible("It never rises here.")
    and tab.is_visible("Enter a latitude from -90° to 90°.")
}
