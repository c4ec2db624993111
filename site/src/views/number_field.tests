import test_tabs { css, open_tab }
import ../helpers { EndingKey, Method, enter, enter_by, figure_for, warnings }

with test_tabs

test "an entry that isn't just a number in the field's unit is refused, however it's made" {
  set_time_limit(120s)
  (method, ending) = (each(Method.all), each(EndingKey.all))
  tab = open_tab("/")
  tab.click("Building")
  entries = [
    ("Lowest useful altitude", "2,5"),
    ("Lowest useful altitude", "2 5"),
    ("Lowest useful altitude", "\u{2212}5"),
    ("Dew shield", "1 ft"),
    ("Tube length", "3'"),
    ("Pier height", "\u{2212}2"),
    ("Wall height", "5 ft"),
  ]

  for index, (field, text) in entries {
    before = tab.value(field)
    enter_by(tab, field, text, method, ending)
    expect tab.value(field) == before and warnings(tab).size == index + 1
  }

  expect tab.texts(css(".hidden-share")) == ["28.19% hidden"] and tab.is_disabled("Undo")
}

test "a number may come with its unit, and Up then steps from it" {
  tab = open_tab("/")
  enter(tab, "Pier height", "1.90 m")
  expect tab.texts(css(".hidden-share")) == ["25.89% hidden"]
  expect figure_for(tab, 0, "Headroom (m)") == "0.35"
  tab.press_in("Pier height", "up")
  expect tab.value("Pier height") == "1.91" and figure_for(tab, 0, "Pier height (m)") == "1.91"
  enter(tab, "Lowest useful altitude", "30°")
  expect tab.texts(css(".hidden-share")) == ["0.00% hidden above 30°"] and warnings(tab) == []
}
