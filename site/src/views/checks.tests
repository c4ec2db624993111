import test_tabs { css, open_tab }
import ../helpers { enter }

with test_tabs

test "nothing is marked in a layout that passes" {
  expect open_tab("/").count(css(".failing, .flag, .flagged")) == 0
}

test "a collision marks both telescopes, and only the roof is said to be sound" {
  tab = open_tab("/")
  enter(tab, "From west wall", "5.7")
  expect tab.texts(css(".verdict.failing")) == ["Layout fails: 1 problem"]
  expect tab.texts(css(".findings li")) == [
    "Ibex and Pika can swing into each other.",
    "The roof clears every parked telescope by 0.35 m or more.",
  ]
  expect tab.texts(css(".entry:has(.flag) .name")) == ["Ibex", "Pika"]
}

test "the last centimeter of headroom decides, and then only the tubes are said to be sound" {
  tab = open_tab("/")
  enter(tab, "Pier height", "2.24")
  expect tab.texts(css(".verdict")) == ["Layout passes"]
  expect tab.texts(css(".findings li"))
    == ["Every tube swings freely.", "The roof clears every parked telescope by 0.01 m or more."]
  enter(tab, "Pier height", "2.25")
  expect tab.texts(css(".verdict.failing")) == ["Layout fails: 1 problem"]
  expect tab.texts(css(".findings li"))
    == ["The roof strikes Ibex, which parks 0.01 m too high.", "Every tube swings freely."]
  expect tab.texts(css(".entry:has(.flag) .name")) == ["Ibex"]
}

test "nothing is said to be sound on an empty floor" {
  tab = open_tab("/")
  for _ in 0..4 { tab.click(css(".remove")) }
  expect tab.texts(css(".findings li")) == ["There are no telescopes to check."]
}
