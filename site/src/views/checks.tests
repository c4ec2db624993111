import test_tabs { css, open_tab }
import ../helpers { enter }

with test_tabs

test "nothing is marked in a layout that passes" {
  expect open_tab("/").count(css(".failing, .flag, .flagged")) == 0
}

test "a collision marks both telescopes, and only the roof is said to be sound" {
  tab = open_tab("/")
  enter(tab, "From west wall", "5.7")
  expect tab.texts(css(".verdict.failing")) == ["Layout fails: 1 problem"]
  expect tab.texts(css(".findings li")) == [
    "Ibex and Pika can swing into each other.",
    "The roof clears every parked telescope, with 0.35 m or more of headroom.",
  ]
  expect tab.texts(css(".entry:has(.flag) .name")) == ["Ibex", "Pika"]
}

test "the last centimeter of headroom decides, and then only the tubes are said to be sound" {
  tab = open_tab("/")
  enter(tab, "Pier height", "2.24")
  expect tab.texts(css(".verdict")) == ["Layout passes"]
  expect tab.texts(css(".findings li")) == [
    "Every tube swings freely.",
    "The roof clears every parked telescope, with 0.01 m or more of headroom.",
  ]
  enter(tab, "Pier height", "2.25")
  expect tab.texts(css(".verdict.failing")) == ["Layout fails: 1 problem"]
  expect tab.texts(css(".findings li"))
    == ["The roof strikes Ibex, which parks 0.01 m too high.", "Every tube swings freely."]
  expect tab.texts(css(".entry:has(.flag) .name")) == ["Ibex"]
}

test "nothing is said to be sound on an empty floor" {
  tab = open_tab("/")
  for _ in 0..4 { tab.click(css(".remove")) }
  expect tab.texts(css(".findings li")) == ["There are no telescopes to check."]
}

// These tubes reach 16 cm, and so miss each other, while the piers' corners overlap by 3 cm.
test "two piers can't share any floor, however short their tubes are" {
  tab = open_tab("/")
  for id in [0, 3] {
    tab.click(css(".entry.scope-{id}"))
    enter(tab, "Tube length", "0.3")
    enter(tab, "Tube width", "0.1")
  }

  enter(tab, "From west wall", "4.47")
  enter(tab, "From south wall", "1.97")
  expect tab.texts(css(".verdict")) == ["Layout fails: 1 problem"]
  expect tab.texts(css(".findings .failing")) == ["The piers of Ibex and Pika touch or overlap."]
  expect tab.texts(css(".entry:has(.flag) .name")) == ["Ibex", "Pika"]
  expect tab.texts(css(".floor-plan .flagged .name")) == ["Ibex", "Pika"]
  expect tab.texts(css(".instrument.flagged")) == ["D", "A"]
  tab.click("Final sheet")
  expect tab.texts(css("td.wrap")) == ["Collides", "Passes", "Passes", "Collides"]
}

test "a pier that's lower than its mount fails, and is marked" {
  tab = open_tab("/")
  enter(tab, "Mount height", "1.00")
  enter(tab, "Pier height", "1.00")
  expect tab.texts(css(".worked-out span"))[1] == "Concrete 0.00 m"
  expect tab.count(css(".failing, .flag, .flagged")) == 0
  enter(tab, "Pier height", "0.90")
  expect tab.texts(css(".verdict.failing")) == ["Layout fails: 1 problem"]
  expect tab.texts(css(".findings .failing"))
    == ["The pier of Ibex is 0.10 m too low for its mount."]
  expect tab.texts(css(".entry:has(.flag) .name")) == ["Ibex"]
  tab.click("Heights")
  expect tab.texts(css(".section .flagged")) == ["A"]
  tab.click("Final sheet")
  expect tab.texts(css("td.wrap")) == ["Pier too low", "Passes", "Passes", "Passes"]
}
