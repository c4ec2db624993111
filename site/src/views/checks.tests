import test_tabs { css, open_tab }
import ../helpers { enter, is_in_sight, open_with, problems_shown }
import ../rules/building { Building }
import ../rules/layout { Layout }
import ../rules/ridge { Ridge }
import ../rules/telescope { Telescope }

with test_tabs

const swings_clear = "Every tube swings clear of its neighbors, the walls and the floor."
const own_pier = "No tube or counterweight is checked against its own pier."

test "nothing is marked in a layout that passes" {
  expect open_tab("/").count(css(".failing, .flag, .flagged")) == 0
}

test "a collision marks both telescopes, and only the roof is said to be sound" {
  tab = open_tab("/")
  enter(tab, "From west wall", "5.7")
  expect tab.texts(css(".verdict.failing")) == ["Layout fails: 1 problem"]
  expect tab.texts(css(".findings li")) == [
    "Ibex and Pika can swing into each other.",
    "The roof clears every parked telescope, with 0.35 m or more of headroom.",
  ]
  expect tab.texts(css(".entry:has(.flag) .name")) == ["Ibex", "Pika"]
}

test "the last centimeter of headroom decides, and then only the tubes are said to be sound" {
  tab = open_tab("/")
  enter(tab, "Pier height", "2.24")
  expect tab.texts(css(".verdict")) == ["Layout passes"]
  expect tab.texts(css(".findings li"))
    == [swings_clear, "The roof clears every parked telescope, with 0.01 m or more of headroom."]
  enter(tab, "Pier height", "2.25")
  expect tab.texts(css(".verdict.failing")) == ["Layout fails: 1 problem"]
  expect tab.texts(css(".findings li"))
    == ["The roof strikes Ibex, which parks 0.01 m too high.", swings_clear]
  expect tab.texts(css(".entry:has(.flag) .name")) == ["Ibex"]
}

test "nothing is said to be sound on an empty floor" {
  tab = open_tab("/")
  for _ in 0..4 { tab.click(css(".remove")) }
  expect tab.texts(css(".findings li")) == ["There are no telescopes to check."]
}

// These tubes reach 16 cm, and so miss each other, while the piers' corners overlap by 3 cm.
test "two piers can't share any floor, however short their tubes are" {
  tab = open_tab("/")
  for id in [0, 3] {
    tab.click(css(".entry.scope-{id}"))
    enter(tab, "Tube length", "0.3")
    enter(tab, "Tube width", "0.1")
  }

  enter(tab, "From west wall", "4.47")
  enter(tab, "From south wall", "1.97")
  expect tab.texts(css(".verdict")) == ["Layout fails: 1 problem"]
  expect problems_shown(tab) == ["The piers of Ibex and Pika touch or overlap."]
  expect tab.texts(css(".entry:has(.flag) .name")) == ["Ibex", "Pika"]
  expect tab.texts(css(".floor-plan .flagged .name")) == ["Ibex", "Pika"]
  expect tab.texts(css(".instrument.flagged")) == ["D", "A"]
  tab.click("Final sheet")
  expect tab.texts(css("td.wrap")) == ["Collides", "Passes", "Passes", "Collides"]
}

test "a pier that's lower than its mount fails, and is marked" {
  tab = open_tab("/")
  enter(tab, "Mount height", "1.00")
  enter(tab, "Pier height", "1.00")
  expect tab.texts(css(".worked-out span"))[1] == "Concrete 0.00 m"
  expect tab.count(css(".failing, .flag, .flagged")) == 0
  enter(tab, "Pier height", "0.90")
  expect tab.texts(css(".verdict.failing")) == ["Layout fails: 1 problem"]
  expect problems_shown(tab) == ["The pier of Ibex is 0.10 m too low for its mount."]
  expect tab.texts(css(".entry:has(.flag) .name")) == ["Ibex"]
  tab.click("Heights")
  expect tab.texts(css(".section .flagged")) == ["A"]
  tab.click("Final sheet")
  expect tab.texts(css("td.wrap")) == ["Pier too low", "Passes", "Passes", "Passes"]
}

// The lower half of this tube is 5 cm into its own pier.
test "a tube that's in its own pier passes, and the page says that this isn't checked" {
  tab = open_tab("/")
  tab.resize(1440, 900)
  tab.type("Mount", "German")
  enter(tab, "Saddle", "0.10")
  tab.type("Parks", "Upright")
  roof_clears = "The roof clears every parked telescope, with 0.15 m or more of headroom."
  expect tab.texts(css(".verdict")) == ["Layout passes"]
  expect tab.texts(css(".checks")) == ["Checks {swings_clear} {roof_clears} {own_pier}"]
  for part in ["h2", "ul", "p"] { expect is_in_sight(tab, ".checks {part}", ".checks") }
  tab.click("Final sheet")
  tab.set_printing(true)
  expect tab.texts(css(".findings li")) == [swings_clear, roof_clears] and tab.is_visible(own_pier)
  expect not tab.has_text(css("body"), "swings freely")
}

test "a layout that fails is also said not to be checked against its own piers" {
  tab = open_tab("/")
  enter(tab, "From west wall", "5.60")
  enter(tab, "From south wall", "2.60")
  expect tab.texts(css(".verdict")) == ["Layout fails: 1 problem"]
  expect problems_shown(tab) == ["Ibex and Kiang can swing into each other."]
  expect tab.is_visible(own_pier) and not tab.is_visible(swings_clear)
  for _ in 0..4 { tab.click(css(".remove")) }
  expect not tab.is_visible(own_pier) and not tab.is_visible(swings_clear)
}

type FewTelescopes = List<Telescope> where it.size <= 3

test "for any layout, Checks and the sheet tick only what was checked, and say what wasn't" (
  room: Building,
  telescopes: FewTelescopes,
) {
  set_time_limit(5m)
  plan = Layout(room, Ridge.level(0), telescopes)
  has_any = not plan.telescopes.is_empty()
  var checked = List<Text>()
  if has_any and plan.telescopes.all(scope => plan.within_reach(scope).is_empty()) {
    checked.push(swings_clear)
  }

  if plan.least_headroom() is some(least) and least > 0 {
    headroom = wording.spoken_meters(least)
    checked.push("The roof clears every parked telescope, with {headroom} or more of headroom.")
  }

  tab = open_with(plan)
  for screen in [".checks", ".sheet"] {
    if screen == ".sheet" { tab.click("Final sheet") }
    expect tab.texts(css("{screen} .findings li:not(.failing):has(svg)")) == checked
    expect tab.count(css("{screen} p:not(:has(svg))", text: own_pier))
      == if has_any { 1 } else { 0 }
  }
}
