// Telescopes that share a name, on every screen and in the files.
import json
import test_tabs { BrowserTab, css, open_tab, wait }
import ./helpers { enter, problems_shown, screens }
import ./rules/layout { Layout }

with test_tabs

test "a name that's shared is given with its letter, until it's no longer shared" {
  tab = open_tab("/")
  tab.set_frame_rate(5)
  enter(tab, "Name", "Kiang")
  enter(tab, "Pier height", "2.3")
  tab.click("Close the roof")
  wait(5s)
  for name in ["Kiang (A)", "Kiang"] {
    if name == "Kiang" {
      tab.click(css(".entry.scope-2"))
      tab.click("Remove Kiang (C)")
    }

    expect problems_shown(tab) == ["The roof strikes {name}, which parks 0.06 m too high."]
    expect tab.texts(css(".sky h2")) == ["The sky from {name}"]
    expect tab.is_visible("The roof strikes {name} after 4.15\u{a0}m of its 8.50\u{a0}m.")
  }
}

test "namesakes that collide are told apart, and the files keep their names as typed" {
  tab = open_tab("/")
  enter(tab, "Name", "Kiang")
  enter(tab, "From west wall", "5.6")
  enter(tab, "From south wall", "2.6")
  expect problems_shown(tab) == ["Kiang (A) and Kiang (C) can swing into each other."]
  expect tab.value("Name") == "Kiang"
  tab.click("Final sheet")
  tab.click("Download CSV")
  rows = tab.downloads()[0].text().lines().map(row => Text(row))
  expect rows[1].starts_with("A,Kiang,5.60,2.60,") and rows[3].starts_with("C,Kiang,5.60,3.80,")
  tab.click("Save")
  expect json.decode<Layout>(tab.downloads()[1].text()).telescopes.map(scope => Text(scope.name))
    == ["Kiang", "Snow Leopard", "Kiang", "Pika"]
}

// The example, with these names for A and C. C is selected, and the chart is aimed at A.
fn showing_names(first: Str, third: Str, browser: Str) -> BrowserTab {
  tab = open_tab("/", browser: browser)
  enter(tab, "Name", first)
  tab.click(css(".entry.scope-2"))
  enter(tab, "Name", third)
  for _ in 0..9 { tab.press_in("Sky chart", "down") }
  for _ in 0..6 { tab.press("left") }
  tab
}

test "every screen reads as if a shared name had been typed with its letter, unless that's beside it" {
  set_time_limit(120s)
  shared = showing_names("Yak", "Yak", "first")
  lettered = showing_names("Yak (A)", "Yak (C)", "second")
  expect shared.texts(css(".reading strong")) == ["blocked by Yak (A)"]
  if each(true, false) {
    // No pier is low enough for this tube, which is said in other words.
    for tab in [shared, lettered] {
      enter(tab, "Tube length", "4")
      tab.type("Parks", "Upright")
    }
  }

  for screen in screens {
    for tab in [shared, lettered] { tab.click(screen) }
    var expected = lettered.screen().replace(`Name: "Yak (C)"`, `Name: "Yak"`)
    for letter in ["A", "C"] {
      for beside in ["{letter}Yak", "{letter} Yak", "{letter} · Yak"] {
        expected = expected.replace("{beside} ({letter})", beside)
      }
    }

    expect shared.screen() == expected
  }
}

test "the button that removes a namesake shows its letter, however long the name is" {
  name = each("W".repeat(24), Text("Himalayan Chandra Tel. 2"))
  tab = showing_names(name, name, "tab")
  expect tab.is_visible("Remove {name} (C)")
  expect not tab.overflows_horizontally(css(".telescopes, .remove, .remove span"))
}
