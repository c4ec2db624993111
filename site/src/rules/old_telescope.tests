import test_tabs { BrowserTab, css, open_tab }
import ../helpers { csv_column, open_stored, open_text, problems_shown }

with test_tabs

// These are in the format from before there were mounts, and the figures below are that page's.
const old_example: Str = embed "old_layouts/example.json"
const odd_sizes: Str = embed "old_layouts/odd_sizes.json"

// This has mounts, but is from before there was a lowest useful altitude.
const with_mounts: Str = embed "old_layouts/with_mounts.json"

fn sheet_for(text: Str, is_file: Bool) -> BrowserTab {
  tab = if is_file { open_tab("/") } else { open_stored(text) }
  if is_file {
    open_text(tab, text)
    expect tab.is_visible("Opened the layout. Undo brings back the last one.")
  }

  expect tab.count(css("dialog, .alert")) == 0
  tab.click("Final sheet")
  tab
}

test "the example opens as it used to be saved, and is still taken for the example" {
  tab = sheet_for(old_example, each(true, false))
  expect csv_column(tab, "Parks") == ["North", "East", "East", "North"]
  expect csv_column(tab, "Headroom (m)") == ["0.60", "0.35", "0.52", "0.79"]
  tab.click("Reset")
  expect tab.count(css("dialog")) == 0 and tab.is_disabled("Undo")
}

test "an older layout keeps its verdict, its headroom and its shares" {
  tab = sheet_for(odd_sizes, each(true, false))
  expect problems_shown(tab) == ["Bharal can swing as far as the south wall."]
  expect csv_column(tab, "Parks") == ["East", "Upright", "North", "North"]
  expect csv_column(tab, "Headroom (m)") == ["0.39", "0.01", "0.01", "0.07"]
  expect csv_column(tab, "Neighbors (%)") == ["5.45", "1.32", "3.25", "0.87"]
  expect csv_column(tab, "Hidden (%)") == ["36.39", "25.75", "42.64", "25.20"]
}

test "a layout with no lowest useful altitude keeps its shares" {
  tab = sheet_for(with_mounts, each(true, false))
  expect csv_column(tab, "Walls (%)") == ["9.38", "5.66", "9.11", "31.11"]
  expect csv_column(tab, "Open roof (%)") == ["1.96", "0.56", "3.45", "2.24"]
  expect csv_column(tab, "Neighbors (%)") == ["8.05", "4.84", "6.89", "11.56"]
  expect csv_column(tab, "Mountains (%)") == ["8.80", "15.35", "10.68", "2.61"]
  expect csv_column(tab, "Hidden (%)") == ["28.19", "26.41", "30.13", "47.52"]
  expect csv_column(tab, "Lowest useful altitude (°)") == ["0", "0", "0", "0"]
}
