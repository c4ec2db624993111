import test_tabs { css, open_tab }

with test_tabs

test "a first visit shows a layout that passes" {
  tab = open_tab("/")
  expect tab.texts(css(".verdict")) == ["Layout passes"]

  // The beam is 2.40 m up, and Snow Leopard parks at 1.80 m plus half of its 0.50 m tube.
  expect tab.texts(css(".findings li"))
    == ["Every tube swings freely.", "The roof clears every parked telescope by 0.35 m or more."]
}
