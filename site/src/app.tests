import test_tabs { css, open_tab }

test "the example's stays are drawn by country" with test_tabs {
  tab = open_tab("/")
  expect tab.texts(css(".stay-lane .country"))
    == ["Argentina", "Italy", "United Kingdom", "Switzerland"]
  expect tab.texts(css(".stay-lane.ink-2 .bar")) == ["20", "?"]
}
