import test_tabs { css, open_tab }

test "the page draws a plant" with test_tabs {
  tab = open_tab("/")
  expect tab.count(css(".node")) == 32
}
