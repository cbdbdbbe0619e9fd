import test_tabs { css, open_tab }

test "the example is drawn as cuttings, waste and a parent" with test_tabs {
  tab = open_tab("/")
  expect (
    tab.count(css(".stage .fate-cutting .node")),
    tab.count(css(".stage .fate-cutting .leaf")),
  ) == (9, 9)
  expect (tab.count(css(".stage .fate-waste .node")), tab.count(css(".stage .fate-waste .leaf")))
    == (1, 1)
  expect (tab.count(css(".stage .fate-parent .node")), tab.count(css(".stage .fate-parent .leaf")))
    == (22, 20)
  expect tab.texts(css(".cut-mark")) == ["1", "2", "3", "4", "5"]
}
