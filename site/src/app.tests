import test_tabs { css, open_tab }

test "the example is drawn as cuttings, waste and a parent" with test_tabs {
  tab = open_tab("/")
  expect (
    tab.count(css(".stage .fate-cutting .node")),
    tab.count(css(".stage .fate-cutting .leaf")),
  ) == (9, 9)
  expect (tab.count(css(".stage .fate-waste .node")), tab.count(css(".stage .fate-waste .leaf")))
    == (1, 1)
  expect (tab.count(css(".stage .fate-parent .node")), tab.count(css(".stage .fate-parent .leaf")))
    == (22, 20)
  expect tab.texts(css(".cut-mark")) == ["1", "2", "3", "4", "5"]
}

test "every screen fits a phone" with test_tabs {
  set_time_limit(120s)
  tab = open_tab("/")
  tab.resize(360, 740)
  tab.type("Note on cut 2", "long".repeat(40))
  for screen in ["Rehearse", "Practice", "Cutting guide", "Mark the cuts"] {
    tab.click(screen)
    expect not tab.overflows_horizontally(css("html"))
    expect not tab.overflows_horizontally(css("[role=tablist]"))
  }
}

test "clicking and typing at random never breaks the page" with test_tabs {
  set_time_limit(120s)
  open_tab("/").run_random_steps(80)
}
