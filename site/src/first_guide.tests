// The example under "Make your first guide" in README.md. If one changes, so must the other.
import test_tabs { css, open_tab }
import ./test_helpers/screens { cut_count, cut_names, figures, outcomes, place }

test "the README's example gives the figures that it says" with test_tabs {
  set_time_limit(120s)
  tab = open_tab("/")
  expect cut_count(tab) == 5 and figures(tab) == ["4", "2", "1", "20 of 30"]

  tab.hover(place("J", 1))
  expect tab.texts(css(".caption"))
    == ["Cut here: 2 nodes, 2 leaves. Could root. The parent would keep 18 leaves."]
  tab.click(place("J", 1))
  expect cut_names(tab)[2] == place("J", 1)
  tab.type("Note on cut 3", "Cut just below the node.")

  expect outcomes(tab)[5] == "1 node, 1 leaf. Waste: needs 2 nodes."
  tab.click("Remove cut 6")
  expect figures(tab) == ["5", "2", "0", "19 of 30"]
  tab.type("Cuttings to a pot", "2")
  expect figures(tab) == ["5", "3", "0", "19 of 30"]

  tab.click("Cutting guide")
  expect tab.is_enabled("Print")
  tab.set_printing(true)
  expect tab.is_visible("Cutting guide: Golden pothos no. 12") and tab.is_visible("Expect 3 pots")
  expect cut_names(tab)
    == [place("B", 5), place("C", 4), place("J", 1), place("F", 1), place("G", 1)]
  expect outcomes(tab) == [
    "2 nodes, 2 leaves. Could root. Pot 1.",
    "2 nodes, 2 leaves. Could root. Pot 1.",
    "2 nodes, 2 leaves. Could root. Pot 2.",
    "2 nodes, 2 leaves. Could root. Pot 2.",
    "3 nodes, 3 leaves. Could root. Pot 3.",
  ]
  expect tab.texts(css(".step:nth-child(3) .note")) == ["Cut just below the node."]
}
