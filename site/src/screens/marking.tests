import test_tabs { css, open_tab, role }
import ../growing/species { Stock }
import ../lesson { Lesson }
import ../test_helpers/samples { young_jade }
import ../test_helpers/screens {
  clear_cuts, cut_names, figures, note, open_lesson, outcomes, place,
}

with test_tabs

test "the example's pieces are listed from the tips inward, and added up" {
  tab = open_tab("/")
  expect cut_names(tab) == [
    "Stem B, between nodes 5 and 6",
    "Stem C, between nodes 4 and 5",
    "Stem F, between nodes 1 and 2",
    "Stem G, between nodes 1 and 2",
    "Stem D, between nodes 2 and 3",
  ]
  expect outcomes(tab) == [
    "2 nodes, 2 leaves. Could root. Pot 1.",
    "2 nodes, 2 leaves. Could root. Pot 1.",
    "2 nodes, 2 leaves. Could root. Pot 1.",
    "3 nodes, 3 leaves. Could root. Pot 2.",
    "1 node, 1 leaf. Waste: needs 2 nodes.",
  ]
  expect figures(tab) == ["4", "2", "1", "20 of 30"]
}

test "a cut through a cutting can turn both halves into waste" {
  tab = open_tab("/")
  tab.click("Stem B, between nodes 6 and 7")
  expect figures(tab) == ["3", "1", "3", "20 of 30"]
}

test "the pieces are judged again when a requirement changes" {
  tab = open_tab("/")
  tab.type("Cuttings to a pot", "1")
  expect figures(tab) == ["4", "4", "1", "20 of 30"]
  tab.type("Nodes a cutting needs", "3")
  expect figures(tab) == ["1", "1", "4", "20 of 30"]
  expect outcomes(tab)[0] == "2 nodes, 2 leaves. Waste: needs 3 nodes."
  tab.type("Nodes a cutting needs", "1")
  expect outcomes(tab)[4] == "1 node, 1 leaf. Waste: needs 2 leaves."
  tab.type("Leaves a cutting needs", "1")
  expect figures(tab) == ["5", "5", "0", "20 of 30"]
}

test "each slider can go to both of its ends" {
  tab = open_tab("/")
  for (key, expected) in [("home", "1 0 0 1"), ("end", "8 8 60 6")] {
    for place in 1..=4 {
      tab.press_in(css(".requirements label:nth-of-type({place}) input"), key)
    }

    expect tab.texts(css(".requirements b")).join(" ") == expected
  }
}

test "there's a warning for as long as the parent keeps too few leaves" {
  tab = open_tab("/")
  tab.type("Leaves the parent needs", "20")
  expect not tab.is_visible(role(:alert))
  tab.type("Leaves the parent needs", "21")
  expect tab.texts(role(:alert)) == [
    "The parent keeps too few leaves. It's left with 20 leaves, and needs 21. Take less from it.",
  ]
  tab.click("Remove cut 5")
  expect not tab.is_visible(role(:alert))
  tab.type("Leaves the parent needs", "31")
  expect tab.has_text(role(:alert), "This plant has too few even uncut.")
}

test "a note follows its cut when the numbers change" {
  tab = open_tab("/")
  tab.click(css(".cut-mark text", text: "2"))
  expect tab.is_focused("Note on cut 2")
  tab.type("Note on cut 2", "Mind the aerial root.")
  tab.click("Stem B, between nodes 6 and 7")
  expect note(tab, 3) == "Mind the aerial root."
  expect note(tab, 1) == ""
}

test "a double click on a cut's × removes only that cut" {
  tab = open_tab("/")
  tab.double_click("Remove cut 2")
  expect cut_names(tab) == [place("B", 5), place("F", 1), place("G", 1), place("D", 2)]
}

test "clearing the cuts leaves the whole plant as the parent" {
  tab = open_tab("/")
  clear_cuts(tab)
  expect figures(tab) == ["0", "0", "0", "30 of 30"]
  expect tab.has_text(css(".cuts"), "No cuts yet.") and tab.is_disabled("Clear")
}

test "suggestions add cuttings, keep the owner's notes and stop at the parent's limit" {
  tab = open_tab("/")
  tab.type("Leaves the parent needs", "16")
  tab.click("Suggest cuts")
  expect figures(tab) == ["6", "2", "1", "16 of 30"]
  expect note(tab, 7) == "The usual mistake: a pretty leaf, but only one node."
  tab.click("Suggest cuts")
  expect tab.is_visible("The parent can't spare another cutting that meets your requirements.")
  tab.click("Undo")
  expect figures(tab) == ["4", "2", "1", "20 of 30"]
}

test "suggestions leave the parent its lowest nodes, even if it needs no leaves" {
  tab = open_lesson(young_jade)
  tab.type("Leaves the parent needs", "0")
  tab.click("Suggest cuts")
  expect figures(tab) == ["6", "2", "0", "4 of 35"] and not tab.is_visible(role(:alert))
  expect cut_names(tab).last() == "Stem B, where it leaves stem A"
  expect tab.count(css(".stage .fate-parent .node")) == 2
  tab.click("Suggest cuts")
  expect tab.is_visible("The parent can't spare another cutting that meets your requirements.")
  expect figures(tab) == ["6", "2", "0", "4 of 35"]
}

test "suggestions take no stem off at the soil, though the parent could spare its leaves" {
  tab = open_lesson(Lesson { stock: Stock { species: :coleus, age: :mature, seed: 2 } })
  tab.click("Suggest cuts")
  expect cut_names(tab).filter(name => name.contains("just above the soil")) == []
  expect figures(tab) == ["11", "4", "0", "14 of 62"]
  expect tab.count(css(".stage .fate-parent .node")) == 8
}

test "pointing at a row picks out its piece in the drawing" {
  tab = open_tab("/")
  tab.hover("Note on cut 4")
  expect tab.count(css(".fate-cutting .halo.lit")) == 3 and tab.has_text(css(".caption"), "Cut 4:")
}
