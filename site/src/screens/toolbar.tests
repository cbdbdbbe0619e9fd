import test_tabs { css, open_tab }
import ../test_helpers/screens { figures }

with test_tabs

test "another species or size starts uncut, and keeps the requirements" {
  tab = open_tab("/")
  tab.type("Cuttings to a pot", "5")
  tab.type("Species", "Coleus")
  tab.click("Drop my notes")
  tab.type("Size", "Young")
  expect (tab.count(css(".stage .species-coleus .node")), tab.count(css(".stage .leaf")))
    == (18, 32)
  expect figures(tab) == ["0", "0", "0", "32 of 32"]
  expect tab.value("Cuttings to a pot") == "5"
}

test "Undo brings back the last plant with its cuts" {
  tab = open_tab("/")
  first_stem = tab.attribute("Stem A, just above the soil", "d")
  tab.click("Grow another")
  tab.click("Drop my notes")
  expect tab.attribute("Stem A, just above the soil", "d") != first_stem
  expect tab.count(css(".stage .cut-mark")) == 0
  tab.click("Undo")
  expect tab.attribute("Stem A, just above the soil", "d") == first_stem
  expect tab.count(css(".stage .cut-mark")) == 5
}

test "a stem that's pointed at is forgotten when the plant changes under it" {
  tab = open_tab("/")
  tab.type("Size", "Young")
  tab.click("Drop my notes")
  tab.focus("Stem A, just above the soil")
  expect tab.has_text(css(".caption"), "Cut here")
  tab.press("ctrl+z")
  expect tab.has_text(css(".caption"), "Click a stem to cut it.")
}
