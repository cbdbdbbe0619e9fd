import test_tabs { css, open_tab, role }
import ../growing/species { Species, Stock }
import ../lesson { Cut, Lesson }
import ../test_helpers/screens { clear_cuts, open_lesson }

with test_tabs

test "the guide has the numbered cuts, the notes and the pots" {
  tab = open_tab("/")
  tab.type("Note on cut 2", "Mind the aerial root.")
  tab.type("Note on cut 3", "  ")
  tab.click("Cutting guide")
  expect tab.texts(css(".expectations p")) == [
    "Expect 2 pots",
    "4 cuttings, up to 3 to a pot.",
    "A cutting needs at least 2 nodes and 2 leaves. The parent needs 12 leaves.",
  ]
  expect tab.texts(css(".step-number")) == ["1", "2", "3", "4", "5"]
  expect tab.texts(css(".cut-mark.fate-waste")) == ["5"]
  expect tab.texts(css(".step:nth-child(2) h3")) == ["Stem C, between nodes 4 and 5"]
  expect tab.texts(css(".step:nth-child(2) .note")) == ["Mind the aerial root."]
  expect tab.count(css(".note")) == 4
  expect not tab.is_visible(role(:alert))
}

test "the table accounts for a plant whose leaves and nodes differ, and the guide warns" {
  tab = open_tab("/")
  tab.type("Species", "Coleus")
  tab.click("Drop my notes")
  tab.type("Size", "Young")
  tab.type("Leaves a cutting needs", "3")
  for place in [
    "Stem A, between nodes 1 and 2",
    "Stem B, between nodes 2 and 3",
    "Stem D, between nodes 1 and 2",
  ] {
    tab.press_in(place, "enter")
  }

  tab.click("Cutting guide")
  expect tab.texts(css(".ledger tbody :is(th, td)")).join(" ")
    == "Cuttings 13 24 Waste 1 2 Parent 4 6 Whole plant 18 32"
  expect tab.has_text(css(".expectations"), "at least 2 nodes and 3 leaves.")
  expect tab.has_text(role(:alert), "It's left with 6 leaves, and needs 12.")
}

test "the guide gives the rehearsal's advice for the species, above the steps" {
  set_time_limit(120s)
  stock = Stock { species: each(Species.all), age: :young, seed: 1 }
  tab = open_lesson(Lesson { stock, cuts: [Cut { node: 5 }] })
  tab.click("Rehearse")
  advice = tab.texts(css(".primer dd:last-child"))[0]
  tab.click("Cutting guide")
  for is_printing in [false, true] {
    tab.set_printing(is_printing)
    expect tab.bounding_box(css(".printout span", text: advice)).y
      < tab.bounding_box(css(".printout .steps")).y
  }
}

test "the example's paper says that pothos sap irritates" {
  tab = open_tab("/")
  tab.set_printing(true)
  expect tab.is_visible("Bury the lowest node, and keep the mix moist. The sap can irritate skin.")
}

test "a guide with no cuts says so" {
  tab = open_tab("/")
  clear_cuts(tab)
  tab.click("Cutting guide")
  expect tab.is_visible("No cuts are marked on this plant yet.") and tab.is_visible("Expect 0 pots")
}

test "printing from another screen gives just the guide, with its warning" {
  tab = open_tab("/")
  tab.type("Leaves the parent needs", "25")
  expect tab.is_visible("Undo") and not tab.is_visible("Expect 2 pots")
  tab.set_printing(true)
  expect tab.is_visible("Expect 2 pots") and tab.is_visible(css(".printout .parent-warning"))
  expect not tab.is_visible("Undo") and not tab.is_visible("Print")
}
