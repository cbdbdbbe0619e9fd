// What the box "One stem at a time" does on each screen.
import test_tabs { BrowserTab, css, open_tab }
import ./growing/species { Stock }
import ./lesson { Cut, Lesson }
import ./rules/requirements { Requirements }
import ./test_helpers/links { copy_link }
import ./test_helpers/screens {
  clear_cuts, cut_names, figures, note, open_lesson, outcomes, place, step_through,
}
import ./test_helpers/trainee { grade, heading, make_cuts, said, show_a_way }

with test_tabs

const box = "One stem at a time"
const sentence = "Finish each stem before you start the next."

// These are the example's cuts, as they're numbered without the box and with it.
const usual: List<Text> = [
  place("B", 5), place("C", 4), place("F", 1), place("G", 1), place("D", 2),
]

const by_stem: List<Text> = [
  place("B", 5), place("C", 4), place("D", 2), place("F", 1), place("G", 1),
]

fn open_ticked() -> BrowserTab {
  tab = open_tab("/")
  tab.click(box)
  tab
}

fn has_sentence(tab: BrowserTab) -> Bool {
  tab.click("Cutting guide")
  is_there = tab.is_visible(sentence)
  tab.click("Mark the cuts")
  is_there
}

test "ticking it renumbers the cuts and refills the pots, and Undo takes that back" {
  tab = open_tab("/")
  expect not tab.is_checked(box) and cut_names(tab) == usual and not has_sentence(tab)

  tab.click(box)
  expect cut_names(tab) == by_stem and has_sentence(tab)
  expect outcomes(tab) == [
    "2 nodes, 2 leaves. Could root. Pot 1.",
    "2 nodes, 2 leaves. Could root. Pot 1.",
    "1 node, 1 leaf. Waste: needs 2 nodes.",
    "2 nodes, 2 leaves. Could root. Pot 1.",
    "3 nodes, 3 leaves. Could root. Pot 2.",
  ]
  expect note(tab, 3) == "The usual mistake: a pretty leaf, but only one node."
  expect note(tab, 5).starts_with("This vine is getting leggy.")
  expect tab.texts(css(".cut-mark.fate-waste")) == ["3"]
  expect figures(tab) == ["4", "2", "1", "20 of 30"]

  tab.click("Undo")
  expect not tab.is_checked(box) and cut_names(tab) == usual and not has_sentence(tab)
  expect tab.texts(css(".cut-mark.fate-waste")) == ["5"]
}

test "the first screen, the rehearsal, the guide and the paper all finish each stem" {
  set_time_limit(120s)
  tab = open_tab("/")
  for name in [place("B", 4), place("C", 5)] { tab.press_in(name, "enter") }
  expect cut_names(tab) == [place("B", 5), place("C", 5), place("B", 4), place("C", 4)] + usual[2..]

  tab.click(box)
  names = [place("B", 5), place("B", 4), place("C", 5), place("C", 4)] + by_stem[2..]
  pieces: List<Text> = [
    "2 nodes, 2 leaves. Could root. Pot 1.",
    "2 nodes, 2 leaves. Could root. Pot 1.",
    "1 node, 1 leaf. Waste: needs 2 nodes.",
    "1 node, 1 leaf. Waste: needs 2 nodes.",
    "1 node, 1 leaf. Waste: needs 2 nodes.",
    "2 nodes, 2 leaves. Could root. Pot 1.",
    "3 nodes, 3 leaves. Could root. Pot 2.",
  ]
  expect cut_names(tab) == names and outcomes(tab) == pieces

  tab.click("Rehearse")
  for at, name in names {
    expect cut_names(tab) == [name] and outcomes(tab) == [pieces[at]]
    tab.click("Make cut {at + 1}")
  }

  tab.click("Cutting guide")
  for is_printing in [false, true] {
    tab.set_printing(is_printing)
    expect cut_names(tab) == names and outcomes(tab) == pieces
    expect tab.texts(css(".cut-mark.fate-waste")) == ["3", "4", "5"]
    expect tab.bounding_box(css("p", text: sentence)).y
      < tab.bounding_box(css(".printout .steps")).y
  }
}

test "stem A is first, though its cut is the lowest" {
  tab = open_ticked()
  tab.press_in("Stem A, just above the soil", "enter")
  expect cut_names(tab) == ["Stem A, just above the soil"] + by_stem
  expect outcomes(tab)[0] == "4 nodes, 4 leaves. Could root. Pot 1."
  expect outcomes(tab).map(outcome => outcome.cut_text("Pot ").1 else "waste")
    == ["1.", "1.", "1.", "waste", "2.", "2."]
}

test "the cut where H leaves D is one of H's" {
  tab = open_ticked()
  tab.press_in("Stem H, where it leaves stem D", "enter")
  expect cut_names(tab) == by_stem + ["Stem H, where it leaves stem D"]
  expect tab.texts(css(".step-number")).last() == "6"
}

test "a stem waits for a side shoot that its cut would take off" {
  tab = open_ticked()
  tab.press_in(place("B", 1), "enter")
  expect cut_names(tab)
    == [place("C", 4), place("D", 2), place("F", 1), place("B", 5), place("B", 1), place("G", 1)]
}

test "with no cuts, the guide doesn't say to finish each stem, and there's nothing to rehearse" {
  tab = open_ticked()
  clear_cuts(tab)
  tab.click("Cutting guide")
  expect tab.is_visible("No cuts are marked on this plant yet.") and not tab.is_visible(sentence)
  tab.click("Rehearse")
  buttons = tab.texts(css(".playback button"))
  expect buttons == ["Back", "No cuts left", "Start over"]
  for button in buttons { expect tab.is_disabled(button) }
}

test "Suggest cuts picks the same cuts either way" {
  (ticked, unticked) = (open_ticked(), open_tab("/", browser: "other"))
  for tab in [ticked, unticked] { tab.click("Suggest cuts") }
  expect cut_names(ticked).size > 5 and cut_names(ticked) != cut_names(unticked)
  expect cut_names(ticked).sorted() == cut_names(unticked).sorted()
}

test "each tick is one step to undo, apart from a slider's, and by the keyboard too" {
  tab = open_ticked()
  tab.type("Cuttings to a pot", "5")
  for _ in 0..2 { tab.click(box) }
  for expected in [(false, "5"), (true, "5"), (true, "3"), (false, "3")] {
    tab.press_in(box, "ctrl+z")
    expect (tab.is_checked(box), tab.value("Cuttings to a pot")) == expected
  }

  tab.click("Redo")
  expect tab.is_checked(box)
}

test "it stays ticked after a reload, and for a new plant" {
  tab = open_ticked()
  tab.reload()
  expect tab.is_checked(box) and cut_names(tab) == by_stem
  tab.click("Grow another")
  tab.click("Drop my notes")
  expect tab.is_checked(box) and cut_names(tab) == []
}

test "it's ticked in another browser that opens either link" {
  link = copy_link(open_ticked(), each("Copy link", "Copy practice link"))
  staff = open_tab(link, browser: "staff")
  staff.click("Mark the cuts")
  expect staff.is_checked(box) and cut_names(staff) == by_stem
}

// This was copied from the example before there was a box, so don't make it afresh.
const old_link = "/#lesson="
  + "eyJzdG9jayI6eyJzcGVjaWVzIjoicG90aG9zIiwiYWdlIjoibWF0dXJlIiwic2VlZCI6MTJ9LCJ3YW50ZWQiOnsi"
  + "bWluX25vZGVzIjoyLCJtaW5fbGVhdmVzIjoyLCJwYXJlbnRfbGVhdmVzIjoxMiwicGVyX3BvdCI6M30sImN1dHMi"
  + "Olt7Im5vZGUiOjI2LCJub3RlIjoiWW91bmcgdGlwcyByb290IGZhc3Rlc3QuIExlYXZlIGEgZmluZ2VyJ3Mgd2lk"
  + "dGggb2Ygc3RlbSBiZWxvdyB0aGUgbm9kZS4ifSx7Im5vZGUiOjIzLCJub3RlIjoiIn0seyJub2RlIjoyMCwibm90"
  + "ZSI6IlRoaXMgdmluZSBpcyBnZXR0aW5nIGxlZ2d5LiBDdXR0aW5nIGl0IGJhY2sgbWFrZXMgdGhlIHBhcmVudCBi"
  + "dXNoaWVyLiJ9LHsibm9kZSI6MTcsIm5vdGUiOiIifSx7Im5vZGUiOjE0LCJub3RlIjoiVGhlIHVzdWFsIG1pc3Rh"
  + "a2U6IGEgcHJldHR5IGxlYWYsIGJ1dCBvbmx5IG9uZSBub2RlLiJ9XX0"

test "an older link opens unticked, with its old numbers, even over a lesson that's ticked" {
  is_asked = each(false, true)
  if is_asked { _ = open_ticked() }
  tab = open_tab(old_link)
  if is_asked { tab.click("Open it") }
  expect not tab.is_checked(box) and cut_names(tab) == usual
}

test "an older saved lesson opens unticked" {
  tab = open_tab("/")
  tab.store(
    each(:unsent, :local),
    "lesson",
    `{"stock":{"species":"pothos","age":"mature","seed":12},"wanted":{"per_pot":5},"cuts":[{"node":14},{"node":17}]}`,
  )
  tab.reload()
  expect not tab.is_checked(box) and cut_names(tab) == [place("F", 1), place("D", 2)]
}

test "a rehearsal starts over if another tab's tick changes the order, so that no cut is skipped" {
  (staff, owner) = (open_tab("/"), open_tab("/"))
  is_reordered = each(true, false)
  if not is_reordered { owner.click("Remove cut 5") }
  staff.click("Rehearse")
  step_through(staff, 3)
  owner.click(box)
  expect staff.is_visible(if is_reordered { "Cut 1 of 5" } else { "Cut 4 of 4" })
}

fn practice_sparing_18(is_ticked: Bool) -> BrowserTab {
  tab = if is_ticked { open_ticked() } else { open_tab("/") }
  tab.type("Leaves the parent needs", "18")
  tab.click("Practice")
  tab
}

test "Practice has the same target, and Show me a way follows the order" {
  (is_ticked, last) = each((false, place("J", 1)), (true, place("F", 1)))
  tab = practice_sparing_18(is_ticked)
  expect heading(tab) == "Take 4 cuttings"
  show_a_way(tab, cuts: 4)
  expect cut_names(tab).reversed() == [place("B", 5), place("B", 4), place("C", 4), last]
  expect tab.is_visible("That meets the target, with no mistake.")
}

// Returns each cut's name and outcome, which have to be the same in the guide and in Show me a way.
fn guide_and_demonstration(tab: BrowserTab) -> (List<Text>, List<Text>) {
  (names, pieces) = (cut_names(tab), outcomes(tab))
  tab.click("Practice")
  expect heading(tab) == "Take {names.size} cuttings"
  show_a_way(tab, cuts: names.size)
  expect cut_names(tab).reversed() == names and outcomes(tab).reversed() == pieces
  (names, pieces)
}

test "in Show me a way, a stem doesn't wait for a cut that's never made" {
  set_time_limit(120s)
  tab = open_ticked()
  clear_cuts(tab)
  for button in ["Suggest cuts", "Remove cut 8"] { tab.click(button) }
  (names, pieces) = guide_and_demonstration(tab)
  expect names == [
    place("B", 5), place("B", 4), place("B", 2), place("C", 4), place("F", 1), place("G", 2),
    place("J", 1),
  ]
  expect pieces.map(piece => piece.cut_text("Pot ").1 else "waste")
    == ["1.", "1.", "1.", "2.", "2.", "2.", "3."]
}

test "on overgrown coleus no. 0, Show me a way begins with stem A, as the guide does" {
  set_time_limit(120s)
  tab = open_lesson(Lesson {
    stock: Stock { species: :coleus, age: :overgrown, seed: 0 },
    wanted: Requirements { is_stem_by_stem: true },
  })

  names = [place("A", 6), place("H", 1), place("J", 1)]
  for name in names { tab.press_in(name, "enter") }
  expect guide_and_demonstration(tab).0 == names
}

test "staff still cut in any order, and changing stems is no mistake" {
  tab = practice_sparing_18(true)
  names = [place("F", 1), place("B", 5), place("C", 4), place("B", 4)]
  make_cuts(tab, names)
  tab.click("Finish")
  expect cut_names(tab).reversed() == names
    and tab.texts(css(".step-number")) == ["4", "3", "2", "1"]
  expect grade(tab) == "Passed"
}

test "ticking or unticking it starts an attempt over" {
  (staff, owner) = (open_tab("/"), open_tab("/"))
  staff.click("Practice")
  for _ in 0..2 {
    make_cuts(staff, [place("F", 1)])
    expect said(staff).size == 1
    owner.click(box)
    expect said(staff) == []
  }
}

test "on the largest plant, cut at every node, the guide visits each of its 16 stems once" {
  set_time_limit(120s)
  tab = open_lesson(Lesson {
    stock: Stock { species: :coleus, age: :overgrown, seed: 9396 },
    wanted: Requirements { is_stem_by_stem: true },
    cuts: List.filled_by(50, node => Cut { node }),
  })

  tab.click("Cutting guide")
  stems = cut_names(tab).map(name => "{name.cut(',').0}")
  expect stems.size == 50 and Set.of(stems).size == 16
  var moves = 0
  for at in 1..50 { moves += Int(stems[at] != stems[at - 1]) }
  expect moves == 15
}
