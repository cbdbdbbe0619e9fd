import test_tabs { css, open_blank_tab, open_tab }
import ./growing/species { Stock }
import ./test_helpers/links { copy_link, link_to }
import ./test_helpers/samples { young_jade }
import ./test_helpers/screens { cut_count, cut_names, note, place, screen_of }
import ./test_helpers/trainee {
  heading, make_cuts, open_practice, said, show_a_way, standing_nodes,
}

fn link_to_jade() -> Text {
  tab = open_tab("/", browser: "owner")
  tab.type("Species", "Jade plant")
  tab.click("Drop my notes")
  tab.press_in("Stem A, between nodes 1 and 2", "enter")
  tab.type("Note on cut 1", "Dry it 2–3 days & don't water #1 🌱")
  copy_link(tab, "Copy link")
}

test "any lesson survives being put in a link" (shared: Lesson) {
  expect decode(encode(shared)) == shared
}

test "a link opens in another browser, and a reload doesn't open it again" with test_tabs {
  tab = open_tab(link_to_jade())
  expect tab.count(css(".stage .species-jade")) == 1
  expect note(tab, 1) == "Dry it 2–3 days & don't water #1 🌱"
  tab.type("Note on cut 1", "Mine now")
  tab.reload()
  expect note(tab, 1) == "Mine now" and not tab.is_visible("Keep mine")
}

test "a link asks before it replaces someone's work" with test_tabs {
  (answer, cuts) = each(("Keep mine", 4), ("Open it", 1))
  tab = open_tab("/")
  tab.click("Remove cut 2")
  tab.visit(link_to_jade())
  tab.click(answer)
  expect cut_count(tab) == cuts
}

test "a link that's opened during a rehearsal is rehearsed from its first cut" with test_tabs {
  tab = open_tab("/")
  tab.click("Rehearse")
  tab.click("Make cut 1")
  tab.visit(link_to_jade())
  expect tab.is_visible("Cut 1 of 1")
}

test "a link that's been cut short changes nothing" with test_tabs {
  tab = open_tab(link_to_jade().first_bytes(60))
  expect tab.is_visible("That link is damaged, so nothing was opened.")
  expect cut_count(tab) == 5
}

// This was copied from the first version of the page. Links like it are in people's hands, so don't
// make it afresh. Cuts 2, 3 and 4 are at one height, and were marked in another order.
const old_link = "/#lesson="
  + "eyJzdG9jayI6eyJzcGVjaWVzIjoiamFkZSIsImFnZSI6Im1hdHVyZSIsInNlZWQiOjM2ODZ9LCJ3YW50ZWQiOnsi"
  + "bWluX25vZGVzIjozLCJtaW5fbGVhdmVzIjo0LCJwYXJlbnRfbGVhdmVzIjo0MCwicGVyX3BvdCI6Mn0sImN1dHMi"
  + "Olt7Im5vZGUiOjE2LCJub3RlIjoiIn0seyJub2RlIjo2LCJub3RlIjoiTGV0IGl0IGRyeS4ifSx7Im5vZGUiOjMw"
  + "LCJub3RlIjoiIn0seyJub2RlIjoxMywibm90ZSI6IiJ9LHsibm9kZSI6MTQsIm5vdGUiOiIifV19"

test "an old link still gives the guide that was printed with it" with test_tabs {
  tab = open_tab(old_link)
  tab.click("Cutting guide")
  expect tab.texts(css(".printout .step")) == [
    "1 Stem C, between nodes 4 and 5 1 node, 2 leaves. Waste: needs 3 nodes.",
    "2 Stem E, where it leaves stem B 3 nodes, 6 leaves. Could root. Pot 1.",
    "3 Stem D, between nodes 1 and 2 1 node, 2 leaves. Waste: needs 3 nodes.",
    "4 Stem F, where it leaves stem C 2 nodes, 4 leaves. Waste: needs 3 nodes.",
    "5 Stem C, where it leaves stem B 5 nodes, 10 leaves. Could root. Pot 1. Let it dry.",
  ]
  expect tab.texts(css(".expectations p")) == [
    "Expect 1 pot",
    "2 cuttings, up to 2 to a pot.",
    "A cutting needs at least 3 nodes and 4 leaves. The parent needs 40 leaves.",
  ]
}

test "on a first visit, a practice link opens on Practice, and a reload doesn't open it again"
    with test_tabs {
  tab = open_tab(link_to(young_jade, "Copy practice link"))
  expect heading(tab) == "Take 4 cuttings" and standing_nodes(tab) == 18
  expect tab.count(css(".practice .species-jade")) == 1
  tab.click("Mark the cuts")
  tab.reload()
  expect tab.is_visible("Suggest cuts") and tab.count(css(".stage .species-jade")) == 1
}

test "a practice link asks first, and declining keeps the lesson, the screen and its place"
    with test_tabs {
  tab = open_tab("/")
  tab.click("Remove cut 2")
  screen = each("Mark the cuts", "Rehearse", "Practice", "Cutting guide")
  tab.click(screen)
  if screen == "Rehearse" { tab.click("Make cut 1") }
  if screen == "Practice" { make_cuts(tab, [place("F", 1)]) }

  (before, link) = (tab.screen(), link_to(young_jade, "Copy practice link"))
  tab.visit(link)
  expect tab.is_visible("Open the practice for Jade plant no. 2?")
  tab.click("Keep mine")
  expect tab.screen() == before

  tab.visit(link)
  tab.click("Open it")
  expect heading(tab) == "Take 4 cuttings" and standing_nodes(tab) == 18
}

test "a practice link never shows the cuts, even in a browser that has an earlier version of them"
    with test_tabs {
  var revised = example_lesson()
  revised.wanted.per_pot = 5
  link = link_to(revised, "Copy practice link")
  tab = open_blank_tab()
  is_asked = each(false, true)
  if is_asked {
    earlier = open_tab("/")
    earlier.type("Cuttings to a pot", "4")
    expect earlier.texts(css(".cut-mark, .step")).size == 10
  }

  always(
    () => tab.texts(css(".cut-mark, .step")).is_empty(),
    () => {
      tab.visit(link)
      if is_asked { tab.click("Open it") }
    },
  )

  expect heading(tab) == "Take 4 cuttings" and tab.has_text(css(".task"), "A pot holds 5 cuttings.")
}

test "a link starts an attempt over if its cuts differ, and not for their order or notes"
    with test_tabs {
  var shared = example_lesson()
  shared.cuts.reverse()
  shared.set_note(23, "New.")
  is_same = each(true, false)
  if not is_same { shared.remove_cut(14) }

  tab = open_practice()
  make_cuts(tab, [place("F", 1)])
  tab.visit(link_to(shared, each("Copy link", "Copy practice link")))
  expect heading(tab) == "Take 4 cuttings" and said(tab).size == Int(is_same)
}

test "a practice link that's been cut short changes nothing" with test_tabs {
  tab = open_tab(link_to(young_jade, "Copy practice link").first_bytes(60))
  expect tab.is_visible("That link is damaged, so nothing was opened.")
  expect cut_count(tab) == 5
}

test "a link to a smaller plant can open, unasked, in an attempt or a demonstration"
    with test_tabs {
  tab = open_practice()
  make_cuts(tab, [place("B", 5)])
  tab.press_in(place("C", 5), "enter")
  if each(false, true) { show_a_way(tab, cuts: 1) }

  tab.visit(link_to(young_jade, "Copy link"))
  expect heading(tab) == "Take 4 cuttings" and standing_nodes(tab) == 18 and said(tab) == []
}

test "each button says what its link holds" with test_tabs {
  (button, message) = each(
    ("Copy link", "Copied a link to this plant, with its cuts and notes."),
    ("Copy practice link", "Copied a link that opens this plant on Practice."),
  )
  tab = open_tab("/")
  _ = copy_link(tab, button)
  expect tab.is_visible(message)
}

test "a link that's opened on Cutting guide stays there, and one Undo takes it back"
    with test_tabs {
  link = link_to(Lesson { stock: Stock { ..young_jade.stock, seed: 1 } }, "Copy link")
  tab = open_tab("/")
  tab.click("Remove cut 2")
  tab.click("Cutting guide")
  tab.visit(link)
  expect tab.is_visible("Open the guide for Jade plant no. 1?")
  tab.press("escape")
  expect tab.is_visible("Cutting guide: Golden pothos no. 12") and cut_names(tab).size == 4

  tab.visit(link)
  tab.click("Open it")
  expect screen_of(tab) == "Cutting guide" and tab.is_visible("Cutting guide: Jade plant no. 1")

  tab.click("Mark the cuts")
  tab.click("Undo")
  expect tab.value("Species") == "pothos" and cut_count(tab) == 4
}

test "a link is damaged if its seed or a requirement is out of range" with test_tabs {
  (seed, per_pot, is_damaged) = each((10_000, 3, true), (1, 7, true), (9999, 6, false))
  shared = `{"stock":{"species":"jade","age":"young","seed":SEED},"wanted":{"per_pot":PER_POT}}`
    .replace("SEED", "{seed}")
    .replace("PER_POT", "{per_pot}")
  tab = open_tab("/#lesson={codec.base64_url(shared)}")
  expect tab.is_visible("That link is damaged, so nothing was opened.") == is_damaged
  expect cut_count(tab) == if is_damaged { 5 } else { 0 }
  tab.click("Cutting guide")
  title = if is_damaged { "Golden pothos no. 12" } else { "Jade plant no. 9999" }
  expect tab.is_visible("Cutting guide: {title}")
}
