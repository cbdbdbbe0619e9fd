import test_tabs { css, open_tab }

fn link_to_jade() -> Text {
  tab = open_tab("/", browser: "owner")
  tab.type("Species", "Jade plant")
  tab.click("Drop my notes")
  tab.press_in("Stem A, between nodes 1 and 2", "enter")
  tab.type("Note on cut 1", "Dry it 2–3 days & don't water #1 🌱")
  tab.click("Cutting guide")
  tab.click("Copy link")
  link = tab.copied() else panic("nothing was copied")
  "/#{link.cut('#').1 else panic("the link has no lesson")}"
}

test "any lesson survives being put in a link" (shared: Lesson) {
  expect decode(encode(shared)) == shared
}

test "a link opens in another browser, and a reload doesn't open it again" with test_tabs {
  tab = open_tab(link_to_jade())
  expect tab.count(css(".stage .species-jade")) == 1
  expect tab.value("Note on cut 1") == "Dry it 2–3 days & don't water #1 🌱"
  tab.type("Note on cut 1", "Mine now")
  tab.reload()
  expect tab.value("Note on cut 1") == "Mine now" and not tab.is_visible("Keep mine")
}

test "a link asks before it replaces someone's work" with test_tabs {
  (answer, cuts) = each(("Keep mine", 4), ("Open it", 1))
  tab = open_tab("/")
  tab.click("Remove cut 2")
  tab.visit(link_to_jade())
  tab.click(answer)
  expect tab.count(css(".cuts .step")) == cuts
}

test "a link that's opened during a rehearsal is rehearsed from its first cut" with test_tabs {
  tab = open_tab("/")
  tab.click("Rehearse")
  tab.click("Make cut 1")
  tab.visit(link_to_jade())
  expect tab.is_visible("Cut 1 of 1")
}

test "a link that's been cut short changes nothing" with test_tabs {
  tab = open_tab(link_to_jade().first_bytes(60))
  expect tab.is_visible("That link is damaged, so nothing was opened.")
  expect tab.count(css(".cuts .step")) == 5
}

// This was copied from the first version of the page. Links like it are in people's hands, so don't
// make it afresh. Cuts 2, 3 and 4 are at one height, and were marked in another order.
const old_link = "/#lesson="
  + "eyJzdG9jayI6eyJzcGVjaWVzIjoiamFkZSIsImFnZSI6Im1hdHVyZSIsInNlZWQiOjM2ODZ9LCJ3YW50ZWQiOnsi"
  + "bWluX25vZGVzIjozLCJtaW5fbGVhdmVzIjo0LCJwYXJlbnRfbGVhdmVzIjo0MCwicGVyX3BvdCI6Mn0sImN1dHMi"
  + "Olt7Im5vZGUiOjE2LCJub3RlIjoiIn0seyJub2RlIjo2LCJub3RlIjoiTGV0IGl0IGRyeS4ifSx7Im5vZGUiOjMw"
  + "LCJub3RlIjoiIn0seyJub2RlIjoxMywibm90ZSI6IiJ9LHsibm9kZSI6MTQsIm5vdGUiOiIifV19"

test "an old link still gives the guide that was printed with it" with test_tabs {
  tab = open_tab(old_link)
  tab.click("Cutting guide")
  expect tab.texts(css(".printout .step")) == [
    "1 Stem C, between nodes 4 and 5 1 node, 2 leaves. Waste: needs 3 nodes.",
    "2 Stem E, where it leaves stem B 3 nodes, 6 leaves. Could root. Pot 1.",
    "3 Stem D, between nodes 1 and 2 1 node, 2 leaves. Waste: needs 3 nodes.",
    "4 Stem F, where it leaves stem C 2 nodes, 4 leaves. Waste: needs 3 nodes.",
    "5 Stem C, where it leaves stem B 5 nodes, 10 leaves. Could root. Pot 1. Let it dry.",
  ]
  expect tab.texts(css(".expectations p")) == [
    "Expect 1 pot",
    "2 cuttings, up to 2 to a pot.",
    "A cutting needs at least 3 nodes and 4 leaves. The parent needs 40 leaves.",
  ]
}
