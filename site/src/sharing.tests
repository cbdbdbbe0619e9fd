import test_tabs { css, open_tab }

fn link_to_jade() -> Text {
  tab = open_tab("/", browser: "owner")
  tab.type("Species", "Jade plant")
  tab.press_in("Stem A, between nodes 1 and 2", "enter")
  tab.type("Note on cut 1", "Dry it 2–3 days & don't water #1 🌱")
  tab.click("Cutting guide")
  tab.click("Copy link")
  link = tab.copied() else panic("nothing was copied")
  "/#{link.cut('#').1 else panic("the link has no lesson")}"
}

test "any lesson survives being put in a link" (shared: Lesson) {
  expect decode(encode(shared)) == shared
}

test "a link opens in another browser, and a reload doesn't open it again" with test_tabs {
  tab = open_tab(link_to_jade())
  expect tab.count(css(".stage .species-jade")) == 1
  expect tab.value("Note on cut 1") == "Dry it 2–3 days & don't water #1 🌱"
  tab.type("Note on cut 1", "Mine now")
  tab.reload()
  expect tab.value("Note on cut 1") == "Mine now" and not tab.is_visible("Keep mine")
}

test "a link asks before it replaces someone's work" with test_tabs {
  (answer, cuts) = each(("Keep mine", 4), ("Open it", 1))
  tab = open_tab("/")
  tab.click("Remove cut 2")
  tab.visit(link_to_jade())
  tab.click(answer)
  expect tab.count(css(".cuts .step")) == cuts
}

test "a link that's been cut short changes nothing" with test_tabs {
  tab = open_tab(link_to_jade().first_bytes(60))
  expect tab.is_visible("That link is damaged, so nothing was opened.")
  expect tab.count(css(".cuts .step")) == 5
}
