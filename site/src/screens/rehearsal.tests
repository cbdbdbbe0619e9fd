import test_tabs { BoundingBox, BrowserTab, css, open_tab, role, wait }
import ../test_helpers/screens { cut_names, step_through }

with test_tabs

fn progress(tab: BrowserTab) -> Text { tab.texts(css(".caption")).join("") }

test "the cuts are made one at a time, each with its note" {
  tab = open_tab("/")
  tab.click("Rehearse")
  expect progress(tab) == "0 cuttings potted, 0 pieces in the compost, 30 leaves on the plant."
  expect tab.texts(css(".nursery-pot")) == ["Pot 1", "Pot 2"] and tab.is_disabled("Back")

  step_through(tab, 3)
  expect progress(tab) == "3 cuttings potted, 0 pieces in the compost, 24 leaves on the plant."
  expect tab.texts(css(".planted")) == ["Pot 1"] and tab.texts(css(".cut-mark")) == ["4", "5"]
  expect tab.is_visible("Cut 4 of 5") and tab.has_text(css(".rehearsal .note"), "getting leggy")
  expect tab.count(css(".halo.lit")) == 3 and tab.count(css(".roots")) == 3
  expect tab.texts(css(".stem-letter")).sorted().join("") == "ABCDEFGHJK"

  tab.click("Back")
  expect progress(tab) == "2 cuttings potted, 0 pieces in the compost, 26 leaves on the plant."
}

test "the end agrees with the guide, and it can be started over" {
  tab = open_tab("/")
  tab.type("Leaves the parent needs", "21")
  tab.click("Rehearse")
  tab.click("Make all")
  expect progress(tab) == "4 cuttings potted, 1 piece in the compost, 20 leaves on the plant."
  expect tab.is_visible("You have 4 cuttings in 2 pots. The parent keeps 22 nodes and 20 leaves.")
  expect tab.is_disabled("No cuts left") and tab.is_visible(role(:alert))
  tab.click("Start over")
  expect tab.is_visible("Cut 1 of 5")
}

test "it copes when another tab clears the cuts midway" {
  (staff, owner) = (open_tab("/"), open_tab("/"))
  staff.click("Rehearse")
  staff.click("Make all")
  owner.type("Size", "Young")
  owner.click("Drop my notes")
  expect staff.is_visible("There's nothing to rehearse yet. Mark some cuts first.")
  expect staff.count(css(".stage .fate-parent .node")) == 18
}

test "whichever cut another tab adds or removes, the rehearsal leaves none out" {
  set_time_limit(120s)
  (staff, owner) = (open_tab("/"), open_tab("/"))
  next_cut = css(".rehearsal .step h3")
  staff.click("Rehearse")
  var seen = staff.texts(next_cut)
  staff.click("Make cut 1")

  // These stems have the cut that's been made, the next one, and new ones before and after those.
  owner.press_in(css("#stem-{each(23..32)}"), "enter")
  while staff.is_visible(next_cut) {
    seen += staff.texts(next_cut)
    staff.click(css(".playback .primary"))
  }

  expect cut_names(owner).filter(place => not seen.has(place)) == []
}

test "a change to a note or a requirement keeps the rehearsal's place" {
  (staff, owner) = (open_tab("/"), open_tab("/"))
  staff.click("Rehearse")
  staff.click("Make cut 1")
  owner.type("Note on cut 2", "Leggy.")
  owner.type("Cuttings to a pot", "5")
  expect staff.is_visible("Cut 2 of 5") and staff.is_visible("Leggy.")
}

test "the cuttings end up rooting from one buried node each, and the waste in the compost" {
  tab = open_tab("/")
  tab.click("Rehearse")
  tab.click("Make all")
  wait(3s)
  nodes = tab.bounding_boxes(css(".bench .fate-cutting .node"))
  mixes = tab.bounding_boxes(css(".nursery-pot .soil"))
  buried = nodes.filter(node => mixes.any(mix => mix.overlaps(node)))
  expect mixes.map(mix => buried.count(node => node.overlaps(mix) and node.y > mix.y)) == [3, 1]
  expect mixes.map(
    mix => nodes.count(
      node => (node.x - mix.x - mix.width / 2.0).abs() < mix.width and node.y + node.height < mix.y
    )
  ) == [3, 2]
  expect tab.count(css(".bench .fate-cutting .leaf")) == 9

  // Roots fan out downward, so they start at the top of their box.
  roots = tab.bounding_boxes(css(".roots"))
  starts = roots.map(it => BoundingBox {
    x: it.x + it.width / 2.0 - 4.0,
    y: it.y,
    width: 8.0,
    height: 2.0,
  })

  expect buried.map(node => starts.count(start => start.overlaps(node))) == [1, 1, 1, 1]
  expect roots.size == 4
  expect tab.bounding_box(css(".bench .fate-waste .stem")).overlaps(tab.bounding_box(css(".tub")))
}

test "the advice gives the owner's own numbers" {
  tab = open_tab("/")
  tab.type("Nodes a cutting needs", "3")
  tab.click("Rehearse")
  expect tab.has_text(css(".primer"), "A cutting needs 3.")
  expect tab.has_text(css(".primer"), "This one needs 12.")
}
