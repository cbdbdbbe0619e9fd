import test_tabs { BrowserTab, css, open_tab, role, wait }
import ../growing/species { Stock }
import ../lesson { Cut, Lesson }
import ../rules/requirements { Requirements }
import ../test_helpers/samples { young_jade }
import ../test_helpers/screens { clear_cuts, cut_count, cut_names, figures, open_lesson, place }
import ../test_helpers/trainee {
  grade, heading, make_cuts, open_practice, said, show_a_way, standing_nodes,
}

with test_tabs

const at_soil = "Stem A, just above the soil"
const advice = "This could have been two cuttings. Start nearer the tip."
const picture = role(:group, "Places to cut")

test "it shows the plant uncut, with its letters, the requirements and a target" {
  tab = open_practice()
  expect heading(tab) == "Take 4 cuttings"
  expect tab.texts(css(".task p")) == [
    "Golden pothos no. 12. A cutting needs at least 2 nodes and 2 leaves. The parent needs 12 leaves. A pot holds 3 cuttings.",
  ]
  expect standing_nodes(tab) == 32 and figures(tab) == ["0", "0", "0", "30 of 30"]
  expect tab.texts(css(".stem-letter")).sorted().join("") == "ABCDEFGHJK"
  expect tab.texts(css(".cut-mark, .note, .step")) == [] and tab.is_disabled("Cut")
}

test "a place that's picked is marked and named, and nothing tells what would come off" {
  tab = open_practice()
  tab.click(place("B", 5))
  tab.click(place("F", 1))
  expect tab.texts(css(".caption p")) == [place("F", 1)] and tab.count(css(".aim")) == 1
  expect tab.name_of(css(".stem-button[aria-pressed=true]")) == place("F", 1)
  expect tab.count(css(".practice .halo.lit")) == 0 and standing_nodes(tab) == 32
  expect figures(tab) == ["0", "0", "0", "30 of 30"] and said(tab) == []
}

test "four good cuts pass, and leave the lesson as it was" {
  tab = open_practice()
  make_cuts(tab, [place("F", 1), place("J", 1), place("C", 4)])
  tab.press_in(place("B", 5), "enter")
  expect not tab.screen().contains("Young tips")
  tab.click("Cut")
  listed = [
    "1 {place("F", 1)} 2 nodes, 2 leaves. Could root. Pot 1.",
    "2 {place("J", 1)} 2 nodes, 2 leaves. Could root. Pot 1.",
    "3 {place("C", 4)} 2 nodes, 2 leaves. Could root. Pot 1.",
    "4 {place("B", 5)} 2 nodes, 2 leaves. Could root. Pot 2. Young tips root fastest. Leave a finger's width of stem below the node.",
  ]
  expect said(tab) == listed and tab.texts(css(".planted")) == ["Pot 1", "Pot 2"]

  // Reaching the target doesn't end it.
  expect grade(tab) == "" and tab.count(css(".stem-button")) == 24
  tab.click("Finish")
  expect grade(tab) == "Passed" and figures(tab) == ["4", "2", "0", "22 of 30"]
  expect said(tab) == listed and tab.count(css(".stem-button")) == 0

  tab.click("Mark the cuts")
  expect cut_count(tab) == 5 and tab.count(css(".printout .note")) == 3
  expect tab.is_disabled("Undo")
}

test "each cut is told its mistakes and its advice, and can't be undone" {
  tab = open_practice()
  make_cuts(tab, [place("B", 2)])
  expect [1, 2, 5].map(node => tab.is_visible(role(:button, place("B", node))))
    == [true, false, false]
  make_cuts(tab, [place("D", 2), at_soil, place("C", 2)])
  tab.press("ctrl+z")
  tab.click("Finish")
  expect said(tab) == [
    "1 {place("B", 2)} 6 nodes, 6 leaves. Could root. Pot 1. {advice}",
    "2 {place("D", 2)} 1 node, 1 leaf. Waste: needs 2 nodes. This piece is waste. The usual mistake: a pretty leaf, but only one node.",
    "3 {at_soil} 4 nodes, 4 leaves. Could root. Pot 1. Leave each stem its lowest node.",
    "4 {place("C", 2)} 7 nodes, 7 leaves. Could root. Pot 1. {advice}",
  ]
  expect figures(tab) == ["3", "1", "1", "12 of 30"] and not tab.is_visible(role(:alert))
  expect grade(tab) == "Not yet 2 mistakes, 1 cutting missing."
}

test "the guide's own cuts don't pass, since one is waste, and nor does no cut at all" {
  tab = open_practice()
  make_cuts(tab, [place("B", 5), place("C", 4), place("G", 1), place("F", 1), place("D", 2)])
  tab.click("Finish")
  expect grade(tab) == "Not yet 1 mistake, 0 cuttings missing."
  tab.click("Start again")
  expect standing_nodes(tab) == 32 and said(tab) == []
  tab.click("Finish")
  expect grade(tab) == "Not yet 0 mistakes, 4 cuttings missing."
}

test "Show me a way goes through the suggested cuts one at a time, and never says Passed" {
  tab = open_practice()
  way = [place("B", 5), place("B", 4), place("C", 4), place("J", 1)]
  make_cuts(tab, if each(true, false) { way } else { [place("D", 2)] })
  expect not tab.is_visible("Show me a way")
  tab.click("Finish")
  own = (grade(tab), said(tab), figures(tab))

  tab.click("Show me a way")
  expect standing_nodes(tab) == 32 and tab.is_disabled("Back") and tab.is_focused("Make cut 1")
  for at, name in way {
    expect heading(tab) == "Demonstration: 4 cuttings" and not tab.screen().contains("Passed")
    expect tab.texts(css(".caption p")) == ["Next: {name}"] and said(tab).size == at
    expect tab.texts(css(".practice .cut-mark")) == ["{at + 1}"]
    expect tab.count(css(".stem-button")) == 0
    tab.click("Make cut {at + 1}")
  }

  expect cut_names(tab).reversed() == way
  expect figures(tab) == ["4", "2", "0", "22 of 30"] and tab.count(css(".mistake")) == 0
  expect tab.is_disabled("No cuts left") and not tab.screen().contains("Passed")
  tab.click("Back")
  expect figures(tab) == ["3", "1", "0", "24 of 30"]

  tab.click("Back to my attempt")
  expect (grade(tab), said(tab), figures(tab)) == own
}

test "Show me a way shows a note only once it has made that cut" {
  tab = open_practice()
  show_a_way(tab, cuts: 0)
  expect tab.is_visible("Next: {place("B", 5)}") and tab.texts(css(".note")) == []
  tab.click("Make cut 1")
  expect tab.texts(css(".note"))
    == ["Young tips root fastest. Leave a finger's width of stem below the node."]
  tab.click("Back")
  expect tab.texts(css(".note")) == []
}

test "a demonstration ends when the attempt starts over" {
  (staff, owner) = (open_practice(), open_tab("/"))
  show_a_way(staff, cuts: 2)
  if each(true, false) {
    staff.click("Start again")
    expect heading(staff) == "Take 4 cuttings"
  } else {
    owner.type("Leaves the parent needs", "28")
    expect heading(staff) == "Take 1 cutting"
  }

  expect standing_nodes(staff) == 32 and staff.count(css(".stem-button")) == 32
}

test "the target follows the requirements" {
  (slider, count, expected) = each(
    ("Leaves the parent needs", "25", "Take 2 cuttings"),
    ("Leaves the parent needs", "28", "Take 1 cutting"),
    ("Nodes a cutting needs", "3", "Take 1 cutting"),
  )
  tab = open_tab("/")
  tab.type(slider, count)
  tab.click("Practice")
  expect heading(tab) == expected
}

test "with no cuts in the guide, the target is all that would be suggested" {
  tab = open_tab("/")
  clear_cuts(tab)
  tab.click("Practice")
  expect heading(tab) == "Take 8 cuttings"
}

test "a plant that can't spare a cutting has nothing to pick, and can't be passed" {
  tab = open_tab("/")
  tab.type("Leaves the parent needs", "29")
  tab.click("Practice")
  expect heading(tab) == "This plant can't spare a cutting." and standing_nodes(tab) == 32
  expect tab.count(css(".stem-button")) == 0
  expect not tab.is_visible("Cut") and not tab.is_visible("Finish")
}

test "the parent's warnings are about the attempt here, and about the lesson everywhere else" {
  set_time_limit(120s)
  tab = open_lesson(young_jade)
  tab.click("Practice")
  expect heading(tab) == "Take 4 cuttings"
  make_cuts(tab, [at_soil])
  expect said(tab) == [
    "1 {at_soil} 18 nodes, 35 leaves. Could root. Pot 1. Leave each stem its lowest node. The parent is left too few leaves. {advice}",
  ]
  expect tab.texts(role(:alert)) == [
    "The parent has no node left to grow from. The parent keeps too few leaves. It's left with 0 leaves, and needs 12. Take less from it.",
  ]
  expect tab.is_visible("There's nothing left to cut.")

  tab.set_printing(true)
  expect tab.is_visible("Expect 0 pots") and tab.texts(role(:alert)) == [] and said(tab) == []
  tab.set_printing(false)
  for screen in ["Mark the cuts", "Rehearse", "Cutting guide"] {
    tab.click(screen)
    expect tab.texts(role(:alert)) == []
  }

  tab.click("Practice")
  tab.click("Finish")
  expect grade(tab) == "Not yet 2 mistakes, 3 cuttings missing."
}

test "a cutting goes to its pot, and waste to the compost" {
  tab = open_practice()
  make_cuts(tab, [place("F", 1), place("D", 2)])
  wait(3s)
  mix = tab.bounding_box(css(".planted .soil"))
  expect tab.bounding_boxes(css(".practice .fate-cutting .node")).count(it => it.overlaps(mix)) == 1
  expect tab.bounding_box(css(".practice .fate-waste .stem"))
    .overlaps(tab.bounding_box(css(".tub")))
}

test "the keyboard goes on from the stump, and never to a stem that has come off" {
  tab = open_practice()
  tab.press_in(place("B", 2), "enter")
  tab.press_in("Cut", "enter")
  expect tab.is_focused(place("B", 1))
  tab.press("up")
  expect tab.is_focused("Stem F, where it leaves stem B")

  tab.press_in(at_soil, "space")
  tab.press_in("Cut", "enter")
  expect tab.name_of(css(".stem-button[tabindex='0']")) == "Stem B, just above the soil"
  var reached = Set<Text>()
  for _ in 0..32 {
    reached.add(tab.name_of(css(".stem-button:focus")))
    tab.press("right")
  }

  expect reached.size == 22 and standing_nodes(tab) == 22
  tab.press_in("Finish", "enter")
  expect tab.is_focused(css(".grade"))
}

test "on a phone a tap picks a stem, zoomed or not, and a double tap on one doesn't zoom" {
  set_time_limit(120s)
  tab = open_practice()
  tab.resize(360, 740)
  tab.set_reduced_motion(true)
  whole = tab.bounding_box(picture)
  for _ in 0..2 { tab.tap(place("F", 1)) }
  wait(1s)
  expect tab.bounding_box(picture) == whole and said(tab) == []
  tab.tap("Cut")

  tab.tap("Zoom in")
  wait(1s)
  expect tab.bounding_box(picture).width > whole.width
  tab.tap(place("G", 1))
  tab.tap("Cut")
  expect cut_names(tab) == [place("G", 1), place("F", 1)]
  expect not tab.overflows_horizontally(css("html"))
}

test "nothing is cut off on a phone, in an attempt, its result or the demonstration" {
  set_time_limit(120s)
  tab = open_practice()
  tab.resize(320, 640)
  tab.set_reduced_motion(true)
  for button in ["Try another plant", "Finish", "Show me a way", "Make cut 1"] {
    tab.click(button)
    for part in ["html", "[role=tablist]", ".stage", ".task", ".controls", ".panel"] {
      expect not tab.overflows_horizontally(css(part))
    }
  }
}

test "the largest plant can be cut at every node, with a pot for each" {
  set_time_limit(120s)
  tab = open_lesson(Lesson {
    stock: Stock { species: :coleus, age: :overgrown, seed: 9396 },
    wanted: Requirements { min_nodes: 1, min_leaves: 0, parent_leaves: 0, per_pot: 1 },
  })

  tab.click("Practice")
  expect heading(tab) == "Take 46 cuttings"
  for id in reverse 0..50 {
    tab.press_in(css("#stem-{id}"), "enter")
    tab.click("Cut")
  }

  tab.click("Finish")
  expect grade(tab) == "Not yet 4 mistakes, 0 cuttings missing."
  expect figures(tab)[..3] == ["50", "50", "0"] and tab.count(css(".planted")) == 50
}

test "the zoom outlasts a cut, but the demonstration and another plant are shown whole" {
  set_time_limit(120s)
  tab = open_practice()
  tab.set_reduced_motion(true)
  whole = tab.bounding_box(picture)
  tab.click("Zoom in")
  make_cuts(tab, [place("G", 1)])
  tab.click("Finish")
  expect tab.bounding_box(picture).width > whole.width
  tab.click(each("Show me a way", "Try another plant"))
  expect tab.bounding_box(picture).width == whole.width
}

// Whether the window shows the whole of the latest cut's outcome and of each of its mistakes.
fn is_latest_in_view(tab: BrowserTab, height: Int, mistakes: Int) -> Bool {
  boxes = tab.bounding_boxes(css(".practice .step:first-child :is(.outcome, .mistake)"))
  boxes.size == 1 + mistakes and boxes.all(box => 0.0 <= box.y <= F64(height) - box.height)
}

test "on a phone, what's said of a cut is in view, and so are the plant and the next Cut" {
  set_time_limit(120s)
  tab = open_practice()
  tab.resize(390, 664)
  tab.tap(place("D", 2))
  tab.tap("Cut")
  expect tab.texts(css(".outcome, .mistake"))
    == ["1 node, 1 leaf. Waste: needs 2 nodes.", "This piece is waste."]
  expect is_latest_in_view(tab, 664, mistakes: 1)
  expect tab.bounding_boxes(css(".stem-button, .nursery-pot, .controls")).all(box => box.y >= 0.0)

  tab.tap(place("G", 1))
  tab.tap("Cut")
  expect said(tab).size == 2 and is_latest_in_view(tab, 664, mistakes: 0)
}

test "three mistakes are in view, past a warning and a long note, by pointer or by keyboard" {
  set_time_limit(120s)
  tab = open_lesson(Lesson {
    stock: Stock { species: :pothos, age: :mature, seed: 12 },
    wanted: Requirements { min_nodes: 5, parent_leaves: 24 },
    cuts: [Cut { node: 0, note: "A long note.\n".repeat(60) }],
  })

  (width, height) = each((390, 664), (664, 320))
  tab.resize(width, height)
  tab.click("Practice")
  make_cuts(tab, [place("G", 1)])
  tab.press_in(at_soil, "enter")
  if each(true, false) { tab.tap("Cut") } else { tab.press_in("Cut", "enter") }
  expect tab.is_visible(role(:alert)) and is_latest_in_view(tab, height, mistakes: 3)
}

test "on a wide window, a cut moves nothing but a list that was scrolled away from its top" {
  set_time_limit(120s)
  tab = open_practice()
  tab.resize(1280, 640)
  stage = tab.bounding_box(css(".stage"))
  make_cuts(tab, [6, 5, 4, 3, 2, 1].map(node => place("B", node)))
  tab.scroll_by(css(".panel-body"), 0.0, 200.0)
  make_cuts(tab, [place("D", 2)])
  expect tab.bounding_box(css(".practice .step:first-child h3")).y
    >= tab.bounding_box(css(".panel-body")).y
  expect is_latest_in_view(tab, 640, mistakes: 1) and tab.bounding_box(css(".stage")) == stage
}
