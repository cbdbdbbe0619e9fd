import test_tabs { BoundingBox, BrowserTab, css, open_tab, role, wait }
import ../example { example_lesson }
import ../growing/growth { grow }
import ../growing/species { Species, Stock }
import ../growing/specimen { Specimen }
import ../test_helpers/screens { clear_cuts, cut_names, figures }

with test_tabs

const picture = role(:group, "Places to cut")

test "a click cuts a stem, and another mends it" {
  tab = open_tab("/")
  tab.click("Stem J, where it leaves stem C")
  expect (tab.count(css(".stage .cut-mark")), tab.count(css(".stage .fate-cutting .node")))
    == (6, 12)
  tab.click("Stem J, where it leaves stem C")
  expect (tab.count(css(".stage .cut-mark")), tab.count(css(".stage .fate-cutting .node")))
    == (5, 9)
}

// Points a quarter of the way along a stem of an uncut plant.
fn point_low_on(tab: BrowserTab, grown: Specimen, id: NodeId) {
  spot = scene.whole(grown).parent.place(grown.joints[id].stem.first_half().middle())
  tab.point_at(picture, spot.x, spot.y)
}

test "a click just above a fork cuts the stem that was clicked" {
  tab = open_tab("/")
  tab.set_reduced_motion(true)
  clear_cuts(tab)
  point_low_on(tab, grow(example_lesson().stock), 10)
  tab.pointer_down()
  tab.pointer_up()
  expect cut_names(tab) == ["Stem B, between nodes 2 and 3"]
}

test "the pointer finds the stem that it's on, for every stem of every species" {
  set_time_limit(120s)
  grown = grow(Stock { ..example_lesson().stock, species: each(Species.all) })
  tab = open_tab("/")
  tab.set_reduced_motion(true)
  clear_cuts(tab)
  tab.type("Species", grown.species.label)
  for id in grown.plant.ids() {
    point_low_on(tab, grown, id)
    expect tab.name_of(css(".stem-button:hover")) == grown.locate(id)
  }
}

test "a double click makes one cut" {
  tab = open_tab("/")
  tab.double_click("Stem J, where it leaves stem C")
  expect tab.count(css(".stage .cut-mark")) == 6
}

test "a double click on a stem cuts it and doesn't zoom, and one on the background only zooms" {
  tab = open_tab("/")
  whole = tab.bounding_box(picture)
  tab.double_click("Stem A, just above the soil")
  wait(1s)
  expect tab.bounding_box(picture) == whole
  expect figures(tab) == ["5", "2", "1", "16 of 30"]
  expect (tab.count(css(".stage .cut-mark")), tab.count(css(".stage .fate-parent .node")))
    == (6, 18)
  expect not tab.is_visible(role(:alert))

  tab.point_at(picture, 150.0, 80.0)
  tab.double_click(picture)
  wait(1s)
  expect tab.bounding_box(picture).width > whole.width and tab.count(css(".stage .cut-mark")) == 6
}

// Presses the middle of a stem of the example, or a point to one side, and says what the page is
// then like. The stem has to grow from the parent.
fn after_presses(count: Int, id: NodeId, aside: F64, is_touch: Bool) -> (Text, BoundingBox, Bool) {
  grown = grow(example_lesson().stock)
  stem = grown.joints[id].stem
  spot = scene.whole(grown).parent.place(stem.middle().toward(stem.middle_heading() + 90.0, aside))
  tab = open_tab("/", browser: "{count} presses")
  tab.set_reduced_motion(true)

  // Numbers are at their largest on a phone, where a new one appears over the edge of its stem.
  tab.resize(560, 900)
  if is_touch {
    for _ in 0..count {
      tab.finger_down(picture, spot.x, spot.y)
      tab.finger_up()
    }
  } else if count == 1 {
    tab.point_at(picture, spot.x, spot.y)
    tab.pointer_down()
    tab.pointer_up()
  } else {
    tab.point_at(picture, spot.x, spot.y)
    tab.double_click(picture)
  }

  wait(1s)
  expect tab.is_enabled("Undo")
  (tab.screen(), tab.bounding_box(picture), tab.is_focused(css("#stem-{id}")))
}

test "a double click or tap does just what one does, across the width of a stem, cut or not" {
  set_time_limit(120s)
  (id, aside) = each((5, -14.0), (5, 0.0), (5, 14.0), (20, 0.0))
  is_touch = each(false, true)
  expect after_presses(2, id, aside, is_touch) == after_presses(1, id, aside, is_touch)
}

test "pointing at a stem shows what a cut there would take, up to the other cuts" {
  tab = open_tab("/")
  tab.hover("Stem B, just above the soil")
  expect tab.texts(css(".caption"))
    == ["Cut here: 7 nodes, 6 leaves. Could root. The parent would keep 14 leaves."]
  expect (tab.count(css(".stage .halo.lit")), tab.count(css(".stage .cut-mark"))) == (7, 5)

  tab.click("Stem B, just above the soil")
  tab.hover("Stem C, just above the soil")
  expect tab.texts(css(".caption"))
    == ["Cut here: 8 nodes, 8 leaves. Could root. The parent would keep only 6 leaves."]

  tab.hover("Stem D, between nodes 2 and 3")
  expect tab.texts(css(".caption"))
    == ["Cut 5: 1 node, 1 leaf. Waste: needs 2 nodes. Click the stem again to mend it."]
}

test "the arrow keys climb the plant, and Enter cuts" {
  tab = open_tab("/")
  tab.focus("Stem A, just above the soil")
  for key in ["left", "down", "right", "up", "up", "down"] { tab.press(key) }
  expect tab.is_focused("Stem B, between nodes 1 and 2")
  tab.press("enter")
  expect tab.attribute("Stem B, between nodes 1 and 2", "aria-pressed") == "true"
}

fn is_focus_in_view(tab: BrowserTab) -> Bool {
  (stem, frame) = (tab.bounding_box(css(".stem-button:focus")), tab.bounding_box(css(".picture")))
  0.0 < stem.x + stem.width / 2.0 - frame.x < frame.width
    and 0.0 < stem.y + stem.height / 2.0 - frame.y < frame.height
}

test "the zoomed picture follows the arrow keys to a tip" {
  tab = open_tab("/")
  tab.press_in("Zoom in", "enter")
  tab.focus("Stem B, just above the soil")
  for _ in 0..6 { tab.press("up") }
  wait(1s)
  expect tab.is_focused("Stem B, between nodes 6 and 7")
  expect is_focus_in_view(tab)
}

test "every stem that the keyboard reaches is in view at full zoom, in a frame of any shape" {
  set_time_limit(120s)
  (width, height) = each((1760, 600), (1000, 1400))
  tab = open_tab("/")
  tab.resize(width, height)
  tab.set_reduced_motion(true)
  for _ in 0..2 { tab.press_in("Zoom in", "enter") }
  tab.press("shift+tab")
  for _ in 0..32 {
    expect is_focus_in_view(tab)
    tab.press("right")
  }
}

test "the zoomed picture stays still under the pointer, and a new plant is shown whole" {
  stem = "Stem G, where it leaves stem C"
  tab = open_tab("/")
  tab.set_reduced_motion(true)
  whole = tab.bounding_box(picture)
  tab.click("Zoom in")
  zoomed = tab.bounding_box(picture)
  tab.click(stem)
  expect tab.is_focused(stem) and tab.bounding_box(picture) == zoomed and zoomed != whole
  tab.click("Grow another")
  tab.click("Drop my notes")
  expect tab.bounding_box(picture) == whole
}

test "a tap cuts a stem, but a drag to move the zoomed picture doesn't" {
  tab = open_tab("/")
  tab.tap("Stem J, where it leaves stem C")
  expect tab.count(css(".stage .cut-mark")) == 6

  tab.click("Zoom in")
  wait(1s)
  tab.hover("Stem G, where it leaves stem C")
  tab.pointer_down()
  tab.point_at("Stem G, where it leaves stem C", 60.0, 60.0)
  tab.pointer_up()
  expect tab.count(css(".stage .cut-mark")) == 6
}

test "each number is drawn on the stem that the list names" {
  tab = open_tab("/")
  places = cut_names(tab)
  lines = tab.bounding_boxes(css(".stage .cut-line"))
  expect places.size == 5
  for at, place in places {
    expect lines[at].overlaps(tab.bounding_box(role(:button, place)))
  }
}

test "each stem's letter is nearer to its own tip than to the next stem's" {
  tab = open_tab("/")
  tips = [
    "Stem B, between nodes 6 and 7",
    "Stem A, between nodes 2 and 3",
    "Stem C, between nodes 5 and 6",
  ]
  for at, name in ["B", "A", "C"] {
    letter = tab.bounding_box(css(".stage .stem-letter", text: name))
    (own, other) = (tab.bounding_box(tips[at]), tab.bounding_box(tips[(at + 1) % 3]))
    expect (letter.x - own.x).hypot(letter.y - own.y)
      < (letter.x - other.x).hypot(letter.y - other.y)
  }
}
