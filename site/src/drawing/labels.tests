// The claims are about the room that's kept for labels. These measure what the browser draws.
import test_tabs { BoundingBox, BrowserTab, css }
import ../growing/growth { grow }
import ../growing/species { Stock }
import ../lesson { Cut, Lesson }
import ../test_helpers/screens { open_lesson }
import ./labeling { letter_shape, number_shape }
import ./scene

with test_tabs

// With the suggested cuts, the jade once lost A and B off the top, a number covered the coleus's F,
// and the inch plant's 4 covered its 3.
const jade = Stock { species: :jade, age: :mature, seed: 3686 }
const coleus = Stock { species: :coleus, age: :overgrown, seed: 9396 }
const inch_plant = Stock { species: :zebrina, age: :overgrown, seed: 4442 }

fn is_inside(box: BoundingBox, frame: BoundingBox) -> Bool {
  frame.x <= box.x <= frame.x + frame.width - box.width
    and frame.y <= box.y <= frame.y + frame.height - box.height
}

// Names each label that sticks out of the frame, or is covered by another label or by a button.
fn faults(tab: BrowserTab, frame: Str) -> List<Text> {
  names = tab.texts(css("{frame} :is(.stem-letter, .cut-mark)"))
  boxes = tab.bounding_boxes(css("{frame} :is(.stem-letter, .cut-mark, button)"))
  edges = tab.bounding_box(css(frame))
  var found = List<Text>()
  for at, name in names {
    if not is_inside(boxes[at], edges) { found.push("{name} is cut off") }
    if boxes[at + 1..].any(box => box.overlaps(boxes[at])) { found.push("{name} is covered") }
  }

  found
}

fn expect_clear_labels(tab: BrowserTab, count: Int) {
  labels = css(".stem-letter, .cut-mark")
  for (screen, frame) in [
    ("Mark the cuts", ".picture"), ("Rehearse", ".picture"), ("Cutting guide", ".overview > svg"),
  ] {
    tab.click(screen)
    expect tab.texts(labels).size == count
    expect faults(tab, frame) == []
  }

  tab.set_printing(true)
  expect tab.texts(labels).size == count
  expect faults(tab, ".overview > svg") == []
}

test "every label can be read, on each screen and on paper" {
  set_time_limit(120s)
  (stock, stems, cuts) = each((jade, 11, 10), (coleus, 16, 18), (inch_plant, 14, 15))
  tab = open_lesson(Lesson { stock }, width: each(1366, 360))
  tab.click("Suggest cuts")
  expect_clear_labels(tab, stems + cuts)
}

test "every label can be read on Practice, and in its demonstration" {
  set_time_limit(120s)
  (stock, stems) = each((jade, 11), (coleus, 16), (inch_plant, 14))
  tab = open_lesson(Lesson { stock }, width: each(1366, 360))
  tab.set_reduced_motion(true)
  for (button, count) in [("Practice", stems), ("Finish", stems), ("Show me a way", stems + 1)] {
    tab.click(button)
    expect tab.texts(css(".stem-letter, .cut-mark")).size == count
    expect faults(tab, ".picture") == []
  }
}

test "every label can be read on a plant that's cut at every node" {
  set_time_limit(120s)
  cuts = List.filled_by(50, node => Cut { node })
  tab = open_lesson(Lesson { stock: coleus, cuts }, width: each(1366, 600, 360))
  expect_clear_labels(tab, 16 + 50)
}

fn is_behind(node: BoundingBox, number: BoundingBox) -> Bool {
  across = node.x + node.width / 2.0 - (number.x + number.width / 2.0)
  down = node.y + node.height / 2.0 - (number.y + number.height / 2.0)
  across.hypot(down) < number.width / 2.0
}

test "every node can be counted on paper, with none behind a number" {
  tab = open_lesson(Lesson { stock: Stock { ..jade, seed: 3111 } }, width: 720)
  tab.click("Suggest cuts")
  tab.set_printing(true)
  (nodes, numbers) = (tab.bounding_boxes(css(".node")), tab.bounding_boxes(css(".cut-mark circle")))
  expect nodes.count(node => not numbers.any(number => is_behind(node, number))) == 32
}

test "no label is drawn larger than the room that's kept for it" {
  set_time_limit(120s)
  tab = open_lesson(Lesson { stock: coleus }, width: each(1366, 360))
  tab.click("Suggest cuts")
  for picture in [".picture svg[role]", ".overview > svg"] {
    tab.set_printing(picture == ".overview > svg")
    frame = tab.bounding_box(css(picture))
    unit = min(frame.width / scene.width, frame.height / scene.height)
    for (labels, shape) in [(".stem-letter", letter_shape), (".cut-mark", number_shape)] {
      for box in tab.bounding_boxes(css(labels)) {
        expect box.width <= F64(2 * shape.half_width) * unit
        expect box.height <= F64(2 * shape.half_height) * unit
      }
    }
  }
}

test "the jade's D and G are nearer to other stems, so lines join them to their own tips" {
  tab = open_lesson(Lesson { stock: jade }, width: 1366)
  tab.click("Suggest cuts")
  lines = tab.bounding_boxes(css(".letter-line"))
  nodes = tab.bounding_boxes(css(".node"))
  expect lines.size == 2
  grown = grow(jade)
  for name in "DG".chars {
    letter = tab.bounding_box(css(".stage .stem-letter", text: "{name}"))
    tip = grown.plant.ids().last_where(id => grown.shoot_name(id) == name)
      else panic("there's no stem {name}")

    // A line stops just short of its letter.
    around = BoundingBox { ..letter, x: letter.x - 4.0, width: letter.width + 8.0 }
    expect lines.count(line => line.overlaps(around) and line.overlaps(nodes[tip])) == 1
  }
}

test "the rehearsal grays the numbers and lines of the cuts after the next" {
  tab = open_lesson(
    Lesson { stock: jade, cuts: [Cut { node: 6 }, Cut { node: 13 }, Cut { node: 30 }] },
    width: 1366,
  )
  tab.click("Rehearse")
  tab.click("Make cut 1")
  expect tab.texts(css(".cut-mark")) == ["2", "3"] and tab.texts(css(".cut-mark.later")) == ["3"]
  expect tab.count(css(".cut-line.later")) == 1
}
