import test_tabs { BoundingBox, css, open_tab }
import ../growing/species { Stock }
import ../lesson { Lesson }
import ../test_helpers/screens { open_lesson }

with test_tabs

fn has_middle_of(outer: BoundingBox, inner: BoundingBox) -> Bool {
  outer.overlaps(BoundingBox {
    x: inner.x + inner.width / 2.0,
    y: inner.y + inner.height / 2.0,
    width: 0.1,
    height: 0.1,
  })
}

test "each of many neighboring pieces has its own border, on the first screen, the guide and paper" {
  set_time_limit(120s)
  tab = open_lesson(Lesson { stock: Stock { species: :coleus, age: :overgrown, seed: 9396 } })
  tab.click("Suggest cuts")
  expect tab.bounding_boxes(css(".border .line")).size == 18
  tab.click("Cutting guide")
  expect tab.bounding_boxes(css(".border .line")).size == 18
  tab.set_printing(true)
  expect tab.bounding_boxes(css(".border .line")).size == 18
}

test "a border goes round its own piece's leaves, and is dashed just for waste" {
  tab = open_tab("/")
  borders = tab.bounding_boxes(css(".border"))
  leaves = tab.bounding_boxes(css(":is(.fate-cutting, .fate-waste) .blade"))

  // The last cut's piece is drawn first.
  expect borders.map(border => leaves.count(leaf => has_middle_of(border, leaf))) == [1, 3, 2, 2, 2]
  expect (tab.count(css(".stage .dashed")), tab.count(css(".stage .fate-waste .dashed"))) == (1, 1)
  expect tab.count(css(".fate-parent .border")) == 0
}
