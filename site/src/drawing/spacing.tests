import ./scene

const square = Shape { half_width: 22, half_height: 22 }

// It would go above its anchor, or else to the right.
fn wish_at(x: F64, y: F64) -> Wish {
  Wish { shape: square, anchor: Point(x, y), distance: 50.0, headings: [0.0, 90.0] }
}

fn places(wishes: [Wish], avoided: [Point] = []) -> List<(Int, Int)> {
  space_out(wishes, avoided).map(plot => (Int(plot.x), Int(plot.y)))
}

test "the room for labels is inside the picture" {
  expect F64(room_width) == scene.width and F64(room_height) <= scene.height
}

test "a label takes its best heading, then another, and only then goes further out" {
  expect places(List.filled(3, wish_at(500.0, 300.0))) == [(500, 250), (550, 300), (500, 205)]
}

test "a label turns away from the picture's edge, and from a point that it would hide" {
  expect places([wish_at(500.0, 72.0)]) == [(500, 22)]
  expect places([wish_at(500.0, 71.0)]) == [(550, 71)]
  expect places([wish_at(500.0, 300.0)], avoided: [Point(505.0, 255.0)]) == [(550, 300)]
}

test "labels with no room nearby get spare places, right up to the last" {
  spares = places(List.filled(max_labels, wish_at(-900.0, -900.0)))
  expect (spares[0], spares[1], spares[87]) == ((22, 22), (110, 22), (902, 638))
}
