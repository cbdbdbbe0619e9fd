fn is_at(point: Point, x: F64, y: F64) -> Bool { point.distance_to(Point(x, y)) < 0.001 }

test "headings go clockwise from straight up" {
  expect is_at(Point {}.toward(0.0, 5.0), 0.0, -5.0)
  expect is_at(Point(1.0, 1.0).toward(90.0, 5.0), 6.0, 1.0)
  expect Point {}.heading_to(Point(-3.0, -3.0)).is_near(-45.0, 0.001)
}

test "a curve's halves meet at its middle" {
  arch = Curve { start: Point {}, bend: Point(4.0, -8.0), end: Point(8.0, 0.0) }
  expect is_at(arch.first_half().end, 4.0, -4.0) and is_at(arch.second_half().start, 4.0, -4.0)
  expect arch.middle_heading().is_near(90.0, 0.001)
}
