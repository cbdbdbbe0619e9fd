// Points and curves for the drawing. As in SVG, y grows downward. A heading is in degrees,
// clockwise from straight up.

pub data Point { x: F64 = 0.0, y: F64 = 0.0 }

pub fn Point.new(x: F64, y: F64) -> Point { Point { x, y } }

pub fn Point.plus(self, other: Point) -> Point { Point(@x + other.x, @y + other.y) }

pub fn Point.minus(self, other: Point) -> Point { Point(@x - other.x, @y - other.y) }

pub fn Point.times(self, factor: F64) -> Point { Point(@x * factor, @y * factor) }

pub fn Point.halfway_to(self, other: Point) -> Point { @plus(other).times(0.5) }

pub fn Point.distance_to(self, other: Point) -> F64 {
  step = other.minus(self)
  (step.x * step.x + step.y * step.y).sqrt()
}

pub fn Point.heading_to(self, other: Point) -> F64 {
  (other.x - @x).atan2(@y - other.y).to_degrees()
}

// Turns the point clockwise about the origin.
pub fn Point.turned(self, degrees: F64) -> Point {
  (sin, cos) = (degrees.to_radians().sin(), degrees.to_radians().cos())
  Point(@x * cos - @y * sin, @x * sin + @y * cos)
}

pub fn Point.toward(self, heading: F64, distance: F64) -> Point {
  @plus(Point(0.0, -distance).turned(heading))
}

// A quadratic Bézier curve, which leaves `start` toward `bend` and arrives at `end` from it.
pub data Curve { start: Point, bend: Point, end: Point }

pub fn Curve.middle(self) -> Point { @start.halfway_to(@bend).halfway_to(@bend.halfway_to(@end)) }

pub fn Curve.first_half(self) -> Curve {
  Curve { start: @start, bend: @start.halfway_to(@bend), end: @middle() }
}

pub fn Curve.second_half(self) -> Curve {
  Curve { start: @middle(), bend: @bend.halfway_to(@end), end: @end }
}

pub fn Curve.middle_heading(self) -> F64 { @start.heading_to(@end) }

pub fn Curve.end_heading(self) -> F64 { @bend.heading_to(@end) }
