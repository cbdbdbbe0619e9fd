// Moving a part of the plant to its place in the picture.
import ../growing/geometry { Point }
import ../growing/specimen { Specimen }
import ../rules/plant { NodeId }

// A part is scaled and turned about the origin, and then the origin is moved to `at`.
pub data Pose { at: Point, turn: F64 = 0.0, scale: F64 = 1.0 }

pub fn Pose.place(self, point: Point) -> Point { @at.plus(point.times(@scale).turned(@turn)) }

// The point that's placed at `spot`.
pub fn Pose.point_at(self, spot: Point) -> Point {
  spot.minus(@at).turned(-@turn).times(1.0 / @scale)
}

// The pose that places `point` at `spot`.
pub fn Pose.putting(point: Point, spot: Point, turn: F64, scale: F64) -> Pose {
  Pose { at: spot.minus(point.times(scale).turned(turn)), turn, scale }
}

pub data Area { left: F64, top: F64, right: F64, bottom: F64 }

// The smallest area that holds the points and the origin.
pub fn Area.around(points: [Point]) -> Area {
  var area = Area { left: 0.0, top: 0.0, right: 0.0, bottom: 0.0 }
  for point in points {
    (area.left, area.right) = (min(area.left, point.x), max(area.right, point.x))
    (area.top, area.bottom) = (min(area.top, point.y), max(area.bottom, point.y))
  }

  area
}

pub fn Area.width(self) -> F64 { @right - @left }

pub fn Area.height(self) -> F64 { @bottom - @top }

pub fn Area.foot(self) -> Point { Point((@left + @right) / 2.0, @bottom) }

pub fn Area.seen_from(self, point: Point) -> Area {
  Area {
    left: @left - point.x,
    top: @top - point.y,
    right: @right - point.x,
    bottom: @bottom - point.y,
  }
}

// How far this area can be scaled about the origin, and stay in a `room` that has the origin in it.
pub fn Area.scale_within(self, room: Area) -> F64 {
  sideways = max(@left / room.left, @right / room.right)
  upright = max(@top / room.top, @bottom / room.bottom)
  1.0 / max(sideways, upright)
}

// Stands this area on the floor of `room`, as large as will fit.
pub fn Area.stand_in(self, room: Area, max_scale: F64) -> Pose {
  scale = min(min(room.width() / @width(), room.height() / @height()), max_scale)
  Pose { at: room.foot().minus(@foot().times(scale)), scale }
}

// The points that these nodes' stems and leaves reach out to.
pub fn outline(specimen: Specimen, nodes: [NodeId]) -> List<Point> {
  var points = List<Point>()
  for id in nodes {
    joint = specimen.joints[id]
    points.push(joint.stem.end)
    for leaf in joint.leaves {
      for side in [-90.0, 0.0, 90.0] {
        points.push(joint.middle_of(leaf).toward(leaf.heading + side, leaf.blade / 2.0))
      }
    }
  }

  points
}
