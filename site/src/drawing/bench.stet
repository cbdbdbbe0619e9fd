// The potting bench: the parent on the table, a shelf of pots above it and a compost tub beside it.
import ../growing/geometry { Point }
import ../growing/specimen { Specimen }
import ../rules/guide { Guide, Step }
import ./pose { Area, Pose, outline }
import ./scene { Scene, standing_in, table_top, width }

// A pot or the tub is drawn this deep, down from the middle of its rim.
pub const vessel_depth = 64.0

const shelves_height = 250.0

// `headroom` is the space that its pieces may fill, measured from the middle of its rim.
pub data Vessel { pose: Pose, headroom: Area }

pub const compost = Vessel {
  pose: Pose { at: Point(890.0, table_top - vessel_depth) },
  headroom: Area { left: -70.0, top: -150.0, right: 70.0, bottom: vessel_depth },
}

// Pots are numbered from 1. The more there are, the smaller they get, and the more shelves they
// fill.
pub fn pot_on_shelf(number: Int, pots: Int) -> Vessel {
  shelves = if pots <= 8 { 1 } else if pots <= 30 { 2 } else { 3 }
  per_shelf = pots.ceil_div(shelves)
  (shelf, place) = ((number - 1) / per_shelf, (number - 1) % per_shelf)
  (across, high) = (min((width - 100.0) / F64(per_shelf), 270.0), shelves_height / F64(shelves))
  scale = 1.0 / F64(shelves)
  depth = vessel_depth * scale
  x = width / 2.0 + across * (F64(place) - F64(per_shelf - 1) / 2.0)
  Vessel {
    pose: Pose { at: Point(x, high * F64(shelf + 1) - depth), scale },
    headroom: Area {
      left: -across / 2.0,
      top: depth + 14.0 - high,
      right: across / 2.0,
      bottom: depth,
    },
  }
}

// The scene once the first `made` cuts have been made.
pub fn after_cuts(specimen: Specimen, guide: Guide, made: Size) -> Scene {
  room = Area { left: 30.0, top: shelves_height + 40.0, right: 830.0, bottom: table_top }
  var layout = standing_in(room, specimen)
  for step in guide.steps[..made] {
    vessel = if step.pot is some(number) { pot_on_shelf(number, guide.pots) } else { compost }
    pose = planted_in(vessel, specimen, step, lean_of(step, guide), layout.parent.scale)
    for id in step.nodes { layout.poses[id] = pose }
  }

  layout
}

// The pieces that share a vessel fan out, between -1 on the left and 1 on the right.
fn lean_of(step: Step, guide: Guide) -> F64 {
  sharing = guide.steps.count(other => other.pot == step.pot)
  earlier = guide.steps.count(other => other.pot == step.pot and other.number < step.number)
  F64(2 * earlier + 1) / F64(sharing) - 1.0
}

// Stands a piece on its cut end, and shrinks it if it's too large for its place.
fn planted_in(vessel: Vessel, specimen: Specimen, step: Step, lean: F64, max_scale: F64) -> Pose {
  cut_end = specimen.joints[step.cut].stem.middle()
  points = outline(specimen, step.nodes).map(point => point.minus(cut_end))
  bulk = Point(points.sum(point => point.x), points.sum(point => point.y))
  turn = lean * 42.0 - Point {}.heading_to(bulk)
  reach = Area.around(points.map(point => point.turned(turn)))

  room = vessel.headroom
  sideways = max(reach.left / room.left, reach.right / room.right)
  upright = max(reach.top / room.top, reach.bottom / room.bottom)
  scale = min(1.0 / max(sideways, upright), max_scale)
  spot = vessel.pose.place(Point(lean * 28.0, 5.0))
  Pose { at: spot.minus(cut_end.times(scale).turned(turn)), turn, scale }
}
