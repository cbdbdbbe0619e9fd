// The potting bench: the parent on the table, a shelf of pots above it and a compost tub beside it.
import ../growing/geometry { Point }
import ../growing/specimen { Specimen }
import ../rules/guide { Guide, Step }
import ./labeling { Labeling }
import ./pose { Area, Pose, outline }
import ./scene { Scene, height, standing_in, table_top, width }

// A pot or the tub is drawn this deep, down from the middle of its rim.
pub const vessel_depth = 64.0

// A cutting's lowest node goes this far below the rim.
const planting_depth = 18.0

// A pot's cuttings are spaced evenly, across this much on each side of its middle.
const spread = 31.0

// The part of a pot that a buried node's cut ends stay in, measured from the middle of its rim.
const pot_room = Area { left: -37.5, top: -vessel_depth, right: 37.5, bottom: 56.0 }

const shelves_height = 250.0

// The parent stands below the shelves, and to the left of the tub.
const parent_room = Area { left: 30.0, top: shelves_height + 40.0, right: 830.0, bottom: table_top }

// `headroom` is the space that its pieces may fill, measured from the middle of its rim.
pub data Vessel { pose: Pose, headroom: Area }

pub const compost = Vessel {
  pose: Pose { at: Point(890.0, table_top - vessel_depth) },
  headroom: Area { left: -70.0, top: -150.0, right: 70.0, bottom: vessel_depth },
}

// Pots are numbered from 1. The more there are, the smaller they get, and the more shelves they
// fill.
pub fn pot_on_shelf(number: Int, pots: Int) -> Vessel {
  shelves = if pots <= 8 { 1 } else if pots <= 30 { 2 } else { 3 }
  per_shelf = pots.ceil_div(shelves)
  (shelf, place) = ((number - 1) / per_shelf, (number - 1) % per_shelf)
  (across, high) = (min((width - 100.0) / F64(per_shelf), 270.0), shelves_height / F64(shelves))
  scale = 1.0 / F64(shelves)

  // A pot's label hangs below its shelf, and has to stay clear of the parent's letters.
  depth = (vessel_depth + 12.0) * scale
  x = width / 2.0 + across * (F64(place) - F64(per_shelf - 1) / 2.0)
  Vessel {
    pose: Pose { at: Point(x, high * F64(shelf + 1) - depth), scale },
    headroom: Area {
      left: -across / 2.0,
      top: depth + 14.0 - high,
      right: across / 2.0,
      bottom: depth,
    },
  }
}

// The bench once the first `made` of these steps have been made, with `pots` on its shelves.
pub type Bench {
  pub readonly specimen: Specimen,
  steps: List<Step>,
  made: Size,
  pub readonly pots: Int,
  pub readonly layout: Scene,
}

// It has the guide's pots, and enough spare ones to make `least_pots`.
pub fn Bench.new(specimen: Specimen, guide: Guide, made: Size, least_pots: Int = 0) -> Bench {
  pots = max(guide.pots, least_pots)
  var layout = standing_in(parent_room, specimen)
  for step in guide.steps[..made] {
    if step.pot is some(number) {
      pot_up(edit layout, pot_on_shelf(number, pots), specimen, step, guide.steps)
    } else {
      pose = composted(specimen, step, lean_of(step, guide.steps), layout.parent.scale)
      for id in step.nodes { layout.poses[id] = pose }
    }
  }

  Bench { specimen, steps: guide.steps, made, pots, layout }
}

pub fn Bench.steps_made(self) -> [Step] { @steps[..@made] }

// Letters the stems that are still on the parent, and numbers the cuts that are `coming`.
pub fn Bench.labeling(self, coming: [Step]) -> Labeling {
  Labeling(@specimen, @layout, coming, gone: @steps_made().flat_map(step => step.nodes))
}

fn sharing(step: Step, steps: [Step]) -> Int { steps.count(other => other.pot == step.pot) }

// The pieces that share a vessel fan out, between -1 on the left and 1 on the right.
fn lean_of(step: Step, steps: [Step]) -> F64 {
  earlier = steps.count(other => other.pot == step.pot and other.number < step.number)
  F64(2 * earlier + 1) / F64(sharing(step, steps)) - 1.0
}

fn heading_of_bulk(points: [Point]) -> F64 {
  Point {}.heading_to(Point(points.sum(point => point.x), points.sum(point => point.y)))
}

// Stands a piece on its cut end, and shrinks it if it's too large for its place.
fn composted(specimen: Specimen, step: Step, lean: F64, max_scale: F64) -> Pose {
  cut_end = specimen.joints[step.cut].stem.middle()
  points = outline(specimen, step.nodes).map(point => point.minus(cut_end))
  turn = lean * 42.0 - heading_of_bulk(points)
  reach = Area.around(points.map(point => point.turned(turn)))
  scale = min(reach.scale_within(compost.headroom), max_scale)
  Pose.putting(cut_end, compost.pose.place(Point(lean * 28.0, 5.0)), turn, scale)
}

// Buries a cutting's lowest node. If that would bury others too, the rest of it is raised.
fn pot_up(edit layout: Scene, pot: Vessel, specimen: Specimen, step: Step, steps: [Step]) {
  (lowest, lean) = (specimen.joints[step.cut], lean_of(step, steps))
  node = lowest.stem.end
  others = step.nodes.filter(id => id != step.cut).map(id => specimen.joints[id])
  stumps = steps
    .filter(it => specimen.plant.nodes[it.cut].below == step.cut)
    .map(it => specimen.joints[it.cut].stem.middle())

  tips = others.map(it => it.stem.end) + stumps
  bulk = tips.map(tip => tip.minus(node)) + [node.minus(lowest.stem.middle())]
  turn = lean * 36.0 - heading_of_bulk(bulk)
  upright = Pose.putting(node, Point {}, turn, 1.0)

  // This is how far the other nodes reach below the lowest, with a little to spare.
  var sag = -height
  for other in others {
    sag = max(sag, upright.place(other.stem.end).y + other.node_radius() + 12.0)
  }

  // It shrinks to fit above the pot, inside it, and between the other cuttings there.
  spot = Point(lean * spread, planting_depth)
  raised = Pose.putting(node, Point(0.0, -max(sag, 0.0)), turn, 1.0)
  whole = Area.around(outline(specimen, step.nodes).map(point => raised.place(point)))
  buried = Area.around((stumps + [lowest.stem.middle()]).map(point => upright.place(point)))
  above = whole.scale_within(pot.headroom.seen_from(Point(spot.x * pot.pose.scale, 0.0)))
  inside = min(buried.scale_within(pot_room.seen_from(spot)), 1.0)
  between = spread / F64(sharing(step, steps)) / lowest.node_radius()
  scale = min(min(above, layout.parent.scale), min(inside, between) * pot.pose.scale)

  in_mix = pot.pose.place(spot)
  rise = max(0.0, planting_depth * pot.pose.scale + sag * scale)
  for id in step.nodes {
    place = if id == step.cut { in_mix } else { in_mix.toward(0.0, rise) }
    layout.poses[id] = Pose.putting(node, place, turn, scale)
  }
}

// The plant as it's drawn here. The stems and leaves of each buried node reach up out of the
// mix, so that the leaves don't hide its roots.
pub fn Bench.as_potted(self) -> Specimen {
  var potted = copy @specimen
  for step in @steps_made() {
    pot = pot_on_shelf(step.pot else continue, @pots)
    (stem, pose) = (@specimen.joints[step.cut].stem, @layout.poses[step.cut])
    for edit leaf in potted.joints[step.cut].leaves {
      slant = 34.0 * (leaf.heading - stem.end_heading()).sign() + 16.0 * lean_of(step, @steps)
      leaf.heading = slant - pose.turn
      leaf.stalk = (planting_depth * pot.pose.scale / pose.scale + 8.0) / slant.to_radians().cos()
    }

    for id in step.nodes {
      if @specimen.plant.nodes[id].below == step.cut {
        potted.joints[id].stem.start = @layout.poses[id].point_at(pose.place(stem.end))
      }
    }
  }

  potted
}
