// How a piece stands in its pot, or in the compost. Angles are in degrees.
import ../growing/geometry { Point }
import ../growing/specimen { Joint, Specimen }
import ../rules/guide { Step }
import ../rules/plant { NodeId }
import ./pose { Area, Pose, outline }
import ./scene { Scene, height }
import ./vessels { Vessel, compost, vessel_depth }

// A cutting's lowest node goes this far below the rim.
const planting_depth = 18.0

// A pot's cuttings are spaced evenly, across this much on each side of its middle.
const spread = 31.0

// They lean outward by up to this angle, so that their leaves don't hide each other.
const cutting_tilt = 36.0

// The part of a pot that a buried node's cut ends stay in, measured from the middle of its rim.
const pot_room = Area { left: -37.5, top: -vessel_depth, right: 37.5, bottom: 56.0 }

// A cutting's other nodes stay this far above the mix, so that none looks buried.
const node_clearance = 12.0

// A buried node's leaves slant to their own side by this angle, so that a pair stands apart.
const leaf_splay = 34.0

// They also lean outward by up to this angle, away from the pot's other cuttings.
const leaf_tilt = 16.0

// Their stalks end this far above the mix, so that no blade is in it.
const blade_clearance = 8.0

// Waste fans out in the same way as cuttings, with its cut ends hidden behind the tub's rim.
const waste_spread = 28.0
const waste_tilt = 42.0
const waste_depth = 5.0

// A cutting on its way into a pot. Its points are where they grew on the plant.
pub type Potting {
  specimen: read Specimen,
  step: read Step,
  pot: Vessel,
  seat: Seat,
  lowest: read Joint,   // The joint whose node is buried.
  stumps: List<Point>,  // Where other pieces were cut off that node.
}

// `steps` has every cut, since a later one may share the pot.
pub fn Potting.new(specimen: Specimen, step: Step, steps: [Step], pot: Vessel) -> Potting {
  stumps = steps
    .filter(other => specimen.plant.nodes[other.cut].below == step.cut)
    .map(other => specimen.joints[other.cut].stem.middle())

  lowest = specimen.joints[step.cut]
  Potting { specimen, step, pot, seat: seat_of(step, steps), lowest, stumps }
}

fn Potting.node(self) -> Point { @lowest.stem.end }

fn Potting.cut_end(self) -> Point { @lowest.stem.middle() }

fn Potting.upper_nodes(self) -> List<NodeId> { @step.nodes.filter(id => id != @step.cut) }

// Where the node goes in a full-size pot, measured from the middle of its rim.
fn Potting.spot(self) -> Point { Point(@seat.lean * spread, planting_depth) }

// How deep it goes in this pot, which may be smaller.
fn Potting.depth(self) -> F64 { planting_depth * @pot.pose.scale }

// Buries the cutting's lowest node. If that would bury others too, the rest of it is raised.
pub fn Potting.pot_up(self, edit layout: Scene) {
  upright = Pose.putting(@node(), Point {}, @turn(), 1.0)
  sag = @sag(upright)
  scale = min(
    min(@scale_above_pot(upright, sag), layout.parent.scale),
    min(@scale_inside_pot(upright), @scale_between_neighbors()) * @pot.pose.scale,
  )

  in_mix = @pot.pose.place(@spot())
  raised = in_mix.toward(0.0, max(0.0, @depth() + sag * scale))
  for id in @step.nodes {
    place = if id == @step.cut { in_mix } else { raised }
    layout.poses[id] = Pose.putting(@node(), place, upright.turn, scale)
  }
}

// The turn that points the bulk of the cutting upward, leaning away from its neighbors.
fn Potting.turn(self) -> F64 {
  tips = @upper_nodes().map(id => @specimen.joints[id].stem.end) + @stumps
  bulk = tips.map(tip => tip.minus(@node())) + [@node().minus(@cut_end())]
  @seat.lean * cutting_tilt - heading_of_bulk(bulk)
}

// How far the other nodes reach below the lowest, with their clearance. It's negative if they're
// all well above it.
fn Potting.sag(self, upright: Pose) -> F64 {
  var sag = -height
  for id in @upper_nodes() {
    joint = @specimen.joints[id]
    sag = max(sag, upright.place(joint.stem.end).y + joint.node_radius() + node_clearance)
  }

  sag
}

// The largest scale at which the whole cutting, once it's raised, fits in the pot's headroom.
fn Potting.scale_above_pot(self, upright: Pose, sag: F64) -> F64 {
  raised = Pose.putting(@node(), Point(0.0, -max(sag, 0.0)), upright.turn, 1.0)
  whole = Area.around(outline(@specimen, @step.nodes).map(point => raised.place(point)))
  whole.scale_within(@pot.headroom.seen_from(Point(@spot().x * @pot.pose.scale, 0.0)))
}

// The largest scale at which its buried ends stay inside a full-size pot.
fn Potting.scale_inside_pot(self, upright: Pose) -> F64 {
  buried = Area.around((@stumps + [@cut_end()]).map(point => upright.place(point)))
  min(buried.scale_within(pot_room.seen_from(@spot())), 1.0)
}

// The largest scale at which its buried node is clear of the others in a full-size pot.
fn Potting.scale_between_neighbors(self) -> F64 {
  spread / F64(@seat.sharing) / @lowest.node_radius()
}

// Stands the buried node's leaves up out of the mix, so that they don't hide its roots, and
// stretches its stems to the nodes that were raised.
pub fn Potting.reach_out_of_mix(self, edit potted: Specimen, layout: Scene) {
  pose = layout.poses[@step.cut]
  for edit leaf in potted.joints[@step.cut].leaves {
    side = (leaf.heading - @lowest.stem.end_heading()).sign()
    slant = leaf_splay * side + leaf_tilt * @seat.lean
    leaf.heading = slant - pose.turn
    leaf.stalk = (@depth() / pose.scale + blade_clearance) / slant.to_radians().cos()
  }

  for id in @step.nodes {
    if @specimen.plant.nodes[id].below == @step.cut {
      potted.joints[id].stem.start = layout.poses[id].point_at(pose.place(@node()))
    }
  }
}

// Stands a piece of waste on its cut end, and shrinks it if it's too large for the tub's headroom.
pub fn composted(specimen: Specimen, step: Step, steps: [Step], max_scale: F64) -> Pose {
  (cut_end, lean) = (specimen.joints[step.cut].stem.middle(), seat_of(step, steps).lean)
  points = outline(specimen, step.nodes).map(point => point.minus(cut_end))
  turn = lean * waste_tilt - heading_of_bulk(points)
  reach = Area.around(points.map(point => point.turned(turn)))
  scale = min(reach.scale_within(compost.headroom), max_scale)
  Pose.putting(cut_end, compost.pose.place(Point(lean * waste_spread, waste_depth)), turn, scale)
}

// The pieces that share a vessel fan out. A piece's `lean` is between -1 on the left and 1 on the
// right, and `sharing` is how many there are.
data Seat { sharing: Int, lean: F64 }

fn seat_of(step: Step, steps: [Step]) -> Seat {
  sharing = steps.count(other => other.pot == step.pot)
  earlier = steps.count(other => other.pot == step.pot and other.number < step.number)
  Seat { sharing, lean: F64(2 * earlier + 1) / F64(sharing) - 1.0 }
}

fn heading_of_bulk(points: [Point]) -> F64 {
  Point {}.heading_to(Point(points.sum(point => point.x), points.sum(point => point.y)))
}
