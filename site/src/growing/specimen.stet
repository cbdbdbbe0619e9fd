// A plant together with its shape. The middle of its soil is at the origin.
import ../rules/plant { NodeId, Plant }
import ./geometry { Curve, Point }
import ./species { Species }

pub const shoot_names = "ABCDEFGHJKLMNPQRSTUVWXYZ"

pub data Leaf { heading: F64, stalk: F64, blade: F64 }

// How one node is drawn. `stem` leads up to it, and `place` counts along its shoot from 1.
pub data Joint { stem: Curve, thickness: F64, leaves: List<Leaf>, shoot: Size, place: Int }

// There's a joint for each of the plant's nodes.
pub data Specimen { species: Species, plant: Plant, joints: List<Joint> }

pub fn Joint.shoot_name(self) -> Char { Char(shoot_names[@shoot]) }

pub fn Joint.node_radius(self) -> F64 { @thickness / 2.0 + 2.5 }

pub fn Joint.middle_of(self, leaf: Leaf) -> Point {
  @stem.end.toward(leaf.heading, leaf.stalk + leaf.blade / 2.0)
}

pub fn Specimen.next_on_shoot(self, id: NodeId) -> NodeId? {
  joint = @joints[id]
  @joints.find_where(other => other.shoot == joint.shoot and other.place == joint.place + 1)
}

// Says in words where a cut is. No two of a plant's cuts have the same words.
pub fn Specimen.locate(self, cut: NodeId) -> Text {
  joint = @joints[cut]
  place = match @plant.nodes[cut].below {
    none => "just above the soil"
    some(below) if joint.place == 1 => "where it leaves stem {@joints[below].shoot_name()}"
    else => "between nodes {joint.place - 1} and {joint.place}"
  }

  "Stem {joint.shoot_name()}, {place}"
}
