// A plant together with its shape. The middle of its soil is at the origin.
import ../rules/plant { NodeId, Plant }
import ./geometry { Curve, Point }
import ./species { Species }

pub const shoot_names = "ABCDEFGHJKLMNPQRSTUVWXYZ"

pub data Leaf { heading: F64, stalk: F64, blade: F64 }

// How one node is drawn. `stem` leads up to it, and `place` counts along its shoot from 1.
pub data Joint { stem: Curve, thickness: F64, leaves: List<Leaf>, place: Int }

// There's a joint for each of the plant's nodes.
pub data Specimen { species: Species, plant: Plant, joints: List<Joint> }

pub fn Joint.node_radius(self) -> F64 { @thickness / 2.0 + 2.5 }

pub fn Joint.middle_of(self, leaf: Leaf) -> Point {
  @stem.end.toward(leaf.heading, leaf.stalk + leaf.blade / 2.0)
}

pub fn Specimen.shoot_name(self, id: NodeId) -> Char { Char(shoot_names[@plant.nodes[id].shoot]) }

pub fn Specimen.next_on_shoot(self, id: NodeId) -> NodeId? {
  shoot = @plant.nodes[id].shoot
  @plant.nodes.find_where(other => other.shoot == shoot and other.below == id)
}

// Says in words where a cut is. No two of a plant's cuts have the same words.
pub fn Specimen.locate(self, cut: NodeId) -> Text {
  joint = @joints[cut]
  place = match @plant.nodes[cut].below {
    none => "just above the soil"
    some(below) if joint.place == 1 => "where it leaves stem {@shoot_name(below)}"
    else => "between nodes {joint.place - 1} and {joint.place}"
  }

  "Stem {@shoot_name(cut)}, {place}"
}
