// Where each part of the plant goes in the picture.
import ../growing/geometry { Point }
import ../growing/specimen { Specimen }
import ../rules/plant { NodeId }
import ./pose { Area, Pose, outline }

pub const width = 1000.0
pub const height = 760.0
pub const table_top = 716.0

const pot_corners = [Point(-112.0, 150.0), Point(112.0, 150.0)]

// `parent` is the pose of the stock plant's pot, and `poses` has one for each node.
pub data Scene { parent: Pose, poses: List<Pose> }

// The stem below a cut stays with the node that it grows from.
pub fn Scene.pose_below(self, specimen: Specimen, id: NodeId) -> Pose {
  specimen.plant.nodes[id].below.map(below => @poses[below]) else @parent
}

pub fn standing_in(room: Area, specimen: Specimen) -> Scene {
  parent = Area.around(outline(specimen, specimen.plant.ids()) + pot_corners).stand_in(room, 1.3)
  Scene { parent, poses: List.filled(specimen.joints.size, parent) }
}

pub fn whole(specimen: Specimen) -> Scene {
  standing_in(Area { left: 60.0, top: 60.0, right: width - 60.0, bottom: table_top }, specimen)
}
