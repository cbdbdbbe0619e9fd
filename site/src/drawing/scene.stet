// Where each part of the plant goes in the picture.
import ../growing/geometry { Point }
import ../growing/specimen { Specimen }
import ../rules/guide { Guide }
import ../rules/plant { NodeId }
import ./pose { Area, Pose, outline }

pub const width = 1000.0
pub const height = 760.0
pub const table_top = 716.0

const margin = 56.0
const pot_corners = [Point(-112.0, 150.0), Point(112.0, 150.0)]

// `parent` is the pose of the stock plant's pot, and `poses` has one for each node.
pub data Scene { parent: Pose, poses: List<Pose> }

// The stem below a cut stays with the node that it grows from.
pub fn Scene.pose_below(self, specimen: Specimen, id: NodeId) -> Pose {
  specimen.plant.nodes[id].below.map(below => @poses[below]) else @parent
}

pub fn standing_in(room: Area, specimen: Specimen) -> Scene {
  parent = Area.around(outline(specimen, specimen.plant.ids()) + pot_corners).stand_in(room, 1.3)
  Scene { parent, poses: List.filled(specimen.joints.size, parent) }
}

pub fn whole(specimen: Specimen) -> Scene {
  standing_in(
    Area { left: margin, top: margin, right: width - margin, bottom: table_top },
    specimen,
  )
}

// Each piece is drawn a little away from the stem that it was cut from.
pub fn pulled_apart(specimen: Specimen, guide: Guide) -> Scene {
  plant = specimen.plant
  cuts = guide.order()
  cuts_below = plant.ids().map(id => cuts.filter(cut => plant.carries(cut, id)))

  // The gaps along a stem add up, so many cuts get narrower ones, to stay inside the margin.
  gap = min(24.0, margin / F64(max(cuts_below.map(it => it.size).max() else 0, 1)))
  var layout = whole(specimen)
  for id, below in cuts_below {
    edit pose = layout.poses[id]
    for cut in below {
      pose.at = pose.at.toward(specimen.joints[cut].stem.middle_heading(), gap)
    }
  }

  layout
}
