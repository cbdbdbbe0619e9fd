// Draws a plant in layers, so that a leaf never hides a stem or a node.
import ../growing/specimen { Joint, Specimen }
import ../rules/guide { Step }
import ../rules/plant { NodeId }
import ./border { Border }
import ./leaves { LeafDrawing }
import ./parts { Posed, StockPot, path_of }
import ./scene { Scene, table_top, width }

// What becomes of a node, by which the style sheet colors it.
pub type Fate = parent | cutting | waste

pub fn fate_of(step: Step) -> Fate {
  if step.verdict == :cutting { :cutting } else { :waste }
}

fn fate_after(made: [Step], node: NodeId?) -> Fate {
  id = node else return :parent
  at = made.find_where(step => step.nodes.has(id)) else return :parent
  fate_of(made[at])
}

// The parent's nodes come first, and then each piece's together, beginning with the one at its cut.
// So a piece's border lies under its own leaves, and over those of the pieces that it overlaps.
fn piece_by_piece(specimen: Specimen, made: [Step]) -> List<NodeId> {
  cut_off = made.reversed().flat_map(step => step.nodes)
  specimen.plant.ids().filter(id => not cut_off.has(id)) + cut_off
}

// `made` has the cuts that have been made, and the nodes in `lit` are picked out.
pub view PlantDrawing(
  specimen: Specimen,
  layout: Scene,
  made: [Step],
  lit: [NodeId] = [],
  has_borders: Bool = true,
) {
  live fates = specimen.plant.ids().map(id => fate_after(made, id))
  live leaf_order = if has_borders { piece_by_piece(specimen, made) } else { specimen.plant.ids() }

  <g class="plant species-{specimen.species.name}" aria-hidden="true">
    <Posed pose={layout.parent}><StockPot/></Posed>
    for id in @leaf_order {
      joint = specimen.joints[id]
      <Posed pose={layout.poses[id]} class="fate-{@fates[id].name} shade-{id % 3}">
        for step in made {
          if has_borders and step.cut == id { <Border specimen={specimen} step={step}/> }
        }
        for index, leaf in joint.leaves key index {
          <LeafDrawing species={specimen.species} leaf={leaf} node={joint.stem.end}/>
        }
      </Posed>
    }
    <g class="halos">
      for id, joint in specimen.joints key id {
        <Posed pose={layout.poses[id]} class="fate-{@fates[id].name}">
          <Halo joint={joint} is_lit={lit.has(Size(id))}/>
        </Posed>
      }
    </g>
    for id, joint in specimen.joints key id {
      fate = fate_after(made, specimen.plant.nodes[id].below)
      is_uncut = made.all(step => step.cut != id)
      <Posed
        pose={if is_uncut { layout.poses[id] } else { layout.pose_below(specimen, id) }}
        class="fate-{fate.name}"
      >
        <path
          class="stem"
          class.uncut={is_uncut}
          d={path_of(joint.stem.first_half())}
          stroke-width={joint.thickness}
        />
      </Posed>
    }
    for id, joint in specimen.joints key id {
      <Posed pose={layout.poses[id]} class="fate-{@fates[id].name}">
        <StemAndNode joint={joint}/>
      </Posed>
    }
  </g>
}

// It runs past the picture's edges, to fill a frame of any shape.
pub view Table() {
  <rect class="table" x={-width} y={table_top - 26.0} width={3.0 * width} height="900"/>
}

view Halo(joint: Joint, is_lit: Bool) {
  <g class="halo" class.lit={is_lit}>
    <circle
      cx={joint.stem.end.x}
      cy={joint.stem.end.y}
      r={joint.stem.end.distance_to(joint.stem.middle()) + 5.0}
    />
    for index, leaf in joint.leaves key index {
      middle = joint.middle_of(leaf)
      <circle cx={middle.x} cy={middle.y} r={leaf.blade * 0.62}/>
    }
  </g>
}

view StemAndNode(joint: Joint) {
  <path class="stem" d={path_of(joint.stem.second_half())} stroke-width={joint.thickness}/>
  <circle class="node" cx={joint.stem.end.x} cy={joint.stem.end.y} r={joint.node_radius()}/>
}
