// Draws a plant in layers, so that a leaf never hides a stem or a node.
import ../growing/specimen { Joint, Specimen }
import ./leaves { LeafDrawing }
import ./parts { Posed, StockPot, path_of }
import ./scene { Scene, table_top, width }

pub view PlantDrawing(specimen: Specimen, layout: Scene) {
  <g class="plant species-{specimen.species.name}" aria-hidden="true">
    <rect class="table" x={-width} y={table_top - 26.0} width={3.0 * width} height="400"/>
    <Posed pose={layout.parent}><StockPot/></Posed>
    for id, joint in specimen.joints key id {
      <Posed pose={layout.poses[id]} class="shade-{id % 3}">
        for index, leaf in joint.leaves key index {
          <LeafDrawing species={specimen.species} leaf={leaf} node={joint.stem.end}/>
        }
      </Posed>
    }
    for id, joint in specimen.joints key id {
      <Posed pose={layout.pose_below(specimen, id)}>
        <path class="stem" d={path_of(joint.stem.first_half())} stroke-width={joint.thickness}/>
      </Posed>
    }
    for id, joint in specimen.joints key id {
      <Posed pose={layout.poses[id]}><StemAndNode joint={joint}/></Posed>
    }
  </g>
}

view StemAndNode(joint: Joint) {
  <path class="stem" d={path_of(joint.stem.second_half())} stroke-width={joint.thickness}/>
  <circle class="node" cx={joint.stem.end.x} cy={joint.stem.end.y} r={joint.thickness / 2.0 + 2.5}/>
}
