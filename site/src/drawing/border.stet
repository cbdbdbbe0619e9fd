// The line around a piece, and the color inside it.
import ../growing/geometry { Curve }
import ../growing/specimen { Specimen }
import ../rules/guide { Step }
import ../rules/plant { NodeId }
import ./parts { path_of }

// The room that's left around a leaf. Stems and stalks get more, to take in the nodes.
const margin = 4.5

// The piece's shape is drawn three times, each with a narrower rim. That leaves a line round the
// outside, and a clear strip beyond it, which sets it off from whatever is underneath.
pub view Border(specimen: Specimen, step: Step) {
  <g class="border">
    <Silhouette specimen={specimen} step={step} rim={6.5} class="clearing"/>
    <Silhouette
      specimen={specimen}
      step={step}
      rim={3.5}
      class="line"
      class.dashed={step.verdict != :cutting}
    />
    <Silhouette specimen={specimen} step={step} rim={0.0} class="inside"/>
  </g>
}

view Silhouette(specimen: Specimen, step: Step, rim: F64, ...g) {
  <g ...>
    for id, joint in specimen.joints key id {
      stem = part_of_stem(specimen, step, id) else continue
      <path d={path_of(stem)} stroke-width={joint.thickness + 2.0 * (2.0 * margin + rim)}/>
    }
    for id in step.nodes {
      joint = specimen.joints[id]
      for index, leaf in joint.leaves key index {
        <g transform="translate({joint.stem.end.x} {joint.stem.end.y}) rotate({leaf.heading})">
          <path d="M0 0V{-leaf.stalk}" stroke-width={2.0 * (3.0 * margin + rim)}/>
          <ellipse
            cy={-leaf.stalk - leaf.blade * 0.47}
            rx={leaf.blade * 0.4 + margin}
            ry={leaf.blade * 0.54 + margin}
            stroke-width={2.0 * rim}
          />
        </g>
      }
    }
  </g>
}

// It stops short of a cut, since the border's round end goes the rest of the way.
fn part_of_stem(specimen: Specimen, step: Step, id: NodeId) -> Curve? {
  stem = specimen.joints[id].stem
  if id == step.cut { return stem.second_half().second_half() }
  if step.nodes.has(id) { return stem }
  if step.nodes.has(try specimen.plant.nodes[id].below) { return stem.first_half().first_half() }
  none
}
