// The numbers on the cuts and the letters on the stems, which keep their size at any scale.
import ../growing/geometry { Point }
import ../growing/specimen { Joint, Specimen }
import ../rules/guide { Step }
import ../rules/plant { NodeId }
import ./parts { Posed }
import ./plant_drawing { fate_of }
import ./pose { Pose }
import ./scene { Scene }

// A cut's number goes on whichever side of its stem is further from other stems and their letters.
fn clear_heading(specimen: Specimen, cut: NodeId) -> F64 {
  stem = specimen.joints[cut].stem
  (left, right) = (stem.middle_heading() - 90.0, stem.middle_heading() + 90.0)
  if crowd_beside(specimen, cut, left) < crowd_beside(specimen, cut, right) { left } else { right }
}

fn crowd_beside(specimen: Specimen, cut: NodeId, heading: F64) -> F64 {
  spot = specimen.joints[cut].stem.middle().toward(heading, 30.0)
  specimen.joints.sum(joint => {
    distance = min(joint.stem.middle().distance_to(spot), letter_spot(joint).distance_to(spot))
    1.0 / (1.0 + distance.powi(3))
  })
}

pub view CutMark(specimen: Specimen, layout: Scene, step: Step, ...g) {
  live middle = specimen.joints[step.cut].stem.middle()
  live stump = layout.pose_below(specimen, step.cut).place(@middle)
  live tag = Point {}.toward(clear_heading(specimen, step.cut), 30.0)

  <Posed pose={Pose { at: @stump.halfway_to(layout.poses[step.cut].place(@middle)) }}>
    <g class="cut-mark fate-{fate_of(step).name}" role="presentation" ...>
      <line x1={@tag.x * -0.6} y1={@tag.y * -0.6} x2={@tag.x} y2={@tag.y}/>
      <circle cx={@tag.x} cy={@tag.y} r="14"/>
      <text x={@tag.x} y={@tag.y}>{step.number}</text>
    </g>
  </Posed>
}

// A letter goes just past a node, and leans away from a single leaf there.
fn letter_spot(joint: Joint) -> Point {
  ahead = joint.stem.end_heading()
  [leaf] = joint.leaves else return joint.stem.end.toward(ahead, 52.0)
  joint.stem.end.toward(ahead + 48.0 * (ahead - leaf.heading).sign(), 30.0)
}

// Each stem is lettered at the last of its nodes that hasn't `gone`.
pub view StemLetters(specimen: Specimen, layout: Scene, gone: [NodeId] = []) {
  for id, joint in specimen.joints key id {
    if gone.has(id) { continue }
    if specimen.next_on_shoot(id) is some(next) and not gone.has(next) { continue }
    <Posed pose={Pose { at: layout.poses[id].place(letter_spot(joint)) }} aria-hidden="true">
      <text class="stem-letter">"{joint.shoot_name()}"</text>
    </Posed>
  }
}
