// Which letters and numbers a picture has, and where they go.
import ../growing/geometry { Point }
import ../growing/specimen { Joint, Specimen }
import ../rules/guide { Step }
import ../rules/plant { NodeId }
import ./scene { Scene }
import ./spacing { Plot, Shape, Wish, are_apart, is_in_view, space_out }

// These fit labels at their largest, which is on a phone, so that one layout does for any screen.
pub const letter_shape = Shape { half_width: 16, half_height: 20 }
pub const number_shape = Shape { half_width: 22, half_height: 22 }

// How far a label turns from its best heading to find room. A number's line has to cross its stem.
const letter_turns = turns(step: 20, most: 180)
const number_turns = turns(step: 10, most: 80)

fn turns(step: Int, most: Int) -> List<F64> {
  var degrees: List<F64> = [0.0]
  for turn in step..=most by step { degrees.extend([F64(turn), F64(-turn)]) }

  degrees
}

// `tip` is where the lettered node is. A letter that's nearer to another node `needs_line` to it.
pub data Letter { key node: NodeId, name: Char, tip: Point, plot: Plot, needs_line: Bool }

// `gap` is the middle of the cut.
pub data Mark { step: Step, gap: Point, plot: Plot }

pub data Labeling { letters: List<Letter>, marks: List<Mark> }

// Each step gets a mark, and each stem a letter at the last of its nodes that hasn't `gone`.
pub fn Labeling.new(
  specimen: Specimen,
  layout: Scene,
  steps: [Step],
  gone: [NodeId] = [],
) -> Labeling {
  claim result.marks.size == steps.size
  claim every at in 0..steps.size { result.marks[at].step == steps[at] }

  // The rules below would be easy to meet by keeping too little room.
  claim every letter in result.letters { letter.plot.shape == letter_shape }
  claim every mark in result.marks { mark.plot.shape == number_shape }

  // No label is cut off, and none covers another.
  claim every letter in result.letters { is_in_view(letter.plot) }
  claim every mark in result.marks { is_in_view(mark.plot) }
  claim every letter in result.letters {
    every mark in result.marks { are_apart(letter.plot, mark.plot) }
  }

  claim every later in 0..result.letters.size {
    every earlier in 0..later {
      are_apart(result.letters[earlier].plot, result.letters[later].plot)
    }
  }

  claim every later in 0..result.marks.size {
    every earlier in 0..later {
      are_apart(result.marks[earlier].plot, result.marks[later].plot)
    }
  }

  standing = specimen.plant.ids().filter(id => not gone.has(id))
  nodes = standing.map(id => layout.poses[id].place(specimen.joints[id].stem.end))
  tips = standing.filter(id => specimen.next_on_shoot(id).map(next => gone.has(next)) else true)
  for_letters = tips.map(id => letter_wish(specimen, layout, id))
  for_numbers = steps.map(step => number_wish(specimen, layout, step.cut))
  gaps = for_numbers.map(wish => wish.anchor)
  plots = space_out(for_letters + for_numbers, avoided: nodes + gaps)

  letters = List.filled_by(tips.size, at => {
    (node, tip, plot) = (tips[at], for_letters[at].anchor, plots[at])
    spot = plot.middle()
    needs_line = nodes.any(other => other.distance_to(spot) < tip.distance_to(spot))
    Letter { node, name: specimen.shoot_name(node), tip, plot, needs_line }
  })

  marks = List.filled_by(steps.size, at => {
    Mark { step: steps[at], gap: gaps[at], plot: plots[tips.size + at] }
  })

  Labeling { letters, marks }
}

fn letter_wish(specimen: Specimen, layout: Scene, id: NodeId) -> Wish {
  (joint, pose) = (specimen.joints[id], layout.poses[id])
  (tip, spot) = (pose.place(joint.stem.end), pose.place(letter_spot(joint)))
  headings = letter_turns.map(turn => tip.heading_to(spot) + turn)
  Wish { shape: letter_shape, anchor: tip, distance: tip.distance_to(spot), headings }
}

// A letter goes just past a node, and leans away from a single leaf there.
fn letter_spot(joint: Joint) -> Point {
  ahead = joint.stem.end_heading()
  [leaf] = joint.leaves else return joint.stem.end.toward(ahead, 52.0)
  joint.stem.end.toward(ahead + 48.0 * (ahead - leaf.heading).sign(), 30.0)
}

fn number_wish(specimen: Specimen, layout: Scene, cut: NodeId) -> Wish {
  middle = specimen.joints[cut].stem.middle()
  gap = layout.pose_below(specimen, cut).place(middle).halfway_to(layout.poses[cut].place(middle))
  best = clear_heading(specimen, cut)
  headings = number_turns.flat_map(turn => [best + turn, best + turn + 180.0])
  Wish { shape: number_shape, anchor: gap, distance: 30.0, headings }
}

// A cut's number goes on whichever side of its stem is further from other stems and their letters.
fn clear_heading(specimen: Specimen, cut: NodeId) -> F64 {
  stem = specimen.joints[cut].stem
  (left, right) = (stem.middle_heading() - 90.0, stem.middle_heading() + 90.0)
  if crowd_beside(specimen, cut, left) < crowd_beside(specimen, cut, right) { left } else { right }
}

fn crowd_beside(specimen: Specimen, cut: NodeId, heading: F64) -> F64 {
  spot = specimen.joints[cut].stem.middle().toward(heading, 30.0)
  specimen.joints.sum(joint => {
    distance = min(joint.stem.middle().distance_to(spot), letter_spot(joint).distance_to(spot))
    1.0 / (1.0 + distance.powi(3))
  })
}
