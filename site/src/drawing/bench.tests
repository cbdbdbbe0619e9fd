import ../growing/growth { grow }
import ../growing/species { Stock }
import ../rules/requirements { Requirements }
import ./checks { is_all_in_view }

type AnyNode = Size where it < 50

test "a piece goes to its own pot or to the compost, and stays in view" (
  stock: Stock,
  cuts: List<AnyNode>,
  wanted: Requirements,
) {
  specimen = grow(stock)
  guide = Guide(specimen.plant, cuts.map(cut => Size(cut)), wanted)
  layout = after_cuts(specimen, guide, guide.steps.size)
  expect is_all_in_view(specimen, layout)
  for step in guide.steps {
    rim = step.pot.map(pot => pot_on_shelf(pot, guide.pots).pose.at) else compost.pose.at
    cut_end = layout.poses[step.cut].place(specimen.joints[step.cut].stem.middle())
    expect cut_end.distance_to(rim) < 30.0
  }
}

test "pots never overlap or leave the picture, even one for every node" {
  pots = each(1..=50)
  poses = List.filled_by(pots, at => pot_on_shelf(at + 1, pots).pose)
  for at, pose in poses {
    expect 50.0 < pose.at.x < width - 50.0 and 0.0 < pose.at.y < shelves_height
    expect poses[..at].all(other => other.at.distance_to(pose.at) > 90.0 * pose.scale)
  }
}
