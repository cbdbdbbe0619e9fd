import ../growing/growth { grow }
import ../growing/species { Stock }
import ../rules/requirements { Requirements }
import ../test_helpers/pictures { is_all_in_view }

test "a whole plant fits in the picture" (stock: Stock) {
  specimen = grow(stock)
  expect is_all_in_view(specimen, whole(specimen))
}

test "a plant that's cut at every node still fits" (stock: Stock) {
  specimen = grow(stock)
  guide = Guide(specimen.plant, specimen.plant.ids(), Requirements {})
  expect is_all_in_view(specimen, pulled_apart(specimen, guide))
}

test "each piece moves as one, and the parent stays where it is" (stock: Stock) {
  specimen = grow(stock)
  guide = Guide(specimen.plant, [4, 9, 15], Requirements {})
  layout = pulled_apart(specimen, guide)
  expect guide.parent_nodes.all(id => layout.poses[id] == whole(specimen).parent)
  for step in guide.steps {
    expect step.nodes.all(id => layout.poses[id] == layout.poses[step.cut])
    expect layout.poses[step.cut].at.distance_to(layout.pose_below(specimen, step.cut).at) > 15.0
  }
}
