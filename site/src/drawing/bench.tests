import ../growing/geometry { Point }
import ../growing/growth { grow }
import ../growing/species { Stock }
import ../rules/requirements { Requirements }
import ../test_helpers/pictures { is_all_in_view }
import ../test_helpers/samples { AnyNode }
import ./vessels { Vessel, compost }

test "a piece goes to its own pot or to the compost, and stays in view" (
  stock: Stock,
  cuts: List<AnyNode>,
  wanted: Requirements,
) {
  specimen = grow(stock)
  guide = Guide(specimen.plant, cuts.map(cut => Size(cut)), wanted)
  bench = Bench(specimen, guide, guide.steps.size)
  expect is_all_in_view(bench.as_potted(), bench.layout)
  for step in guide.steps {
    cut_end = bench.layout.poses[step.cut].place(specimen.joints[step.cut].stem.middle())
    if step.pot is some(number) {
      expect is_in_mix(pot_on_shelf(number, guide.pots), cut_end, 0.0)
    } else {
      expect cut_end.distance_to(compost.pose.at) < 30.0
    }
  }
}

// Whether all of a circle is in the mix, which is drawn 76 wide at its narrowest and 62 deep.
fn is_in_mix(pot: Vessel, middle: Point, radius: F64) -> Bool {
  (from_rim, scale) = (middle.minus(pot.pose.at), pot.pose.scale)
  from_rim.x.abs() + radius <= 38.0 * scale and radius <= from_rim.y <= 62.0 * scale - radius
}

fn expect_well_potted(stock: Stock, cuts: [Size], wanted: Requirements) {
  specimen = grow(stock)
  guide = Guide(specimen.plant, cuts, wanted)
  bench = Bench(specimen, guide, guide.steps.size)
  (layout, potted) = (bench.layout, bench.as_potted())
  expect potted.joints.map(it => it.leaves.size) == specimen.plant.nodes.map(it => Size(it.leaves))

  var buried = List<(Point, F64)>()
  for step in guide.steps {
    (pot, pose) = (pot_on_shelf(step.pot else continue, guide.pots), layout.poses[step.cut])
    lowest = potted.joints[step.cut]
    (node, radius) = (pose.place(lowest.stem.end), lowest.node_radius() * pose.scale)
    expect is_in_mix(pot, node, radius)
    expect buried.all(other => other.0.distance_to(node) > 0.99 * (other.1 + radius))
    buried.push((node, radius))

    for leaf in lowest.leaves { expect pose.place(lowest.middle_of(leaf)).y < pot.pose.at.y }

    // Each other node is above the mix, and its stem starts at the node that it grows from.
    for id in step.nodes.filter(id => id != step.cut) {
      (joint, own) = (potted.joints[id], layout.poses[id])
      below = specimen.plant.nodes[id].below else panic("only the lowest can grow from the soil")
      expect own.place(joint.stem.end).y + joint.node_radius() * own.scale < pot.pose.at.y
      expect own.place(joint.stem.start)
          .distance_to(layout.poses[below].place(potted.joints[below].stem.end))
        < 0.01
    }
  }
}

test "only a cutting's lowest node is buried, clear of its neighbors, and its leaves stand out" (
  stock: Stock,
  cuts: List<AnyNode>,
  wanted: Requirements,
) {
  expect_well_potted(stock, cuts.map(cut => Size(cut)), wanted)
}

test "so it is for a cutting that spreads wide, or hangs below its own cut" {
  (stock, cut) = each(
    (Stock { species: :pothos, age: :overgrown, seed: 13 }, 25),
    (Stock { species: :pothos, age: :overgrown, seed: 33 }, 19),
    (Stock { species: :coleus, age: :overgrown, seed: 276 }, 4),
  )
  expect_well_potted(stock, [cut], Requirements {})
}

test "a plant that's cut at every node is potted as well, in the smallest pots and the fullest" (
  stock: Stock,
) {
  wanted = Requirements { min_nodes: 1, min_leaves: 0, per_pot: each(1, 6) }
  expect_well_potted(stock, grow(stock).plant.ids(), wanted)
}

test "spare pots are set out only if the guide has too few" {
  specimen = grow(Stock { species: :pothos, age: :mature, seed: 12 })
  guide = Guide(specimen.plant, [26, 23, 20, 17], Requirements {})
  expect [0, 2, 5].map(least_pots => Bench(specimen, guide, 0, least_pots).pots) == [2, 2, 5]
}
