import ../test_helpers/samples { Reach, SmallId, forked_plant, plant_from }
import ./plant { LeafCount }

test "cuttings are taken from the tips until the parent can spare no more" {
  expect with_suggestions(forked_plant(), [], Requirements { parent_leaves: 9 }).is_empty()
  expect with_suggestions(forked_plant(), [], Requirements { parent_leaves: 8 }) == [3]
  expect with_suggestions(forked_plant(), [], Requirements { parent_leaves: 5 }) == [3, 6]
  expect with_suggestions(forked_plant(), [], Requirements { parent_leaves: 0 }) == [3, 6, 1]
}

test "the owner's cut at the soil is kept, and no other is suggested" {
  wanted = Requirements { min_nodes: 1, min_leaves: 2, parent_leaves: 0 }
  expect with_suggestions(forked_plant(), [0], wanted) == [0]
  expect with_suggestions(forked_plant(), [8], wanted) == [8, 4, 6, 2]
}

test "the owner's own pieces stay as they are, and no waste is added" (
  sprouts: List<(Reach, LeafCount)>,
  cuts: List<SmallId>,
  wanted: Requirements,
) {
  (plant, given) = (plant_from(sprouts), cuts.map(cut => Size(cut)))
  before = Guide(plant, given, wanted)
  after = Guide(plant, with_suggestions(plant, given, wanted), wanted)
  expect before.steps.all(step => after.step_at(step.cut)?.nodes == step.nodes)
  expect after.waste() == before.waste()
}
