import ../test_helpers/samples { forked_plant }

const wanted = Requirements { min_nodes: 2, min_leaves: 2, parent_leaves: 3, per_pot: 2 }

test "each piece is counted and judged" {
  guide = Guide(forked_plant(), [0, 2, 4, 5], wanted)
  expect guide.steps.map(step => (step.number, step.cut, step.tally.nodes, step.tally.leaves))
    == [(1, 4, 1, 2), (2, 2, 2, 3), (3, 5, 3, 3), (4, 0, 2, 1)]
  expect guide.steps.map(step => step.verdict)
    == [:too_few_nodes, :cutting, :cutting, :too_few_leaves]
  expect (guide.cuttings, guide.waste(), guide.pots) == (2, 2, 1)
  expect guide.parent == Tally { nodes: 1, leaves: 2 }
}

test "leaves don't make up for missing nodes" {
  guide = Guide(forked_plant(), [2], Requirements { ..wanted, min_nodes: 4 })
  expect guide.steps[0].tally == Tally { nodes: 3, leaves: 5 }
  expect (guide.cuttings, guide.pots) == (0, 0)
}

test "pots are filled in order, and one that's part full still counts" {
  guide = Guide(forked_plant(), [0, 2, 4, 5], Requirements { ..wanted, min_leaves: 0 })
  expect guide.steps.map(step => step.pot) == [none, 1, 1, 2]
  expect guide.pots == 2
}

test "a piece that lacks leaves isn't potted, though a pot has room for it" {
  guide = Guide(forked_plant(), [0, 2, 5], Requirements { ..wanted, per_pot: 3 })
  expect guide.steps.map(step => step.pot) == [1, 1, none]
}

test "a piece that lacks both nodes and leaves is said to lack nodes" {
  expect Guide(forked_plant(), [7], wanted).steps[0].verdict == :too_few_nodes
}

test "the warning begins one leaf below what the parent has to keep" {
  expect not Guide(forked_plant(), [2, 5], wanted).is_parent_short
  expect Guide(forked_plant(), [1], wanted).is_parent_short
}

test "a plant that's too small gets the warning before any cut" {
  expect Guide(forked_plant(), [], Requirements { ..wanted, parent_leaves: 12 }).is_parent_short
  expect Guide(Plant(), [0], wanted).is_parent_short
}

test "the parent is gone when its last node is, and not when its last leaf is" {
  needing_none = Requirements { ..wanted, parent_leaves: 0 }
  leafless = Guide(forked_plant(), [1, 8], needing_none)
  expect leafless.parent == Tally { nodes: 1, leaves: 0 } and not leafless.is_parent_gone
  gone = Guide(forked_plant(), [0, 8], needing_none)
  expect gone.is_parent_gone and not gone.is_parent_short
}
