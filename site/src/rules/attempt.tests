import ../test_helpers/samples { Reach, SmallId, forked_plant, plant_from }
import ./plant { LeafCount }
import ./requirements { Tally }

const wanted = Requirements { min_nodes: 2, min_leaves: 2, parent_leaves: 5, per_pot: 1 }

fn after(cuts: [NodeId], target: Size = 2, needs: Requirements = wanted) -> Attempt {
  var attempt = Attempt(forked_plant(), needs, target)
  for cut in cuts { attempt.cut(cut) }

  attempt
}

test "cuts are numbered and potted in the order made, though the guide's order differs" {
  steps = after([6, 8, 3]).guide().steps
  expect steps.map(step => (step.number, step.cut, step.pot))
    == [(1, 6, some(1)), (2, 8, none), (3, 3, some(2))]
}

test "a cut takes what's still attached, which can't be cut again" {
  attempt = after([3, 1])
  expect attempt.outcomes[1].step.nodes == [1, 2, 5, 6, 7]
  expect attempt.places() == [0, 8]
}

test "a cut's mistakes come in order, and each cut that leaves the parent short is one" {
  attempt = after([3, 6, 8, 2])
  expect attempt.outcomes.map(outcome => outcome.mistakes)
    == [[], [], [:waste, :at_soil, :parent_short], [:waste, :parent_short]]
  expect attempt.mistakes() == 5
}

test "the advice needs a cutting on each side of one more cut" {
  expect after([1]).outcomes[0].could_be_two
  expect not after([2]).outcomes[0].could_be_two
  expect not after([3, 6, 1]).outcomes[2].could_be_two
  expect not after([1], needs: Requirements { ..wanted, min_leaves: 5 }).outcomes[0].could_be_two
}

test "it passes just with enough cuttings and no mistake, and only once it's finished" {
  (cuts, target, missing, has_passed): (List<NodeId>, Size, Int, Bool) = each(
    ([3, 6], 2, 0, true),
    ([3, 6], 1, 0, true),
    ([3, 6], 3, 1, false),
    ([3, 7], 1, 0, false),
    ([], 2, 2, false),
  )
  var attempt = after(cuts, target)
  expect not attempt.has_passed() and not attempt.places().is_empty()
  attempt.finish()
  expect (attempt.missing(), attempt.has_passed()) == (missing, has_passed)
  expect attempt.places().is_empty()
}

test "with a target of none, there's nothing to cut" {
  expect after([], target: 0).places().is_empty()
}

// The model finds a piece by climbing from its cut, through the nodes that are `among` these.
fn climb(plant: Plant, cut: NodeId, among: [NodeId]) -> List<NodeId> {
  var found: List<NodeId> = [cut]
  for id in among {
    if plant.nodes[id].below is some(below) and found.has(below) { found.push(id) }
  }

  found
}

fn tally(plant: Plant, nodes: [NodeId]) -> Tally {
  Tally { nodes: nodes.size, leaves: nodes.sum(id => plant.nodes[id].leaves) }
}

fn would_root(plant: Plant, nodes: [NodeId], needs: Requirements) -> Bool {
  nodes.size >= needs.min_nodes and tally(plant, nodes).leaves >= needs.min_leaves
}

type Few = Int where 1 <= it <= 3

test "any attempt agrees with a plain model, and with the first screen" (
  sprouts: [(Reach, LeafCount); 16],
  picks: List<SmallId>,
  few: (Few, Few, Few),
  spared: SmallId,
) {
  plant = plant_from(sprouts)
  needs = Requirements {
    min_nodes: few.0,
    min_leaves: few.1,
    per_pot: few.2,
    parent_leaves: spared,
  }

  var attempt = Attempt(plant, needs, 1), attached = plant.ids(), potted = 0
  for cut in picks {
    expect attempt.places() == attached
    if not attached.has(cut) { continue }

    piece = climb(plant, cut, attached)
    attached.retain(id => not piece.has(id))
    attempt.cut(cut)
    said = attempt.outcomes[attempt.outcomes.size - 1]
    is_cutting = would_root(plant, piece, needs)
    expect said.step.nodes == piece and said.step.tally == tally(plant, piece)
    expect said.step.pot == if is_cutting { some(potted / needs.per_pot + 1) } else { none }
    if is_cutting { potted += 1 }

    expect Mistake.all.map(mistake => said.mistakes.has(mistake))
      == [not is_cutting, plant.nodes[cut].below is none, tally(plant, attached).leaves < spared]
    expect said.could_be_two == piece[1..].any(other => {
      tip = climb(plant, other, piece)
      would_root(plant, tip, needs)
        and would_root(plant, piece.filter(id => not tip.has(id)), needs)
    })
  }

  marked = Guide(plant, attempt.cuts().sorted(), needs)
  expect Guide { ..attempt.guide(), steps: marked.steps } == marked and marked.cuttings == potted
  for step in attempt.guide().steps {
    expect marked.step_at(step.cut).map(it => Step { ..it, number: step.number, pot: step.pot })
      == step
  }
}
