import ../test_helpers/samples { Reach, SmallId, forked_plant, plant_from }
import ./plant { LeafCount }

test "with no cuts, the parent is the whole plant" {
  expect divide(forked_plant(), []) == Division { pieces: [], parent: [0, 1, 2, 3, 4, 5, 6, 7, 8] }
}

test "a piece takes its side shoots along, as far as the next cut" {
  division = divide(forked_plant(), [1, 3])
  expect division.pieces
    == [Piece { cut: 3, nodes: [3, 4] }, Piece { cut: 1, nodes: [1, 2, 5, 6, 7] }]
  expect division.parent == [0, 8]
}

test "the cuts go from the tips inward, however they were given" {
  division = divide(forked_plant(), [8, 2, 7, 1, 4, 6])
  expect division.pieces.map(piece => piece.cut) == [4, 7, 6, 2, 1, 8]
}

test "of two cuts at one height, the one whose node grew first comes first" {
  cuts: List<NodeId> = each([3, 6], [6, 3])
  expect divide(forked_plant(), cuts).pieces.map(piece => piece.cut) == [3, 6]
}

test "a cut that's repeated or misses the plant changes nothing" {
  expect divide(forked_plant(), [3, 9, 3, 500]) == divide(forked_plant(), [3])
}

test "cutting every stem at the soil leaves no parent" {
  expect divide(forked_plant(), [0, 8]).parent.is_empty()
}

test "a node goes with the one below it, unless there's a cut between them" (
  sprouts: List<(Reach, LeafCount)>,
  cuts: List<SmallId>,
) {
  plant = plant_from(sprouts)
  division = divide(plant, cuts.map(cut => Size(cut)))
  parts = division.pieces.map(piece => piece.nodes) + [division.parent]
  for id, node in plant.nodes {
    [part] = parts.filter(part => part.has(id)) else panic("node {id} isn't in exactly one part")
    is_joined = if node.below is some(below) { part.has(below) } else { part == division.parent }
    expect is_joined == not cuts.any(cut => cut == id)
  }
}
