// The order of the cuts when each stem is finished before the next is started.
import ./order_rules {
  never_comes_back, shoot_of, takes_earliest_letter, works_inward, would_strand,
}
import ./plant { NodeId, Plant, Shoot }

// Regroups cuts that are in order from the tips inward. Those on one stem keep their order.
pub fn stem_by_stem(plant: Plant, cuts: List<NodeId>) -> List<NodeId> {
  proved require every cut in cuts { cut < plant.nodes.size }
  proved require works_inward(plant, cuts)
  decreases cuts.size
  claim terminates
  claim result.size == cuts.size and is_permutation(result, cuts)
  claim works_inward(plant, result)
  claim never_comes_back(plant, result)
  claim takes_earliest_letter(plant, result)

  shoot = next_shoot(plant, cuts) else return []
  (own, others) = split_off(plant, cuts, shoot)
  rest = stem_by_stem(plant, others)
  prove is_permutation(own + rest, cuts)
  proof one_stem_goes_first(plant, own, rest, cuts, shoot)
  own + rest
}

// Splits the cuts into those on this shoot, and the others.
fn split_off(plant: Plant, cuts: [NodeId], shoot: Shoot) -> (List<NodeId>, List<NodeId>) {
  proved require every cut in cuts { cut < plant.nodes.size }
  proved require works_inward(plant, cuts)
  claim result.0.size + result.1.size == cuts.size and is_permutation(result.0 + result.1, cuts)
  claim works_inward(plant, result.0) and works_inward(plant, result.1)

  own = cuts.filter(cut => plant.nodes[cut].shoot == shoot)
  others = cuts.filter(cut => plant.nodes[cut].shoot != shoot)
  prove is_permutation(own + others, cuts)
  (own, others)
}

// The earliest letter that has one of these cuts, and needn't wait.
fn next_shoot(plant: Plant, cuts: [NodeId]) -> Shoot? {
  proved require every cut in cuts { cut < plant.nodes.size }
  claim (result is none) == cuts.is_empty()
  claim if result is some(next) {
    any cut in cuts { plant.nodes[cut].shoot == next }
  }

  claim if result is some(next) { not would_strand(plant, cuts, next) }
  claim if result is some(next) {
    every cut in cuts {
      plant.nodes[cut].shoot >= next or would_strand(plant, cuts, plant.nodes[cut].shoot)
    }
  }

  shoots = cuts.map(cut => plant.nodes[cut].shoot)
  last = try shoots.max()
  for shoot in 0..last {
    if shoots.has(shoot) and not has_to_wait(plant, cuts, shoot) { return shoot }
  }

  // The last letter never has to wait, since all that grows from it has a later one.
  prove every cut in cuts {
    every other in cuts {
      if plant.carries(cut, other) { plant.nodes[cut].shoot <= plant.nodes[other].shoot }
    }
  } by {
    carried_has_no_earlier_letter(plant, cut, other)
  }

  last
}

// Whether a cut on this shoot would take off another shoot that's still to be cut.
fn has_to_wait(plant: Plant, cuts: [NodeId], shoot: Shoot) -> Bool {
  proved require every cut in cuts { cut < plant.nodes.size }
  claim result == would_strand(plant, cuts, shoot)

  cuts.any(cut => {
    plant.nodes[cut].shoot == shoot
      and cuts.any(other => plant.nodes[other].shoot != shoot and plant.carries(cut, other))
  })
}

proof fn carried_has_no_earlier_letter(plant: Plant, base: NodeId, id: NodeId) {
  require base < plant.nodes.size and id < plant.nodes.size
  decreases id
  claim if plant.carries(base, id) { plant.nodes[base].shoot <= plant.nodes[id].shoot }

  if plant.nodes[id].below is some(below) { carried_has_no_earlier_letter(plant, base, below) }
}

// The rules still hold with the chosen stem's cuts put before the `rest`.
proof fn one_stem_goes_first(
  plant: Plant,
  own: [NodeId],
  rest: [NodeId],
  cuts: [NodeId],
  shoot: Shoot,
) {
  require every cut in cuts { cut < plant.nodes.size }
  require is_permutation(own + rest, cuts) and not own.is_empty()
  require every cut in own { shoot_of(plant, cut) == shoot }
  require every cut in rest { shoot_of(plant, cut) != shoot }
  require not would_strand(plant, cuts, shoot)
  require every cut in cuts {
    plant.nodes[cut].shoot >= shoot or would_strand(plant, cuts, plant.nodes[cut].shoot)
  }

  require works_inward(plant, own) and works_inward(plant, rest)
  require never_comes_back(plant, rest) and takes_earliest_letter(plant, rest)
  claim works_inward(plant, own + rest)
  claim never_comes_back(plant, own + rest)
  claim takes_earliest_letter(plant, own + rest)

  // When a later stem is begun, what's left is the same as it is in `rest` alone.
  prove every at in 0..rest.size { (own + rest)[own.size + at..] == rest[at..] }
}
