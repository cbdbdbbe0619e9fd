// Lemmas about any guide: which nodes its parts have, and what only depends on its set of cuts.
import ./division { cut_below, divide, is_ascending, same_cuts_same_order }
import ./guide { Guide, Step }
import ./plant { NodeId, Plant, leaves_among }
import ./requirements { Requirements }

// Whether these are just the nodes that go with a cut, or with none the parent's.
pub spec fn is_part(plant: Plant, cuts: [NodeId], cut: NodeId?, nodes: [NodeId]) -> Bool {
  is_ascending(nodes)
    and every id in nodes { id < plant.nodes.size and cut_below(plant, cuts, id) == cut }
    and every id in 0..plant.nodes.size {
      if cut_below(plant, cuts, id) == cut { nodes.has(id) }
    }
}

// Whether a step has the piece that these cuts give, rightly counted and judged.
pub spec fn is_true_of(plant: Plant, cuts: [NodeId], wanted: Requirements, step: Step) -> Bool {
  step.cut < plant.nodes.size
    and is_part(plant, cuts, step.cut, step.nodes)
    and step.tally.nodes == step.nodes.size
    and step.tally.leaves == leaves_among(plant, step.nodes)
    and step.verdict == wanted.judge(step.tally)
}

pub proof fn part_is_unique(
  plant: Plant,
  cuts: [NodeId],
  cut: NodeId?,
  one: [NodeId],
  other: [NodeId],
) {
  require is_part(plant, cuts, cut, one) and is_part(plant, cuts, cut, other)
  claim one == other
}

proof fn piece_is_a_part(plant: Plant, cuts: [NodeId], is_stem_by_stem: Bool, at: Size) {
  spec pieces = divide(plant, cuts, is_stem_by_stem).pieces

  require at < pieces.size

  claim is_part(plant, cuts, pieces[at].cut, pieces[at].nodes)

  // Every node is somewhere, and no other piece has this cut.
  prove pieces.all_distinct(piece => piece.cut)
  prove every id in 0..plant.nodes.size {
    cut_below(plant, cuts, id) is none or any piece in pieces { piece.nodes.has(id) }
  }
}

pub proof fn guide_has_the_parts(plant: Plant, cuts: [NodeId], wanted: Requirements) {
  spec guide = Guide(plant, cuts, wanted)
  claim is_part(plant, cuts, none, guide.parent_nodes)
  claim guide.steps.all_distinct(step => step.cut)
  claim every step in guide.steps {
    step.cut < plant.nodes.size
      and cuts.has(step.cut)
      and is_part(plant, cuts, step.cut, step.nodes)
  }

  claim every cut in 0..plant.nodes.size {
    if cuts.has(cut) {
      any step in guide.steps { step.cut == cut }
    }
  }

  prove every at in 0..guide.steps.size {
    is_part(plant, cuts, guide.steps[at].cut, guide.steps[at].nodes)
  } by {
    piece_is_a_part(plant, cuts, wanted.is_stem_by_stem, at)
  }
}

pub proof fn same_cuts_same_parent(
  plant: Plant,
  cuts: [NodeId],
  others: [NodeId],
  wanted: Requirements,
) {
  require every id in 0..plant.nodes.size { cuts.has(id) == others.has(id) }
  claim Guide(plant, cuts, wanted).parent_nodes == Guide(plant, others, wanted).parent_nodes

  part_is_unique(
    plant,
    cuts,
    none,
    Guide(plant, cuts, wanted).parent_nodes,
    Guide(plant, others, wanted).parent_nodes,
  )
}

// Cuts that are in the guide's order stay in it.
pub proof fn order_is_settled(plant: Plant, cuts: [NodeId], wanted: Requirements) {
  spec order = Guide(plant, cuts, wanted).order()
  claim Guide(plant, order, wanted).order() == order

  guide_has_the_parts(plant, cuts, wanted)
  same_cuts_same_order(plant, cuts, order, wanted.is_stem_by_stem)
  prove order == divide(plant, cuts, wanted.is_stem_by_stem).order()
  prove Guide(plant, order, wanted).order() == divide(plant, order, wanted.is_stem_by_stem).order()
}
