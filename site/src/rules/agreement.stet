// The proofs that the same cuts give the same pieces, on Practice and in either of the guide's
// orders.
import ./attempt { Attempt }
import ./guide { Guide, Step }
import ./guide_facts { guide_has_the_parts, is_true_of, part_is_unique, same_cuts_same_parent }
import ./later_cuts { piece_stays }
import ./plant { NodeId, Plant }
import ./requirements { Requirements }

// Whether two steps are the same, apart from their numbers and pots.
spec fn is_same_piece(step: Step, other: Step) -> Bool {
  other == Step { ..step, number: other.number, pot: other.pot }
}

spec fn are_same_pieces(steps: [Step], others: [Step]) -> Bool {
  steps.size == others.size and every step in steps {
    any other in others { is_same_piece(step, other) }
  }
}

// The first screen gives the same pieces, verdicts and totals, in whatever order it has the cuts.
pub proof fn agrees_with_first_screen(attempt: Attempt, marked: [NodeId]) {
  require every id in 0..attempt.plant.nodes.size { marked.has(id) == attempt.cuts().has(id) }

  spec own = attempt.guide()
  spec first = Guide(attempt.plant, marked, attempt.wanted)
  claim are_same_pieces(own.steps, first.steps)
  claim first == Guide { ..own, steps: first.steps }
  claim attempt.cuttings() == first.cuttings

  (plant, cuts, wanted) = (attempt.plant, attempt.cuts(), attempt.wanted)
  prove every step in own.steps { is_true_of(plant, marked, wanted, step) } by {
    piece_stays(plant, cuts, marked, step.cut, step.nodes)
  }

  true_steps_are_the_guides(plant, cuts, wanted, own.steps)
  true_steps_are_the_guides(plant, marked, wanted, own.steps)
  same_cuts_same_parent(plant, cuts, marked, wanted)
}

// Ticking One stem at a time, or unticking it, changes only the cuts' numbers and which pot is
// whose.
pub proof fn agrees_in_either_order(plant: Plant, cuts: [NodeId], wanted: Requirements) {
  spec flipped = Requirements { ..wanted, is_stem_by_stem: not wanted.is_stem_by_stem }
  spec before = Guide(plant, cuts, wanted)
  spec after = Guide(plant, cuts, flipped)
  claim are_same_pieces(before.steps, after.steps)

  // These are the parent, the totals and the warnings.
  claim after == Guide { ..before, steps: after.steps }

  guide_has_the_parts(plant, cuts, wanted)
  true_steps_are_the_guides(plant, cuts, flipped, before.steps)
  part_is_unique(plant, cuts, none, before.parent_nodes, after.parent_nodes)
}

proof fn true_steps_are_the_guides(
  plant: Plant,
  cuts: [NodeId],
  wanted: Requirements,
  steps: [Step],
) {
  require steps.all_distinct(step => step.cut)
  require every step in steps { cuts.has(step.cut) and is_true_of(plant, cuts, wanted, step) }
  require every id in 0..plant.nodes.size {
    if cuts.has(id) {
      any step in steps { step.cut == id }
    }
  }

  spec guide = Guide(plant, cuts, wanted)
  claim steps.count(step => step.verdict == :cutting) == guide.cuttings
  claim are_same_pieces(steps, guide.steps)

  guide_has_the_parts(plant, cuts, wanted)
  prove every step in steps {
    every same in guide.steps {
      if same.cut == step.cut { is_same_piece(step, same) }
    }
  } by {
    if same.cut == step.cut {
      part_is_unique(plant, cuts, step.cut, step.nodes, same.nodes)
    }
  }

  as_many(steps, guide.steps)
  as_many(
    steps.filter(step => step.verdict == :cutting),
    guide.steps.filter(step => step.verdict == :cutting),
  )
}

proof fn as_many(steps: [Step], others: [Step]) {
  require steps.all_distinct(step => step.cut) and others.all_distinct(step => step.cut)
  require every step in steps {
    any other in others { other.cut == step.cut }
  }

  require every other in others {
    any step in steps { other.cut == step.cut }
  }

  claim steps.size == others.size

  pigeonhole(steps, step => step.cut, others.map(step => step.cut))
  pigeonhole(others, step => step.cut, steps.map(step => step.cut))
}
