// How many cuttings a trainee is asked for, and a way to take them.
import ./attempt { Attempt }
import ./guide { Guide }
import ./later_cuts { guide_goes_on, guide_has_the_parts, parent_only_loses, verdicts_stay }
import ./plant { NodeId, Plant }
import ./requirements { Requirements }
import ./suggestion { with_suggestions }

// `in_guide` is the number of cuttings in the owner's guide, which may be for another plant.
pub fn target_for(plant: Plant, wanted: Requirements, in_guide: Size) -> Size {
  spec most = with_suggestions(plant, [], wanted).size
  claim result <= most and (in_guide == 0 or result <= in_guide)
  claim result == most or result == in_guide > 0

  suggested = with_suggestions(plant, [], wanted).size
  if in_guide == 0 { suggested } else { min(in_guide, suggested) }
}

// The first `made` of the cuts that are suggested on the uncut plant, in the guide's order.
pub fn demonstration(plant: Plant, wanted: Requirements, target: Size, made: Size) -> Attempt {
  require made <= target <= with_suggestions(plant, [], wanted).size
  claim result.plant == plant and result.wanted == wanted and result.target == target
  claim result.cuts() == suggested_order(plant, wanted)[..made]

  // Staff are never shown one order and handed another.
  claim if made == target {
    result.cuts() == Guide(plant, result.cuts(), wanted).steps.map(step => step.cut)
  }

  // Each cut gives a cutting, and none is a mistake, so the last one meets the target.
  claim result.cuttings() == made
    and every outcome in result.outcomes { outcome.mistakes.is_empty() }

  // It isn't finished, so it's never said to have passed.
  claim not result.is_finished

  // There are as many cuts in this order as were suggested, so it doesn't run out.
  proof enough_are_suggested(plant, wanted)
  order = suggested_order(plant, wanted)
  var shown = Attempt(plant, wanted, target)
  for at, cut in order[..made] {
    invariant not shown.is_finished and shown.cuts() == order[..at] and shown.cuttings() == at
    invariant every outcome in shown.outcomes { outcome.mistakes.is_empty() }

    proof suggested_cut_is_good(plant, wanted, at)

    // A trainee could make this cut too.
    prove shown.places().has(cut)

    // allow(slow-guard): a plant has at most 50 nodes.
    shown.cut(cut)
    prove shown.cuts() == order[..at + 1]
  }

  shown
}

fn suggested_order(plant: Plant, wanted: Requirements) -> List<NodeId> {
  Guide(plant, with_suggestions(plant, [], wanted), wanted).steps.map(step => step.cut)
}

proof fn enough_are_suggested(plant: Plant, wanted: Requirements) {
  spec cuts = with_suggestions(plant, [], wanted)
  spec steps = Guide(plant, cuts, wanted).steps
  claim steps.size == cuts.size and every step in steps { step.verdict == :cutting }

  guide_has_the_parts(plant, cuts, wanted)
  pigeonhole(steps, step => step.cut, cuts)
}

proof fn suggested_cut_is_good(plant: Plant, wanted: Requirements, at: Size) {
  spec order = suggested_order(plant, wanted)

  require at < order.size

  spec after = Guide(plant, order[..at + 1], wanted)
  claim Guide(plant, order[..at], wanted).parent_nodes.has(order[at])
  claim order[at] < plant.nodes.size and plant.nodes[order[at]].below is not none
  claim not after.is_parent_short and every step in after.steps { step.verdict == :cutting }

  (first, all) = (order[..at + 1], with_suggestions(plant, [], wanted))
  enough_are_suggested(plant, wanted)
  guide_goes_on(plant, all, wanted, at)
  guide_goes_on(plant, all, wanted, at + 1)
  parent_only_loses(plant, first, all, wanted)
  verdicts_stay(plant, first, all, wanted)
}
