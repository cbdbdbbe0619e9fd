// How many cuttings a trainee is asked for, and a way to take them.
import ./attempt { Attempt }
import ./guide { Guide }
import ./guide_facts { guide_has_the_parts, order_is_settled }
import ./later_cuts { guide_goes_on, parent_only_loses, verdicts_stay }
import ./plant { NodeId, Plant }
import ./requirements { Requirements }
import ./suggestion { with_suggestions }

// `in_guide` is the number of cuttings in the owner's guide, which may be for another plant.
pub fn target_for(plant: Plant, wanted: Requirements, in_guide: Size) -> Size {
  spec most = with_suggestions(plant, [], wanted).size
  claim result <= most and (in_guide == 0 or result <= in_guide)
  claim result == most or result == in_guide > 0

  suggested = with_suggestions(plant, [], wanted).size
  if in_guide == 0 { suggested } else { min(in_guide, suggested) }
}

// The first `made` cuts of a way to meet the target.
pub fn demonstration(plant: Plant, wanted: Requirements, target: Size, made: Size) -> Attempt {
  require made <= target <= with_suggestions(plant, [], wanted).size
  claim result.plant == plant and result.wanted == wanted and result.target == target
  claim result.cuts() == Guide(plant, chosen_cuts(plant, wanted, target), wanted).order()[..made]

  // Staff are never shown one order and handed another.
  claim if made == target { result.cuts() == Guide(plant, result.cuts(), wanted).order() }

  // Each cut gives a cutting, and none is a mistake, so the last one meets the target.
  claim result.cuttings() == made
    and every outcome in result.outcomes { outcome.mistakes.is_empty() }

  // It isn't finished, so it's never said to have passed.
  claim not result.is_finished

  // They're put in order again, since a stem needn't wait for a cut that was left out.
  chosen = chosen_cuts(plant, wanted, target)
  order = Guide(plant, chosen, wanted).order()
  proof order_is_settled(plant, chosen, wanted)

  var shown = Attempt(plant, wanted, target)
  for at, cut in order[..made] {
    invariant not shown.is_finished and shown.cuts() == order[..at] and shown.cuttings() == at
    invariant every outcome in shown.outcomes { outcome.mistakes.is_empty() }
    invariant shown.outcomes.all_distinct(outcome => outcome.step.cut)

    proof next_cut_is_good(plant, chosen, wanted, at)

    // A trainee could make this cut too.
    prove shown.places().has(cut)

    // allow(slow-guard): a plant has at most 50 nodes.
    shown.cut(cut)
    prove shown.cuts() == order[..at + 1]
  }

  shown
}

// The first `target` cuts in the guide that Suggest cuts gives on the uncut plant.
fn chosen_cuts(plant: Plant, wanted: Requirements, target: Size) -> List<NodeId> {
  require target <= with_suggestions(plant, [], wanted).size
  claim result.size == target and are_good(plant, result, wanted)

  suggested = with_suggestions(plant, [], wanted)
  proof suggestions_are_good(plant, wanted)
  proof first_cuts_are_good(plant, suggested, wanted, target)
  Guide(plant, suggested, wanted).order()[..target]
}

// Each gives a cutting of its own, none is at the soil, and they leave the parent enough.
spec fn are_good(plant: Plant, cuts: [NodeId], wanted: Requirements) -> Bool {
  guide = Guide(plant, cuts, wanted)
  guide.steps.size == cuts.size
    and every step in guide.steps { step.verdict == :cutting }
    and every cut in cuts {
      cut < plant.nodes.size and plant.nodes[cut].below is not none
    }
    and (cuts.is_empty() or not guide.is_parent_short)
}

proof fn suggestions_are_good(plant: Plant, wanted: Requirements) {
  spec cuts = with_suggestions(plant, [], wanted)
  claim are_good(plant, cuts, wanted)

  guide_has_the_parts(plant, cuts, wanted)
  pigeonhole(Guide(plant, cuts, wanted).steps, step => step.cut, cuts)
}

proof fn first_cuts_are_good(plant: Plant, cuts: [NodeId], wanted: Requirements, made: Size) {
  require are_good(plant, cuts, wanted) and made <= cuts.size

  spec first = Guide(plant, cuts, wanted).order()[..made]
  claim are_good(plant, first, wanted)

  guide_has_the_parts(plant, cuts, wanted)
  guide_goes_on(plant, cuts, wanted, made)
  parent_only_loses(plant, first, cuts, wanted)
  verdicts_stay(plant, first, cuts, wanted)

  // No cut is there twice, so the shorter guide has a step for each.
  guide_has_the_parts(plant, first, wanted)
  pigeonhole(Guide(plant, first, wanted).steps, step => step.cut, first)
  prove every cut in first { Guide(plant, first, wanted).order().has(cut) }
  pigeonhole(
    Guide(plant, cuts, wanted).steps[..made],
    step => step.cut,
    Guide(plant, first, wanted).order(),
  )
}

proof fn next_cut_is_good(plant: Plant, cuts: [NodeId], wanted: Requirements, at: Size) {
  require are_good(plant, cuts, wanted) and at < cuts.size

  spec order = Guide(plant, cuts, wanted).order()
  spec after = Guide(plant, order[..at + 1], wanted)
  claim Guide(plant, order[..at], wanted).parent_nodes.has(order[at])
  claim order[at] < plant.nodes.size and plant.nodes[order[at]].below is not none
  claim not after.is_parent_short and every step in after.steps { step.verdict == :cutting }

  guide_goes_on(plant, cuts, wanted, at)
  first_cuts_are_good(plant, cuts, wanted, at + 1)
}
