import ../growing/growth { grow }
import ../growing/species { Stock }
import ../test_helpers/samples { forked_plant }

test "the target is the smaller of the guide's and the suggested, unless the guide has none" {
  wanted = Requirements { parent_leaves: 0 }
  expect [0, 1, 3, 4].map(in_guide => target_for(forked_plant(), wanted, in_guide)) == [3, 1, 3, 3]
  expect target_for(forked_plant(), Requirements { parent_leaves: 9 }, each(0, 2)) == 0
}

test "the demonstration takes the suggested cuts from the tips inward, and stops at the target" {
  wanted = Requirements { parent_leaves: 0 }
  expect demonstration(forked_plant(), wanted, 2, 0).cuts() == []
  expect demonstration(forked_plant(), wanted, 2, 2).cuts() == [3, 6]
  expect demonstration(forked_plant(), wanted, 3, 3).cuts() == [3, 6, 1]
}

type InGuide = Size where it <= 12

test "the demonstration would pass on any plant that's grown, and earns no advice" (
  stock: Stock,
  wanted: Requirements,
  in_guide: InGuide,
) {
  plant = grow(stock).plant
  target = target_for(plant, wanted, in_guide)
  var shown = demonstration(plant, wanted, target, target)
  shown.finish()
  expect shown.has_passed() and shown.guide().cuttings == target
  expect not shown.outcomes.any(outcome => outcome.could_be_two)
}

test "stem by stem, the demonstration takes the first of the same cuts in that order" {
  wanted = Requirements { min_nodes: 1, parent_leaves: 0 }
  expect demonstration(forked_plant(), wanted, 2, 2).cuts() == [4, 6]
  ticked = Requirements { ..wanted, is_stem_by_stem: true }
  expect demonstration(forked_plant(), ticked, 2, 2).cuts() == [4, 2]
}

test "the demonstration has the steps and pots of a guide with just its cuts, on any plant that's grown" (
  stock: Stock,
  wanted: Requirements,
  in_guide: InGuide,
) {
  plant = grow(stock).plant
  target = target_for(plant, wanted, in_guide)
  shown = demonstration(plant, wanted, target, target)
  expect shown.guide() == Guide(plant, shown.cuts(), wanted)
}

test "the demonstration makes the first suggested cuts, and only One stem at a time moves them" (
  stock: Stock,
  wanted: Requirements,
  in_guide: InGuide,
) {
  plant = grow(stock).plant
  target = target_for(plant, wanted, in_guide)
  steps = Guide(plant, with_suggestions(plant, [], wanted), wanted).steps
  (first, made) =
    (steps[..target].map(step => step.cut), demonstration(plant, wanted, target, target).cuts())
  expect made.sorted() == first.sorted()
  expect wanted.is_stem_by_stem or made == first
}
