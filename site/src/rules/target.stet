// How many cuttings a trainee is asked for, and a way to take them.
import ./attempt { Attempt }
import ./guide { Guide }
import ./plant { Plant }
import ./requirements { Requirements }
import ./suggestion { with_suggestions }

// `in_guide` is the number of cuttings in the owner's guide, which may be for another plant.
pub fn target_for(plant: Plant, wanted: Requirements, in_guide: Size) -> Size {
  suggested = with_suggestions(plant, [], wanted).size
  if in_guide == 0 { suggested } else { min(in_guide, suggested) }
}

// The first `made` of the cuts that are suggested on the uncut plant, in the guide's order.
pub fn demonstration(plant: Plant, wanted: Requirements, target: Size, made: Size) -> Attempt {
  require made <= target <= with_suggestions(plant, [], wanted).size

  way = Guide(plant, with_suggestions(plant, [], wanted), wanted)
  var shown = Attempt(plant, wanted, target)
  for step in way.steps[..made] { shown.cut(step.cut) }

  shown
}
