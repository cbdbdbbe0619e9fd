// Finds more cuttings on what's left of the parent.
import ./guide { Guide }
import ./plant { NodeId, Plant }
import ./requirements { Requirements }

// Returns the cuts that were given, and then the new ones. It works in from the tips and takes each
// cutting as soon as it can, so it may not find as many as are possible.
pub fn with_suggestions(plant: Plant, given: [NodeId], wanted: Requirements) -> List<NodeId> {
  claim result.size >= given.size and result[..given.size] == given

  // Each new cut gives one more cutting.
  claim Guide(plant, result, wanted).cuttings
    == Guide(plant, given, wanted).cuttings + result.size - given.size

  // Nothing is suggested that would leave the parent too few leaves.
  claim result.size == given.size or not Guide(plant, result, wanted).is_parent_short

  before = Guide(plant, given, wanted)
  var cuts: List<NodeId> = given
  for id in before.parent_nodes.sorted_by(it => -plant.height(it)) {
    tried = cuts + [id]
    trial = Guide(plant, tried, wanted)
    is_all_gain = trial.cuttings - before.cuttings == tried.size - given.size
    if is_all_gain and not trial.is_parent_short { cuts = tried }
  }

  cuts
}
