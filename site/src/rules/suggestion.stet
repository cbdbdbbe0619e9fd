// Finds more cuttings on what's left of the parent.
import ./guide { Guide }
import ./plant { NodeId, Plant }
import ./requirements { Requirements }

spec fn can_spare(plant: Plant, cuts: [NodeId], cut: NodeId, wanted: Requirements) -> Bool {
  if cut >= plant.nodes.size or plant.nodes[cut].below is none { return false }

  after = Guide(plant, cuts + [cut], wanted)
  after.cuttings == Guide(plant, cuts, wanted).cuttings + 1 and not after.is_parent_short
}

// Returns the cuts that were given, and then the new ones. It works in from the tips and takes each
// cutting as soon as it can, so it may not find as many as are possible.
pub fn with_suggestions(plant: Plant, given: [NodeId], wanted: Requirements) -> List<NodeId> {
  claim result.size >= given.size and result[..given.size] == given

  // Each new cut gives one more cutting.
  claim Guide(plant, result, wanted).cuttings
    == Guide(plant, given, wanted).cuttings + result.size - given.size

  // Nothing is suggested that would leave the parent too few leaves.
  claim result.size == given.size or not Guide(plant, result, wanted).is_parent_short

  // No stem is cut just above the soil, unless the owner has done that herself.
  claim every id in result[given.size..] {
    id < plant.nodes.size and plant.nodes[id].below is not none
  }

  // So each stem that she has left in the soil keeps its lowest node, to grow back from.
  claim every id in Guide(plant, given, wanted).parent_nodes {
    if plant.nodes[id].below is none { Guide(plant, result, wanted).parent_nodes.has(id) }
  }

  // No new cut goes through a piece that the owner has already cut off.
  claim every id in result[given.size..] { Guide(plant, given, wanted).parent_nodes.has(id) }

  // She's only told that the parent can't spare a cutting if no cut above the lowest nodes
  // would give one.
  claim if result.size == given.size {
    every id in Guide(plant, given, wanted).parent_nodes { not can_spare(plant, given, id, wanted) }
  }

  before = Guide(plant, given, wanted)
  var cuts: List<NodeId> = given
  places = before.parent_nodes.sorted_by(it => -plant.height(it))
  for at, id in places {
    invariant if cuts.size == given.size {
      cuts == given and every passed in places[..at] { not can_spare(plant, given, passed, wanted) }
    }

    if plant.nodes[id].below is none { continue }

    tried = cuts + [id]
    trial = Guide(plant, tried, wanted)
    is_all_gain = trial.cuttings - before.cuttings == tried.size - given.size
    if is_all_gain and not trial.is_parent_short { cuts = tried }
  }

  cuts
}
