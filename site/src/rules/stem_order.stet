// The order of the cuts when each stem is finished before the next is started.
import ./plant { NodeId, Plant, Shoot }

// Regroups cuts that are in order from the tips inward. Those on one stem keep their order.
pub fn stem_by_stem(plant: Plant, cuts: [NodeId]) -> List<NodeId> {
  shoot = next_shoot(plant, cuts) else return []
  own = cuts.filter(cut => plant.nodes[cut].shoot == shoot)
  others = cuts.filter(cut => plant.nodes[cut].shoot != shoot)
  own + stem_by_stem(plant, others)
}

// The earliest letter that has one of these cuts, and needn't wait.
fn next_shoot(plant: Plant, cuts: [NodeId]) -> Shoot? {
  shoots = cuts.map(cut => plant.nodes[cut].shoot)
  last = try shoots.max()
  for shoot in 0..last {
    if shoots.has(shoot) and not has_to_wait(plant, cuts, shoot) { return shoot }
  }

  // The last letter never has to wait, since all that grows from it has a later one.
  last
}

// Whether a cut on this shoot would take off another shoot that's still to be cut.
fn has_to_wait(plant: Plant, cuts: [NodeId], shoot: Shoot) -> Bool {
  cuts.any(cut => {
    plant.nodes[cut].shoot == shoot
      and cuts.any(other => plant.nodes[other].shoot != shoot and plant.carries(cut, other))
  })
}
