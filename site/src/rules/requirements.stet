// What the owner asks of a cutting, of the parent, of a pot and of the order of the cuts.
import json { Json }

// New growth only comes from a node, so she can't ask for fewer than one.
pub type CuttingNodes = Int where 1 <= it <= 8
pub type CuttingLeaves = Int where 0 <= it <= 8
pub type ParentLeaves = Int where 0 <= it <= 60
pub type PerPot = Int where 1 <= it <= 6

pub data Requirements {
  min_nodes: CuttingNodes = 2,
  min_leaves: CuttingLeaves = 2,
  parent_leaves: ParentLeaves = 12,
  per_pot: PerPot = 3,
  is_stem_by_stem: Bool = false,
}

pub Requirements is Json

pub data Tally { nodes: Int, leaves: Int }

pub type Verdict = cutting | too_few_nodes | too_few_leaves

pub fn Requirements.judge(self, tally: Tally) -> Verdict {
  if tally.nodes < @min_nodes { return :too_few_nodes }
  if tally.leaves < @min_leaves { return :too_few_leaves }
  :cutting
}

pub fn Requirements.pots_for(self, cuttings: Size) -> Int {
  // There's room for every cutting, and no pot is left empty.
  claim (result - 1) * @per_pot < cuttings <= result * @per_pot

  (cuttings + @per_pot - 1) / @per_pot
}
