// What the owner asks of a cutting, of the parent, of a pot and of the order of the cuts.
import json { Json }

// New growth only comes from a node, so she can't ask for fewer than one.
pub const least_nodes = 1
pub const most_nodes = 8
pub type CuttingNodes = Int where least_nodes <= it <= most_nodes

pub const least_leaves = 0
pub const most_leaves = 8
pub type CuttingLeaves = Int where least_leaves <= it <= most_leaves

pub const least_parent_leaves = 0
pub const most_parent_leaves = 60
pub type ParentLeaves = Int where least_parent_leaves <= it <= most_parent_leaves

pub const least_per_pot = 1
pub const most_per_pot = 6
pub type PerPot = Int where least_per_pot <= it <= most_per_pot

pub data Requirements {
  min_nodes: CuttingNodes = 2,
  min_leaves: CuttingLeaves = 2,
  parent_leaves: ParentLeaves = 12,
  per_pot: PerPot = 3,
  is_stem_by_stem: Bool = false,
}

pub Requirements is Json

pub data Tally { nodes: Int, leaves: Int }

pub type Verdict = cutting | too_few_nodes | too_few_leaves

pub fn Requirements.judge(self, tally: Tally) -> Verdict {
  if tally.nodes < @min_nodes { return :too_few_nodes }
  if tally.leaves < @min_leaves { return :too_few_leaves }
  :cutting
}

pub fn Requirements.pots_for(self, cuttings: Size) -> Int {
  // There's room for every cutting, and no pot is left empty.
  claim (result - 1) * @per_pot < cuttings <= result * @per_pot

  (cuttings + @per_pot - 1) / @per_pot
}
