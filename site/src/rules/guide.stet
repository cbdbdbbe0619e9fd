// The cutting guide, which has every figure that the page shows or prints.
import ./division { cut_below, divide }
import ./order_rules { never_comes_back, takes_earliest_letter }
import ./plant { NodeId, Plant, leaves_among }
import ./requirements { Requirements, Tally, Verdict }

// One cut, and the piece that it takes off. Only a cutting has a pot.
pub data Step {
  key cut: NodeId,
  number: Int,
  nodes: List<NodeId>,
  tally: Tally,
  verdict: Verdict,
  pot: Int?,
}

pub data Guide {
  steps: List<Step>,
  parent_nodes: List<NodeId>,
  parent: Tally,
  cuttings: Int,
  pots: Int,
  is_parent_short: Bool,
  is_parent_gone: Bool,
}

fn tally_of(plant: Plant, nodes: [NodeId]) -> Tally {
  Tally { nodes: nodes.size, leaves: plant.leaves_on(nodes) }
}

pub fn Guide.new(plant: Plant, cuts: [NodeId], wanted: Requirements) -> Guide {
  // The steps are the division's pieces, in its order, and are numbered from 1.
  claim result.steps.size == divide(plant, cuts, wanted.is_stem_by_stem).pieces.size
  claim every at in 0..result.steps.size {
    result.steps[at].number == at + 1
      and result.steps[at].cut == divide(plant, cuts, wanted.is_stem_by_stem).pieces[at].cut
      and result.steps[at].nodes == divide(plant, cuts, wanted.is_stem_by_stem).pieces[at].nodes
  }

  claim result.parent_nodes == divide(plant, cuts, wanted.is_stem_by_stem).parent

  // The figures are those of the nodes that each part really has.
  claim every step in result.steps {
    step.tally.nodes == step.nodes.size and step.tally.leaves == leaves_among(plant, step.nodes)
  }

  claim result.parent.nodes == result.parent_nodes.size
  claim result.parent.leaves == leaves_among(plant, result.parent_nodes)

  // A piece is a cutting just when it meets both requirements.
  claim every step in result.steps {
    (step.verdict == :cutting)
      == (step.tally.nodes >= wanted.min_nodes and step.tally.leaves >= wanted.min_leaves)
  }

  // The reason that's given for waste is true, and a lack of nodes is named before one of leaves.
  claim every step in result.steps {
    match step.verdict {
      :cutting => true
      :too_few_nodes => step.nodes.size < wanted.min_nodes
      :too_few_leaves =>
        step.nodes.size >= wanted.min_nodes and leaves_among(plant, step.nodes) < wanted.min_leaves
    }
  }

  claim result.cuttings == result.steps.count(step => step.verdict == :cutting)
  claim result.waste() == result.steps.count(step => step.verdict != :cutting)
  claim (result.pots - 1) * wanted.per_pot < result.cuttings <= result.pots * wanted.per_pot

  // Nobody is told to pot a piece with too few nodes, to throw a cutting away, or to use a pot
  // that they weren't told to fetch.
  claim every step in result.steps {
    if step.pot is some(pot) {
      step.nodes.size >= wanted.min_nodes and 1 <= pot <= result.pots
    } else {
      step.verdict != :cutting
    }
  }

  // No pot is left empty, or given more cuttings than it holds.
  claim every pot in 1..=result.pots {
    1 <= result.steps.count(step => step.pot == pot) <= wanted.per_pot
  }

  // Waste is never potted, whatever it lacks.
  claim every step in result.steps { (step.pot is none) == (step.verdict != :cutting) }

  // Pots fill in cutting order: by the time that a cutting goes in one, those before it are full.
  claim every at in 0..result.steps.size {
    if result.steps[at].pot is some(pot) {
      every earlier in 1..pot {
        result.steps[..at].count(step => step.pot == earlier) == wanted.per_pot
      }
    }
  }

  claim result.is_parent_short == (result.parent.leaves < wanted.parent_leaves)
  claim result.is_parent_gone == result.parent_nodes.is_empty()

  division = divide(plant, cuts, wanted.is_stem_by_stem)
  var steps = List<Step>(), cuttings: Size = 0
  for at, piece in division.pieces {
    invariant every number in 1..=division.pieces.size {
      steps.count(step => step.pot == number)
        == max(0, min(cuttings - (number - 1) * wanted.per_pot, wanted.per_pot))
    }

    tally = tally_of(plant, piece.nodes)
    verdict = wanted.judge(tally)
    if verdict == :cutting { cuttings += 1 }

    // Each pot is filled before the next is begun.
    pot = if verdict == :cutting { some(wanted.pots_for(cuttings)) } else { none }
    steps.push(Step { cut: piece.cut, number: at + 1, nodes: piece.nodes, tally, verdict, pot })
  }

  parent = tally_of(plant, division.parent)
  Guide {
    steps,
    parent_nodes: division.parent,
    parent,
    cuttings,
    pots: wanted.pots_for(cuttings),
    is_parent_short: parent.leaves < wanted.parent_leaves,
    is_parent_gone: parent.nodes == 0,
  }
}

// The cuts, in the order in which they're made.
pub fn Guide.order(self) -> List<NodeId> {
  claim result.size == @steps.size and every at in 0..@steps.size { result[at] == @steps[at].cut }

  @steps.map(step => step.cut)
}

pub fn Guide.step_at(self, cut: NodeId) -> Step? { @steps.first_where(step => step.cut == cut) }

pub fn Guide.waste(self) -> Int { @steps.size - @cuttings }

// With One stem at a time, the guide never comes back to a stem that it has left.
pub proof fn finishes_each_stem(plant: Plant, cuts: [NodeId], wanted: Requirements) {
  require wanted.is_stem_by_stem

  spec order = Guide(plant, cuts, wanted).order()
  claim never_comes_back(plant, order) and takes_earliest_letter(plant, order)

  prove order == divide(plant, cuts, true).order()
}

spec fn is_all_cut_at_soil(plant: Plant, cuts: [NodeId]) -> Bool {
  every id in 0..plant.nodes.size { plant.nodes[id].below is not none or cuts.has(id) }
}

// Whatever the requirements, there's a warning just when no stem is left in the soil.
pub proof fn warns_when_no_stem_is_left(plant: Plant, cuts: [NodeId], wanted: Requirements) {
  claim Guide(plant, cuts, wanted).is_parent_gone == is_all_cut_at_soil(plant, cuts)

  parent = divide(plant, cuts, wanted.is_stem_by_stem).parent
  if is_all_cut_at_soil(plant, cuts) {
    if parent.first() is some(id) { all_comes_off(plant, cuts, id) }
  }
}

proof fn all_comes_off(plant: Plant, cuts: [NodeId], id: NodeId) {
  require id < plant.nodes.size and is_all_cut_at_soil(plant, cuts)
  decreases id
  claim cut_below(plant, cuts, id) is not none

  if plant.nodes[id].below is some(below) { all_comes_off(plant, cuts, below) }
}
