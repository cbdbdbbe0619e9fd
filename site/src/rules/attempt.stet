// A trainee's own cuts, in the order in which they're made. None can be taken back.
import ./division { cut_below }
import ./guide { Guide, Step }
import ./guide_facts { guide_has_the_parts, is_part, is_true_of }
import ./later_cuts { cut_takes_what_it_carries, piece_stays }
import ./plant { NodeId, Plant }
import ./requirements { Requirements }

// A cut's mistakes are told in this order.
pub type Mistake = waste | at_soil | parent_short

// What's said of a cut once it's made. `could_be_two` is advice, and no mistake.
pub data Outcome { step: Step, mistakes: List<Mistake>, could_be_two: Bool }

// `target` is the number of cuttings to take.
pub type Attempt {
  pub readonly plant: Plant,
  pub readonly wanted: Requirements,
  pub readonly target: Size,
  pub readonly outcomes: List<Outcome> = [],
  pub readonly is_finished: Bool = false,
}
  claim @outcomes.all_distinct(outcome => outcome.step.cut)
  // What was said of a piece is still true of it, whatever has been cut since.
  claim every outcome in @outcomes {
    is_true_of(@plant, @outcomes.map(it => it.step.cut), @wanted, outcome.step)
  }

pub fn Attempt.new(plant: Plant, wanted: Requirements, target: Size) -> Attempt {
  Attempt { plant, wanted, target }
}

pub fn Attempt.cuts(self) -> List<NodeId> { @outcomes.map(outcome => outcome.step.cut) }

// The first screen's guide for the same cuts, but numbered and potted in the order made.
pub fn Attempt.guide(self) -> Guide {
  Guide { ..Guide(@plant, @cuts(), @wanted), steps: @outcomes.map(outcome => outcome.step) }
}

pub fn Attempt.cuttings(self) -> Size {
  @outcomes.count(outcome => outcome.step.verdict == :cutting)
}

pub fn Attempt.missing(self) -> Int { max(0, @target - @cuttings()) }

pub fn Attempt.mistakes(self) -> Int { @outcomes.sum(outcome => outcome.mistakes.size) }

pub fn Attempt.has_passed(self) -> Bool {
  claim result
    == (@is_finished
      and @cuttings() >= @target
      and every outcome in @outcomes { outcome.mistakes.is_empty() })

  @is_finished and @missing() == 0 and @mistakes() == 0
}

// The places that can still be cut.
pub fn Attempt.places(self) -> List<NodeId> {
  claim every id in 0..@plant.nodes.size {
    result.has(id) == (not @is_finished and @target > 0 and cut_below(@plant, @cuts(), id) is none)
  }

  if @is_finished or @target == 0 { [] } else { Guide(@plant, @cuts(), @wanted).parent_nodes }
}

pub fn Attempt.cut(edit self, cut: NodeId) {
  require @places().has(cut)

  // It adds one cut, and nothing that was said before is taken back.
  claim identical(self, Attempt { ..old self, outcomes: @outcomes })
  claim @outcomes.size == old @outcomes.size + 1
    and @outcomes[..old @outcomes.size] == old @outcomes

  // It takes all that's still attached above it.
  claim @outcomes.last() is some(said) and every id in 0..@plant.nodes.size {
    said.step.nodes.has(id) == ((old self).places().has(id) and @plant.carries(cut, id))
  }

  // Cuts are numbered, and pots fill, in the order made.
  claim @outcomes.last() is some(said)
    and said.step.cut == cut
    and said.step.number == @outcomes.size
    and if said.step.pot is some(pot) {
      said.step.verdict == :cutting
        and (pot - 1) * @wanted.per_pot < @cuttings() <= pot * @wanted.per_pot
    } else {
      said.step.verdict != :cutting
    }

  // Each mistake is told just when it's made, and only once.
  claim @outcomes.last() is some(said) and every mistake: Mistake {
    said.mistakes.count(it => it == mistake) == Int(match mistake {
      :waste =>
        said.step.tally.nodes < @wanted.min_nodes or said.step.tally.leaves < @wanted.min_leaves
      :at_soil => @plant.nodes[cut].below is none
      :parent_short => Guide(@plant, @cuts(), @wanted).parent.leaves < @wanted.parent_leaves
    })
  }

  cuts = @cuts() + [cut]
  after = Guide(@plant, cuts, @wanted)
  proof guide_has_the_parts(@plant, @cuts(), @wanted)
  proof guide_has_the_parts(@plant, cuts, @wanted)
  prove every outcome in @outcomes {
    is_part(@plant, cuts, outcome.step.cut, outcome.step.nodes)
  } by {
    piece_stays(@plant, @cuts(), cuts, outcome.step.cut, outcome.step.nodes)
  }

  prove every id in 0..@plant.nodes.size {
    (cut_below(@plant, cuts, id) == cut) == (@places().has(id) and @plant.carries(cut, id))
  } by {
    cut_takes_what_it_carries(@plant, @cuts(), cut, id)
  }

  piece = after.step_at(cut) else panic("each cut on the plant gives a piece")
  pot = if piece.verdict == :cutting { some(@wanted.pots_for(@cuttings() + 1)) } else { none }

  var mistakes = List<Mistake>()
  if piece.verdict != :cutting { mistakes.push(:waste) }
  if @plant.nodes[cut].below is none { mistakes.push(:at_soil) }
  if after.is_parent_short { mistakes.push(:parent_short) }

  could_be_two = piece.nodes.any(other => makes_two(@plant, cuts, cut, other, @wanted))
  @outcomes.push(Outcome { step: Step { ..piece, number: cuts.size, pot }, mistakes, could_be_two })
}

pub fn Attempt.finish(edit self) { @is_finished = true }

// Whether a cut at `other` as well would give a cutting on each side of it.
fn makes_two(
  plant: Plant,
  cuts: [NodeId],
  cut: NodeId,
  other: NodeId,
  wanted: Requirements,
) -> Bool {
  steps = Guide(plant, cuts + [other], wanted).steps
  steps.count(step => (step.cut == cut or step.cut == other) and step.verdict == :cutting) == 2
}
