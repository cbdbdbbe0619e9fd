// A trainee's own cuts, in the order in which they're made. None can be taken back.
import ./guide { Guide, Step }
import ./plant { NodeId, Plant }
import ./requirements { Requirements }

// A cut's mistakes are told in this order.
pub type Mistake = waste | at_soil | parent_short

// What's said of a cut once it's made. `could_be_two` is advice, and no mistake.
pub data Outcome { step: Step, mistakes: List<Mistake>, could_be_two: Bool }

// `target` is the number of cuttings to take.
pub type Attempt {
  pub readonly plant: Plant,
  pub readonly wanted: Requirements,
  pub readonly target: Size,
  pub readonly outcomes: List<Outcome> = [],
  pub readonly is_finished: Bool = false,
}

pub fn Attempt.new(plant: Plant, wanted: Requirements, target: Size) -> Attempt {
  Attempt { plant, wanted, target }
}

pub fn Attempt.cuts(self) -> List<NodeId> { @outcomes.map(outcome => outcome.step.cut) }

// The first screen's guide for the same cuts, but numbered and potted in the order made.
pub fn Attempt.guide(self) -> Guide {
  Guide { ..Guide(@plant, @cuts(), @wanted), steps: @outcomes.map(outcome => outcome.step) }
}

pub fn Attempt.cuttings(self) -> Size {
  @outcomes.count(outcome => outcome.step.verdict == :cutting)
}

pub fn Attempt.missing(self) -> Int { max(0, @target - @cuttings()) }

pub fn Attempt.mistakes(self) -> Int { @outcomes.sum(outcome => outcome.mistakes.size) }

pub fn Attempt.has_passed(self) -> Bool { @is_finished and @missing() == 0 and @mistakes() == 0 }

// The places that can still be cut.
pub fn Attempt.places(self) -> List<NodeId> {
  if @is_finished or @target == 0 { [] } else { Guide(@plant, @cuts(), @wanted).parent_nodes }
}

pub fn Attempt.cut(edit self, cut: NodeId) {
  require @places().has(cut)

  cuts = @cuts() + [cut]
  after = Guide(@plant, cuts, @wanted)
  piece = after.step_at(cut) else panic("each cut on the plant gives a piece")
  pot = if piece.verdict == :cutting { some(@wanted.pots_for(@cuttings() + 1)) } else { none }

  var mistakes = List<Mistake>()
  if piece.verdict != :cutting { mistakes.push(:waste) }
  if @plant.nodes[cut].below is none { mistakes.push(:at_soil) }
  if after.is_parent_short { mistakes.push(:parent_short) }

  could_be_two = piece.nodes.any(other => makes_two(@plant, cuts, cut, other, @wanted))
  @outcomes.push(Outcome { step: Step { ..piece, number: cuts.size, pot }, mistakes, could_be_two })
}

pub fn Attempt.finish(edit self) { @is_finished = true }

// Whether a cut at `other` as well would give a cutting on each side of it.
fn makes_two(
  plant: Plant,
  cuts: [NodeId],
  cut: NodeId,
  other: NodeId,
  wanted: Requirements,
) -> Bool {
  steps = Guide(plant, cuts + [other], wanted).steps
  steps.count(step => (step.cut == cut or step.cut == other) and step.verdict == :cutting) == 2
}
