// The sentences that several screens share, so that they can't disagree.
import ./rules/guide { Guide, Step }
import ./rules/requirements { Requirements, Tally }

pub fn leaves(count: Int) -> Text { count.with_noun("leaf", "leaves") }

pub fn nodes(count: Int) -> Text { count.with_noun("node", "nodes") }

pub fn cuttings(count: Int) -> Text { count.with_noun("cutting", "cuttings") }

pub fn counts(tally: Tally) -> Text { "{nodes(tally.nodes)}, {leaves(tally.leaves)}" }

pub fn needs(wanted: Requirements) -> Text {
  "A cutting needs at least {nodes(wanted.min_nodes)} and {leaves(wanted.min_leaves)}. "
    + "The parent needs {leaves(wanted.parent_leaves)}."
}

pub fn verdict(step: Step, wanted: Requirements) -> Text {
  match step.verdict {
    :cutting => "Could root"
    :too_few_nodes => "Waste: needs {nodes(wanted.min_nodes)}"
    :too_few_leaves => "Waste: needs {leaves(wanted.min_leaves)}"
  }
}
