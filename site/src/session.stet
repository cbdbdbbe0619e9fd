// The lesson that's open. Other files read it, and change it only through the functions here.
import ./example { example_lesson }
import ./growing/growth { grow }
import ./rules/guide { Guide }
import ./rules/plant { NodeId }
import ./rules/requirements { Requirements }

pub var lesson = example_lesson()

// The plant is only grown again when this changes, and not at each cut.
pub live stock = @lesson.stock
pub live wanted = @lesson.wanted
pub live cuts = @lesson.cut_nodes()
pub live specimen = grow(@stock)
pub live guide = Guide(@specimen.plant, @cuts, @wanted)

pub fn toggle_cut(node: NodeId) {
  if @lesson.has_cut(node) { @lesson.remove_cut(node) } else { @lesson.add_cut(node) }
}

pub fn clear_cuts() { @lesson.cuts.clear() }

pub fn set_note(node: NodeId, note: Str) { @lesson.set_note(node, note) }

pub fn set_wanted(chosen: Requirements) { @lesson.wanted = chosen }
