// The lesson that's open, and the owner's edits to it. Other files read it, and change it only
// through this module's functions, so that every change can be undone.
import storage
import extra/undo { History }
import widgets/toasts
import ./example { example_lesson }
import ./growing/growth { grow }
import ./growing/species { Stock, seed_count }
import ./lesson { Lesson, Wipe }
import ./rules/guide { Guide }
import ./rules/plant { NodeId }
import ./rules/requirements { Requirements }
import ./rules/suggestion { with_suggestions }

part session/saving, session/history, session/wiping

// The plant is only grown again when this changes, and not at each cut.
pub live stock = @lesson.stock
pub live wanted = @lesson.wanted
pub live cuts = @lesson.cut_nodes()
pub live specimen = grow(@stock)
pub live guide = Guide(@specimen.plant, @cuts, @wanted)

pub fn toggle_cut(node: NodeId) {
  if not @lesson.has_cut(node) { return change(it => it.add_cut(node)) }

  if not @lesson.note_on(node).is_blank() {
    toasts.show("That cut had a note. Undo brings both back.")
  }

  change(it => it.remove_cut(node))
}

pub fn suggest_cuts() {
  suggested = with_suggestions(@specimen.plant, @cuts, @wanted)
  if suggested.size == @cuts.size {
    return toasts.show("The parent can't spare another cutting that meets your requirements.")
  }

  change(it => for node in suggested { it.add_cut(node) })
}

pub fn set_note(node: NodeId, note: Str) {
  change(it => it.set_note(node, note), part_of: :typing(node))
}

// All the values of one drag are one step to undo, which lasts until `end_gesture`.
pub fn set_by_slider(chosen: Requirements) { change(it => it.wanted = chosen, part_of: :sliding) }

pub fn set_stem_by_stem(is_ticked: Bool) { change(it => it.wanted.is_stem_by_stem = is_ticked) }

pub fn open(shared: Lesson) { change(it => it = shared) }
