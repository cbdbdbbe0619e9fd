// All that the owner has decided: a plant, the cuts on it, her notes and her requirements.
import json { Json }
import ./growing/species { Stock }
import ./rules/plant { NodeId }
import ./rules/requirements { Requirements }

// `node` is the one just above the cut.
pub data Cut { node: NodeId, note: Text = "" }

pub data Lesson { stock: Stock, wanted: Requirements = Requirements {}, cuts: List<Cut> = [] }

pub Lesson is Json

pub fn Lesson.cut_nodes(self) -> List<NodeId> { @cuts.map(cut => cut.node) }

pub fn Lesson.has_cut(self, node: NodeId) -> Bool { @cuts.any(cut => cut.node == node) }

pub fn Lesson.note_on(self, node: NodeId) -> Text {
  @cuts.first_where(cut => cut.node == node)?.note else ""
}

// None of these three changes touches the plant, the requirements, or another cut or its note.
pub fn Lesson.add_cut(edit self, node: NodeId) {
  claim identical(self, Lesson { ..old self, cuts: @cuts })
  claim @has_cut(node)
  claim every other: NodeId {
    other == node or @has_cut(other) == (old self).has_cut(other)
  }

  claim every other: NodeId { @note_on(other) == (old self).note_on(other) }

  if not @has_cut(node) { @cuts.push(Cut { node }) }
}

pub fn Lesson.remove_cut(edit self, node: NodeId) {
  claim identical(self, Lesson { ..old self, cuts: @cuts })
  claim not @has_cut(node)
  claim every other: NodeId {
    other == node or @has_cut(other) == (old self).has_cut(other)
  }

  claim every other: NodeId {
    other == node or @note_on(other) == (old self).note_on(other)
  }

  @cuts.retain(cut => cut.node != node)
}

pub fn Lesson.set_note(edit self, node: NodeId, note: Str) {
  claim identical(self, Lesson { ..old self, cuts: @cuts })
  claim @cut_nodes() == old @cut_nodes()
  claim if @has_cut(node) { @note_on(node) == note }
  claim every other: NodeId {
    other == node or @note_on(other) == (old self).note_on(other)
  }

  for edit cut in @cuts {
    if cut.node == node { cut.note = note }
  }
}

// The changes that take away every cut at once.
pub type Wipe = clear | replant(Stock)

pub fn Lesson.notes_lost_to(self, wipe: Wipe) -> Int {
  if wipe == :replant(@stock) { 0 } else { @cuts.count(cut => not cut.note.is_blank()) }
}

// Returns false, and changes nothing, if it would drop a note and the owner hasn't agreed to that.
pub fn Lesson.wipe(edit self, wipe: Wipe, is_agreed: Bool) -> Bool {
  claim result == (is_agreed or (old self).notes_lost_to(wipe) == 0)
  claim result or identical(self, old self)

  // Unless she has agreed, all that she wrote is still there, on the plant that it was about.
  claim is_agreed or every cut in old @cuts {
    cut.note.is_blank() or (@cuts.has(cut) and @stock == old @stock)
  }

  // She's told just how many notes go.
  claim if result {
    (old self).notes_lost_to(wipe)
      == (old @cuts).count(cut => not cut.note.is_blank())
        - @cuts.count(cut => not cut.note.is_blank())
  }

  claim if result and wipe == :clear { identical(self, Lesson { ..old self, cuts: [] }) }
  claim if result and wipe is :replant(stock) {
    @stock == stock
      and @wanted == old @wanted
      and if stock == old @stock { @cuts == old @cuts } else { @cuts.is_empty() }
  }

  if not is_agreed and @notes_lost_to(wipe) > 0 { return false }

  match wipe {
    :clear => @cuts.clear()
    // Cuts only make sense on the plant that they were marked on.
    :replant(stock) => if stock != @stock { (@stock, @cuts) = (stock, []) }
  }

  true
}
