// The lesson that's open, which is saved in the browser. Other files read it, and change it only
// through the functions here, so that every change can be undone.
import storage
import extra/undo { History }
import widgets/toasts
import ./example { example_lesson }
import ./growing/growth { grow }
import ./growing/species { Stock, seed_count }
import ./lesson { Lesson, Wipe }
import ./rules/guide { Guide }
import ./rules/plant { NodeId }
import ./rules/requirements { Requirements }
import ./rules/suggestion { with_suggestions }

// A run of small changes that Undo takes back together.
type Gesture = typing(NodeId) | sliding

// A wipe that's waiting for the owner's answer, and the lesson that she was asked `about`.
pub data Question { wipe: Wipe, about: Lesson }

// Of the browser's areas, only `:unsent` outlasts a crash.
live store =
  storage.slot("lesson", example_lesson(), area: :unsent, on.outside_change: forget_history())

// Earlier versions of the page saved here. It's shown until the first change, and never written.
live earlier_store = storage.slot("lesson", example_lesson())

var history = History<Lesson>.new()
var gesture: Gesture? = none
pub var question: Question? = none

pub live lesson = @store.found else @earlier_store.value

// The plant is only grown again when this changes, and not at each cut.
pub live stock = @lesson.stock
pub live wanted = @lesson.wanted
pub live cuts = @lesson.cut_nodes()
pub live specimen = grow(@stock)
pub live guide = Guide(@specimen.plant, @cuts, @wanted)
pub live can_undo = @history.can_undo()
pub live can_redo = @history.can_redo()

fn change(make_change: fn(edit Lesson), part_of: Gesture? = none) {
  var changed = copy @lesson
  make_change(edit changed)
  if changed == @lesson { return }

  if part_of is none or part_of != @gesture { @history.record(@lesson) }
  @gesture = part_of
  @store.set(changed)
}

pub fn end_gesture() { @gesture = none }

// Otherwise Undo would erase what another tab has done.
fn forget_history() {
  @history.clear()
  end_gesture()
}

pub fn undo_change() {
  var restored = copy @lesson
  if @history.undo(edit restored) { @store.set(restored) }
  end_gesture()
}

pub fn redo_change() {
  var restored = copy @lesson
  if @history.redo(edit restored) { @store.set(restored) }
  end_gesture()
}

pub fn toggle_cut(node: NodeId) {
  if not @lesson.has_cut(node) { return change(it => it.add_cut(node)) }

  if not @lesson.note_on(node).is_blank() {
    toasts.show("That cut had a note. Undo brings both back.")
  }

  change(it => it.remove_cut(node))
}

pub fn suggest_cuts() {
  suggested = with_suggestions(@specimen.plant, @cuts, @wanted)
  if suggested.size == @cuts.size {
    return toasts.show("The parent can't spare another cutting that meets your requirements.")
  }

  change(it => for node in suggested { it.add_cut(node) })
}

pub fn set_note(node: NodeId, note: Str) {
  change(it => it.set_note(node, note), part_of: :typing(node))
}

pub fn set_wanted(chosen: Requirements) { change(it => it.wanted = chosen, part_of: :sliding) }

pub fn set_stem_by_stem(is_ticked: Bool) { change(it => it.wanted.is_stem_by_stem = is_ticked) }

pub fn clear_cuts() { wipe_or_ask(:clear) }

pub fn replant(chosen: Stock) { wipe_or_ask(:replant(chosen)) }

pub fn grow_another() {
  other_seed = (@stock.seed + 1 + Random.below(seed_count - 1)) % seed_count
  replant(Stock { ..@stock, seed: other_seed })
}

fn wipe_or_ask(wipe: Wipe) {
  // Another tab may have written a note that this one hasn't heard of yet.
  @store.read_again()
  if not try_wipe(wipe, is_agreed: false) { @question = Question { wipe, about: @lesson } }
}

pub fn agree() {
  asked = @question.take() else return
  @store.read_again()
  if asked.about == @lesson { _ = try_wipe(asked.wipe, is_agreed: true) }
}

pub fn decline() { @question = none }

task withdraw_question {
  restart on @lesson

  if @question?.about != @lesson { decline() }
}

fn try_wipe(wipe: Wipe, is_agreed: Bool) -> Bool {
  var wiped = copy @lesson
  if not wiped.wipe(wipe, is_agreed) { return false }

  if wiped.stock != @stock and not @cuts.is_empty() {
    toasts.show("Here's a new plant. Undo brings back the last one, with its cuts.")
  }

  change(it => it = copy wiped)
  true
}

// Waits until the lesson is the latest that was saved. After a crash that's a moment after the page
// opens, and till then it may look like a first visit. Storage has no call for this, but it gives
// no file, even a missing one, until it has put back what a crash took.
pub fn catch_up() {
  _ = await Storage.get_file("lesson")
  @store.read_again()
}

pub fn open(shared: Lesson) { change(it => it = shared) }
