// Makes each change to the lesson, and keeps the steps for Undo and Redo.
part of session

pub type Direction = undo | redo

// A run of small changes that Undo takes back together.
type Gesture = typing(NodeId) | sliding

var history = History<Lesson>.new()
var gesture: Gesture? = none

pub live can_undo = @history.can_undo()
pub live can_redo = @history.can_redo()

fn change(make_change: fn(edit Lesson), part_of: Gesture? = none) {
  var changed = copy @lesson
  make_change(edit changed)
  if changed == @lesson { return }

  if part_of is none or part_of != @gesture { @history.record(@lesson) }
  @gesture = part_of
  save(changed)
}

pub fn end_gesture() { @gesture = none }

pub fn undo_or_redo(direction: Direction) {
  var restored = copy @lesson
  has_moved = match direction {
    :undo => @history.undo(edit restored)
    :redo => @history.redo(edit restored)
  }

  if has_moved { save(restored) }
  end_gesture()
}

// Otherwise Undo would erase what another tab has done.
fn forget_history() {
  @history.clear()
  end_gesture()
}
