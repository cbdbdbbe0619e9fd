// Clear and a new plant, which ask the owner before they drop her notes.
part of session

// A wipe that's waiting for the owner's answer, and the lesson that she was asked `about`.
pub data Question { wipe: Wipe, about: Lesson }

pub var question: Question? = none

pub fn clear_cuts() { wipe_or_ask(:clear) }

pub fn replant(chosen: Stock) { wipe_or_ask(:replant(chosen)) }

pub fn grow_another() {
  other_seed = (@stock.seed + 1 + Random.below(seed_count - 1)) % seed_count
  replant(Stock { ..@stock, seed: other_seed })
}

fn wipe_or_ask(wipe: Wipe) {
  // Another tab may have written a note that this one hasn't heard of yet.
  read_again()
  if not try_wipe(wipe, is_agreed: false) { @question = Question { wipe, about: @lesson } }
}

pub fn agree() {
  asked = @question.take() else return
  read_again()
  if asked.about == @lesson { _ = try_wipe(asked.wipe, is_agreed: true) }
}

pub fn decline() { @question = none }

task withdraw_question {
  restart on @lesson

  if @question?.about != @lesson { decline() }
}

fn try_wipe(wipe: Wipe, is_agreed: Bool) -> Bool {
  var wiped = copy @lesson
  if not wiped.wipe(wipe, is_agreed) { return false }

  if wiped.stock != @stock and not @cuts.is_empty() {
    toasts.show("Here's a new plant. Undo brings back the last one, with its cuts.")
  }

  change(it => it = copy wiped)
  true
}
