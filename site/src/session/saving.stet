// Where the lesson is kept in the browser.
part of session

// Of the browser's areas, only `:unsent` outlasts a crash.
live store =
  storage.slot("lesson", example_lesson(), area: :unsent, on.outside_change: forget_history())

// Earlier versions of the page saved here. It's shown until the first change, and never written.
live earlier_store = storage.slot("lesson", example_lesson())

pub live lesson = @store.found else @earlier_store.value

fn save(changed: Lesson) { @store.set(changed) }

// Takes in what another tab has saved, if this one hasn't heard of it yet.
fn read_again() { @store.read_again() }

// Waits until the lesson is the latest that was saved. After a crash that's a moment after the page
// opens, and till then it may look like a first visit. Storage has no call for this, but it gives
// no file, even a missing one, until it has put back what a crash took.
pub fn catch_up() {
  _ = await Storage.get_file("lesson")
  read_again()
}
