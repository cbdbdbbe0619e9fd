import codec
import json
import test_tabs { BrowserTab, becomes_true, css, open_tab }
import ../example { example_lesson }
import ../lesson { Lesson }
import ../test_helpers/screens { note, notes }

with test_tabs

type Control = clear | grow_another | species | size

fn use(tab: BrowserTab, control: Control) {
  match control {
    :clear => tab.click("Clear")
    :grow_another => tab.click("Grow another")
    :species => tab.type("Species", "Coleus")
    :size => tab.type("Size", "Young")
  }
}

fn question(tab: BrowserTab) -> List<Text> { tab.texts(css("dialog h2")) }

// These are the example's cuts, in cutting order.
fn notes_in(lesson: Lesson) -> List<Text> { [26, 23, 17, 20, 14].map(node => lesson.note_on(node)) }

fn expect_the_example(tab: BrowserTab) {
  expect (tab.value("Species"), tab.value("Size")) == ("pothos", "mature")
  expect notes(tab) == notes_in(example_lesson())
  expect question(tab) == [] and tab.is_disabled("Undo")
}

// The example, with a fourth note.
fn changed_example() -> Lesson {
  var changed = example_lesson()
  changed.set_note(23, "Mind the aerial root.")
  changed
}

test "declining, or pressing Escape, changes nothing" {
  set_time_limit(120s)
  tab = open_tab("/")
  use(tab, each(Control.all))
  expect question(tab) == ["Drop 3 notes?"]
  if each(true, false) { tab.press("escape") } else { tab.click("Keep my notes") }
  expect_the_example(tab)
  tab.reload()
  expect_the_example(tab)
}

// Measuring the question moves this test to Chromium, so it has real menus.
test "the question fits a phone, and a menu goes back each time that the owner declines" {
  set_time_limit(120s)
  tab = open_tab("/")
  tab.resize(360, 740)
  for control in [Control.species, :species, :size] {
    use(tab, control)
    expect question(tab) == ["Drop 3 notes?"] and not tab.overflows_horizontally(css("dialog"))
    tab.press("escape")
    expect_the_example(tab)
  }
}

test "agreeing removes the cuts, and one Undo brings everything back" {
  set_time_limit(120s)
  (tab, control) = (open_tab("/"), each(Control.all))
  use(tab, control)
  tab.click("Drop my notes")
  expect notes(tab) == [] and question(tab) == []
  tab.click("Cutting guide")
  is_same_plant = tab.is_visible("Cutting guide: Golden pothos no. 12")
    and tab.is_visible("Epipremnum aureum, mature")
  expect is_same_plant == (control == :clear)

  tab.click("Mark the cuts")
  tab.click("Undo")
  expect_the_example(tab)
  tab.click("Cutting guide")
  expect tab.is_visible("Cutting guide: Golden pothos no. 12")
}

test "blank notes aren't counted, and with no others nothing is asked" {
  set_time_limit(120s)
  (tab, control) = (open_tab("/"), each(Control.all))
  tab.type("Note on cut 1", "")
  tab.type("Note on cut 4", "   ")
  use(tab, control)
  expect question(tab) == ["Drop 1 note?"]
  tab.press("escape")
  tab.type("Note on cut 5", "")
  use(tab, control)
  expect question(tab) == [] and notes(tab) == []
}

test "the question closes when another tab changes the lesson, and doesn't come back" {
  (first, second) = (open_tab("/"), open_tab("/"))
  first.click("Clear")
  second.type("Note on cut 2", "Mind the aerial root.")
  expect question(first) == []
  for tab in [first, second] { expect notes(tab) == notes_in(changed_example()) }

  second.click("Undo")
  expect_the_example(first)
}

test "the question closes when a link changes the lesson" {
  is_asked_about_link = each(false, true)
  tab = open_tab("/")
  if is_asked_about_link { tab.click("Remove cut 3") }
  tab.click("Grow another")
  tab.visit("/#lesson={codec.base64_url(json.encode(changed_example()))}")
  if is_asked_about_link { tab.click("Open it") }
  expect question(tab) == [] and notes(tab) == notes_in(changed_example())
}

test "agreeing drops nothing if another tab's change is still on its way" {
  tab = open_tab("/")
  tab.click("Clear")
  tab.store(:unsent, "lesson", json.encode(changed_example()), is_heard: false)
  tab.click("Drop my notes")
  expect question(tab) == [] and notes(tab) == notes_in(changed_example())
}

test "a note that's still on its way from another tab is asked about" {
  tab = open_tab("/")
  for number in [1, 4, 5] { tab.type("Note on cut {number}", "") }
  tab.store(:unsent, "lesson", json.encode(changed_example()), is_heard: false)
  tab.click("Clear")
  expect question(tab) == ["Drop 4 notes?"]
}

test "a note that couldn't be saved is asked about, and kept" {
  tab = open_tab("/")
  tab.type("Cuttings to a pot", "5")
  tab.set_storage_full(true)
  tab.type("Note on cut 2", "Mind the aerial root.")
  tab.click("Clear")
  expect question(tab) == ["Drop 4 notes?"]
  tab.press("escape")
  expect note(tab, 2) == "Mind the aerial root."
}

test "declining leaves what there was to undo and to redo" {
  tab = open_tab("/")
  tab.click("Remove cut 3")
  tab.type("Cuttings to a pot", "5")
  tab.click("Undo")
  tab.click("Clear")
  tab.press("escape")
  expect tab.is_enabled("Redo")
  tab.click("Undo")
  expect_the_example(tab)
}

test "the question says what would go, and how to get it back" {
  (button, loss) = each(
    ("Clear", "Clear removes every cut, with its note."),
    ("Grow another", "A new plant starts with no cuts and no notes."),
  )
  tab = open_tab("/")
  tab.click(button)
  expect tab.texts(css("dialog p")) == ["{loss} Undo brings them back, but not after a reload."]
}

test "a new plant is announced only if the last one had cuts" {
  news = "Here's a new plant. Undo brings back the last one, with its cuts."
  tab = open_tab("/")
  tab.click("Grow another")
  tab.click("Drop my notes")
  expect tab.is_visible(news) and tab.is_visible(css(".toast"))
  expect becomes_true(20s, () => not tab.is_visible(css(".toast")))

  uncut = tab.stored(:unsent, "lesson")
  tab.click("Grow another")
  expect question(tab) == [] and not tab.is_visible(css(".toast"))
  expect tab.stored(:unsent, "lesson") != uncut
}
