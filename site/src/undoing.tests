// Undo and Redo by the keyboard, which a browser would otherwise do in its own way inside a note.
import random
import test_tabs { BrowserTab, css, open_tab }
import ./test_helpers/screens { cut_count, note, notes }

with test_tabs

const first_note = "Young tips root fastest. Leave a finger's width of stem below the node."

// Measuring moves the test to Chromium, whose own Undo is what's being kept out.
fn open_in_chromium() -> BrowserTab {
  tab = open_tab("/")
  _ = tab.bounding_box("Undo")
  tab
}

test "Ctrl+Z in a note doesn't undo again what the button has undone" {
  set_time_limit(120s)
  tab = open_in_chromium()
  tab.press_in("Note on cut 1", "ctrl+a")
  tab.press("backspace")
  expect note(tab, 1) == ""
  tab.click("Undo")
  tab.click("Note on cut {each(1, 2)}")
  tab.press("ctrl+z")
  expect note(tab, 1) == first_note
  tab.press("ctrl+shift+z")
  expect note(tab, 1) == ""
}

test "Ctrl+Z in a note takes back the latest note first, even after the buttons" {
  set_time_limit(120s)
  tab = open_in_chromium()
  tab.type("Note on cut 2", "first")
  tab.type("Note on cut 3", "second")
  for target in ["Undo", "Redo", "Note on cut 3"] { tab.click(target) }
  tab.press("ctrl+z")
  expect (note(tab, 2), note(tab, 3)) == ("first", "")
  tab.press("ctrl+z")
  expect (note(tab, 2), note(tab, 3)) == ("", "") and tab.is_disabled("Undo")
  for _ in 0..2 { tab.press("ctrl+shift+z") }
  expect (note(tab, 2), note(tab, 3)) == ("first", "second")
}

// All of the lesson that shows on the first screen.
fn lesson_shown(tab: BrowserTab) -> List<Text> {
  notes(tab) + tab.texts(css(".cuts h3, .requirements b"))
}

type Edit = write | erase | toggle_cut | slide

fn make_edit(tab: BrowserTab, kind: Edit, number: Int) {
  field = "Note on cut {number}"
  match kind {
    :write => for key in ["o", "k"] { tab.press_in(field, key) }
    :erase => for key in ["ctrl+a", "backspace"] { tab.press_in(field, key) }
    :toggle_cut => tab.press_in("Stem B, between nodes 6 and 7", "enter")
    :slide => tab.type("Cuttings to a pot", "{number}")
  }

  tab.focus("Species")
}

// The model is a list of the lessons that the owner has had, and her place in it.
test "by button or by key, wherever the keyboard is, Undo and Redo walk the lessons that she had" {
  set_time_limit(300s)
  var dice = random.new(each(1..=3))
  tab = open_in_chromium()
  var had: List<List<Text>> = [lesson_shown(tab)], at = 0
  for _ in 0..40 {
    number = dice.below(3) + 1
    if dice.below(3) == 0 {
      make_edit(tab, Edit.all[dice.below(Edit.all.size)], number)
      if lesson_shown(tab) != had[at] {
        had.truncate(at + 1)
        had.push(lesson_shown(tab))
        at += 1
      }
    } else {
      (button, keys, step) = if dice.below(5) < 3 {
        ("Undo", "ctrl+z", -1)
      } else {
        ("Redo", "ctrl+shift+z", 1)
      }

      match dice.below(4) {
        0 => if tab.is_enabled(button) { tab.click(button) }
        1 => tab.press_in(["Species", "Cuttings to a pot", "Clear"][number - 1], keys)
        else => tab.press_in("Note on cut {number}", keys)
      }

      if 0 <= at + step < had.size { at += step }
    }

    expect lesson_shown(tab) == had[at]
    expect (tab.is_enabled("Undo"), tab.is_enabled("Redo")) == (at > 0, at < had.size - 1)
  }
}

test "behind a question the keys change nothing, and leave the browser nothing to redo" {
  set_time_limit(120s)
  tab = open_in_chromium()
  tab.type("Note on cut 2", "first")
  before = lesson_shown(tab)
  tab.click("Clear")
  for _ in 0..2 { tab.press("ctrl+z") }
  tab.click("Keep my notes")
  expect lesson_shown(tab) == before
  tab.press_in(each("Clear", "Note on cut 2"), "ctrl+y")
  expect lesson_shown(tab) == before
}

test "Ctrl+Z goes on working after it has removed the note that the keyboard was in" {
  set_time_limit(120s)
  tab = open_in_chromium()
  example = lesson_shown(tab)
  tab.type("Cuttings to a pot", "5")
  tab.press_in("Stem B, between nodes 6 and 7", "enter")
  tab.type("Note on cut 1", "Tip.")
  latest = lesson_shown(tab)
  for _ in 0..3 { tab.press("ctrl+z") }
  expect lesson_shown(tab) == example
  for _ in 0..3 { tab.press("ctrl+shift+z") }
  expect lesson_shown(tab) == latest
}

test "in a note, Ctrl+Y redoes too, and typing after Ctrl+Z is a new step" {
  tab = open_tab("/")
  tab.type("Note on cut 2", "Leg")
  for (keys, text) in [("ctrl+z", ""), ("ctrl+y", "Leg"), ("s", "Legs"), ("ctrl+z", "Leg")] {
    tab.press(keys)
    expect note(tab, 2) == text
  }
}

test "the keys work only on the first screen, and Ctrl+Y does nothing outside a note" {
  tab = open_tab("/")
  tab.click("Remove cut 2")
  tab.click(each("Rehearse", "Cutting guide"))
  tab.press("ctrl+z")
  tab.click("Mark the cuts")
  expect cut_count(tab) == 4
  tab.click("Undo")
  expect cut_count(tab) == 5
  for (keys, cuts) in [("ctrl+y", 5), ("ctrl+shift+z", 4)] {
    tab.press_in("Suggest cuts", keys)
    expect cut_count(tab) == cuts
  }
}
