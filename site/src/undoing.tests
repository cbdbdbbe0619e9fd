// Undo and Redo by the keyboard, which a browser would otherwise do in its own way inside a note.
import test_tabs { BrowserTab, css, open_tab }

with test_tabs

const first_note = "Young tips root fastest. Leave a finger's width of stem below the node."

// Measuring moves the test to Chromium, whose own Undo is what's being kept out.
fn open_in_chromium() -> BrowserTab {
  tab = open_tab("/")
  _ = tab.bounding_box("Undo")
  tab
}

fn note(tab: BrowserTab, number: Int) -> Text { tab.value("Note on cut {number}") }

test "Ctrl+Z in a note doesn't undo again what the button has undone" {
  set_time_limit(120s)
  tab = open_in_chromium()
  tab.press_in("Note on cut 1", "ctrl+a")
  tab.press("backspace")
  expect note(tab, 1) == ""
  tab.click("Undo")
  tab.click("Note on cut {each(1, 2)}")
  tab.press("ctrl+z")
  expect note(tab, 1) == first_note
  tab.press("ctrl+shift+z")
  expect note(tab, 1) == ""
}

test "Ctrl+Z in a note takes back the latest note first, even after the buttons" {
  set_time_limit(120s)
  tab = open_in_chromium()
  tab.type("Note on cut 2", "first")
  tab.type("Note on cut 3", "second")
  for target in ["Undo", "Redo", "Note on cut 3"] { tab.click(target) }
  tab.press("ctrl+z")
  expect (note(tab, 2), note(tab, 3)) == ("first", "")
  tab.press("ctrl+z")
  expect (note(tab, 2), note(tab, 3)) == ("", "") and tab.is_disabled("Undo")
  for _ in 0..2 { tab.press("ctrl+shift+z") }
  expect (note(tab, 2), note(tab, 3)) == ("first", "second")
}
