import test_tabs { css, open_tab }
import ./lesson { Cut }
import ./test_helpers/screens { cut_count, note, open_lesson }

with test_tabs

test "cuts, notes and requirements outlast a reload" {
  tab = open_tab("/")
  tab.click("Remove cut 3")
  tab.type("Note on cut 2", "Für später <b>🌱</b>")
  tab.type("Cuttings to a pot", "5")
  tab.reload()
  expect cut_count(tab) == 4
  expect note(tab, 2) == "Für später <b>🌱</b>"
  expect tab.value("Cuttings to a pot") == "5"
}

// A browser writes its local storage to the disk up to a minute late, so a crash can empty it.
test "a note outlasts a crash of the browser" {
  tab = open_tab("/")
  tab.type("Note on cut 2", "Mind the aerial root.")
  for key in tab.stored_keys(:local) { tab.store(:local, key, none, is_heard: false) }
  tab.reload()
  expect note(tab, 2) == "Mind the aerial root."
}

test "a lesson that an earlier version saved is opened, and can be changed" {
  tab = open_tab("/")
  tab.store(
    :local,
    "lesson",
    `{"stock":{"species":"jade","age":"young","seed":1},"cuts":[{"node":5,"note":"Let it dry."}]}`,
  )
  tab.reload()
  expect note(tab, 1) == "Let it dry."
  tab.type("Cuttings to a pot", "5")
  tab.reload()
  expect (note(tab, 1), tab.value("Cuttings to a pot")) == ("Let it dry.", "5")
}

test "one click on Grow another doesn't lose the notes" {
  tab = open_tab("/")
  tab.click("Grow another")
  tab.reload()
  expect cut_count(tab) == 5
  expect note(tab, 5) == "The usual mistake: a pretty leaf, but only one node."
}

// It finds the controls on the page, so that one that's added later is tried too.
test "no one button or menu drops a note, unless it removes just that note's cut" {
  set_time_limit(120s)
  mine = Lesson { ..example_lesson(), cuts: [Cut { node: 26 }, Cut { node: 14, note: "Mine." }] }
  tab = open_lesson(mine)
  buttons = tab.texts(css(".workspace button:not(.step *)")).filter(it => not it.is_empty())
  if each(true, false) {
    tab.click(each(buttons))
  } else {
    menu = ".toolbar select:nth-of-type({each(1..=tab.count(css(".toolbar select")))})"
    tab.type(css(menu), each(tab.texts(css("{menu} option"))))
  }

  tab.reload()
  expect tab.count(css("#note-14")) == 1 and tab.value(css("#note-14")) == "Mine."
}

test "Undo brings back a cut with its note, and Redo removes it again" {
  tab = open_tab("/")
  expect tab.is_disabled("Undo")
  tab.click("Remove cut 5")
  expect tab.is_visible("That cut had a note. Undo brings both back.")
  tab.press("ctrl+z")
  expect note(tab, 5) == "The usual mistake: a pretty leaf, but only one node."
  tab.click("Redo")
  expect cut_count(tab) == 4 and tab.is_disabled("Redo")
}

test "each note's typing, and each slider's move, is one step to undo" {
  tab = open_tab("/")
  for text in ["L", "Le", "Leggy"] { tab.type("Note on cut 2", text) }
  tab.type("Note on cut 3", "Crowded")
  tab.type("Cuttings to a pot", "5")
  tab.type("Nodes a cutting needs", "4")
  tab.click("Undo")
  expect (tab.value("Nodes a cutting needs"), tab.value("Cuttings to a pot")) == ("2", "5")
  tab.click("Undo")
  tab.click("Undo")
  expect (note(tab, 2), note(tab, 3)) == ("Leggy", "")
  tab.click("Undo")
  expect note(tab, 2) == "" and tab.is_disabled("Undo")
}

test "two tabs share a lesson, and neither can undo the other's work" {
  (first, second) = (open_tab("/"), open_tab("/"))
  first.type("Note on cut 2", "Half a tho")
  second.click("Remove cut 3")
  expect cut_count(first) == 4 and first.is_disabled("Undo")
  first.type("Note on cut 2", "Half a thought")
  expect cut_count(second) == 4 and note(second, 2) == "Half a thought"
  first.click("Undo")
  expect cut_count(first) == 4 and note(first, 2) == "Half a tho"
}

test "a saved lesson that asks for no nodes isn't used" {
  tab = open_tab("/")
  tab.store(
    each(:unsent, :local),
    "lesson",
    `{"stock":{"species":"jade","age":"young","seed":1},"wanted":{"min_nodes":0}}`,
  )
  tab.reload()
  expect cut_count(tab) == 5 and tab.value("Nodes a cutting needs") == "2"
}

test "the page still works when it can't save" {
  tab = open_tab("/")
  tab.set_storage_full(true)
  tab.click("Remove cut 3")
  tab.click("Remove cut 2")
  expect cut_count(tab) == 3
}
