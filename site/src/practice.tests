import test_tabs { BrowserTab, becomes_true, css, open_tab }
import ./example { example_lesson }
import ./lesson { Cut, Lesson }
import ./test_helpers/screens { cut_count, open_lesson, place }
import ./test_helpers/trainee { grade, heading, make_cuts, open_practice, said, standing_nodes }

with test_tabs

fn after_one_cut() -> BrowserTab {
  tab = open_practice()
  make_cuts(tab, [place("F", 1)])
  tab
}

test "an attempt outlasts another screen and a new note, but not a change to the cuts" {
  (staff, owner) = (after_one_cut(), open_tab("/"))
  staff.click("Cutting guide")
  staff.click("Practice")
  expect said(staff).size == 1
  owner.type("Note on cut 3", "Short and sturdy.")
  expect said(staff)
    == ["1 {place("F", 1)} 2 nodes, 2 leaves. Could root. Pot 1. Short and sturdy."]
  owner.click("Remove cut 2")
  expect said(staff) == [] and standing_nodes(staff) == 32 and heading(staff) == "Take 3 cuttings"
}

test "an attempt doesn't outlast a reload" {
  tab = after_one_cut()
  tab.reload()
  tab.click("Practice")
  expect said(tab) == [] and standing_nodes(tab) == 32
}

test "a change starts it over, even one that's undone before anyone looks" {
  staff = after_one_cut()
  staff.click("Finish")
  staff.click("Mark the cuts")
  is_elsewhere = each(false, true)
  owner = if is_elsewhere { open_tab("/") } else { staff }
  if is_elsewhere { staff.hide() }

  match each(0..3) {
    0 => owner.type("Cuttings to a pot", "5")
    1 => owner.click("Remove cut 5")
    else => {
      owner.click("Grow another")
      owner.click("Drop my notes")
    }
  }

  owner.click("Undo")
  staff.show()
  staff.click("Practice")
  expect said(staff) == [] and grade(staff) == "" and heading(staff) == "Take 4 cuttings"
}

test "Undo starts it over if it brings back a cut, and not if it takes back a note" {
  tab = open_tab("/")
  tab.click("Remove cut 2")
  tab.type("Note on cut 2", "Short and sturdy.")
  tab.click("Practice")
  make_cuts(tab, [place("F", 1)])
  for cuts_left in [1, 0] {
    tab.click("Mark the cuts")
    tab.click("Undo")
    tab.click("Practice")
    expect said(tab).size == cuts_left
  }
}

test "a smaller plant from another tab drops a pick that it has no stem for" {
  (staff, owner) = (after_one_cut(), open_tab("/"))
  staff.press_in(css("#stem-31"), "enter")
  owner.type("Size", "Young")
  owner.click("Drop my notes")
  expect standing_nodes(staff) == 18 and staff.is_disabled("Cut")
}

fn plant_name(tab: BrowserTab) -> Text { tab.texts(css(".task p"))[0].cut_text(". A cutting").0 }

// What the lesson gives away: its guide, on the screen and on paper, and its link.
fn handouts(tab: BrowserTab) -> (List<Text>, Text?, List<Text>) {
  tab.click("Cutting guide")
  tab.click("Copy link")
  expect becomes_true(20s, () => not tab.is_visible(css(".toast")))
  guide = tab.texts(css(".printout :is(h2, .step, .expectations)"))
  tab.click("Practice")
  tab.set_printing(true)
  paper = tab.texts(css(".printout :is(h2, .step, .expectations)"))
  tab.set_printing(false)
  (guide, tab.copied(), paper)
}

test "another plant is of the same kind, and leaves the guide, the paper and the link alone" {
  set_time_limit(120s)
  tab = after_one_cut()
  before = handouts(tab)
  expect before.2.first() == "Cutting guide: Golden pothos no. 12"
  tab.click("Try another plant")
  other = plant_name(tab)
  expect other.starts_with("Golden pothos no. ") and other != "Golden pothos no. 12"
  expect standing_nodes(tab) == 32 and said(tab) == [] and heading(tab) == "Take 4 cuttings"

  make_cuts(tab, [tab.name_of(css("#stem-26"))])
  expect handouts(tab) == before and said(tab).size == 1
  tab.click("Start again")
  expect plant_name(tab) == other and said(tab) == []

  make_cuts(tab, [tab.name_of(css("#stem-26"))])
  tab.click("Back to the lesson's plant")
  expect plant_name(tab) == "Golden pothos no. 12" and standing_nodes(tab) == 32
}

test "no note appears on another plant, though the lesson has one on every cut" {
  cuts = List.filled_by(32, node => Cut { node, note: "Mine." })
  tab = open_lesson(Lesson { ..example_lesson(), cuts })
  tab.click("Practice")
  for notes in [3, 0] {
    for id in [31, 26, 14] { make_cuts(tab, [tab.name_of(css("#stem-{id}"))]) }
    expect said(tab).size == 3 and tab.count(css(".practice .note")) == notes
    tab.click("Try another plant")
  }
}

test "another plant's target comes from what would be suggested on it" {
  set_time_limit(120s)
  lesson = Lesson { stock: example_lesson().stock }
  tab = open_lesson(lesson)
  tab.click("Practice")
  var targets = Set<Text>()
  for _ in 0..4 {
    tab.click("Try another plant")
    seed = plant_name(tab).cut_last(' ').1?.to_int() else panic("the plant has no number")
    owner = open_lesson(Lesson { stock: Stock { ..lesson.stock, seed } }, browser: "{seed}")
    owner.click("Suggest cuts")
    expect heading(tab) == "Take {cut_count(owner)} cuttings"
    targets.add(heading(tab))
  }

  expect targets.size > 1
}

test "a change to the lesson goes back to its plant, and one to a note doesn't" {
  (staff, owner) = (after_one_cut(), open_tab("/"))
  staff.click("Try another plant")
  other = plant_name(staff)
  owner.type("Note on cut 2", "Leggy.")
  expect plant_name(staff) == other
  owner.type("Cuttings to a pot", "5")
  expect plant_name(staff) == "Golden pothos no. 12"
}

test "practicing leaves Undo and Redo as they were" {
  tab = open_tab("/")
  for _ in 0..2 { tab.click("Remove cut 2") }
  tab.click("Undo")
  tab.click("Practice")
  make_cuts(tab, [place("F", 1)])
  for key in ["ctrl+z", "ctrl+shift+z", "ctrl+z"] { tab.press(key) }
  expect said(tab).size == 1
  for button in ["Finish", "Try another plant", "Back to the lesson's plant", "Mark the cuts"] {
    tab.click(button)
  }

  for (button, cuts) in [("Redo", 3), ("Undo", 4), ("Undo", 5)] {
    tab.click(button)
    expect cut_count(tab) == cuts
  }
}
