import test_tabs { BrowserTab, css, open_tab }
import ./practicing { grade, heading, make_cuts, place, said, standing_nodes }

with test_tabs

fn after_one_cut() -> BrowserTab {
  tab = open_tab("/")
  tab.click("Practice")
  make_cuts(tab, [place("F", 1)])
  tab
}

test "an attempt outlasts another screen and a new note, but not a change to the cuts" {
  (staff, owner) = (after_one_cut(), open_tab("/"))
  staff.click("Cutting guide")
  staff.click("Practice")
  expect said(staff).size == 1
  owner.type("Note on cut 3", "Short and sturdy.")
  expect said(staff)
    == ["1 {place("F", 1)} 2 nodes, 2 leaves. Could root. Pot 1. Short and sturdy."]
  owner.click("Remove cut 2")
  expect said(staff) == [] and standing_nodes(staff) == 32 and heading(staff) == "Take 3 cuttings"
}

test "an attempt doesn't outlast a reload" {
  tab = after_one_cut()
  tab.reload()
  tab.click("Practice")
  expect said(tab) == [] and standing_nodes(tab) == 32
}

test "a change starts it over, even one that's undone before anyone looks" {
  staff = after_one_cut()
  staff.click("Finish")
  staff.click("Mark the cuts")
  is_elsewhere = each(false, true)
  owner = if is_elsewhere { open_tab("/") } else { staff }
  if is_elsewhere { staff.hide() }

  match each(0..3) {
    0 => owner.type("Cuttings to a pot", "5")
    1 => owner.click("Remove cut 5")
    else => {
      owner.click("Grow another")
      owner.click("Drop my notes")
    }
  }

  owner.click("Undo")
  staff.show()
  staff.click("Practice")
  expect said(staff) == [] and grade(staff) == "" and heading(staff) == "Take 4 cuttings"
}

test "Undo starts it over if it brings back a cut, and not if it takes back a note" {
  tab = open_tab("/")
  tab.click("Remove cut 2")
  tab.type("Note on cut 2", "Short and sturdy.")
  tab.click("Practice")
  make_cuts(tab, [place("F", 1)])
  for cuts_left in [1, 0] {
    tab.click("Mark the cuts")
    tab.click("Undo")
    tab.click("Practice")
    expect said(tab).size == cuts_left
  }
}

test "a smaller plant from another tab drops a pick that it has no stem for" {
  (staff, owner) = (after_one_cut(), open_tab("/"))
  staff.press_in(css("#stem-31"), "enter")
  owner.type("Size", "Young")
  owner.click("Drop my notes")
  expect standing_nodes(staff) == 18 and staff.is_disabled("Cut")
}
