// What a finger does on a phone. One that scrolls the page changes nothing.
import test_tabs { BrowserTab, css, open_blank_tab }
import ./test_helpers/screens { figures, note, place }
import ./test_helpers/trainee { make_cuts }

with test_tabs

const nodes = "Nodes a cutting needs"
const per_pot = "Cuttings to a pot"

// Each slider, and how far along it the example has its knob.
const knobs: List<(Text, F64)> = [
  (nodes, 0.18),
  ("Leaves a cutting needs", 0.28),
  ("Leaves the parent needs", 0.23),
  (per_pot, 0.41),
]

fn open_phone() -> BrowserTab {
  tab = open_blank_tab()
  tab.add_touch_screen()
  tab.resize(390, 664)
  tab.visit("/")
  tab
}

// The numbers beside the sliders, which have to be where the knobs are.
fn requirements(tab: BrowserTab) -> Text {
  numbers = tab.texts(css(".requirements b"))
  expect knobs.map(((slider, _)) => tab.value(slider)) == numbers
  numbers.join(" ")
}

// Scrolls to put this height in the window at its middle, so that there's room to swipe.
fn center(tab: BrowserTab, y: F64) { tab.scroll_by(css(".app"), 0.0, y - 330.0) }

// Puts a finger on the target, this share of the way along it, and moves it through the `path`,
// which is measured from there. Returns whether the page scrolled.
fn touch(tab: BrowserTab, target: Str, along: F64, path: [(F64, F64)]) -> Bool {
  size = tab.bounding_box(target)
  (x, y) = (size.width * along, size.height / 2.0)
  center(tab, size.y)
  tab.finger_down(target, x, y)
  top = tab.bounding_box(target).y
  for (right, down) in path { tab.finger_move(target, x + right, y + down) }
  tab.finger_up()
  tab.bounding_box(target).y != top
}

const up = [(0.0, -80.0)]

test "a swipe up from any part of a slider scrolls the page, and changes nothing" {
  set_time_limit(120s)
  tab = open_phone()
  for (slider, knob) in knobs {
    for along in [0.02, knob, 0.75] {
      expect touch(tab, slider, along, up)
      expect requirements(tab) == "2 2 12 3" and figures(tab)[..2] == ["4", "2"]
      expect tab.is_disabled("Undo")
    }
  }

  tab.reload()
  expect requirements(tab) == "2 2 12 3" and figures(tab)[..2] == ["4", "2"]
}

test "a sideways drag or a tap sets a slider in one step, and a swipe leaves Redo alone" {
  set_time_limit(120s)
  tab = open_phone()
  expect not touch(tab, nodes, 0.18, [(82.0, 0.0)])
  expect requirements(tab) == "6 2 12 3" and figures(tab)[..3] == ["0", "0", "5"]
  tab.tap("Undo")
  expect requirements(tab) == "2 2 12 3" and tab.is_disabled("Undo")

  expect touch(tab, per_pot, 0.75, up)
  expect requirements(tab) == "2 2 12 3"
  tab.tap("Redo")
  expect requirements(tab) == "6 2 12 3"

  expect not touch(tab, per_pot, 0.77, [])
  expect requirements(tab) == "6 2 12 5"
  tab.tap("Undo")
  expect requirements(tab) == "6 2 12 3"
}

// A swipe may slant, waver before it sets off, turn aside once it has, or come back.
const swipes: List<List<(F64, F64)>> = [
  [(0.0, -60.0)],
  [(0.0, 60.0)],
  [(50.0, -60.0)],
  [(9.0, 0.0), (9.0, -60.0)],
  [(0.0, -40.0), (90.0, -40.0)],
  [(0.0, -60.0), (0.0, 0.0)],
]

const controls = "main :is(input, select, textarea, button, .cut-mark, #stem-14, #stem-31)"

// It finds the controls on the page, so that one that's added later is tried too.
test "no swipe, from any control, changes the lesson, an attempt, Undo or Redo" {
  set_time_limit(300s)
  screen = each("Mark the cuts", "Practice")
  tab = open_phone()
  for count in ["4", "2"] { tab.type(per_pot, count) }
  tab.click("Undo")
  tab.click(screen)
  if screen == "Practice" {
    make_cuts(tab, [place("F", 1)])
    tab.press_in(place("C", 4), "enter")
    tab.focus("Cut")
  }

  (before, app) = (tab.screen(), tab.bounding_box(css(".app")))
  sliders = if screen == "Practice" { [] } else { tab.bounding_boxes(css("[type=range]")) }
  for at, control in tab.bounding_boxes(css(controls)) {
    (x, y) = (control.x + control.width * 0.75 - app.x, control.y + control.height / 2.0 - app.y)

    // The finger stays on the screen.
    (inward, foot) = (if x < app.width / 2.0 { 1.0 } else { -1.0 }, app.height - 5.0)

    // A slider gets every swipe, and the other controls take turns.
    for kind, path in swipes {
      if kind != at % swipes.size and not sliders.has(control) { continue }

      center(tab, tab.bounding_box(css(".app")).y + y)
      tab.finger_down(css(".app"), x, y)
      for (dx, dy) in path {
        tab.finger_move(css(".app"), x + dx * inward, min(y + dy, foot))
      }

      tab.finger_up()
      expect tab.screen() == before
    }
  }

  tab.click("Mark the cuts")
  for (button, count) in [("Redo", 2), ("Undo", 4), ("Undo", 3)] {
    tab.click(button)
    expect requirements(tab) == "2 2 12 {count}"
  }

  expect tab.is_disabled("Undo")
}

test "a second finger that lands on a slider during a scroll changes nothing" {
  set_time_limit(120s)
  tab = open_phone()
  tab.finger_down(css("#requirements"), 10.0, 10.0)
  tab.finger_move(css("#requirements"), 10.0, -30.0)
  tab.finger_down(per_pot, 120.0, 12.0, finger: 2)
  for finger in [2, 1] { tab.finger_up(finger) }
  expect requirements(tab) == "2 2 12 3" and tab.is_disabled("Undo")
}

test "a swipe from a slider doesn't split a note's typing into two steps" {
  set_time_limit(120s)
  tab = open_phone()
  tab.type("Note on cut 2", "L")
  expect touch(tab, per_pot, 0.75, up)
  tab.press("e")
  expect note(tab, 2) == "Le"
  tab.tap("Undo")
  expect note(tab, 2) == "" and tab.is_disabled("Undo")
}

test "the figures follow a drag, and each drag is one step, even a short one or one that's cut off" {
  set_time_limit(120s)
  tab = open_phone()
  tab.finger_down(nodes, 29.0, 12.0)
  tab.finger_move(nodes, 111.0, 12.0)
  expect requirements(tab) == "6 2 12 3" and figures(tab)[0] == "0"
  tab.cancel_touch()
  expect not touch(tab, "Leaves a cutting needs", 0.28, [(18.0, 0.0)])

  // This one ends over the value that the slider has.
  expect not touch(tab, per_pot, 0.53, [(-20.0, 0.0)])
  expect requirements(tab) == "6 3 12 3"
  for expected in ["6 2 12 3", "2 2 12 3"] {
    tab.tap("Undo")
    expect requirements(tab) == expected
  }
}

test "a mouse sets a slider as it's pressed, and drags it, even after a swipe" {
  set_time_limit(120s)
  tab = open_phone()
  expect touch(tab, nodes, 0.75, up)
  tab.point_at(nodes, 111.0, 12.0)
  tab.pointer_down()
  expect requirements(tab) == "6 2 12 3"
  tab.point_at(nodes, 70.0, -80.0)
  tab.pointer_up()
  expect requirements(tab) == "4 2 12 3"
  tab.click("Undo")
  expect requirements(tab) == "2 2 12 3"
}
