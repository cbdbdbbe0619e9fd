// What a finger does on a phone. One that scrolls the page changes nothing.
import test_tabs { BrowserTab, css, open_blank_tab }
import ./practicing { figures }

with test_tabs

const nodes = "Nodes a cutting needs"
const per_pot = "Cuttings to a pot"

// Each slider, and how far along it the example has its knob.
const knobs: List<(Text, F64)> = [
  (nodes, 0.18),
  ("Leaves a cutting needs", 0.28),
  ("Leaves the parent needs", 0.23),
  (per_pot, 0.41),
]

fn open_phone() -> BrowserTab {
  tab = open_blank_tab()
  tab.add_touch_screen()
  tab.resize(390, 664)
  tab.visit("/")
  tab
}

// The numbers beside the sliders, which have to be where the knobs are.
fn requirements(tab: BrowserTab) -> Text {
  numbers = tab.texts(css(".requirements b"))
  expect knobs.map(((slider, _)) => tab.value(slider)) == numbers
  numbers.join(" ")
}

// Puts a finger on the target, this share of the way along it, and moves it through the `path`,
// which is measured from there. Returns whether the page scrolled.
fn touch(tab: BrowserTab, target: Str, along: F64, path: [(F64, F64)]) -> Bool {
  size = tab.bounding_box(target)
  (x, y) = (size.width * along, size.height / 2.0)
  tab.finger_down(target, x, y)
  top = tab.bounding_box(target).y
  for (right, down) in path { tab.finger_move(target, x + right, y + down) }
  tab.finger_up()
  tab.bounding_box(target).y != top
}

const up = [(0.0, -80.0)]

test "a swipe up from any part of a slider scrolls the page, and changes nothing" {
  set_time_limit(120s)
  tab = open_phone()
  for (slider, knob) in knobs {
    for along in [0.02, knob, 0.75] {
      expect touch(tab, slider, along, up)
      expect requirements(tab) == "2 2 12 3" and figures(tab)[..2] == ["4", "2"]
      expect tab.is_disabled("Undo")
    }
  }

  tab.reload()
  expect requirements(tab) == "2 2 12 3" and figures(tab)[..2] == ["4", "2"]
}

test "a sideways drag or a tap sets a slider in one step, and a swipe leaves Redo alone" {
  set_time_limit(120s)
  tab = open_phone()
  expect not touch(tab, nodes, 0.18, [(82.0, 0.0)])
  expect requirements(tab) == "6 2 12 3" and figures(tab)[..3] == ["0", "0", "5"]
  tab.tap("Undo")
  expect requirements(tab) == "2 2 12 3" and tab.is_disabled("Undo")

  expect touch(tab, per_pot, 0.75, up)
  expect requirements(tab) == "2 2 12 3"
  tab.tap("Redo")
  expect requirements(tab) == "6 2 12 3"

  expect not touch(tab, per_pot, 0.77, [])
  expect requirements(tab) == "6 2 12 5"
  tab.tap("Undo")
  expect requirements(tab) == "6 2 12 3"
}
