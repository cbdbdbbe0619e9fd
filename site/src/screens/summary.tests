import test_tabs { BrowserTab, css, role }
import ../growing/species { Stock }
import ../lesson { Lesson }
import ../rules/requirements { Requirements }
import ../test_helpers/samples { young_jade }
import ../test_helpers/screens { figures, open_lesson }

with test_tabs

const no_node = "The parent has no node left to grow from."

fn expect_warnings_everywhere(tab: BrowserTab, expected: [Text]) {
  for screen in ["Rehearse", "Cutting guide", "Mark the cuts"] {
    tab.click(screen)
    expect tab.texts(role(:alert)) == expected
  }

  tab.set_printing(true)
  expect tab.texts(css(".printout .parent-warning")) == expected
  tab.set_printing(false)
}

test "cutting off the parent's last node is warned of, before the click and after it" {
  set_time_limit(120s)
  lowest = "Stem A, just above the soil"
  tab = open_lesson(young_jade)
  tab.type("Leaves the parent needs", "0")
  tab.click("Suggest cuts")
  tab.hover(lowest)
  expect tab.texts(css(".caption"))
    == ["Cut here: 2 nodes, 4 leaves. Could root. The parent would have no node left to grow from."]
  expect not tab.is_visible(role(:alert))

  tab.click(lowest)
  expect figures(tab) == ["7", "3", "0", "0 of 35"]
  expect_warnings_everywhere(tab, [no_node])

  tab.type("Leaves the parent needs", "1")
  expect_warnings_everywhere(tab, [
    "{no_node} The parent keeps too few leaves. It's left with 0 leaves, and needs 1. Take less from it.",
  ])

  tab.click(lowest)
  expect_warnings_everywhere(tab, [])
}

test "the page says that the parent has no node just when none is drawn, whatever it needs" {
  set_time_limit(120s)
  wanted = Requirements { parent_leaves: each(0, 12) }
  tab = open_lesson(Lesson { stock: Stock { species: :coleus, age: :young, seed: 1 }, wanted })

  // These go through every set of cuts on the four lowest stems, two of which grow from the soil.
  for id in [0, 1, 0, 2, 0, 1, 0, 3, 0, 1, 0, 2, 0, 1, 0] {
    tab.press_in(css("#stem-{id}"), "enter")
    expect tab.screen().contains(no_node) == (tab.count(css(".stage .fate-parent .node")) == 0)
  }
}
