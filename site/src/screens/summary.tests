import test_tabs { BrowserTab, css, role }
import ../growing/species { Stock }
import ../lesson { Lesson }
import ../opening { open_lesson }

with test_tabs

const no_node = "The parent has no node left to grow from."

fn expect_warnings_everywhere(tab: BrowserTab, expected: [Text]) {
  for screen in ["Rehearse", "Cutting guide", "Mark the cuts"] {
    tab.click(screen)
    expect tab.texts(role(:alert)) == expected
  }

  tab.set_printing(true)
  expect tab.texts(css(".printout .parent-warning")) == expected
  tab.set_printing(false)
}

test "cutting off the parent's last node is warned of, before the click and after it" {
  set_time_limit(120s)
  lowest = "Stem A, just above the soil"
  tab = open_lesson(Lesson { stock: Stock { species: :jade, age: :young, seed: 2 } })
  tab.type("Leaves the parent needs", "0")
  tab.click("Suggest cuts")
  tab.hover(lowest)
  expect tab.texts(css(".caption"))
    == ["Cut here: 2 nodes, 4 leaves. Could root. The parent would have no node left to grow from."]
  expect not tab.is_visible(role(:alert))

  tab.click(lowest)
  expect tab.texts(css(".summary dd")) == ["7", "3", "0", "0 of 35"]
  expect_warnings_everywhere(tab, [no_node])

  tab.type("Leaves the parent needs", "1")
  expect_warnings_everywhere(tab, [
    "{no_node} The parent keeps too few leaves. It's left with 0 leaves, and needs 1. Take less from it.",
  ])

  tab.click(lowest)
  expect_warnings_everywhere(tab, [])
}
