// Steps and questions for the tests of the Practice screen.
import test_tabs { BrowserTab, css }
import ./growing/species { Stock }
import ./lesson { Lesson }

pub const young_jade = Lesson { stock: Stock { species: :jade, age: :young, seed: 2 } }

// Names the place just above a node.
pub fn place(stem: Str, node: Int) -> Text { "Stem {stem}, between nodes {node} and {node + 1}" }

pub fn make_cuts(tab: BrowserTab, places: [Text]) {
  for name in places {
    tab.press_in(name, "enter")
    tab.click("Cut")
  }
}

pub fn heading(tab: BrowserTab) -> Text { tab.texts(css(".task h2")).join("") }

// All that's said of each cut, in the order made.
pub fn said(tab: BrowserTab) -> List<Text> { tab.texts(css(".practice .step")).reversed() }

pub fn grade(tab: BrowserTab) -> Text { tab.texts(css(".grade")).join("") }

// These are the cuttings, the pots, the waste and the parent's leaves.
pub fn figures(tab: BrowserTab) -> List<Text> { tab.texts(css(".summary dd")) }

pub fn standing_nodes(tab: BrowserTab) -> Int { tab.count(css(".practice .fate-parent .node")) }
