// What a trainee does and reads on Practice.
import test_tabs { BrowserTab, css, open_tab }
import ./screens { step_through }

pub fn open_practice() -> BrowserTab {
  tab = open_tab("/")
  tab.click("Practice")
  tab
}

pub fn make_cuts(tab: BrowserTab, places: [Text]) {
  for name in places {
    tab.press_in(name, "enter")
    tab.click("Cut")
  }
}

// Finishes the attempt, and has Show me a way make this many cuts.
pub fn show_a_way(tab: BrowserTab, cuts: Int) {
  tab.click("Finish")
  tab.click("Show me a way")
  step_through(tab, cuts)
}

pub fn heading(tab: BrowserTab) -> Text { tab.texts(css(".task h2")).join("") }

// All that's said of each cut, in the order made.
pub fn said(tab: BrowserTab) -> List<Text> { tab.texts(css(".practice .step")).reversed() }

pub fn grade(tab: BrowserTab) -> Text { tab.texts(css(".grade")).join("") }

pub fn standing_nodes(tab: BrowserTab) -> Int { tab.count(css(".practice .fate-parent .node")) }
