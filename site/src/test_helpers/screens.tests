// Opens the page, and does and reads what's common to its screens.
import json
import test_tabs { BrowserTab, css, open_blank_tab }
import ../lesson { Lesson }

// Opens the page on a lesson, in a browser in which the page hasn't saved one.
pub fn open_lesson(lesson: Lesson, width: Int = 1366, browser: Str = "tab") -> BrowserTab {
  tab = open_blank_tab(browser: browser)
  tab.resize(width, 800)

  // The page saves in `:unsent`, but a test can't write there until the page has loaded. So this
  // writes where earlier versions saved, which the page reads until it has saved a lesson itself.
  tab.store(:local, "lesson", json.encode(lesson))
  tab.visit("/")
  tab
}

// Presses Clear on a lesson that has notes, and agrees to drop them.
pub fn clear_cuts(tab: BrowserTab) {
  tab.click("Clear")
  tab.click("Drop my notes")
}

// Makes the first `count` cuts of a rehearsal, or of Show me a way.
pub fn step_through(tab: BrowserTab, count: Int) {
  for number in 1..=count { tab.click("Make cut {number}") }
}

// Names the place just above a node.
pub fn place(stem: Str, node: Int) -> Text { "Stem {stem}, between nodes {node} and {node + 1}" }

pub fn screen_of(tab: BrowserTab) -> Text {
  tab.texts(css("[role=tab][aria-selected=true]")).join("")
}

// These are the cuttings, the pots, the waste and the parent's leaves.
pub fn figures(tab: BrowserTab) -> List<Text> { tab.texts(css(".summary dd")) }

// These two read the cuts that any screen lists, from the top.
pub fn cut_names(tab: BrowserTab) -> List<Text> { tab.texts(css(".step h3")) }

pub fn outcomes(tab: BrowserTab) -> List<Text> { tab.texts(css(".outcome")) }

// These three read the list on Mark the cuts.
pub fn cut_count(tab: BrowserTab) -> Int { tab.texts(css(".cuts .step")).size }

pub fn note(tab: BrowserTab, number: Int) -> Text { tab.value("Note on cut {number}") }

pub fn notes(tab: BrowserTab) -> List<Text> {
  List.filled_by(cut_count(tab), at => note(tab, at + 1))
}
