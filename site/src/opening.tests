// Opens the page on a lesson of a test's choosing.
import json
import test_tabs { BrowserTab, open_blank_tab }
import ./lesson { Lesson }

pub fn open_lesson(lesson: Lesson, width: Int = 1366, browser: Str = "tab") -> BrowserTab {
  tab = open_blank_tab(browser: browser)
  tab.resize(width, 800)
  tab.store(:local, "lesson", json.encode(lesson))
  tab.visit("/")
  tab
}
