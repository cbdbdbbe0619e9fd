// Gets links in the way that the owner does.
import test_tabs { BrowserTab }
import ../lesson { Lesson }
import ./screens { open_lesson }

// Presses a button on Cutting guide, and returns its link as an address that a tab can visit.
pub fn copy_link(tab: BrowserTab, button: Str) -> Text {
  tab.click("Cutting guide")
  tab.click(button)
  "/#{tab.copied()?.cut('#').1 else panic("no link was copied")}"
}

// It's copied in another browser, so the test's own has nothing saved.
pub fn link_to(shared: Lesson, button: Str) -> Text {
  copy_link(open_lesson(shared, browser: "owner"), button)
}
