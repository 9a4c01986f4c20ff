// Steps and questions that the page tests share.
import test_tabs { BrowserTab, css, open_tab }

// Opens the sample programme, paused on its first second.
pub fn paused_at_start() -> BrowserTab {
  tab = open_tab("/")
  tab.click("Start rehearsal")
  tab.click("Pause")
  tab
}

pub fn click_times(tab: BrowserTab, label: Str, times: Int) {
  for _ in 0..times { tab.click(label) }
}

// The texts of all that matches a selector, with a bar between each two.
pub fn shown(tab: BrowserTab, selector: Str) -> Text { tab.texts(css(selector)).join(" | ") }
