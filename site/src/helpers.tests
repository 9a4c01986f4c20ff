// Steps and questions that the page tests share.
import json
import test_tabs { BrowserTab, css, open_tab }
import ./rules/running_order { Minutes, RunningOrder, Setup }
import ./rules/story { Story }

// Opens the sample programme, paused on its first second.
pub fn paused_at_start() -> BrowserTab {
  tab = open_tab("/")
  start_and_pause(tab)
  tab
}

pub fn start_and_pause(tab: BrowserTab) {
  tab.click("Start rehearsal")
  tab.click("Pause")
}

// Opens a programme that has two channels, in planning.
pub fn open_programme(minutes: Minutes, stories: [Story]) -> BrowserTab {
  tab = open_tab("/")
  tab.store(:local, "running-order", json.encode(RunningOrder(Setup { minutes }, stories)))
  tab
}

// Types a story's fixed start into the editor, and presses Save.
pub fn fix_start(tab: BrowserTab, title: Str, time: Str) {
  tab.click("Edit {title}")
  tab.type("Must start at", time)
  tab.click("Save")
}

pub fn move_down(tab: BrowserTab, id: Int) {
  tab.press_in(css("li:has(#story-{id}) > button"), "space")
  press_each(tab, ["down", "space"])
}

pub fn click_each(tab: BrowserTab, labels: [Str]) {
  for label in labels { tab.click(label) }
}

pub fn press_each(tab: BrowserTab, keys: [Str]) {
  for key in keys { tab.press(key) }
}

pub fn click_times(tab: BrowserTab, label: Str, times: Int) {
  for _ in 0..times { tab.click(label) }
}

// The texts of all that matches a selector, with a bar between each two.
pub fn shown(tab: BrowserTab, selector: Str) -> Text { tab.texts(css(selector)).join(" | ") }
