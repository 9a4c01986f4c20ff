// Steps and questions that the page tests share.
import json
import test_tabs { BrowserTab, css, open_tab }
import ./rules/running_order { ChannelCount, Minutes, RunningOrder, Setup }
import ./rules/story { Story }

// Opens the sample programme, paused on its first second.
pub fn paused_at_start() -> BrowserTab {
  tab = open_tab("/")
  start_and_pause(tab)
  tab
}

pub fn start_and_pause(tab: BrowserTab) {
  tab.click("Start rehearsal")
  tab.click("Pause")
}

// Opens a programme in planning.
pub fn open_programme(
  minutes: Minutes,
  stories: [Story],
  channels: ChannelCount = 2,
) -> BrowserTab {
  tab = open_tab("/")
  store_order(tab, RunningOrder(Setup { minutes, channels }, stories))
  tab
}

// Saves a running order, as another tab would.
pub fn store_order(tab: BrowserTab, order: RunningOrder, is_heard: Bool = true) {
  tab.store(:local, "running-order", json.encode(order), is_heard: is_heard)
}

// This uses the key, and so leaves the focus where the page still hears the other keys.
pub fn wind_to_the_end(tab: BrowserTab) {
  while not tab.is_disabled("Wind on") { tab.press("w") }

  expect tab.is_visible("Debrief")
}

// Types a story's fixed start into the editor, and presses Save.
pub fn fix_start(tab: BrowserTab, title: Str, time: Str) {
  tab.click("Edit {title}")
  tab.type("Must start at", time)
  tab.click("Save")
}

// Picks a story up, or puts it down, by Space or else by a click.
pub fn press_handle(tab: BrowserTab, title: Str, clicks: Bool = false) {
  if clicks { tab.click("Move {title}") } else { tab.press_in("Move {title}", "space") }
}

// Picks a story up, presses the arrows, and puts it down.
pub fn move_story(tab: BrowserTab, title: Str, arrows: [Str]) {
  press_handle(tab, title)
  press_each(tab, arrows)
  tab.press("space")
}

pub fn click_each(tab: BrowserTab, labels: [Str]) {
  for label in labels { tab.click(label) }
}

pub fn press_each(tab: BrowserTab, keys: [Str]) {
  for key in keys { tab.press(key) }
}

pub fn click_times(tab: BrowserTab, label: Str, times: Int) {
  for _ in 0..times { tab.click(label) }
}

// The texts of all that matches a selector, with a bar between each two.
pub fn shown(tab: BrowserTab, selector: Str) -> Text { tab.texts(css(selector)).join(" | ") }
