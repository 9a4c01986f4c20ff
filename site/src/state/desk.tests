import test_tabs { BrowserTab, open_tab }
import ../helpers { click_each, shown, store_order }
import ../rules/examples { spoken }

with test_tabs

// A tab that's frozen, or in the back/forward cache, doesn't hear of another's save.
fn add_a_story_unheard(tab: BrowserTab) {
  var newer = sample.order()
  _ = newer.save(spoken(20, 30), none)
  store_order(tab, newer, is_heard: false)
}

test "no change erases a save that this tab hasn't heard of" {
  tab = open_tab("/")
  click_each(tab, ["Delete Markets", "Delete Weather", "Undo"])
  add_a_story_unheard(tab)
  tab.click(each("Delete Goodbye", "Undo", "Redo"))
  while tab.is_enabled("Undo") { tab.click("Undo") }

  tab.reload()
  expect shown(tab, "#story-20 .title") == "Read 20"
}

test "with no room to save, the page says so, and changes and Undo still work" {
  tab = open_tab("/")
  tab.set_storage_full(true)
  click_each(tab, ["Delete Markets", "Delete Weather", "Delete Goodbye", "Undo"])
  expect shown(tab, "#over") == "1:45 under"
  expect tab.is_visible("Your changes couldn't be saved on this device.")
}
