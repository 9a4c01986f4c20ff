import test_tabs { open_tab }
import ../helpers { press_each, shown, wind_to_the_end }

with test_tabs

test "a rehearsal can be run from the keyboard" {
  tab = open_tab("/")
  press_each(tab, ["p", "p", "e", "e", "w"])
  expect shown(tab, "#clock, #over, .play") == "17:45:30 | 0:10 over | Resume"
  tab.press("a")
  expect shown(tab, "#over") == "On time"
  tab.press("t")
  expect shown(tab, "#over") == "0:14 under"
  tab.press("?")
  expect tab.is_visible("Accept the recovery plan")
}

test "undo waits until the rehearsal is over" {
  tab = open_tab("/")
  tab.click("Delete Goodbye")
  tab.press("p")
  tab.press("ctrl+z")
  tab.click("Back to planning")
  tab.click("End rehearsal")
  expect shown(tab, "#over") == "0:30 under"
  tab.press("ctrl+z")
  expect shown(tab, "#over") == "On time"
}

test "in a rehearsal, Undo's key undoes the plan and not the running order, and the list says so" {
  tab = open_tab("/")
  tab.click("Delete Markets")
  saved = tab.stored(:local, "running-order")

  // The second A finds no plan to accept, so the first is still the one to undo.
  press_each(tab, ["p", "p", "a", "a"])
  expect shown(tab, "#over") == "On time"
  press_each(tab, ["ctrl+z", "ctrl+z"])
  expect shown(tab, "#over") == "0:25 under" and tab.stored(:local, "running-order") == saved
  tab.press("?")
  expect tab.is_visible("Undo while planning, or Undo plan during a rehearsal")
}

test "in the debrief, Undo's key does nothing" {
  set_time_limit(120s)
  tab = open_tab("/")
  tab.click("Delete Markets")
  press_each(tab, ["p", "p", "a"])
  wind_to_the_end(tab)
  screen = tab.screen()
  tab.press("ctrl+z")
  expect tab.screen() == screen
  tab.click("Back to planning")
  expect shown(tab, "#over") == "0:25 under"
}

test "letters that are typed in a menu or the editor aren't shortcuts" {
  tab = open_tab("/")
  tab.click(each("Add story", "Edit Weather"))
  tab.press("p")
  tab.press("escape")
  expect shown(tab, ".play") == "Start rehearsal"
}

test "the keyboard can't start an empty programme" {
  tab = open_tab("/")
  tab.click("Programme")
  tab.click("Clear all stories")
  tab.press("escape")
  tab.press("p")
  expect shown(tab, ".play") == "Start rehearsal"
}
