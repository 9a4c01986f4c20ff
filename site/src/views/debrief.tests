import test_tabs { BrowserTab, css }
import ../helpers { click_times, paused_at_start, shown }

with test_tabs

fn wind_to_the_end(tab: BrowserTab) {
  while not tab.is_disabled("Wind on") { tab.click("Wind on") }
}

test "the debrief accounts for every second of a recovery" {
  set_time_limit(120s)
  tab = paused_at_start()
  click_times(tab, "+1:00", 2)
  tab.click("Drop first")
  tab.click("Leave And finally: sheep alone")
  tab.click("Accept plan")
  wind_to_the_end(tab)
  expect shown(tab, "#clock, .headline") == "18:00:00 | You hit the bulletin on the second."
  expect shown(tab, ".debrief dd") == "2:00 | 2:15 | 0:15 | 2"
  cells = tab.texts(css(".as-run td")).join("|")
  expect cells.contains("17:45:00|Headlines|0:20|2:20|+2:00")
  expect cells.contains("17:53:50|Markets|0:25|Dropped|−0:25")
  expect cells.contains("17:55:55|Cup final + wait 0:15|1:25|1:25|")
}

test "the debrief says by how much the hour was missed" {
  set_time_limit(120s)
  (button, miss) = each(("Take", "1:29 early"), ("+0:05", "0:05 late"))
  tab = paused_at_start()
  click_times(tab, "Wind on", 3)
  tab.click(button)
  wind_to_the_end(tab)
  expect shown(tab, ".headline") == "You reached the bulletin {miss}."
}
