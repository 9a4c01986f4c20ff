import test_tabs { wait }
import ../helpers { click_times, paused_at_start, shown }

// A test can't hear, but it does fail if making a sound panics.
test "a rehearsal runs through the hour with the pips on" with test_tabs {
  set_time_limit(120s)
  tab = paused_at_start()
  tab.click("Sound the pips on the hour")
  expect tab.attribute("Sound the pips on the hour", "aria-pressed") == "true"
  click_times(tab, "Wind on", 18)
  tab.click("Resume")
  wait(31s)
  expect shown(tab, "#clock") == "18:00:00"
}
