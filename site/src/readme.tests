// Follows the example in README.md, so change both or neither.
import test_tabs
import ./helpers { click_times, fix_start, paused_at_start, shown, start_and_pause }

test "README.md's example runs as shown, from the overrun to the debrief" with test_tabs {
  set_time_limit(120s)
  tab = paused_at_start()
  click_times(tab, "+1:00", 2)
  expect shown(tab, "#off-air, #over") == "Off air at 18:02:00 | 2:00 over"
  plan = ".changes :is(.verb, .what), #outcome strong"
  expect shown(tab, plan)
    == "Trim | Transport minister to 1:30 | Drop | And finally: sheep with its introduction"
      + " | Trim | Weather to 1:05 | On time"

  tab.click("Leave And finally: sheep alone")
  expect shown(tab, plan)
    == "Trim | Transport minister to 1:30 | Drop | Markets | Drop | News in brief"
      + " | Trim | Weather to 0:55 | Trim | Goodbye to 0:15 | On time"
  expect shown(tab, ".late-tapes p")
    == "With this plan, Cup final would have no time to load."
      + " Channel A needs 1:00 and gets 0:45, so viewers wait 0:15."

  tab.click("Accept plan")
  expect shown(tab, "#over, .waits") == "On time | + wait 0:15"
  click_times(tab, "Wind on", 17)
  expect not tab.is_visible("Debrief")
  tab.click("Wind on")
  expect shown(tab, ".headline, .debrief dd")
    == "You hit the bulletin on the second. | 2:00 | 2:15 | 0:15 | 2"

  tab.click("Back to planning")
  fix_start(tab, "Empty offices", "17:53")
  expect shown(tab, ".fixed-start b") == "0:15 early"
  start_and_pause(tab)
  tab.click("Accept plan")
  expect shown(tab, "#over, .fixed-start b") == "On time | on time"
}
