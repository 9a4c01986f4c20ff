import test_tabs { css, open_blank_tab, open_tab, wait }
import ../helpers { click_each, click_times, open_programme, paused_at_start, press_each, shown }
import ../rules/examples { spoken }

with test_tabs

test "the clock runs at the chosen speed, and stands still while it's paused" {
  tab = open_tab("/")
  wait(3s)
  tab.click("Start rehearsal")
  wait(3.01s)
  expect shown(tab, ".clocks dd") == "17:45:03 | 14:57 | On time"
  tab.click("20×")
  wait(2.01s)
  tab.click("Pause")
  wait(1m)
  expect shown(tab, "#clock") == "17:45:43"
  expect shown(tab, ".story.current .title") == "Storm hits the coast"
  expect shown(tab, ".story.aired .title") == "Headlines"
}

test "extending what's on air puts the programme over, to the second" {
  tab = paused_at_start()
  tab.click("+1:00")
  click_times(tab, "+0:05", 2)
  expect shown(tab, ".verdict > *") == "Off air at 18:01:10 | 1:10 over"
  expect shown(tab, "#story-2 .time") == "1:40 | 17:46:30 | 17:45:20"
}

test "a take leaves the programme under, but winding on doesn't" {
  tab = paused_at_start()
  tab.click("Wind on")
  expect shown(tab, ".clocks dd") == "17:45:20 | 14:40 | On time"
  tab.click("Take")
  expect shown(tab, ".clocks dd") == "17:45:21 | 14:39 | 0:14 under"
}

test "nothing can be extended before the start, or during a tape" {
  tab = open_tab("/")
  expect tab.is_disabled("+0:20") and tab.is_disabled("Take")
  tab.click("Start rehearsal")
  click_times(tab, "Wind on", 2)
  expect tab.is_disabled("+0:20") and tab.is_visible("Tapes can't run on")
}

test "on the narrowest phone, each control stays in its panel and has room for its label" {
  set_time_limit(120s)
  tab = open_blank_tab()
  if each(false, true) { tab.add_touch_screen() }
  tab.resize(320, 700)
  tab.visit("/")
  for label in ["Start rehearsal", "Wind on", "Wind on", "Pause"] {
    panel = tab.bounding_box(css(".transport"))
    boxes = tab.bounding_boxes(css(".transport button"))
    expect boxes.all(box => box.x + box.width < panel.x + panel.width)
    expect not tab.overflows_horizontally(css(".transport :is(button, .hint)"))
    tab.click(label)
  }
}

test "a programme that's over runs past the hour, and can be rehearsed afresh" {
  tab = paused_at_start()
  tab.click("+0:20")
  click_times(tab, "Wind on", 18)
  tab.click("Resume")
  wait(2m)
  expect shown(tab, ".clocks dd") == "18:00:20 | 0:20 | 0:20 over"
  expect tab.is_visible("Past the hour")
  tab.click("Rehearse again")
  expect shown(tab, ".clocks dd") == "17:45:00 | 15:00 | On time"
}

test "going back to planning forgets the rehearsal, but only if she agrees" {
  tab = paused_at_start()
  tab.click("+0:20")
  tab.click("Back to planning")
  expect shown(tab, "#over") == "0:20 over"
  tab.click("Cancel")
  wait(5s)
  expect shown(tab, "#clock, #over, .play") == "17:45:00 | 0:20 over | Resume"
  tab.click("Back to planning")
  tab.click("End rehearsal")
  expect shown(tab, "#over") == "On time" and tab.is_visible("Start rehearsal")
}

test "a rehearsal runs on behind Back to planning's question, and no shortcut reaches it" {
  tab = open_tab("/")
  click_each(tab, ["Start rehearsal", "Back to planning"])
  wait(2.5s)
  press_each(tab, ["p", "e", "escape"])
  wait(2s)
  expect shown(tab, "#clock, #over, .play") == "17:45:04 | On time | Pause"
}

test "from the debrief, going back to planning asks nothing" {
  tab = open_programme(1, [spoken(1, 60)])
  click_each(tab, ["Start rehearsal", "Wind on", "Back to planning"])
  expect shown(tab, ".play, dialog") == "Start rehearsal"
}

test "Back to planning's question still stands if the rehearsal ends behind it" {
  (answer, play) = each(("Cancel", "Rehearse again"), ("End rehearsal", "Start rehearsal"))
  tab = open_programme(1, [spoken(1, 5)])
  click_each(tab, ["Start rehearsal", "Back to planning"])
  wait(6s)
  tab.click(answer)
  expect shown(tab, ".play") == play
}

test "a guest who overruns is announced, and slows the clock" {
  tab = open_tab("/")
  tab.click("Live guests overrun without warning")
  tab.click("20×")
  tab.click("Start rehearsal")

  // The harbour master is halfway through after 165 seconds, which take 8.25 at this speed.
  wait(8s)
  expect shown(tab, "#over") == "On time"
  wait(2.5s)
  expect shown(tab, "#clock") == "17:47:47"
  expect shown(tab, ".toast").starts_with("Harbour master is running {shown(tab, "#over")}.")
  expect tab.is_visible("Accept plan")
}
