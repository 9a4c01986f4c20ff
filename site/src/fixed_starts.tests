// Follows fixed starts through the whole page.
import test_tabs { BrowserTab, open_tab }
import ./helpers { click_times, fix_start, open_programme, shown, start_and_pause }
import ./rules/examples { fixed, report, spoken }
import ./rules/story { Story }

with test_tabs

fn sample_with_offices_at(time: Str) -> BrowserTab {
  tab = open_tab("/")
  fix_start(tab, "Empty offices", time)
  tab
}

fn titled(title: Str, story: Story) -> Story { Story { ..story, title } }

test "planning shows a fixed story reached early, and back-times each part" {
  tab = sample_with_offices_at("17:53:00")
  expect shown(tab, "#over, .fixed-start") == "0:15 over | Fixed at 17:53:00, 0:15 early"
  expect shown(tab, "#story-7 .time") == "1:35 | 17:53:00 | 17:52:45"
  expect shown(tab, "#story-1 .back-time, #story-6 .back-time") == "17:45:15 | 17:52:35"
}

test "a fixed start keeps its distance from the hour, even if that's before the programme" {
  (minutes, figures) = each(
    ("20", "On time | Fixed at 17:52:45, 5:00 early | 17:52:45"),
    ("5", "10:00 over | Fixed at 17:52:45, 10:00 late | 18:02:45"),
  )
  tab = sample_with_offices_at("17:52:45")
  tab.click("Programme")
  tab.type("Minutes on air", minutes)
  expect shown(tab, "#over, .fixed-start, #story-7 .start") == figures
}

test "a tape loads through a hold, and waits only for what's left" {
  (before_hour, time, row, warning) = each(
    (
      110,
      "17:58:10",
      "0:20 early",
      "R has no time to load. Channel A needs 1:00 and gets 0:50, so viewers wait 0:10.",
    ),
    (100, "17:58:20", "0:30 early", ""),
  )
  r = titled("R", fixed(report(3, 5, 45, 60), before_hour))
  tab = open_programme(3, [report(1, 5, 20, 10), report(2, 5, 20, 10), r, spoken(4, 50)])
  start_and_pause(tab)
  expect shown(tab, "#over, .fixed-start") == "On time | Fixed at {time}, {row}"
  expect shown(tab, ".late-tapes p") == warning
  click_times(tab, "Wind on", 2)
  expect shown(tab, "#clock, #channel-0 .activity") == "17:57:25 | Loading, ready in 1:00"
  click_times(tab, "Wind on", 2)
  expect shown(tab, "#clock, #on-air .source, #channel-0 .activity")
    == "17:57:50 | Holding caption | Loading, ready in 0:35"
  tab.click("Wind on")
  expect shown(tab, "#clock, #on-air .source") == "{time} | Introduction"
}
