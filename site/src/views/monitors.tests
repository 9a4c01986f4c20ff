import test_tabs { open_tab, wait }
import ../helpers { click_times, open_programme, paused_at_start, shown, start_and_pause }
import ../rules/examples { fixed, report, spoken }

with test_tabs

test "before the start, the first story is next up" {
  tab = open_tab("/")
  expect shown(tab, "#on-air .caption-card span") == "On air at 17:45:00"
  expect shown(tab, "#next-up strong, #next-up footer span") == "Headlines | Presenter read | 0:20"
}

test "a programme that opens on a tape has that next up" {
  tab = open_programme(15, [report(1, 0, 30, 10)])
  expect shown(tab, "#next-up strong, #next-up footer span")
    == "Report 1 | Tape on channel A | 0:30"
}

test "a report goes from its introduction to its tape, and then to the next story" {
  tab = open_tab("/")
  tab.click("Start rehearsal")
  wait(34.5s)
  expect shown(tab, "#on-air footer span") == "Introduction | 0:01 left"
  expect shown(tab, "#next-up footer span") == "Tape on channel A | 1:25"
  wait(1s)
  expect shown(tab, "#on-air footer span") == "Tape on channel A | 1:25 left"
  expect shown(tab, ".lower-third strong") == "Harbour master | Storm hits the coast"
}

// The third tape loads from 0:10 to 0:35, and its introduction starts at 0:20.
test "a tape that's taken before it has loaded puts a holding caption on air" {
  tab = open_programme(1, [report(1, 0, 10, 5), report(2, 0, 10, 5), report(3, 20, 20, 25)])
  start_and_pause(tab)
  click_times(tab, "Wind on", 2)
  tab.click("Take")
  expect shown(tab, "#on-air strong, #on-air footer span")
    == "Please stand by | Waiting for tape | 0:14 left"

  // The wait uses up 14 of the 19 seconds that were saved, and can't be skipped.
  expect shown(tab, "#over") == "0:05 under" and tab.is_disabled("Take")
}

test "the bulletin follows the last story" {
  tab = paused_at_start()
  click_times(tab, "Wind on", 18)
  expect shown(tab, ".screen strong") == "The bulletin | Goodbye"
  tab.click("Wind on")
  expect shown(tab, "#on-air .caption-card p > *") == "The bulletin | Due at 18:00:00"
}

// The third tape loads from 0:10 to 0:45, and is due at 0:30 with no introduction.
test "Next up skips a hold, and a wait that follows it" {
  tab = open_programme(1, [
    report(1, 0, 10, 5), report(2, 0, 10, 5), fixed(report(3, 0, 15, 35), 30),
  ])
  start_and_pause(tab)
  for on_air in [
    "Tape on channel B | 0:10 left",
    "Holding caption | 0:10 left",
    "Waiting for tape | 0:15 left",
  ] {
    tab.click("Wind on")
    expect shown(tab, "#on-air footer span") == on_air
    expect shown(tab, "#next-up strong, #next-up footer span")
      == "Report 3 | Tape on channel A | 0:15"
  }
}

test "a programme whose first story is fixed opens on a hold" {
  tab = open_programme(1, [fixed(spoken(1, 45), 45)])
  expect shown(tab, "#next-up strong, #next-up footer span") == "Read 1 | Presenter read | 0:45"
  start_and_pause(tab)
  expect shown(tab, "#over, #on-air strong, #on-air footer span")
    == "On time | Please stand by | Holding caption | 0:15 left"
}
