// Follows fixed starts through the whole page.
import test_tabs { BrowserTab, css, open_tab }
import ./helpers {
  click_each, click_times, fix_start, move_story, open_programme, press_each, shown,
  start_and_pause, wind_to_the_end,
}
import ./rules/examples { fixed, interview, report, spoken, titled }

with test_tabs

fn sample_with_offices_at(time: Str) -> BrowserTab {
  tab = open_tab("/")
  fix_start(tab, "Empty offices", time)
  tab
}

test "planning shows a fixed story reached early, and back-times each part" {
  tab = sample_with_offices_at("17:53:00")
  expect shown(tab, "#over, .fixed-start") == "0:15 over | Fixed at 17:53:00, 0:15 early"
  expect shown(tab, "#story-7 .time") == "1:35 | 17:53:00 | 17:52:45"
  expect shown(tab, "#story-1 .back-time, #story-6 .back-time") == "17:45:15 | 17:52:35"
}

test "a fixed start keeps its distance from the hour, even if that's before the programme" {
  (minutes, figures) = each(
    ("20", "On time | Fixed at 17:52:45, 5:00 early | 17:52:45"),
    ("5", "10:00 over | Fixed at 17:52:45, 10:00 late | 18:02:45"),
  )
  tab = sample_with_offices_at("17:52:45")
  tab.click("Programme")
  tab.type("Minutes on air", minutes)
  expect shown(tab, "#over, .fixed-start, #story-7 .start") == figures
}

test "a fixed time that's left before the start is charted at the edge, and can't be saved" {
  tab = sample_with_offices_at("17:53")
  expect shown(tab, ".fixed-start") == "Fixed at 17:53:00, 0:15 early"
  tab.click("Programme")
  tab.type("Minutes on air", "5")
  tab.click("Programme")
  expect shown(tab, ".fixed-start") == "Fixed at 17:53:00, 9:45 late"
  expect tab.bounding_box(css("#fixed-lane .block")).x
    == tab.bounding_box(css("#fixed-lane .track")).x
  click_each(tab, ["Edit Empty offices", "Save"])
  expect shown(tab, "#mistake-fixed_start") == "Enter a time after 17:55:00 and before 18:00:00."
  tab.type("Must start at", "")
  tab.click("Save")
  expect shown(tab, ".fixed-start, .editor") == ""
}

test "a tape loads through a hold, and waits only for what's left" {
  (before_hour, time, row, warning) = each(
    (
      110,
      "17:58:10",
      "0:20 early",
      "R has no time to load. Channel A needs 1:00 and gets 0:50, so viewers wait 0:10.",
    ),
    (100, "17:58:20", "0:30 early", ""),
  )
  r = titled("R", fixed(report(3, 5, 45, 60), before_hour))
  tab = open_programme(3, [report(1, 5, 20, 10), report(2, 5, 20, 10), r, spoken(4, 50)])
  start_and_pause(tab)
  expect shown(tab, "#over, .fixed-start") == "On time | Fixed at {time}, {row}"
  expect shown(tab, ".late-tapes p") == warning
  click_times(tab, "Wind on", 2)
  expect shown(tab, "#clock, #channel-0 .activity") == "17:57:25 | Loading, ready in 1:00"
  click_times(tab, "Wind on", 2)
  expect shown(tab, "#clock, #on-air .source, #channel-0 .activity")
    == "17:57:50 | Holding caption | Loading, ready in 0:35"
  tab.click("Wind on")
  expect shown(tab, "#clock, #on-air .source") == "{time} | Introduction"
}

test "an early overrun is paid for before the fixed start" {
  tab = sample_with_offices_at("17:52:45")
  start_and_pause(tab)
  expect shown(tab, "#over, .no-plan .headline, .fixed-start b")
    == "On time | On course for 18:00:00 | on time"
  tab.click("+1:00")
  expect shown(tab, "#over, .fixed-start b") == "1:00 over | 1:00 late"
  tab.click(each("Trim first", "Drop first"))
  expect shown(tab, ".changes .what, #outcome")
    == "Rail bill passes introduction to 0:10 | Transport minister to 1:30 | Markets"
      + " | With this plan: Empty offices on time, the programme on time"
  tab.click("Accept plan")
  expect shown(tab, "#over, .fixed-start b") == "On time | on time"
}

test "one plan stretches up to a fixed start, and trims after it" {
  tab = sample_with_offices_at("17:53:00")
  start_and_pause(tab)
  expect shown(tab, ".changes span")
    == "Stretch | Transport minister to 2:15 | +0:15 | Trim | Weather to 1:05 | −0:15"
  tab.click("Accept plan")
  expect shown(tab, "#over, .fixed-start b, .phase-hold") == "On time | on time"
}

// Regions is reached at 17:57:40, and is fixed at 17:58:00.
fn early_for_the_regions() -> BrowserTab {
  regions = titled("Regions", fixed(interview(2, 60), 120))
  tab = open_programme(3, [titled("Open", spoken(1, 40)), regions, titled("Close", spoken(3, 60))])
  start_and_pause(tab)
  tab
}

const no_plan = ".no-plan :is(.headline, button, .later)"

test "with no plan, the page says what's to fill before a fixed start, and Extend by lands it" {
  tab = early_for_the_regions()
  expect shown(tab, "#over, {no_plan}")
    == "On time | 0:20 still to fill before Regions | Extend by 0:20"
  tab.click("Extend by 0:20")
  expect shown(tab, "#over, .fixed-start b") == "On time | on time"
}

test "a fixed story that's reached late starts late, and nothing is cut off" {
  tab = early_for_the_regions()
  tab.click("+1:00")
  expect shown(tab, "#over, .fixed-start b, #story-2 .time")
    == "0:40 over | 0:40 late | 1:00 | 17:58:40 | 17:58:00"
  expect shown(tab, no_plan)
    == "0:40 still to find before Regions | As things stand, 0:40 still to find before the hour"
}

test "during a hold, its story is on air, and only the clock gets past it" {
  tab = early_for_the_regions()
  tab.click("Wind on")
  gallery = "#clock, #over, #next-up strong, #on-air footer span, .current .title"
  held = "17:57:40 | On time | Regions | Holding caption | 0:20 left | Regions"
  expect shown(tab, gallery) == held
  expect tab.is_disabled("+0:05") and tab.is_disabled("Take")
  press_each(tab, ["e", "t"])
  move_story(tab, "Close", ["up"])
  expect shown(tab, gallery) == held and shown(tab, ".story .title") == "Open | Regions | Close"
  tab.click("Wind on")
  expect shown(tab, "#clock, #on-air strong, #on-air footer span")
    == "17:58:00 | Regions | Live segment | 1:00 left"
}

fn late_for_the_regions() -> BrowserTab {
  extra = titled("Extra", spoken(2, 30, can_drop: true))
  regions = titled("Regions", fixed(interview(3, 60), 180))
  tab = open_programme(4, [spoken(1, 60), extra, regions, spoken(4, 90)])
  start_and_pause(tab)
  tab
}

test "a plan gives up the hour for a fixed start, and Extend by waits for the last part" {
  tab = late_for_the_regions()
  expect shown(tab, "#over, .fixed-start b") == "On time | 0:30 late"
  expect shown(tab, ".changes span, #outcome")
    == "Drop | Extra | −0:30 | With this plan: Regions on time, the programme 0:30 under"
  tab.click("Accept plan")
  expect shown(tab, ".no-plan > *")
    == "0:30 still to fill before the hour | Nothing that's left can stretch,"
      + " so someone on air has to keep talking once Regions has started."
  tab.click("Wind on")
  expect shown(tab, no_plan) == "0:30 still to fill before the hour | Extend by 0:30"
}

test "moving a story past the fixed start meets both deadlines" {
  tab = late_for_the_regions()
  move_story(tab, "Extra", ["down"])
  expect shown(tab, "#over, {no_plan}, .fixed-start b")
    == "On time | On course for 18:00:00 | on time"
}

test "each part makes up what it can of the lateness that it's handed" {
  tab = open_programme(5, [
    spoken(1, 60),
    titled("Second", spoken(2, 60, shortest: 50)),
    titled("Line", fixed(interview(3, 60, shortest: 55), 180)),
    titled("Regions", fixed(interview(4, 60), 120)),
    titled("Close", spoken(5, 60, shortest: 30)),
  ])
  start_and_pause(tab)
  click_each(tab, ["+0:20", each("Trim first", "Drop first")])
  expect shown(tab, ".changes .what") == "Second to 0:50 | Line to 0:55 | Close to 0:55"
  expect shown(tab, "#outcome")
    == "With this plan: Line 0:10 late, Regions 0:05 late, the programme on time"
}

test "a plan for one part warns of a tape that it makes late in the next" {
  stories = [
    report(1, 10, 50, 5),
    report(2, 0, 10, 5),
    spoken(3, 20, can_drop: true),
    fixed(report(4, 5, 85, 35), 90),
  ]
  tab = open_programme(3, stories)
  start_and_pause(tab)
  tab.click("+0:20")
  expect shown(tab, ".late-tapes strong, .changes .what")
    == "With this plan, Report 4 would have no time to load. | Read 3"
  expect shown(tab, "#outcome")
    == "With this plan: Report 4 on time, the programme 0:20 over, counting +0:20 of waiting"
}

// Dropping the news in brief would land too, but would leave the cup final waiting for 0:15.
test "a plan for one part makes no tape late in the next if another way of landing doesn't" {
  tab = open_tab("/")
  fix_start(tab, "Cup final", "17:55:30")
  start_and_pause(tab)
  click_each(tab, ["Drop first", "+0:20", "+0:20"])
  expect shown(tab, ".late-tapes p, .changes .what") == "Transport minister to 1:45 | Markets"
  expect shown(tab, "#outcome") == "With this plan: Cup final on time, the programme on time"
}

test "the clocks count down to each fixed start in turn, through a hold and past its time" {
  tab = open_programme(3, [
    spoken(1, 40), fixed(spoken(2, 50), 120), spoken(3, 30), fixed(spoken(4, 40), 80),
  ])
  next = "#next-fixed > *"
  expect shown(tab, next) == "Read 2 at 17:58:00 | in 1:00 0:20 early"
  start_and_pause(tab)
  for figures in [
    "Read 2 at 17:58:00 | in 0:20 0:20 early",
    "Read 4 at 17:58:40 | in 0:40 0:40 late",
    "Read 4 at 17:58:40 | 0:10 ago 0:40 late",
    "",
  ] {
    tab.click("Wind on")
    expect shown(tab, next) == figures
  }
}

test "the debrief says how a fixed start was met" {
  (button, verdict, met, figures) = each(
    (
      "Trim first",
      "You hit the bulletin on the second.",
      "was reached 0:20 early, and held until",
      "0:00 | 0:00 | 0:00 | 0:20 | 0",
    ),
    (
      "+0:20",
      "You hit the bulletin on the second.",
      "started on time, at",
      "0:20 | 0:00 | 0:00 | 0:00 | 0",
    ),
    (
      "+1:00",
      "You reached the bulletin 0:40 late.",
      "started 0:40 late, and was due at",
      "1:00 | 0:00 | 0:00 | 0:00 | 0",
    ),
  )
  tab = early_for_the_regions()
  tab.click(button)
  wind_to_the_end(tab)
  expect shown(tab, ".headline, .met") == "{verdict} | Regions {met} 17:58:00."
  expect shown(tab, ".debrief dd") == figures
}

test "the debrief keeps a story's hold apart from its wait" {
  r = titled("R", fixed(report(3, 5, 45, 60), 110))
  tab = open_programme(3, [report(1, 5, 20, 10), report(2, 5, 20, 10), r, spoken(4, 50)])
  start_and_pause(tab)
  wind_to_the_end(tab)
  expect shown(tab, ".debrief dl > div > *").contains("Waiting for tapes | 0:10 | Holds | 0:20")
  expect shown(tab, ".as-run td")
    .contains("17:58:10 | R + wait 0:10 after a hold of 0:20 | 0:50 | 0:50")
}

test "the debrief says how fixed starts that were out of order were met" {
  set_time_limit(120s)
  tab = sample_with_offices_at("17:54:00")
  fix_start(tab, "Cup final", "17:53:00")
  start_and_pause(tab)
  wind_to_the_end(tab)
  expect shown(tab, ".headline, .met")
    == "You reached the bulletin 1:15 late."
      + " | Empty offices was reached 1:15 early, and held until 17:54:00."
      + " | Cup final started 3:45 late, and was due at 17:53:00."
  expect shown(tab, ".debrief dl > div > *").contains("Waiting for tapes | 0:00 | Holds | 1:15")
}
