import test_tabs
import ../helpers { click_times, paused_at_start, shown }

with test_tabs

test "a warning is given once, and lasts until its tape has started" {
  tab = paused_at_start()
  tab.click("Drop News in brief")
  expect tab.is_visible("Accept plan")
  click_times(tab, "Wind on", 13)
  expect shown(tab, "#on-air .source, .late-tapes strong")
    == "Waiting for tape | Cup final has no time to load."
  tab.click("Wind on")
  expect shown(tab, "#on-air .source, .late-tapes strong") == "Tape on channel A"
}

test "a plan that would change a wait gives the new figures too" {
  tab = paused_at_start()
  tab.click("Drop News in brief")
  tab.click("Trim Cup final")
  expect shown(tab, "#story-10 .details > *") == "A | Intro 0:10 + tape 1:10 | + wait 0:20"
  tab.click("Let plans change Cup final")
  expect shown(tab, "#story-10 .verb") == "Plan: restore 0:05"
  warnings = shown(tab, ".late-tapes p")
  expect warnings.contains("gets 0:40, so viewers wait 0:20. | With this plan")
  expect warnings.ends_with("gets 0:45, so viewers wait 0:15.")
}
