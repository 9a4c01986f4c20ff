import test_tabs { BrowserTab, css, open_tab, wait }
import ../helpers {
  click_times, fix_start, open_programme, paused_at_start, press_each, shown, start_and_pause,
}
import ../rules/examples { spoken }

with test_tabs

// Measures where something starts and ends, in seconds, by taking the line at the hour as 900.
fn seconds_covered(tab: BrowserTab, selector: Str) -> Text {
  origin = tab.bounding_box(css("#programme-lane .track")).x
  scale = 900.0 / (tab.bounding_box(css(".past-the-hour")).x - origin)
  box = tab.bounding_box(css(selector))
  [box.x, box.x + box.width].map(x => ((x - origin) * scale).to_fixed(0)).join("-")
}

test "the first tapes are cued, in planning and on the first second" {
  tab = open_tab("/")
  tab.click("Delete Headlines")
  if each(false, true) { start_and_pause(tab) }
  expect shown(tab, ".deck div span")
    == "Storm hits the coast | Cued, plays in 0:15 | Rail bill passes | Cued, plays in 3:25"
  expect shown(tab, "#over, .late-tapes p, .waits, .phase-wait") == "0:20 under"
  expect tab.attribute(css("#channel-0 .block:first-child"), "aria-label") == "Cued, 0:15"
}

test "the lead tape plays straight after its introduction, and then frees its channel" {
  tab = open_tab("/")
  tab.click("Delete Headlines")
  start_and_pause(tab)
  tab.click("Wind on")
  expect shown(tab, "#clock, #on-air .source") == "17:45:15 | Tape on channel A"
  tab.click("Wind on")
  expect shown(tab, "#clock, #channel-0 .deck div span")
    == "17:46:40 | Empty offices | Loading, ready in 0:30"
}

test "a channel starts on its next tape only once it has played the last" {
  tab = open_tab("/")
  tab.click("Start rehearsal")
  wait(26.5s)
  expect shown(tab, ".deck div span")
    == "Storm hits the coast | Cued, plays in 0:09 | Rail bill passes | Cued, plays in 3:19"
  wait(93s)
  expect shown(tab, "#channel-0 .deck div span") == "Storm hits the coast | Playing, ends in 0:01"
  wait(1s)
  expect shown(tab, "#channel-0 .deck div span") == "Empty offices | Loading, ready in 0:30"
}

test "the chart draws the overrun, the plan and a late load to scale" {
  tab = paused_at_start()
  click_times(tab, "+1:00", 2)
  tab.click("Drop first")
  tab.click("Leave And finally: sheep alone")
  tab.click("Wind on")
  expect shown(tab, ".ruler span") == "18:00 | 17:55 | 17:50 | 17:45"
  expect seconds_covered(tab, ".playhead") == "0-140"
  expect seconds_covered(tab, "#programme-lane .block:last-child") == "990-1020"
  expect seconds_covered(tab, "#plan-lane .block:last-child") == "885-900"
  tab.click("Accept plan")
  expect seconds_covered(tab, "#channel-0 .late") == "625-685"
  expect seconds_covered(tab, "#programme-lane .phase-wait") == "670-685"
  expect shown(tab, "#channel-0 .phase-tape") == "Storm hits the coast | Empty offices | Cup final"
}

test "on a phone, the first time is inside the chart's panel" {
  tab = open_tab("/")
  tab.resize(390, 800)
  expect tab.bounding_box(css(".ruler span", text: "17:45")).x
    >= tab.bounding_box(css(".chart")).x + 1.0
}

test "the chart's times are inside its panel and clear of each other, at any width and length" {
  set_time_limit(120s)
  (minutes, talk) = each((1, 60), (5, 200), (15, 900), (31, 1860), (60, 3600), (1, 3600))
  tab = open_programme(minutes, [spoken(1, talk), spoken(2, talk / 2)])
  for width in [320, 390, 679, 680, 1100] {
    tab.resize(width, 800)
    panel = tab.bounding_box(css(".chart"))

    // They run from right to left, and the panel's border is a pixel wide.
    var right = panel.x + panel.width - 1.0
    for time in tab.texts(css(".ruler span")) {
      box = tab.bounding_box(css(".ruler span", text: time))
      expect panel.x + 1.0 <= box.x and box.x + box.width <= right
      right = box.x
    }
  }
}

test "the keyboard can find out how long a later tape takes to load" {
  tab = paused_at_start()
  tab.focus("Trim Goodbye")
  press_each(tab, ["tab", "tab", "end", "left", "left"])
  wait(1s)
  expect shown(tab, "[role=tooltip]") == "Load, 1:00"
}

test "the chart marks a fixed time, and the hold that leads up to it" {
  tab = open_tab("/")
  fix_start(tab, "Empty offices", "17:53:30")
  expect shown(tab, "#fixed-lane .block, .phase-hold")
    == "17:53:30 Empty offices | Hold for Empty offices"
  expect seconds_covered(tab, ".phase-hold") == "465-510"
  for mark in [".fixed-line", "#fixed-lane .block"] {
    expect seconds_covered(tab, mark).starts_with("510-")
  }
}
