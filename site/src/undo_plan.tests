// Follows Undo plan through the whole page.
import random
import test_tabs { BrowserTab, css, open_blank_tab, open_tab, wait }
import ./helpers {
  click_each, click_times, fix_start, move_story, open_programme, paused_at_start, shown,
  start_and_pause,
}
import ./rules/examples { fixed, interview, report, spoken, titled }

with test_tabs

test "a plan's trims are undone, the overrun stays, and the same plan is offered again" {
  tab = paused_at_start()
  tab.click("+1:00")
  expect not tab.is_visible("Undo plan")
  plan = "Transport minister to 1:30 | Weather to 0:55 | Goodbye to 0:25"
  expect shown(tab, ".changes .what") == plan
  click_each(tab, ["Accept plan", "Undo plan"])
  expect shown(tab, "#over, :is(#story-1, #story-5, #story-12, #story-13) .length")
    == "1:00 over | 1:20 | 2:00 | 1:20 | 0:30"
  expect shown(tab, ".changes .what, .left-alone") == plan
  expect not tab.is_visible("Undo plan")
}

test "Undo's key brings back a drop and takes back a stretch, and leaves the clock and an Extend" {
  tab = paused_at_start()
  click_each(tab, ["+1:00", "Drop first", "Accept plan"])
  expect shown(tab, ".dropped .title, #story-13 .length") == "And finally: sheep | 0:45"
  click_each(tab, ["Wind on", "+0:05"])
  tab.press("ctrl+z")
  expect shown(tab, "#clock, #over, .current .breakdown, .dropped")
    == "17:46:20 | 1:05 over | Intro 0:20 + tape 1:25"
  expect shown(tab, "#story-11 :is(.breakdown, .length), #story-13 .length")
    == "Intro 0:10 + tape 1:05 | 1:15 | 0:30"
  expect not tab.is_visible("Undo plan")
}

test "only the last plan is undone, and Leave neither stops that nor is cleared" {
  guest = titled("Guest", interview(2, 60, shortest: 20))
  tab = open_programme(3, [titled("Open", spoken(1, 60)), guest, titled("Close", spoken(3, 60))])
  start_and_pause(tab)
  click_each(tab, ["+0:20", "Accept plan", "+0:05", "Accept plan"])
  expect shown(tab, "#story-2 .length") == "0:35"
  click_each(tab, ["+0:05", "Leave Guest alone", "Undo plan"])
  expect shown(tab, "#over, .left-alone span, #story-2 .length") == "0:10 over | Guest | 0:40"
  expect not tab.is_visible("Undo plan")

  // There's no second step, and no redo.
  screen = tab.screen()
  for key in ["ctrl+z", "ctrl+shift+z"] {
    tab.press(key)
    expect tab.screen() == screen
  }
}

test "Undo plan drops again a story that the plan restored, and keeps a Take" {
  tab = open_programme(3, [
    titled("Open", spoken(1, 60)),
    titled("Second", spoken(2, 30)),
    titled("Extra", spoken(3, 30, can_drop: true)),
    titled("Close", spoken(4, 60)),
  ])
  start_and_pause(tab)
  click_each(tab, ["+0:20", "Accept plan", "Take", "Accept plan"])
  expect shown(tab, "#over, .dropped .title") == "0:59 under"
  tab.click("Undo plan")
  expect shown(tab, "#clock, #over, .dropped .title") == "17:57:01 | 1:29 under | Extra"
}

fn with_one_and_two_trimmed() -> BrowserTab {
  tab = open_programme(4, [
    titled("Open", spoken(1, 60)),
    titled("One", spoken(2, 60, shortest: 50)),
    titled("Two", spoken(3, 60, shortest: 50)),
    titled("Close", spoken(4, 60)),
  ])
  start_and_pause(tab)
  click_each(tab, ["+0:20", "Accept plan"])
  tab
}

test "Undo plan keeps a move, and a cut by hand even if that's just what the plan did" {
  tab = with_one_and_two_trimmed()
  click_each(tab, ["Restore One", "Trim One"])
  if each(false, true) { tab.click("Let plans change One") }
  move_story(tab, "Two", ["down"])
  tab.click("Undo plan")
  expect shown(tab, "#over, .story :is(.title, .length)")
    == "0:10 over | Open | 1:20 | One | 0:50 | Close | 1:00 | Two | 1:00"
}

test "Undo plan leaves a stretched story as it was trimmed and restored by hand" {
  tab = paused_at_start()
  click_each(tab, ["Drop first", "+1:00", "Accept plan"])
  figures = "#over, .dropped .title, #story-13 .length"
  expect shown(tab, figures) == "On time | And finally: sheep | 0:45"
  tab.click("Trim Goodbye")
  expect shown(tab, figures) == "0:30 under | And finally: sheep | 0:15"
  tab.click("Restore Goodbye")
  expect shown(tab, figures) == "0:15 under | And finally: sheep | 0:30"
  tab.click("Undo plan")
  expect shown(tab, figures) == "1:00 over | 0:30"
}

test "Undo plan takes a story back to a cut by hand that came before the plan" {
  tab = paused_at_start()
  click_each(tab, ["Trim Weather", "Let plans change Weather", "Accept plan"])
  expect shown(tab, "#story-12 .length") == "1:20"
  tab.click("Undo plan")
  expect shown(tab, "#over, #story-12 .length") == "0:25 under | 0:55"
}

test "after Undo plan, a story that has started stays as the plan left it" {
  (shots, figures) =
    each((1, "0:10 over | 1:20 | 0:50 | 1:00 | 1:00"), (3, "On time | 1:20 | 0:50 | 0:50 | 1:00"))
  tab = with_one_and_two_trimmed()
  click_times(tab, "Wind on", shots)
  tab.click("Undo plan")
  expect shown(tab, "#over, .story .length") == figures and not tab.is_visible("Undo plan")
}

test "a plan for two deadlines is undone, and the fixed start and the saved order stay" {
  tab = open_tab("/")
  fix_start(tab, "Empty offices", "17:53:00")
  saved = tab.stored(:local, "running-order")
  start_and_pause(tab)
  tab.click("Accept plan")
  expect shown(tab, "#over, .fixed-start b") == "On time | on time"
  tab.click("Undo plan")
  rows = "#over, #story-5 .length, .fixed-start, #story-12 .length"
  as_planned = "0:15 over | 2:00 | Fixed at 17:53:00, 0:15 early | 1:20"
  expect shown(tab, rows) == as_planned
  click_each(tab, ["Back to planning", "End rehearsal"])
  expect shown(tab, rows) == as_planned and tab.stored(:local, "running-order") == saved
}

test "Undo plan isn't offered in planning, the debrief or a new rehearsal" {
  set_time_limit(120s)
  tab = paused_at_start()
  click_each(tab, ["+1:00", "Accept plan", "Back to planning", "End rehearsal"])
  expect not tab.is_visible("Undo plan")
  start_and_pause(tab)
  expect not tab.is_visible("Undo plan")
  click_each(tab, ["+1:00", "Accept plan"])
  while not tab.is_visible("Debrief") {
    expect tab.is_visible("Undo plan")
    tab.click("Wind on")
  }

  expect not tab.is_visible("Undo plan")
  tab.click("Rehearse again")
  expect not tab.is_visible("Undo plan")
}

test "Undo plan works while the clock runs, and comes back with the next plan" {
  tab = open_tab("/")
  click_each(tab, ["Start rehearsal", "+1:00", "Accept plan"])
  wait(2.5s)
  tab.click("Undo plan")
  wait(1s)
  expect shown(tab, "#clock, #over, .play") == "17:45:03 | 1:00 over | Pause"
  tab.click("Accept plan")
  expect tab.is_visible("Undo plan")
}

test "a tape that Undo plan brings back too late to load is warned of" {
  tab = open_programme(3, [spoken(1, 60), report(2, 5, 15, 90, can_drop: true), spoken(3, 100)])
  start_and_pause(tab)
  click_each(tab, ["+0:20", "Accept plan", "Undo plan"])
  expect shown(tab, "#over, .late-tapes p")
    == "0:25 over | Report 2 has no time to load."
      + " Channel A needs 1:30 and gets 1:25, so viewers wait 0:05."
}

test "on a phone, Undo plan is in reach, and doesn't take the place of another button" {
  set_time_limit(120s)
  tab = open_blank_tab()
  tab.add_touch_screen()
  tab.resize(each(320, 390), 1000)
  tab.visit("/")
  for label in ["Start rehearsal", "Pause", "+1:00"] { tab.tap(label) }

  others = ["Trim first", "Drop first", "Accept plan"].map(label => tab.bounding_box(label))
  tab.tap("Accept plan")
  button = tab.bounding_box("Undo plan")
  expect not others.any(other => other.overlaps(button))
  tab.tap("Undo plan")
  expect shown(tab, "#over") == "1:00 over"
}

test "Undo plan says when it's too late for a story, and otherwise says nothing" {
  set_time_limit(120s)
  (shots, figures, notice) = each(
    (0, "17:45:00 | 1:00 over | 0:30", ""),
    (
      15,
      "17:57:55 | 0:15 under | And finally: sheep | 0:30",
      "It was too late to undo the plan for “And finally: sheep”. ×",
    ),
  )
  tab = paused_at_start()
  click_each(tab, ["+1:00", "Drop first", "Accept plan"])
  click_times(tab, "Wind on", shots)
  tab.click("Undo plan")
  expect shown(tab, "#clock, #over, .dropped .title, #story-13 .length") == figures
  expect shown(tab, ".toast") == notice
}

test "Undo plan's notice names two stories in order, and stays for 15 seconds" {
  set_time_limit(120s)
  tab = paused_at_start()
  click_each(tab, ["+1:00", "Accept plan"])
  click_times(tab, "Wind on", 17)
  expect shown(tab, "#clock, .current .title") == "17:58:40 | Weather"
  tab.click("Undo plan")
  expect shown(tab, "#over, :is(#story-5, #story-12, #story-13) .length")
    == "0:05 over | 1:30 | 0:55 | 0:30"
  wait(14s)
  expect shown(tab, ".toast")
    == "It was too late to undo the plan for “Transport minister”, “Weather”. ×"
  wait(2s)
  expect shown(tab, ".toast") == ""
}

test "Undo plan is too late for a story that's in its hold, and says so" {
  regions = titled("Regions", fixed(interview(2, 130, shortest: 100), 120))
  tab = open_programme(3, [titled("Open", spoken(1, 40)), regions])
  start_and_pause(tab)
  expect shown(tab, ".changes .what") == "Regions to 2:00"
  click_each(tab, ["Accept plan", "Wind on", "Undo plan"])
  expect shown(tab, "#over, #on-air .source, #story-2 .length")
    == "On time | Holding caption | 2:00"
  expect shown(tab, ".toast") == "It was too late to undo the plan for “Regions”. ×"
}

// The plan trims or drops each of the stories from 2 to 7 that it isn't told to leave alone.
test "Undo plan names just the stories that it's too late for, whatever has been done since" {
  set_time_limit(240s)
  var rng = random.new(each(1..=8))
  middle = List.filled_by(6, i => {
    if rng.below(2) == 0 {
      spoken(i + 2, 20, shortest: 10)
    } else {
      spoken(i + 2, 10, can_drop: true)
    }
  })

  tab = open_programme(1, [spoken(1, 60)] + middle + [spoken(8, 10), spoken(9, 10)])
  start_and_pause(tab)
  tab.click("Leave Read {2 + rng.below(6)} alone")
  var changed = tab.texts(css(".story:has(.verb) .title"))
  by_hand = changed.remove(rng.below(changed.size))
  click_each(tab, ["Accept plan", "Restore {by_hand}"])
  move_story(tab, "Read {2 + rng.below(6)}", ["down"])
  for _ in 0..rng.below(7) {
    if not tab.is_visible(css("#story-9.current")) { tab.press(["w", "w", "t", "e"][rng.below(4)]) }
  }

  missed = tab.texts(css(".reached .title")).filter(title => changed.has(title))
  if rng.below(2) == 0 { tab.click("Undo plan") } else { tab.press("ctrl+z") }
  notice = shown(tab, ".toast")
  expect notice.contains("too late") == not missed.is_empty()
  expect tab.texts(css(".story .title")).filter(title => notice.contains(title)) == missed
}

test "Undo plan's notice fits on a phone, even with a long list of long titles" {
  set_time_limit(120s)
  title = each("Talks collapse ", "W").repeat(90)
  dropped = List.filled_by(20, i => titled(title, spoken(i + 2, 10, can_drop: true)))
  tab = open_programme(1, [spoken(1, 30)] + dropped + [spoken(22, 30)])
  tab.resize(320, 600)
  start_and_pause(tab)
  click_each(tab, ["Accept plan", "Wind on", "Undo plan"])
  wait(30s)
  box = tab.bounding_box(css(".toast"))
  expect box.x >= 0.0 and box.x + box.width <= 320.0 and box.y >= 0.0
  expect not tab.overflows_horizontally(css(".toast"))
}
