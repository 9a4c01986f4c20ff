import random
import test_tabs { css, open_tab, wait }
import ../helpers { click_times, open_programme, paused_at_start, shown, start_and_pause }
import ../rules/examples { fixed, report }
import ../rules/sample

with test_tabs

test "deleting a report leaves the programme under, and the other tapes swap channels" {
  tab = open_tab("/")
  tab.click("Delete Storm hits the coast")
  expect shown(tab, "#over, #story-1 .back-time, #story-4 .channel") == "1:40 under | 17:46:40 | A"
}

test "another tab's edit clears Undo, and doesn't disturb a rehearsal" {
  tab = open_tab("/")
  tab.click("Delete Markets")
  tab.click("Start rehearsal")
  open_tab("/").click("Delete Goodbye")
  wait(1s)
  expect shown(tab, "#over") == "0:25 under"
  tab.click("Back to planning")
  tab.click("End rehearsal")
  expect shown(tab, "#over") == "0:55 under" and tab.is_disabled("Undo")
}

test "a saved order that can't be read gives way to the sample, and the page says so" {
  tab = open_tab("/")
  tab.store(:local, "running-order", "[1, 2")
  tab.reload()
  expect tab.is_visible("Your saved running order couldn't be read, so this is the sample.")
}

test "cuts by hand count at once, and plans don't undo them" {
  tab = paused_at_start()
  tab.click("Drop And finally: sheep")
  tab.click("Trim Weather")
  expect shown(tab, "#over") == "1:40 under"
  expect shown(tab, ".changes .what") == "Transport minister to 3:10 | Goodbye to 1:00"
  tab.click("Restore And finally: sheep")
  expect shown(tab, "#over") == "0:25 under"
}

test "a story that the playhead has reached has no buttons" {
  tab = paused_at_start()
  expect tab.count(css("li:has(#story-2) button")) == 2
  tab.click("Wind on")
  expect tab.count(css("li:has(#story-2) button")) == 0
}

test "the list scrolls to keep the story on air in sight" {
  tab = paused_at_start()
  tab.resize(1280, 720)
  click_times(tab, "Wind on", 18)
  (list, row) = (tab.bounding_box(css("#stories")), tab.bounding_box(css(".story.current")))
  expect list.y <= row.y and row.y + row.height <= list.y + list.height + 1.0
}

test "accepting a plan changes no time in a row that has gone out" {
  tab = paused_at_start()
  click_times(tab, "Wind on", 3)
  tab.click("+1:00")
  times = shown(tab, "#story-1 .time")
  tab.click("Accept plan")
  expect shown(tab, "#story-1 .time") == times
}

test "wherever a plan is accepted, the page says the same of all that has started" {
  set_time_limit(120s)
  var rng = random.new(each(1, 2, 3))
  started = ".reached .story, #on-air, #clock"
  tab = paused_at_start()
  var accepted = 0
  while not tab.is_visible("Rehearse again") {
    tab.click(["Trim first", "Drop first"][rng.below(2)])
    upset = ["+0:05", "+1:00", "Take"][rng.below(3)]
    if tab.is_enabled(upset) { tab.click(upset) }
    if tab.is_visible("Accept plan") {
      before = shown(tab, started)
      tab.click("Accept plan")
      expect shown(tab, started) == before
      accepted += 1
    }

    tab.press("w")
  }

  expect accepted > 0
}

// In the second programme, the fixed report is reached early and also waits for its tape.
test "a row that has been reached shows all of its figures, at any width" {
  set_time_limit(120s)
  (stories, shots) = each(
    (sample.order().stories.map(it => if it.id == 7 { fixed(it, 420) } else { it }), 9),
    ([report(1, 0, 20, 0), report(2, 0, 20, 0), fixed(report(3, 600, 600, 1900), 200)].list(), 3),
  )
  tab = open_programme(15, stories)
  start_and_pause(tab)
  click_times(tab, "Wind on", shots)
  expect tab.is_visible(css(".current .fixed-start"))
  for width in [320, 680, 1100, 1440] {
    tab.resize(width, 900)
    expect not tab.overflows_horizontally(css(".reached .details"))
    details = tab.bounding_box(css(".current .details"))
    expect not tab.bounding_boxes(css(".current .time")).any(box => box.overlaps(details))
  }

  // The list counts on this height when it follows the playhead.
  expect tab.bounding_boxes(css(".reached > li")).all(box => box.height == F64(reached_row_height))
}
