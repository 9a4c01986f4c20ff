import test_tabs { BoundingBox, BrowserTab, css }
import ../helpers {
  click_times, open_programme, paused_at_start, shown, start_and_pause, wind_to_the_end,
}
import ../rules/examples { fixed, report, spoken, titled }
import ../rules/sample
import ../rules/story { Story }

with test_tabs

test "the debrief accounts for every second of a recovery" {
  set_time_limit(120s)
  tab = paused_at_start()
  click_times(tab, "+1:00", 2)
  tab.click("Drop first")
  tab.click("Leave And finally: sheep alone")
  tab.click("Accept plan")
  wind_to_the_end(tab)
  expect shown(tab, "#clock, .headline") == "18:00:00 | You hit the bulletin on the second."
  expect shown(tab, ".debrief dd") == "2:00 | 2:15 | 0:15 | 2"
  cells = tab.texts(css(".as-run td")).join("|")
  expect cells.contains("17:45:00|Headlines|0:20|2:20|+2:00")
  expect cells.contains("17:53:50|Markets|0:25|Dropped|−0:25")
  expect cells.contains("17:55:55|Cup final + wait 0:15|1:25|1:25|")
}

test "the debrief says by how much the hour was missed" {
  set_time_limit(120s)
  (button, miss) = each(("Take", "1:29 early"), ("+0:05", "0:05 late"))
  tab = paused_at_start()
  click_times(tab, "Wind on", 3)
  tab.click(button)
  wind_to_the_end(tab)
  expect shown(tab, ".headline") == "You reached the bulletin {miss}."
}

fn is_within(inner: BoundingBox, outer: BoundingBox) -> Bool {
  outer.x <= inner.x
    and inner.x + inner.width <= outer.x + outer.width
    and outer.y <= inner.y
    and inner.y + inner.height <= outer.y + outer.height
}

// No wait or hold is cut off by its cell, or has to be scrolled to sideways.
fn expect_notes_in_full(tab: BrowserTab, widths: [Int]) {
  for width in widths {
    tab.resize(width, 1400)
    (log, cells) = (tab.bounding_box(css(".as-run")), tab.bounding_boxes(css(".as-run td")))
    for note in tab.bounding_boxes(css(".as-run small")) {
      expect is_within(note, log) and cells.any(cell => is_within(note, cell))
    }

    expect not tab.overflows_horizontally(css(".as-run small"))
  }
}

test "the log shows all of a wait, after a long title" {
  set_time_limit(120s)
  title = "The long investigation into water"
  stories = sample.order().stories
    .map(it => if it.id == 11 { Story { ..it, title, load_time: 180 } } else { it })
  tab = open_programme(15, stories)
  start_and_pause(tab)
  wind_to_the_end(tab)
  expect shown(tab, ".headline") == "You reached the bulletin 0:45 late."
  expect shown(tab, ".as-run td:has(small)") == "{title} + wait 0:45"
  expect_notes_in_full(tab, [1440, 390, 320])
}

// The rows have a hold, a wait, and then both, and each of those is ten minutes or more.
test "the log shows all of every wait and hold, whatever the title and the width" {
  set_time_limit(240s)
  title = each("R", "Talks collapse ", "W").repeat(each(1, 90))
  stories = [
    report(1, 0, 20, 0),
    fixed(report(2, 0, 20, 0), 2900),
    report(3, 0, 20, 1400),
    fixed(report(4, 0, 20, 3600), 600),
    spoken(5, 10),
  ]
  tab = open_programme(60, stories.map(story => titled(title, story)))
  start_and_pause(tab)
  wind_to_the_end(tab)
  expect shown(tab, ".as-run small")
    == "after a hold of 11:20 | + wait 11:40 | + wait 22:00 | after a hold of 26:00"
  expect_notes_in_full(tab, [320, 390, 679, 680, 1099, 1100, 1440, 1920])
}
