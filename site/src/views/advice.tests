import test_tabs { wait }
import ../helpers {
  click_each, click_times, open_programme, paused_at_start, shown, start_and_pause,
}
import ../rules/examples { report, spoken, titled }
import ../rules/story { Story }
import ../rules/timeline { Item }

with test_tabs

test "an overrun brings a plan, which changes nothing until it's accepted" {
  tab = paused_at_start()
  expect tab.is_visible("On course for 18:00:00")
  click_times(tab, "+0:20", 2)
  expect shown(tab, ".changes span")
    == "Trim | Transport minister to 1:30 | −0:30 | Trim | Weather to 1:10 | −0:10"
  expect tab.is_visible("Recovery plan: 2 changes")
  expect shown(tab, "#over, #outcome") == "0:40 over | With this plan: On time"
  expect shown(tab, "#story-12 .verb, #story-12 .length") == "Plan: trim 0:10 | 1:20"
  tab.click("Accept plan")
  expect shown(tab, "#over, #story-1 .length, #story-12 .length") == "On time | 1:00 | 1:10"
  expect not tab.is_visible("Accept plan")
}

test "a dropped report takes its introduction with it, and neither goes on air" {
  tab = paused_at_start()
  tab.click("Drop first")
  tab.click("+1:00")
  expect shown(tab, ".changes span")
    == "Drop | And finally: sheep with its introduction | −1:15 | Stretch | Goodbye to 0:45 | +0:15"
  tab.click("Accept plan")
  expect shown(tab, ".dropped .title") == "And finally: sheep"
  click_times(tab, "Wind on", 14)
  expect shown(tab, ".lower-third strong") == "Weather | Cup final"
}

test "a plan adds no wait that another could avoid" {
  tab = paused_at_start()
  click_times(tab, "+1:00", 2)
  tab.click("Drop first")
  expect shown(tab, ".changes .what")
    == "Transport minister to 1:40 | Markets | And finally: sheep with its introduction"
  expect shown(tab, ".late-tapes p, #outcome") == "With this plan: On time"
}

test "a plan warns of a tape that it would leave with no time to load" {
  tab = paused_at_start()
  click_times(tab, "+1:00", 2)
  expect shown(tab, ".late-tapes p") == ""
  tab.click("Drop first")
  tab.click("Leave And finally: sheep alone")
  expect shown(tab, ".changes .what")
    == "Transport minister to 1:30 | Markets | News in brief | Weather to 0:55 | Goodbye to 0:15"
  figures = "Channel A needs 1:00 and gets 0:45, so viewers wait 0:15."
  expect shown(tab, ".late-tapes p")
    == "With this plan, Cup final would have no time to load. {figures}"
  expect shown(tab, "#outcome") == "With this plan: On time, counting +0:15 of waiting"
  tab.click("Accept plan")
  expect shown(tab, ".late-tapes p") == "Cup final has no time to load. {figures}"
  expect shown(tab, "#over, #story-10 .waits, #story-10 .length") == "On time | + wait 0:15 | 1:40"
}

test "a plan takes back its own padding before it cuts anything else" {
  tab = paused_at_start()
  click_each(tab, ["Drop first", "+0:05"])
  expect shown(tab, ".changes span") == "Drop | Markets | −0:25 | Stretch | Goodbye to 0:50 | +0:20"
  click_each(tab, ["Accept plan", "+0:05", each("Drop first", "Trim first")])
  expect shown(tab, ".changes span, #outcome")
    == "Trim | Goodbye to 0:45 | −0:05 | With this plan: On time"
}

test "a plan brings back a report that fits before it pads anything" {
  tab = paused_at_start()
  click_each(tab, ["Drop first", "+1:00", "Accept plan", "+1:00", "Accept plan"])
  cuts = ".dropped .title, :is(#story-5, #story-12, #story-13) .length"
  expect shown(tab, cuts) == "1:55 | Markets | And finally: sheep | 1:20 | 0:15"
  tab.click("Resume")
  wait(59.5s)
  click_each(tab, ["Pause", "Take", each("Drop first", "Trim first")])
  expect shown(tab, "#clock, #over") == "17:46:00 | 1:20 under"
  expect shown(tab, ".changes span")
    == "Restore | Transport minister to 2:00 | +0:05"
      + " | Restore | And finally: sheep with its introduction | +1:15"
  tab.click("Accept plan")
  expect shown(tab, cuts) == "2:00 | Markets | 1:20 | 0:15"
  expect shown(tab, "#over, .waits, .headline") == "On time | On course for 18:00:00"
}

test "a story can be kept out of the plan, and let back in" {
  tab = paused_at_start()
  tab.click("+0:20")
  tab.click("Leave Transport minister alone")
  expect shown(tab, ".changes .what") == "Weather to 1:00"
  tab.click("Let plans change Transport minister")
  expect shown(tab, ".changes .what") == "Transport minister to 1:40"
}

test "a plan that's left waiting moves on as its story goes on air" {
  tab = paused_at_start()
  tab.click("+0:20")
  click_times(tab, "Wind on", 5)
  tab.click("Resume")
  wait(94.5s)
  expect shown(tab, ".changes .what") == "Transport minister to 1:40"
  wait(1s)
  tab.click("Accept plan")
  expect shown(tab, "#story-5 .length, #story-12 .length") == "2:00 | 1:00"
}

test "a trim that lands is offered, and not a drop that ends far under" {
  trimmable = Story { ..report(3, 15, 45, 10), shortest_talk: 10 }
  tab = open_programme(4, [spoken(1, 60), spoken(2, 120, can_drop: true), trimmable])
  start_and_pause(tab)
  click_each(tab, ["+0:05", each("Drop first", "Trim first")])
  expect shown(tab, ".changes span, #outcome")
    == "Trim | Report 3 introduction to 0:10 | −0:05 | With this plan: On time"
}

test "a dropped story is offered back, shortened to fit" {
  tab = open_programme(3, [spoken(1, 120), spoken(2, 60, shortest: 30, can_drop: true)])
  start_and_pause(tab)
  click_each(tab, ["Drop Read 2", "+0:20", "Let plans change Read 2"])
  tab.click(each("Drop first", "Trim first"))
  expect shown(tab, "#over, .changes span, #outcome")
    == "0:40 under | Restore | Read 2 to 0:40 | +0:40 | With this plan: On time"
}

test "a plan is offered only if it beats doing nothing, and under beats over" {
  (extension, advice) = each(
    ("+0:05", "0:05 still to find"),
    ("+1:00", "Drop | Read 2 | −2:00 | With this plan: 1:00 under"),
  )
  tab = open_programme(3, [spoken(1, 60), spoken(2, 120, can_drop: true)])
  start_and_pause(tab)
  click_each(tab, [extension, each("Drop first", "Trim first")])
  expect shown(tab, ".no-plan .headline, .changes span, #outcome") == advice
}

test "the page says when the cuts aren't enough" {
  tab = paused_at_start()
  click_times(tab, "+1:00", 4)

  // Trims save 1:20 and drops 2:20, of which 0:15 is lost in waiting for the cup final.
  expect shown(tab, "#outcome strong") == "0:35 over"
  tab.click("Accept plan")
  expect tab.is_visible("0:35 still to find")
}

test "time that's left at the end is filled by whoever is on air" {
  tab = paused_at_start()
  click_times(tab, "Wind on", 17)
  tab.click("Take")
  tab.click("Extend by 1:19")
  expect shown(tab, "#over") == "On time"
}

test "a new rehearsal forgets which stories plans had to leave alone" {
  tab = paused_at_start()
  tab.click("+0:20")
  tab.click("Leave Transport minister alone")
  tab.click("Back to planning")
  tab.click("End rehearsal")
  tab.click("Start rehearsal")
  tab.click("+0:20")
  expect shown(tab, ".changes .what") == "Transport minister to 1:40"
}

test "a plan that brings a story back at another length says so" {
  (takes_at, row) = each((89, "Read 2 | +0:30"), (69, "Read 2 to 0:50 | +0:50"))
  stories = [spoken(1, 90), spoken(3, 60), spoken(2, 30, shortest: 20, can_drop: true)]
  tab = open_programme(3, stories)
  click_each(tab, ["Start rehearsal", "+1:00", "Accept plan"])
  wait(1s * takes_at + 500ms)
  tab.click("Take")
  expect shown(tab, ".changes span") == "Restore | {row}"
  tab.click("Accept plan")
  expect shown(tab, "#over") == "On time"
}

test "a story that was stretched and then dropped comes back at the length that lands" {
  tab = open_programme(3, [
    titled("Open", spoken(1, 30)),
    titled("Second", spoken(2, 30)),
    titled("Filler", spoken(3, 30, shortest: 20, can_drop: true)),
    titled("Close", spoken(4, 70)),
  ])
  start_and_pause(tab)
  tab.click(each("Trim first", "Drop first"))
  expect shown(tab, ".changes span") == "Stretch | Filler to 0:50 | +0:20"
  click_each(tab, ["Accept plan", "+1:00", "Accept plan"])
  expect shown(tab, "#over, .dropped .title") == "0:10 over | Filler"
  tab.click("Resume")
  wait(39.5s)
  tab.click("Pause")
  expect shown(tab, "#clock") == "17:57:39"
  tab.click("Take")
  expect shown(tab, "#over, .changes span, #outcome")
    == "0:40 under | Restore | Filler to 0:40 | +0:40 | With this plan: On time"
}

test "a change to a report says what becomes of its introduction" {
  whole = Item(report(1, 15, 60, 5, can_drop: true))
  (dropped, trimmed) = (Item { ..whole, is_dropped: true }, Item { ..whole, talk: 10 })
  expect extent(Change { was: whole, item: trimmed }) == "introduction to 0:10"
  expect extent(Change { was: dropped, item: whole }) == "with its introduction"
  expect extent(Change { was: dropped, item: trimmed }) == "with its introduction at 0:10"
}

// Once it has been dropped, the tape can't roll until 0:30. So the first 15 seconds of extra talk
// only replace the wait.
test "the extension that's offered reaches the hour even if a tape is late" {
  tab = open_programme(1, [spoken(1, 10), report(2, 5, 10, 30, can_drop: true)])
  click_each(tab, ["Start rehearsal", "Pause", "Drop Report 2", "Restore Report 2"])
  expect shown(tab, "#over, .no-plan button") == "0:20 under | Extend by 0:35"
  tab.click("Extend by 0:35")
  expect shown(tab, "#over") == "On time"
}
