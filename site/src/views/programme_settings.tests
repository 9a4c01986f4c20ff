import test_tabs { BrowserTab, css, open_tab, wait }
import ../helpers { click_each, shown, start_and_pause }

with test_tabs

test "the programme is timed back from whichever hour is chosen" {
  tab = open_tab("/")
  tab.click("Programme")
  tab.type("Bulletin at", "00:00")
  tab.type("Minutes on air", "20")
  tab.click(css("h1"))
  expect shown(tab, ".clocks dd") == "23:40:00 | 20:00 | 5:00 under"
  expect shown(tab, "#story-13 .time") == "0:30 | 23:54:30 | 23:59:30"
}

test "a third channel gives a slow tape time to load" {
  tab = open_tab("/")
  tab.click("Delete News in brief")
  expect shown(tab, "#over, .waits") == "0:25 under | + wait 0:15"
  expect shown(tab, ".late-tapes strong") == "Cup final has no time to load."
  tab.click("Programme")
  tab.type("Playback channels", "3")
  expect shown(tab, "#over, .waits") == "0:40 under"
  expect shown(tab, ".story .channel") == "A | B | C | A | B | C"
}

test "four channels are all cued at the start, and cover a drop that two wouldn't" {
  tab = open_tab("/")
  tab.click("Programme")
  tab.type("Playback channels", "4")
  tab.click("Programme")
  start_and_pause(tab)
  expect shown(tab, ".story .channel") == "A | B | C | D | A | B"
  expect tab.texts(css(".activity"))
    == ["0:35", "3:45", "8:00", "9:30"].map(time => "Cued, plays in {time}")
  tab.click("Drop News in brief")
  expect shown(tab, "#over, .waits, .late-tapes p") == "0:40 under"
}

test "an empty programme can't be rehearsed, and the sample can be brought back" {
  tab = open_tab("/")
  tab.click("Programme")
  tab.click("Clear all stories")
  expect tab.is_visible("There are no stories yet. Add one to begin.")
  expect tab.is_disabled("Start rehearsal") and not tab.is_disabled("Undo")
  expect shown(tab, "#over, .activity") == "15:00 under | Empty | Empty"
  tab.click("Load the sample")
  expect shown(tab, "#over") == "On time"
}

test "one click can't throw away a running order that the producer has worked on" {
  tab = open_tab("/")
  click_each(tab, ["Delete Markets", "Programme"])
  tab.click(each("Load the sample", "Clear all stories"))
  tab.reload()
  expect shown(tab, "#over") == "0:25 under"
}

test "her running order is thrown away only if she agrees, and can then be brought back" {
  tab = open_tab("/")
  click_each(tab, ["Delete Markets", "Programme", "Clear all stories"])
  (answer, over, undone) =
    each(("Cancel", "0:25 under", "On time"), ("Throw it away", "15:00 under", "0:25 under"))
  tab.click(answer)
  expect shown(tab, "#over") == over
  tab.click("Undo")
  expect shown(tab, "#over") == undone
}

test "the question about throwing a running order away says what would keep Undo from working" {
  tab = open_tab("/")
  click_each(tab, ["Delete Markets", "Programme", "Load the sample"])
  expect tab.is_visible(
    "Undo can bring it back, but not after you close or reload the page,"
      + " or after a change in another tab."
  )
  click_each(tab, ["Throw it away", "Undo"])
  expect shown(tab, "#over, #story-6") == "0:25 under"
}

// What may happen between a yes and Undo, and the words with which the question could warn of it.
table Interlude         | warning: Str {
  edit_here             | "edit"
  rehearse              | "rehears"
  hide                  | "hid"
  look_in_another_tab   | "open another tab"
  change_in_another_tab | "change in another tab"
  reload                | "reload"
  close                 | "close"
}

// Returns the tab in which she goes on.
fn Interlude.happen(self, tab: BrowserTab) -> BrowserTab {
  match self {
    :edit_here => add_a_story(tab)
    :rehearse => click_each(tab, ["Start rehearsal", "Back to planning", "End rehearsal"])
    :hide => {
      tab.hide()
      tab.show()
    }
    :look_in_another_tab => open_tab("/").click("Start rehearsal")
    :change_in_another_tab => add_a_story(open_tab("/"))
    :reload => tab.reload()
    :close => {
      tab.close()
      return open_tab("/")
    }
  }

  wait(1s)
  tab
}

fn add_a_story(tab: BrowserTab) {
  click_each(tab, ["Add story", "Presenter read"])
  tab.type("Title", "Late news")
  tab.click("Save")
}

test "Undo brings a thrown-away order back after just the things that she wasn't warned of" {
  set_time_limit(120s)
  interlude = Interlude.all[each(0..Interlude.all.size)]
  first = open_tab("/")
  first.click("Delete Markets")
  work = shown(first, ".story .title")
  click_each(first, ["Programme", "Load the sample"])
  question = shown(first, "dialog")
  first.click("Throw it away")
  tab = interlude.happen(first)
  while tab.is_enabled("Undo") and shown(tab, ".story .title") != work { tab.click("Undo") }

  expect (shown(tab, ".story .title") == work) == not question.contains(interlude.warning)

  // Nor does it erase the other tab's work.
  expect shown(tab, ".story .title").contains("Late news") == (interlude == :change_in_another_tab)
}
