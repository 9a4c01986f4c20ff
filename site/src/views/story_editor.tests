import test_tabs { BrowserTab, open_tab, role, wait }
import ../helpers { fix_start, shown }

with test_tabs

fn begin_story(tab: BrowserTab, kind: Str, title: Str) {
  tab.click("Add story")
  tab.click(role(:menuitem, kind))
  tab.type("Title", title)
}

test "a new report goes last, with its lengths and its marks" {
  tab = open_tab("/")
  begin_story(tab, "Taped report", "Otters")
  tab.type("Tape", "47")
  tab.click("It can be dropped, with its introduction")
  tab.click("Its introduction can shrink")
  tab.type("To no less than", "0:08")
  tab.click("Save")
  expect shown(tab, "#story-14 .title, #story-14 .details > *")
    == "Otters | A | Intro 0:15 + tape 0:47 | can lose 0:07 | can drop"
  expect shown(tab, "#over, #story-14 .time") == "1:02 over | 1:02 | 18:00:00 | 17:58:58"
}

test "the editor says that a read or a live segment that can shrink can also be stretched" {
  tab = open_tab("/")
  tab.click(each("Edit Headlines", "Edit Weather"))
  note = "This also lets a plan stretch it to twice its length."
  expect tab.is_visible(note)
  tab.type("Kind", "Taped report")
  expect not tab.is_visible(note)
}

test "a mistake is pointed out, and a form that's abandoned changes nothing" {
  tab = open_tab("/")
  tab.click("Edit Weather")
  tab.type("Length", "0:40")
  tab.click("Save")
  expect tab.is_visible("Enter less than 0:40.") and tab.is_focused("To no less than")
  tab.press("escape")
  expect tab.is_disabled("Undo")
  tab.click("Edit Weather")
  expect tab.value("Length") == "1:20" and not tab.is_visible("Enter less than 0:40.")
}

test "a report that becomes a read gives up its tape and its channel" {
  tab = open_tab("/")
  tab.click("Edit Storm hits the coast")
  tab.type("Tape", "nonsense")
  tab.type("Kind", "Presenter read")
  tab.click("Save")
  expect shown(tab, "#over, #story-2 .length, #story-2 .channel") == "1:25 under | 0:15"
}

test "two tabs that are each writing a story keep both" {
  (first, second) = (open_tab("/"), open_tab("/"))
  begin_story(first, "Presenter read", "Otters")
  begin_story(second, "Live segment", "Badgers")
  first.click("Save")
  second.click("Save")
  wait(1s)
  expect shown(first, "#over, #story-14 .title, #story-15 .title") == "2:30 over | Otters | Badgers"
}

test "saving a story that another tab deleted doesn't replace the one that it added" {
  (first, second) = (open_tab("/"), open_tab("/"))
  first.click("Edit Markets")
  second.click("Delete Markets")
  begin_story(second, "Live segment", "Otters")
  second.click("Save")
  first.click("Save")
  second.reload()
  expect shown(second, ".story .title").ends_with("Goodbye | Otters | Markets")
}

test "two tabs that edit the same story keep both versions" {
  (first, second) = (open_tab("/"), open_tab("/"))
  for tab in [first, second] { tab.click("Edit Goodbye") }

  second.type("Length", "0:50")
  second.click("Save")
  first.type("Title", "Goodnight")
  first.click("Save")
  expect shown(first, ".story :is(.title, .length)").ends_with("Goodbye | 0:50 | Goodnight | 0:30")
  expect first.is_visible(
    "Another tab changed the running order, so Goodnight was added at the end."
  )
}

test "a fixed start is refused outside the programme, or for a story that can be dropped" {
  (title, time, reason) = each(
    ("Empty offices", "17:45:00", "Enter a time after 17:45:00 and before 18:00:00."),
    ("Empty offices", "18:00:00", "Enter a time after 17:45:00 and before 18:00:00."),
    ("Empty offices", "17:61:00", "Enter a time on the gallery clock, such as 17:52:30."),
    ("Markets", "17:52:20", "A story that can be dropped can't have a fixed start."),
  )
  tab = open_tab("/")
  fix_start(tab, title, time)
  expect shown(tab, "#mistake-fixed_start") == reason and tab.is_focused("Must start at")
  tab.press("escape")
  expect tab.is_disabled("Undo")
}

fn fixed_start_in_editor(tab: BrowserTab) -> Text {
  tab.click("Edit Empty offices")
  time = tab.value("Must start at")
  tab.click("Cancel")
  time
}

test "a fixed start is saved, follows the hour, and can be emptied and brought back" {
  tab = open_tab("/")
  fix_start(tab, "Empty offices", "17:52:45")
  tab.reload()
  expect fixed_start_in_editor(tab) == "17:52:45"
  tab.click("Programme")
  tab.type("Bulletin at", "00:00")
  tab.click("Programme")
  expect fixed_start_in_editor(tab) == "23:52:45"
  fix_start(tab, "Empty offices", "")
  expect fixed_start_in_editor(tab) == ""
  tab.click("Undo")
  expect fixed_start_in_editor(tab) == "23:52:45"
}
