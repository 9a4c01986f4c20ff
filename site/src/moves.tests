// Holds a story while the playhead or the running order changes, and sees where it lands.
import test_tabs { BrowserTab, css, open_tab, wait }
import ./helpers { fix_start, shown }
import ./rules/sample

with test_tabs

fn titles(tab: BrowserTab) -> List<Text> { tab.texts(css(".story .title")) }

fn sample_titles() -> List<Text> { sample.order().stories.map(story => story.title) }

// Starts the clock, picks a story up, presses the arrows, and puts it down once Storm is on air.
fn hold_until_storm(tab: BrowserTab, title: Str, arrows: [Str]) {
  tab.click("Start rehearsal")
  tab.press_in("Move {title}", "space")
  for arrow in arrows { tab.press(arrow) }

  wait(22.5s)
  tab.press("space")
  expect shown(tab, "#clock, .current .title") == "17:45:22 | Storm hits the coast"
}

test "a story that's given no new place stays where it was, though another goes on air" {
  tab = open_tab("/")
  hold_until_storm(tab, "Transport minister", [])
  expect titles(tab) == sample_titles() and shown(tab, "#over") == "On time"
}

test "a story that's put just before a fixed start doesn't slip past it" {
  tab = open_tab("/")
  fix_start(tab, "Empty offices", "17:52:45")
  hold_until_storm(tab, "Transport minister", ["down"])
  expect titles(tab)[3..7] == ["Rail bill passes", "Markets", "Transport minister", "Empty offices"]
  expect shown(tab, "#over, .fixed-start b") == "On time | on time"
}

test "a story whose place has gone behind the playhead is the next to come" {
  tab = open_tab("/")
  hold_until_storm(tab, "Markets", ["up"; 4])
  expect titles(tab)[..4] == ["Headlines", "Storm hits the coast", "Markets", "Harbour master"]
  expect shown(tab, "#over") == "On time"
}

test "Undo doesn't make a story that's in hand slip" {
  tab = open_tab("/")
  for label in ["Delete Headlines", "Move Markets"] { tab.click(label) }

  tab.press("ctrl+z")
  tab.click("Move Markets")
  expect titles(tab) == sample_titles()
  tab.reload()
  expect titles(tab) == sample_titles()
}
