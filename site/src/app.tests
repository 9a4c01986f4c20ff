import test_tabs { BrowserTab, css, open_tab, wait }
import ./helpers {
  click_each, click_times, open_programme, shown, start_and_pause, wind_to_the_end,
}
import ./rules/examples { fixed, report, spoken }
import ./rules/sample
import ./rules/story { Story }

with test_tabs

test "the sample programme is timed back from six o'clock" {
  tab = open_tab("/")
  starts: List<Text> = [
    "17:45:00", "17:45:20", "17:47:00", "17:48:30", "17:50:20", "17:52:20", "17:52:45",
    "17:54:20", "17:54:50", "17:55:30", "17:56:55", "17:58:10", "17:59:30",
  ]
  expect tab.texts(css(".story .start")) == starts
  expect tab.texts(css(".story .back-time")) == starts
  expect tab.texts(css(".story .length")).join(" ")
    == "0:20 1:40 1:30 1:50 2:00 0:25 1:35 0:30 0:40 1:25 1:15 1:20 0:30"
  expect tab.texts(css(".story .channel")) == ["A", "B", "A", "B", "A", "B"]
}

// The sixth tape gets its channel 20 seconds before it's due, and takes 35 to load.
test "the warning, the monitors and the chart all name a tape's own channel" {
  stories = List.filled_by(5, i => report(i + 1, 0, 10, 5)) + [report(6, 0, 10, 35)]
  tab = open_programme(1, stories, channels: 3)
  start_and_pause(tab)
  expect shown(tab, ".late-tapes p")
    == "Report 6 has no time to load. Channel C needs 0:35 and gets 0:20, so viewers wait 0:15."
  click_times(tab, "Wind on", 4)
  expect shown(tab, "#on-air .source") == "Tape on channel B"
  expect shown(tab, "#next-up .source") == "Tape on channel C"
  expect shown(tab, ".deck div span")
    == "Empty | Report 5 | Playing, ends in 0:10 | Report 6 | Loading, ready in 0:25"
}

test "the page fits a phone, a tablet and a laptop" {
  set_time_limit(120s)
  tab = open_tab("/")
  tab.click("Start rehearsal")
  tab.click("+1:00")
  expect_to_fit(tab)
  click_each(tab, ["Accept plan", "+1:00"])
  expect tab.is_visible("Undo plan") and tab.is_visible("Accept plan")
  expect_to_fit(tab)
}

fn expect_to_fit(tab: BrowserTab) {
  for width in [320, 360, 700, 1100] {
    tab.resize(width, 800)
    expect not tab.overflows_horizontally(css("html"))
    expect not tab.overflows_horizontally(css(".panel, .scroller"))
  }
}

test "a long title doesn't make the page wider than a phone" {
  set_time_limit(120s)
  tab = open_tab("/")
  tab.click("Edit Storm hits the coast")
  tab.type("Title", "Chancellor announces an emergency budget after talks collapse")
  tab.click("Save")
  tab.resize(360, 800)
  expect not tab.overflows_horizontally(css("html"))
}

test "every panel fits, at every stage, however long the titles and captions are" {
  set_time_limit(240s)
  title = each("Talks collapse ", "W").repeat(90)
  stories = sample.order().stories.map(story => Story { ..story, title, caption: title })
  tab = open_programme(15, stories)
  expect_to_fit(tab)

  // This brings up a warning, a plan, and a story that plans leave alone.
  tab.click("Start rehearsal")
  tab.click(css("#story-9 .actions button"))
  expect_to_fit(tab)
  wind_to_the_end(tab)
  expect_to_fit(tab)
}

test "all that's said of fixed starts fits its panel, however long the titles are" {
  set_time_limit(240s)
  title = "W".repeat(90)
  stories = [spoken(1, 40), fixed(spoken(2, 70, shortest: 60), 120), fixed(spoken(3, 70), 60)]
  tab = open_programme(3, stories.map(story => Story { ..story, title }))

  // This goes through a plan, what's still to fill, a hold and the debrief.
  for (labels, selector) in [
    (["Start rehearsal", "Pause"].list(), "#outcome"),
    (["Accept plan"].list(), ".later"),
    (["Wind on"].list(), ".current .fixed-start"),
    (["Wind on", "Wind on", "Wind on"].list(), ".debrief"),
  ] {
    click_each(tab, labels)
    expect tab.is_visible(css(selector))
    expect_to_fit(tab)
  }
}

test "whatever has a tooltip can take the focus" {
  tab = open_tab("/")
  mouse_only = css("[data-tip]:not(button, [tabindex]), [aria-hidden=true] [data-tip]")
  always(
    () => tab.count(mouse_only) == 0,
    () => {
      click_each(tab, ["Programme", "Programme", "Start rehearsal", "+1:00"])
      click_times(tab, "Wind on", 19)
    },
  )
  expect tab.is_visible("Debrief")
}

test "no run of clicks, keys and reloads makes the page panic" {
  set_time_limit(240s)
  tab = open_tab("/")
  if each(false, true) {
    tab.click("Start rehearsal")
    tab.click("+1:00")
  }

  tab.run_random_steps(60)
}

// Six copies of the sample make 78 stories, and 90 minutes of them.
fn overfull_hour() -> List<Story> {
  originals = sample.order().stories
  List.filled_by(78, id => Story { ..originals[id % originals.size], id, can_drop: true })
}

test "a whole hour that's far too full is cut to the second while the clock runs" {
  set_time_limit(120s)
  tab = open_programme(60, overfull_hour())
  tab.click("20×")
  tab.click("Start rehearsal")
  wait(3s)
  expect tab.texts(css(".clocks dd")) == ["17:01:00", "59:00", "30:00 over"]
  tab.click("Accept plan")
  expect tab.texts(css("#over")) == ["On time"]
  tab.click("Undo plan")
  expect shown(tab, "#clock, #over, .dropped") == "17:01:00 | 30:00 over"
}

// No choice of its ten drops lands, so every one of them is tried on every second.
fn unlandable_hour() -> List<Story> {
  List.filled_by(50, id => report(id, 12, 60, 30, can_drop: id % 5 == 4))
}

// Every choice of its ten drops lands, but none without a wait, which takes longest to find out.
fn tightly_loaded_hour() -> List<Story> {
  reports = List.filled_by(39, id => Story {
    ..report(id, [20, 0, 20][id % 3], 60, [0, 80, 80][id % 3]),
    shortest_talk: 0,
  })

  [report(99, 670, 60, 0)] + reports + List.filled_by(10, i => spoken(40 + i, 1, can_drop: true))
}

test "an hour of 50 stories, ten of them droppable, is replanned while the clock runs" {
  set_time_limit(120s)
  (stories, end) = each((tightly_loaded_hour(), "On time"), (unlandable_hour(), "0:12 under"))
  tab = open_programme(60, stories)
  click_each(tab, ["20×", "Start rehearsal", "+1:00"])
  wait(3s)
  expect shown(tab, "#clock, #outcome strong") == "17:01:00 | {end}"
}

// The ten drops are all in the first part. Every choice of them lands it, but makes tapes wait both
// there and in the next part, so all of them are tried.
fn hour_with_fixed_starts() -> List<Story> {
  tight = tightly_loaded_hour()
  first_part =
    [report(99, 850, 60, 0)] + tight[1..34] + [spoken(98, 200, shortest: 1)] + tight[40..]
  first_part + List.filled_by(
    5,
    i => fixed(report(50 + i, 0, 72, if i == 0 { 290 } else { 0 }), 360 - 72 * i),
  )
}

test "an hour with ten droppable stories and five fixed starts is replanned while the clock runs" {
  set_time_limit(120s)
  tab = open_programme(60, hour_with_fixed_starts())
  click_each(tab, ["20×", "Start rehearsal", "+1:00"])
  wait(3s)
  expect shown(tab, "#clock, #next-fixed dd") == "17:01:00 | in 53:00 6:00 late"
  expect shown(tab, "#outcome").starts_with("With this plan: Report 50 on time, Report 51 ")
  expect shown(tab, ".late-tapes").contains("With this plan, Report 50 would have no time to load.")
}
