import ./examples { fixed, report, spoken }

fn planned(stories: [Story], channels: ChannelCount = 2) -> Timeline {
  Timeline(stories.map(story => Item(story)), channels, 180)
}

// Lists each booking as its channel and the second that it starts loading.
fn bookings(timeline: Timeline) -> Text {
  timeline.slots
    .filter_map(slot => slot.booking)
    .map(it => "{channel_name(it.channel)}{it.from}")
    .join(" ")
}

fn four_reports() -> List<Story> { List.filled_by(4, i => report(i + 1, 10, 50, 10)) }

test "an empty programme takes no time" { expect planned([]).end == 0 }

test "tapes take turns on the channels, and load as soon as theirs is free" {
  expect bookings(planned(four_reports())) == "A-10 B-10 A60 B120"
  expect bookings(planned(four_reports(), channels: 3)) == "A-10 B-10 C-10 A60"
}

test "a tape that has no time to load holds up all that follows it" {
  stories = [report(1, 10, 50, 10), report(2, 0, 15, 10), report(3, 5, 40, 32), spoken(4, 20)]
  timeline = planned(stories)
  expect timeline.slots.map(slot => slot.wait()) == [0, 0, 12, 0]
  expect timeline.slots.map(slot => slot.start) == [0, 60, 75, 132]
  expect timeline.end == 152
  expect planned(stories, channels: 3).end == 140
}

test "a tape that loads on the very second isn't late" {
  expect planned(four_reports() + [report(5, 10, 50, 70)]).total_wait() == 0
  expect planned(four_reports() + [report(5, 10, 50, 71)]).total_wait() == 1
}

test "the first tapes are ready however long they take to load" {
  expect planned([report(1, 0, 5, 3600), report(2, 0, 5, 3600)]).end == 10
}

test "dropping a report frees its channel, and saves its introduction too" {
  timeline = planned([spoken(9, 30)] + four_reports())
  var items = timeline.items()
  items[1].is_dropped = true
  revised = timeline.revised(1, items[1..], 25, 2)
  expect bookings(revised) == "B-10 A25 B90"
  expect revised.end == timeline.end - 60
}

test "a tape that jumps the queue throws out the one that's needed last" {
  timeline = planned([spoken(9, 30)] + four_reports())
  items = timeline.items()
  revised = timeline.revised(1, [items[4], items[1], items[2], items[3]], 25, 2)
  expect bookings(revised) == "B25 A-10 B90 A150"
}

test "every channel that a programme can have has a name of its own" (channels: ChannelCount) {
  expect Set.of(List.filled_by(channels, channel => "{channel_name(channel)}")).size == channels
}

test "a fixed story is held if it's reached early, and starts late if it's reached late" {
  (before_hour, hold) = each((159, 1), (160, 0), (161, 0), (600, 0))
  timeline = planned([spoken(1, 20), fixed(spoken(2, 30), before_hour), spoken(3, 10)])
  expect timeline.slots.map(slot => slot.hold()) == [0, hold, 0]
  expect timeline.slots.map(slot => slot.talk_start()) == [0, 20 + hold, 50 + hold]
  expect (timeline.end, timeline.total_wait()) == (60 + hold, 0)
}
