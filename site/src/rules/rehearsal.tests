import ./examples { fixed, interview, report, spoken }

// Three minutes: a live segment until 60, a report until 140 with its tape from 80, and a read.
fn three_minutes() -> Rehearsal {
  stories = [
    interview(1, 60, shortest: 30),
    report(2, 20, 60, 45, can_drop: true),
    spoken(3, 40, shortest: 25),
  ]
  Rehearsal(RunningOrder(Setup { minutes: 3 }, stories))
}

fn Rehearsal.tries(edit self, position: Size, change: fn(edit Item)) -> Bool {
  var items = @timeline.items()
  change(edit items[position])
  @revise(items)
}

test "an overrun moves the starts that follow it, but not their back-times" {
  var rehearsal = three_minutes()
  rehearsal.advance(59)
  rehearsal.extend(17)
  expect rehearsal.over() == 17
  expect rehearsal.timeline.slots.map(slot => slot.start) == [0, 77, 157]
  expect List.filled_by(3, i => rehearsal.back_time(i)) == [-17, 60, 140]
}

test "a tape can't be extended, but can be left early" {
  var rehearsal = three_minutes()
  rehearsal.advance(80)
  rehearsal.extend(5)
  expect rehearsal.over() == 0
  rehearsal.take_next()
  expect (rehearsal.now, rehearsal.over()) == (81, -59)
  expect rehearsal.on_air()?.story.id == 3
}

test "taking a tape before it has loaded leaves a wait, which can't be skipped" {
  var rehearsal = three_minutes()

  // The tape has to load again once it has been dropped, even on the first second.
  for is_dropped in [true, false] {
    expect rehearsal.tries(1, item => item.is_dropped = is_dropped)
  }

  rehearsal.take_next()
  expect rehearsal.next_up()?.phase == :tape
  for _ in 0..3 { rehearsal.take_next() }

  expect rehearsal.now == 2
  expect rehearsal.on_air() is some(Shot { phase: :wait, to: 45, .. })
}

test "a report can be dropped until the second that its introduction starts" {
  var rehearsal = three_minutes()
  rehearsal.advance(59)
  expect rehearsal.tries(1, item => item.is_dropped = true)
  expect rehearsal.over() == -80
  expect rehearsal.tries(1, item => item.is_dropped = false)
  rehearsal.advance(1)
  expect not rehearsal.tries(1, item => item.is_dropped = true)
}

test "a dropped story can't come back once the playhead has passed its place" {
  var rehearsal = three_minutes()
  expect rehearsal.tries(1, item => item.is_dropped = true)
  rehearsal.advance(60)
  expect not rehearsal.tries(1, item => item.is_dropped = false)
}

test "a cut has to keep to the marks, and leave the story on air alone" {
  var rehearsal = three_minutes()
  expect not rehearsal.tries(0, item => item.talk = 50)
  expect not rehearsal.tries(1, item => item.tape = 50)
  expect not rehearsal.tries(2, item => item.is_dropped = true)
  expect not rehearsal.tries(2, item => item.talk = 24)
  expect rehearsal.tries(2, item => item.talk = 25)
}

test "only stories that are still to come can be moved, and never behind the playhead" {
  var rehearsal = three_minutes()
  rehearsal.move(1, none)
  rehearsal.move(3, 9)
  rehearsal.move(2, 1)
  expect rehearsal == three_minutes()
  rehearsal.move(3, each(1, 2))
  expect rehearsal.timeline.items().map(item => item.story.id) == [1, 3, 2]
}

test "the playhead stops at the end" {
  var rehearsal = three_minutes()
  rehearsal.advance(179)
  expect not rehearsal.is_finished() and rehearsal.next_up() is none
  rehearsal.advance(99)
  expect rehearsal.is_finished() and rehearsal.now == 180 and rehearsal.on_air() is none
}

test "a report that's dropped and brought back has to load all over again" {
  var rehearsal = three_minutes()
  rehearsal.advance(50)
  expect rehearsal.tries(1, item => item.is_dropped = true)
  expect rehearsal.tries(1, item => item.is_dropped = false)
  expect rehearsal.timeline.slots[1].booking?.from == 50
  expect rehearsal.over() == 15
}

// Story 2 is due at 100, and story 4 at 70, which is out of order.
test "a back-time counts from its own part's deadline, and leaves out its hold" {
  stories = [spoken(1, 60), fixed(spoken(2, 20), 80), spoken(3, 10), fixed(spoken(4, 40), 110)]
  rehearsal = Rehearsal(RunningOrder(Setup { minutes: 3 }, stories))
  expect List.filled_by(4, i => rehearsal.back_time(i)) == [40, 40, 60, 140]
  expect List.filled_by(5, i => rehearsal.timeline.deadline_at(i)?.over)
    == [none, -40, none, 60, -10]
}
