import ./examples { Few, Sketch, interview, report, spoken }
import ./running_order { ChannelCount, RunningOrder, Setup }
import ./story { Story }

fn overrun(stories: [Story], seconds: Size) -> Rehearsal {
  var rehearsal = Rehearsal(RunningOrder(Setup { minutes: 5 }, stories))
  rehearsal.extend(seconds)
  rehearsal
}

fn five_minutes() -> List<Story> {
  [
    interview(1, 100, shortest: 10),
    report(2, 10, 60, 5, can_drop: true),
    spoken(3, 30, can_drop: true),
    interview(4, 60, shortest: 30),
    spoken(5, 40, shortest: 30),
  ]
}

// Gives each change as a story's id and the time that it adds, and then how far over the plan ends.
fn summary(plan: Plan) -> (List<(Int, Int)>, Int) {
  (plan.changes.map(change => (change.item.story.id, change.seconds())), plan.outcome.over())
}

test "a programme that's on time needs no plan" {
  expect summary(propose(overrun(five_minutes(), 0), :trim_first, [])) == ([], 0)
}

test "trims come from the stories with the most to spare, and never from the one on air" {
  expect summary(propose(overrun(five_minutes(), 25), :trim_first, [])) == ([(4, -25)], 0)
  expect summary(propose(overrun(five_minutes(), 40), :trim_first, [])) == ([(4, -30), (5, -10)], 0)
}

test "once trims aren't enough, the smallest story that will do is dropped" {
  expect summary(propose(overrun(five_minutes(), 41), :trim_first, [])) == ([(3, -30), (4, -11)], 0)
  expect summary(propose(overrun(five_minutes(), 71), :trim_first, [])) == ([(2, -70), (4, -1)], 0)
}

test "a drop that saves too much is made up by the last story that can stretch" {
  expect summary(propose(overrun(five_minutes(), 25), :drop_first, [])) == ([(3, -30), (5, 5)], 0)
}

test "a spared story is left alone" {
  expect summary(propose(overrun(five_minutes(), 35), :trim_first, [4])) == ([(3, -30), (5, -5)], 0)
}

test "if no cuts are enough, it proposes them all" {
  plan = propose(overrun(five_minutes(), 150), :drop_first, [])
  expect summary(plan) == ([(2, -70), (3, -30), (4, -30), (5, -10)], 10)
}

test "time that's won back undoes the earlier cuts" {
  var rehearsal = propose(overrun(five_minutes(), 50), :trim_first, []).outcome
  rehearsal.advance(104)
  rehearsal.take_next()
  expect summary(propose(rehearsal, :trim_first, [])) == ([(3, 30), (4, 15)], 0)
}

// Story 5 needs 60 of the 80 seconds that stories 3 and 4 and its introduction give it to load.
fn tight() -> List<Story> {
  [
    interview(1, 60),
    report(2, 10, 40, 5),
    report(3, 10, 30, 5),
    spoken(4, 30, can_drop: true),
    report(5, 10, 50, 60),
    spoken(6, 60, shortest: 55, can_drop: true),
  ]
}

test "it prefers a drop that leaves every tape time to load" {
  expect summary(propose(overrun(tight(), 12), :trim_first, [])) == ([(6, -60)], -48)
}

test "a wait that can't be avoided counts against the saving" {
  plan = propose(overrun(tight(), 23), :trim_first, [])
  expect plan.outcome.timeline.total_wait() == 0
  forced = propose(overrun(tight(), 23), :trim_first, [6])
  expect summary(forced) == ([(4, -30)], 3)
  expect forced.outcome.timeline.total_wait() == 10
}

test "a plan gets to the hour whenever any could" (
  sketches: [Sketch],
  channels: ChannelCount,
  strategy: Strategy,
  played: Few,
  extra: Few,
) {
  var rehearsal =
    Rehearsal(RunningOrder(Setup { minutes: 1, channels }, examples.from_sketches(sketches)))
  rehearsal.advance(played)
  rehearsal.extend(extra * 5)
  plan = propose(rehearsal, strategy, [])
  over = plan.outcome.over()
  expect over <= max(over_when_cut(rehearsal, drops: true), 0)
  if rehearsal.over() <= 0 { expect rehearsal.over() <= over }
  if strategy == :trim_first and over_when_cut(rehearsal, drops: false) <= 0 <= rehearsal.over() {
    expect over == 0 and not plan.changes.any(change => change.item.is_dropped)
  }

  added_wait = plan.outcome.timeline.total_wait() - rehearsal.timeline.total_wait()
  expect over == rehearsal.over() + plan.changes.sum(change => change.seconds()) + added_wait
  expect propose(plan.outcome, strategy, []).changes.is_empty()
}

fn over_when_cut(rehearsal: Rehearsal, drops: Bool) -> Int {
  items = rehearsal.timeline.items().map(item => Item {
    ..item,
    talk: item.story.shortest_talk,
    is_dropped: drops and item.story.can_drop,
  })

  rehearsal.forecast(items).end - 60
}
