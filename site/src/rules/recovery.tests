import random
import ./examples { Few, Sketch, fixed, interview, most_talk, overrun, report, spoken }
import ./running_order { ChannelCount, RunningOrder, Setup }
import ./steps { Step, follow }
import ./story { Story }

fn five_minutes() -> List<Story> {
  [
    interview(1, 100, shortest: 10),
    report(2, 10, 60, 5, can_drop: true),
    spoken(3, 30, can_drop: true),
    interview(4, 60, shortest: 30),
    spoken(5, 40, shortest: 30),
  ]
}

// Gives each change as a story's id and the time that it adds, and then how far over the plan ends.
fn summary(plan: Plan) -> (List<(Int, Int)>, Int) {
  (plan.changes.map(change => (change.item.story.id, change.seconds())), plan.outcome.over())
}

test "a programme that's on time needs no plan" {
  expect summary(propose(overrun(five_minutes(), 0), :trim_first, [])) == ([], 0)
}

test "trims come from the stories with the most to spare, and never from the one on air" {
  expect summary(propose(overrun(five_minutes(), 25), :trim_first, [])) == ([(4, -25)], 0)
  expect summary(propose(overrun(five_minutes(), 40), :trim_first, [])) == ([(4, -30), (5, -10)], 0)
}

test "once trims aren't enough, the smallest story that will do is dropped" {
  expect summary(propose(overrun(five_minutes(), 41), :trim_first, [])) == ([(3, -30), (4, -11)], 0)
  expect summary(propose(overrun(five_minutes(), 71), :trim_first, [])) == ([(2, -70), (4, -1)], 0)
}

test "a drop that saves too much is made up by the last story that can stretch" {
  expect summary(propose(overrun(five_minutes(), 25), :drop_first, [])) == ([(3, -30), (5, 5)], 0)
}

test "a plan leaves alone a story that it's told to" {
  expect summary(propose(overrun(five_minutes(), 35), :trim_first, [4])) == ([(3, -30), (5, -5)], 0)
}

test "if no cuts are enough, a plan proposes them all" {
  plan = propose(overrun(five_minutes(), 150), :drop_first, [])
  expect summary(plan) == ([(2, -70), (3, -30), (4, -30), (5, -10)], 10)
}

test "time that's won back undoes the earlier cuts" {
  var rehearsal = propose(overrun(five_minutes(), 50), :trim_first, []).outcome
  rehearsal.advance(104)
  rehearsal.take_next()
  expect summary(propose(rehearsal, :trim_first, [])) == ([(3, 30), (4, 15)], 0)
}

fn with_drops(stories: [Story], ids: [Int]) -> Rehearsal {
  var rehearsal = overrun(stories, 0)
  items =
    rehearsal.timeline.items().map(item => Item { ..item, is_dropped: ids.has(item.story.id) })
  _ = rehearsal.revise(items)
  rehearsal
}

// Only the three reads of 0:07 add up to the shortfall, and the first read that fits is longer.
test "a plan finds the restores that land among ten, unless Leave or the limit stops it" {
  (dropped, left_alone, changes) = each(
    (10, 0, [(8, 7), (9, 7), (10, 7)].list()),
    (10, 9, [(1, 20), (99, 1)].list()),
    (11, 0, [(1, 20), (99, 1)].list()),
  )
  reads =
    List.filled_by(dropped, i => spoken(i + 1, if 7 <= i < 10 { 7 } else { 20 }, can_drop: true))
  stories = [spoken(0, 249)] + reads + [spoken(99, 30, shortest: 20)]
  rehearsal = with_drops(stories, reads.map(story => story.id))
  expect summary(propose(rehearsal, each(:trim_first, :drop_first), [left_alone])) == (changes, 0)
}

// The fixed start is 0:20 early, and story 10 waits 0:40. Bringing back story 5 would add 0:20 to
// that. Giving back story 3's trim makes story 9 wait 0:20, but takes as much off story 10's wait.
test "undoing cuts comes before a stretch, unless it would add to a later part's waits" {
  (left_alone, changes) = each((0, [(3, 20)].list()), (3, [(6, 20)].list()))
  stories = [
    spoken(1, 60),
    report(2, 0, 20, 0),
    spoken(3, 30, shortest: 10),
    report(4, 0, 20, 0),
    report(5, 0, 20, 0, can_drop: true),
    spoken(6, 20, shortest: 10),
    fixed(spoken(7, 10), 150),
    report(8, 0, 10, 70),
    report(9, 0, 10, 60),
    report(10, 0, 80, 50),
  ]
  var rehearsal = with_drops(stories, [5])
  var items = rehearsal.timeline.items()
  items[2].talk = 10
  expect rehearsal.revise(items)
  plan = propose(rehearsal, each(:trim_first, :drop_first), [left_alone])
  expect summary(plan) == (changes, 0) and plan.outcome.timeline.total_wait() == 40
}

// Story 5 needs 60 of the 80 seconds that stories 3 and 4 and its introduction give it to load.
fn tight() -> List<Story> {
  [
    interview(1, 60),
    report(2, 10, 40, 5),
    report(3, 10, 30, 5),
    spoken(4, 30, can_drop: true),
    report(5, 10, 50, 60),
    spoken(6, 30, can_drop: true),
    spoken(7, 30, shortest: 25),
  ]
}

test "a plan prefers a drop that leaves every tape time to load" {
  expect summary(propose(overrun(tight(), 12), :trim_first, [])) == ([(6, -30), (7, 18)], 0)
}

test "a plan makes a tape late if that ends nearer the hour" {
  expect summary(propose(overrun(tight(), 20), each(:trim_first, :drop_first), [7]))
    == ([(4, -30)], 0)
}

// Trimming both introductions saves 20 seconds, but only because story 3 then waits for as long.
test "Trim first drops a story if its trims would add a wait" {
  stories = [
    report(1, 10, 50, 5),
    Story { ..report(2, 20, 60, 5), shortest_talk: 0 },
    report(3, 0, 60, 80),
    Story { ..report(4, 20, 60, 80), shortest_talk: 0 },
    spoken(5, 20, can_drop: true),
  ]
  expect summary(propose(overrun(stories, 20), :trim_first, [])) == ([(5, -20)], 0)
  forced = propose(overrun(stories, 20), :trim_first, [5])
  expect summary(forced) == ([(2, -20), (4, -20)], 0) and forced.outcome.timeline.total_wait() == 20
}

// Story 5 has to load during story 2's tape and another 35 seconds of talk.
test "a stretch covers a load that a drop would leave short" {
  stories = [
    report(1, 10, 80, 5),
    report(2, 0, 20, 5),
    spoken(3, 30, can_drop: true),
    spoken(4, 20, shortest: 15),
    report(5, 0, 110, 55),
    spoken(6, 30, shortest: 25),
  ]
  plan = propose(overrun(stories, 12), :drop_first, [])
  expect summary(plan) == ([(3, -30), (4, 15), (6, 3)], 0)
  expect plan.outcome.timeline.total_wait() == 0
}

test "a wait that can't be avoided counts against the saving" {
  plan = propose(overrun(tight(), 23), :trim_first, [])
  expect plan.outcome.timeline.total_wait() == 0
  forced = propose(overrun(tight(), 23), :trim_first, [6, 7])
  expect summary(forced) == ([(4, -30)], 3)
  expect forced.outcome.timeline.total_wait() == 10
}

// Story 5's introduction and its load both end at 160, so cutting only one of them saves nothing.
test "a drop and a trim that only help together are both proposed" {
  stories = [
    report(1, 10, 50, 5),
    spoken(2, 20, can_drop: true),
    report(3, 0, 10, 5),
    report(4, 0, 10, 70),
    Story { ..report(5, 20, 150, 70), shortest_talk: 10 },
  ]
  rehearsal = Rehearsal(RunningOrder(Setup { minutes: 5 }, stories))
  plan = propose(rehearsal, each(:trim_first, :drop_first), [])
  expect summary(plan) == ([(2, -20), (5, -10)], 0)
}

// Story 2 is cued, but once it has been dropped it would wait 0:05, which fills the time exactly.
test "a load that a plan throws away can open the way to a nearer plan" {
  stories = [spoken(1, 273), report(2, 0, 12, 288, can_drop: true), spoken(3, 15, can_drop: true)]
  plan = propose(overrun(stories, 10), :trim_first, [])
  expect summary(plan) == ([(2, -12)], -2)
  expect summary(propose(plan.outcome, :trim_first, [])) == ([(2, 12), (3, -15)], 0)
}

// Only the three reads of 0:07 add up to the overrun.
test "a plan finds the drops that land among ten, and does no harm among more" {
  (droppable, over) = each((10, 0), (11, -4))
  reads = List.filled_by(droppable, i => spoken(i + 1, if i < 3 { 7 } else { 25 }, can_drop: true))
  opening = spoken(0, 300 - reads.sum(story => story.talk))
  strategy = each(Strategy.trim_first, Strategy.drop_first)
  expect propose(overrun([opening] + reads, 21), strategy, []).outcome.over() == over
  expect summary(propose(overrun([opening] + reads, 3), strategy, [])) == ([], 3)
}

test "past the limit of ten, a search finds a trim or a small drop that the usual plan misses" {
  (last, changes) = each(
    (spoken(12, 10, shortest: 5), ([(12, -5)], 0)),
    (spoken(12, 4, can_drop: true), ([(12, -4)], 1)),
  )
  reads = List.filled_by(11, i => spoken(i + 1, 20, can_drop: true))
  rehearsal = overrun([spoken(0, 80 - last.talk)] + reads + [last], 5)
  expect summary(propose(rehearsal, :drop_first, [])) == changes
}

// The smallest single drop that's enough is story 2, and nothing can stretch to make up for it.
test "where the usual plan misses, each strategy still has its own way of landing" {
  stories = [
    spoken(1, 140),
    spoken(2, 90, can_drop: true),
    spoken(3, 25, can_drop: true),
    spoken(4, 15, can_drop: true),
    spoken(5, 30, shortest: 20),
  ]
  rehearsal = overrun(stories, 32)
  expect summary(propose(rehearsal, :trim_first, [])) == ([(3, -25), (5, -7)], 0)
  expect summary(propose(rehearsal, :drop_first, [])) == ([(3, -25), (4, -15), (5, 8)], 0)
}

test "a plan may end further from the hour, to bring a fixed start nearer" {
  stories = [spoken(1, 60), spoken(2, 30, can_drop: true), fixed(spoken(3, 210), 240)]
  plan = propose(overrun(stories, 0), each(:trim_first, :drop_first), [])
  expect summary(plan) == ([(2, -30)], -30)
}

test "a fixed start that's late goes equally early, and is otherwise left alone" {
  (late, changes) = each((14, ([], 14)), (15, ([(2, -30)], 0)))
  stories = [spoken(1, 60), spoken(2, 30, can_drop: true), fixed(spoken(3, 210), 210)]
  expect summary(propose(overrun(stories, late), each(:trim_first, :drop_first), [])) == changes
}

// In each part, only the three reads of 0:07 add up to the overrun.
test "the limit of ten droppable stories is for each part" {
  reads = List.filled_by(20, i => spoken(i + 2, if i % 10 < 3 { 7 } else { 25 }, can_drop: true))
  stories = [spoken(0, 125)] + reads[..10] + [fixed(spoken(1, 125), 300)] + reads[10..]
  rehearsal = Rehearsal(RunningOrder(Setup { minutes: 10 }, stories))
  expect summary(propose(rehearsal, each(:trim_first, :drop_first), []))
    == ([2, 3, 4, 12, 13, 14].map(id => (id, -7)), 0)
}

// Story 2 comes back and needs one of the two channels. Story 5 keeps the other only because story
// 4 is dropped, and would wait if it had to load again.
test "a tape keeps its load if the plan as a whole leaves it a channel" {
  stories = [
    spoken(1, 120),
    report(2, 0, 20, 5, can_drop: true),
    fixed(spoken(3, 10), 160),
    report(4, 0, 30, 5, can_drop: true),
    report(5, 0, 150, 100),
  ]
  var rehearsal = overrun(stories, 0)
  follow(edit rehearsal, :toggle_drop(1))
  rehearsal.advance(110)
  plan = propose(rehearsal, each(:trim_first, :drop_first), [])
  expect summary(plan) == ([(2, 20), (4, -30)], 0) and plan.outcome.timeline.total_wait() == 0
}

test "a plan gets to the hour whenever any could" (
  sketches: [Sketch],
  channels: ChannelCount,
  strategy: Strategy,
  played: Few,
  extra: Few,
) {
  var rehearsal =
    Rehearsal(RunningOrder(Setup { minutes: 1, channels }, examples.from_sketches(sketches)))
  rehearsal.advance(played)
  rehearsal.extend(extra * 5)
  check_plan(rehearsal, strategy, [])
}

test "a plan gets to the hour whenever any could, after Leave, plans, cuts, moves and takes" (
  sketches: [Sketch],
  channels: ChannelCount,
  history: [Step],
  left_alone: [Few],
) {
  var rehearsal =
    Rehearsal(RunningOrder(Setup { minutes: 1, channels }, examples.from_sketches(sketches)))
  for step in history {
    follow(edit rehearsal, step)
    for strategy in Strategy.all { check_plan(rehearsal, strategy, left_alone) }
  }
}

// Generated lists are mostly short, and far from the hour. These programmes are full and near it.
test "all through a full programme, a plan gets to the hour whenever any could" (seed: u64) {
  var rng = random.new(seed)
  var rehearsal = Rehearsal(steps.random_order(edit rng))
  while not rehearsal.is_finished() {
    follow(edit rehearsal, steps.random_step(edit rng))
    check_plan(rehearsal, Strategy.all[rng.below(2)], steps.random_ids(edit rng))
  }
}

test "an extension is offered whenever one can fill the time, and it ends on the hour" (seed: u64) {
  var rng = random.new(seed)
  var rehearsal = Rehearsal(steps.random_order(edit rng))
  while not rehearsal.is_finished() {
    offered = extension_to_fill(rehearsal)
    expect (offered is not none) == (rehearsal.over() < 0 and rehearsal.on_air()?.phase == :talk)
    if offered is some(seconds) {
      var filled = copy rehearsal
      filled.extend(seconds)
      expect filled.over() == 0
    }

    follow(edit rehearsal, steps.random_step(edit rng))
  }
}

test "with fixed starts, an extension is offered only for the part on air, and lands it" (
  seed: u64,
) {
  var rng = random.new(seed)
  var rehearsal = Rehearsal(steps.with_fixed_starts(steps.random_order(edit rng), edit rng))
  while rehearsal.on_air() is some(shot) {
    offered = extension_to_fill(rehearsal)
    over = rehearsal.timeline.deadline_after(shot.position).over
    expect (offered is not none) == (over < 0 and shot.phase == :talk)
    if offered is some(seconds) {
      var filled = copy rehearsal
      filled.extend(seconds)
      expect filled.timeline.deadline_after(shot.position).over == 0
    }

    follow(edit rehearsal, steps.random_step(edit rng))
  }
}

test "with fixed starts, no second plan follows unless a tape has lost its load" (seed: u64) {
  var rng = random.new(seed)
  var rehearsal = Rehearsal(steps.with_fixed_starts(steps.random_order(edit rng), edit rng))
  while not rehearsal.is_finished() {
    (strategy, left_alone) = (Strategy.all[rng.below(2)], steps.random_ids(edit rng))
    outcome = propose(rehearsal, strategy, left_alone).outcome
    expect loses_a_load(rehearsal, outcome)
      or propose(outcome, strategy, left_alone).changes.is_empty()
    follow(edit rehearsal, steps.random_step(edit rng))
  }
}

fn check_plan(rehearsal: Rehearsal, strategy: Strategy, left_alone: [Int]) {
  plan = propose(rehearsal, strategy, left_alone)
  over = plan.outcome.over()
  if over != 0 and rehearsal.to_come().count(slot => slot.item.story.can_drop) <= 10 {
    expect over == nearest_over(rehearsal, left_alone)
  }

  expect over.abs() <= rehearsal.over().abs()
  expect plan.changes.is_empty() == (over == rehearsal.over())
  added_wait = plan.outcome.timeline.total_wait() - rehearsal.timeline.total_wait()
  trimmed =
    played_with(rehearsal, left_alone, item => Item { ..item, talk: item.story.shortest_talk })
  if strategy == :trim_first and trimmed.end <= rehearsal.setup.length() <= rehearsal.timeline.end {
    expect over == 0

    // It drops a story only to avoid a wait that the trims would add.
    if plan.changes.any(change => change.item.is_dropped) {
      expect added_wait <= 0 and trimmed.total_wait() > rehearsal.timeline.total_wait()
    }
  }

  expect over == rehearsal.over() + plan.changes.sum(change => change.seconds()) + added_wait
  expect plan.changes.all(
    change => change.seconds() != 0 and not left_alone.has(change.item.story.id)
  )

  // No second plan follows, unless this one misses the hour and makes a tape lose its load.
  if over == 0 or not loses_a_load(rehearsal, plan.outcome) {
    expect propose(plan.outcome, strategy, left_alone).changes.is_empty()
  }
}

fn loses_a_load(rehearsal: Rehearsal, outcome: Rehearsal) -> Bool {
  any i, slot in rehearsal.timeline.slots {
    slot.booking is some(booking)
      and booking.from < rehearsal.now
      and outcome.timeline.slots[i].booking != booking
  }
}

fn played_with(rehearsal: Rehearsal, left_alone: [Int], change: fn(Item) -> Item) -> Timeline {
  items = rehearsal.timeline.items().map(item => {
    if left_alone.has(item.story.id) { item } else { change(item) }
  })

  rehearsal.forecast(items)
}

// Tries each set of drops at its shortest and its longest. every_plan.tests tries what's between.
fn nearest_over(rehearsal: Rehearsal, left_alone: [Int]) -> Int {
  ids = rehearsal.to_come().filter(slot => slot.item.story.can_drop).map(slot => slot.item.story.id)
  var nearest = rehearsal.over()
  for set in 0..(1 << ids.size) {
    ends = [false, true].map(
      is_long => played_with(rehearsal, left_alone, item => Item {
        ..item,
        talk: if is_long { most_talk(item) } else { item.story.shortest_talk },
        is_dropped: ids.find(item.story.id) is some(bit) and (set >> bit) % 2 == 1,
      }).end - 60 * rehearsal.setup.minutes
    )

    over = 0.clamp(ends[0], ends[1])
    if over.abs() < nearest.abs() or over == -nearest.abs() { nearest = over }
  }

  nearest
}
