// Compares the planner with trying every plan that's allowed, a second at a time, on the timeline.
import random { Rng }
import ./examples { fixed, most_talk, report, spoken }
import ./recovery { Strategy }
import ./rehearsal { Rehearsal }
import ./running_order { RunningOrder, Setup }
import ./steps { follow }
import ./story { Story }
import ./timeline { Item, Timeline }

// Every way in which a plan may play this story.
fn allowed(was: Item) -> List<Item> {
  var ways = List<Item>()
  for talk in was.story.shortest_talk..=most_talk(was) {
    ways.push(Item { ..was, talk, is_dropped: false })
  }

  if was.story.can_drop { ways.push(Item { ..was, is_dropped: true }) }
  ways
}

// Every way to take back some or none of a stretch.
fn unpadded(was: Item) -> List<Item> {
  padding = if was.is_dropped { 0 } else { max(was.talk - was.story.talk, 0) }
  List.filled_by(padding + 1, seconds => Item { ..was, talk: was.talk - seconds })
}

// Every way to undo some or none of its cuts. A dropped story may come back at the length that it
// had, as it was planned, or in between.
fn uncut(was: Item) -> List<Item> {
  var ways: List<Item> = [was]
  if not was.is_dropped and was.talk >= was.story.talk { return ways }
  for talk in min(was.talk, was.story.talk)..=max(was.talk, was.story.talk) {
    if was.is_dropped or talk != was.talk { ways.push(Item { ..was, talk, is_dropped: false }) }
  }

  ways
}

// A part's coming stories are from `from` until just before `to`. `given` has only the plan's
// changes to earlier parts.
data Part { rehearsal: Rehearsal, given: Timeline, from: Int, to: Int }

data Ending { over: Int, adds_wait: Bool, adds_later_wait: Bool = false }

fn Part.ending(self, timeline: Timeline) -> Ending {
  next = timeline.slots.get(@to)
  due = 60 - (next?.item.story.fixed_before_hour else 0)
  waits = [@given, timeline].map(it => it.slots[..@to].sum(slot => slot.wait()))
  later = [@given, timeline].map(it => it.slots[@to..].sum(slot => slot.wait()))
  Ending {
    over: (next?.start else timeline.end) - due,
    adds_wait: waits[1] > waits[0],
    adds_later_wait: later[1] > later[0],
  }
}

// How the part ends for each combination of `ways` to play its coming stories.
fn Part.endings(self, left_alone: [Int], ways: fn(Item) -> List<Item>) -> List<Ending> {
  choices = List.filled_by(@given.slots.size, i => {
    was = @given.slots[i].item
    if @from <= i < @to and not left_alone.has(was.story.id) { ways(was) } else { [was] }
  })

  var combinations = 1
  for choice in choices { combinations *= choice.size }

  List.filled_by(combinations, number => {
    var items = List<Item>(), rest = number
    for choice in choices {
      items.push(choice[rest % choice.size])
      rest /= choice.size
    }

    @ending(@rehearsal.forecast(items))
  })
}

fn tiny_read(id: Int, edit rng: Rng, can_drop: Bool) -> Story {
  talk = 1 + rng.below(3)
  spoken(id, talk, shortest: max(talk - rng.below(3), 1), can_drop: can_drop)
}

fn tiny_report(id: Int, edit rng: Rng, can_drop: Bool) -> Story {
  intro = rng.below(3)
  whole = report(id, intro, 1 + rng.below(5), rng.below(10), can_drop: can_drop)
  Story { ..whole, shortest_talk: rng.below(intro + 1) }
}

fn tiny_story(id: Int, edit rng: Rng) -> Story {
  can_drop = rng.below(3) == 0
  if rng.below(2) == 0 {
    tiny_read(id, edit rng, can_drop)
  } else {
    tiny_report(id, edit rng, can_drop)
  }
}

// A minute with seven very short stories and a read to fill it, after a few of a producer's steps.
fn tiny_rehearsal(edit rng: Rng, has_fixed_starts: Bool = false) -> Rehearsal {
  stories = List.filled_by(7, id => tiny_story(id, edit rng))
  setup = Setup { minutes: 1, channels: 2 + rng.below(4) / 3 }
  rest = max(-Rehearsal(RunningOrder(setup, stories)).over() + rng.below(13) - 6, 1)
  var order = RunningOrder(setup, stories + [spoken(7, rest)])
  if has_fixed_starts { order = steps.with_fixed_starts(order, edit rng, spread: 4) }
  var rehearsal = Rehearsal(order)
  for _ in 0..rng.below(4) { follow(edit rehearsal, steps.random_step(edit rng)) }

  rehearsal
}

test "no plan that's allowed is better than the one that's offered" (seed: u64) {
  set_time_limit(240s)
  var rng = random.new(seed)
  for _ in 0..4 {
    compare(tiny_rehearsal(edit rng), List.filled_by(rng.below(2), _ => rng.below(7)))
  }
}

test "no allowed plan beats the offer after an accepted plan and another overrun" (seed: u64) {
  set_time_limit(240s)
  var rng = random.new(seed)
  var rehearsal = tiny_rehearsal(edit rng)
  for _ in 0..3 {
    rehearsal = recovery.propose(rehearsal, Strategy.all[rng.below(2)], []).outcome
    rehearsal.extend(1 + rng.below(3))
    compare(rehearsal, List.filled_by(rng.below(2), _ => rng.below(7)))
  }
}

test "no allowed plan beats the offer in any part, given its changes to earlier parts" (seed: u64) {
  set_time_limit(240s)
  var rng = random.new(seed)
  var rehearsal = tiny_rehearsal(edit rng, has_fixed_starts: true)
  for _ in 0..4 {
    compare(rehearsal, List.filled_by(rng.below(2), _ => rng.below(7)))
    rehearsal = recovery.propose(rehearsal, Strategy.all[rng.below(2)], []).outcome
    follow(edit rehearsal, steps.random_step(edit rng))
    rehearsal.extend(rng.below(4))
  }
}

// Cuts about half of what can be cut, and then leaves the part on air short by up to six seconds.
fn cut_back(edit rehearsal: Rehearsal, edit rng: Rng) {
  var items = rehearsal.timeline.items()
  for edit item in items[rehearsal.reached()..] {
    item.talk = item.story.shortest_talk + rng.below(most_talk(item) - item.story.shortest_talk + 1)
    if rng.below(2) == 0 { item.talk = item.story.shortest_talk }
    item.is_dropped = item.story.can_drop and rng.below(3) > 0
  }

  _ = rehearsal.revise(items)
  rehearsal.extend(max((recovery.extension_to_fill(rehearsal) else 0) - 1 - rng.below(6), 0))
}

// Its first part is followed by a run of tapes that are slow to load, so what a plan does there
// often makes them wait.
fn rehearsal_with_later_tapes(edit rng: Rng) -> Rehearsal {
  first_part = List.filled_by(7, id => {
    if id is 0 | 6 { tiny_read(id, edit rng, false) } else { tiny_story(id, edit rng) }
  })

  tapes = List.filled_by(2 + rng.below(3), i => report(7 + i, rng.below(3), 2, rng.below(14)))
  var order = RunningOrder(Setup { minutes: 1, channels: 2 + rng.below(4) / 3 }, first_part + tapes)
  for position in [7, order.stories.size - 1][..1 + rng.below(2)] {
    slot = Rehearsal(order).timeline.slots[position]
    _ = order.save(fixed(slot.item.story, max(60 - slot.start - rng.below(3), 1)), slot.item.story)
  }

  Rehearsal(order)
}

test "no plan stretches, trims or drops in a part that undoing cuts could land" (seed: u64) {
  set_time_limit(240s)
  var rng = random.new(seed)
  for round in 0..100 {
    var rehearsal = match round % 5 {
      0 => tiny_rehearsal(edit rng)
      1 => tiny_rehearsal(edit rng, has_fixed_starts: true)
      else => rehearsal_with_later_tapes(edit rng)
    }

    cut_back(edit rehearsal, edit rng)
    left_alone = List.filled_by(rng.below(2), _ => rng.below(7))
    check_parts(
      rehearsal,
      left_alone,
      (part, outcome) => part.expect_cuts_undone(outcome, left_alone),
    )
  }
}

// Story 5 is late, and story 8 can't be, which leaves very few ways to land. Generated rehearsals
// are seldom like this.
test "a plan only undoes cuts if that lands a part that has a late tape of its own" {
  stories = [
    spoken(0, 4),
    report(1, 0, 3, 5),
    spoken(2, 3, shortest: 1, can_drop: true),
    report(3, 2, 2, 2),
    spoken(4, 2, shortest: 1),
    Story { ..report(5, 2, 5, 9), shortest_talk: 0 },
    spoken(6, 3, shortest: 2),
    fixed(report(7, 1, 2, 7), 35),
    report(8, 0, 2, 6),
  ]
  var rehearsal = Rehearsal(RunningOrder(Setup { minutes: 1 }, stories))
  for at in [2, 4, 5, 6] {
    follow(edit rehearsal, :set_talk(at, stories[at].shortest_talk))
  }

  follow(edit rehearsal, :toggle_drop(2))
  compare(rehearsal, [])
}

fn compare(rehearsal: Rehearsal, left_alone: [Int]) {
  check_parts(rehearsal, left_alone, (part, outcome) => part.compare(outcome, left_alone))
}

// Checks what each strategy's plan does to each part.
fn check_parts(rehearsal: Rehearsal, left_alone: [Int], check: fn(Part, Timeline)) {
  was = rehearsal.timeline.items()
  for strategy in Strategy.all {
    outcome = recovery.propose(rehearsal, strategy, left_alone).outcome.timeline
    var from = rehearsal.reached()
    for to in rehearsal.reached()..=was.size {
      if to < was.size and was[to].story.fixed_before_hour is none { continue }
      given = rehearsal.forecast(outcome.items()[..from] + was[from..])
      planned = rehearsal.forecast(outcome.items()[..to] + was[to..])
      part = Part { rehearsal, given, from, to }
      expect part.ending(planned).over == part.ending(outcome).over
      check(part, planned)
      from = to
    }
  }
}

// `outcome` has the plan's changes up to the end of this part.
fn Part.compare(self, outcome: Timeline, left_alone: [Int]) {
  all = @endings(left_alone, was => allowed(was))
  distance = all.map(it => it.over.abs()).min() else panic("Doing nothing is allowed.")
  nearest = if all.any(it => it.over == -distance) { -distance } else { distance }
  expect @ending(outcome).over == nearest
  expect (outcome.items()[@from..@to] == @given.items()[@from..@to])
    == (@ending(@given).over == nearest)

  ending = @ending(outcome)
  if ending.adds_wait {
    expect not all.any(it => it.over == nearest and not it.adds_wait)
  }

  // Later waits are avoided for certain only if no tape is late already.
  is_clear = @given.slots[@from..].all(slot => slot.wait() == 0)
  if ending.adds_later_wait and is_clear {
    expect not all.has(Ending { over: nearest, adds_wait: false })
  }

  // Padding goes first, unless another plan avoids a wait that it adds to a later part.
  landings =
    @endings(left_alone, was => unpadded(was)).filter(it => it.over == 0 and not it.adds_wait)
  if not landings.is_empty() and any i in @from..@to {
    not unpadded(@given.slots[i].item).has(outcome.slots[i].item)
  } {
    expect not ending.adds_later_wait and landings.any(it => it.adds_later_wait)
    expect not is_clear or landings.all(it => it.adds_later_wait)
  }

  @expect_cuts_undone(outcome, left_alone)
}

// If undoing cuts can land the part, the plan does only that. It may do more only to avoid a wait
// that every such landing adds to a later part.
fn Part.expect_cuts_undone(self, outcome: Timeline, left_alone: [Int]) {
  landings = @endings(left_alone, was => uncut(was)).filter(it => it.over == 0 and not it.adds_wait)
  if landings.is_empty() { return }
  ending = @ending(outcome)
  expect ending.over == 0 and not ending.adds_wait
  if any i in @from..@to { not uncut(@given.slots[i].item).has(outcome.slots[i].item) } {
    expect not ending.adds_later_wait and landings.all(it => it.adds_later_wait)
  }
}
