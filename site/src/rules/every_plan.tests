// Compares the planner with trying every plan that's allowed, a second at a time, on the timeline.
import random { Rng }
import ./examples { most_talk, report, spoken }
import ./recovery { Strategy }
import ./rehearsal { Rehearsal }
import ./running_order { RunningOrder, Setup }
import ./steps { follow }
import ./story { Story }
import ./timeline { Item, Timeline }

// Every way in which a plan may play this story.
fn allowed(was: Item) -> List<Item> {
  var ways = List<Item>()
  for talk in was.story.shortest_talk..=most_talk(was) {
    ways.push(Item { ..was, talk, is_dropped: false })
  }

  if was.story.can_drop { ways.push(Item { ..was, is_dropped: true }) }
  ways
}

// Every way to take back some or none of a stretch.
fn unpadded(was: Item) -> List<Item> {
  padding = if was.is_dropped { 0 } else { max(was.talk - was.story.talk, 0) }
  List.filled_by(padding + 1, seconds => Item { ..was, talk: was.talk - seconds })
}

// A part's coming stories are from `from` until just before `to`. `given` has only the plan's
// changes to earlier parts.
data Part { rehearsal: Rehearsal, given: Timeline, from: Int, to: Int }

data Ending { over: Int, adds_wait: Bool, adds_later_wait: Bool = false }

fn Part.ending(self, timeline: Timeline) -> Ending {
  next = timeline.slots.get(@to)
  due = 60 - (next?.item.story.fixed_before_hour else 0)
  waits = [@given, timeline].map(it => it.slots[..@to].sum(slot => slot.wait()))
  later = [@given, timeline].map(it => it.slots[@to..].sum(slot => slot.wait()))
  Ending {
    over: (next?.start else timeline.end) - due,
    adds_wait: waits[1] > waits[0],
    adds_later_wait: later[1] > later[0],
  }
}

// How the part ends for each combination of `ways` to play its coming stories.
fn Part.endings(self, spared: [Int], ways: fn(Item) -> List<Item>) -> List<Ending> {
  choices = List.filled_by(@given.slots.size, i => {
    was = @given.slots[i].item
    if @from <= i < @to and not spared.has(was.story.id) { ways(was) } else { [was] }
  })

  var combinations = 1
  for choice in choices { combinations *= choice.size }

  List.filled_by(combinations, number => {
    var items = List<Item>(), rest = number
    for choice in choices {
      items.push(choice[rest % choice.size])
      rest /= choice.size
    }

    @ending(@rehearsal.forecast(items))
  })
}

// A minute with seven very short stories and a read to fill it, after a few of a producer's steps.
fn tiny_rehearsal(edit rng: Rng, has_fixed_starts: Bool = false) -> Rehearsal {
  stories = List.filled_by(7, id => {
    can_drop = rng.below(3) == 0
    if rng.below(2) == 0 {
      talk = 1 + rng.below(3)
      return spoken(id, talk, shortest: max(talk - rng.below(3), 1), can_drop: can_drop)
    }

    intro = rng.below(3)
    whole = report(id, intro, 1 + rng.below(5), rng.below(10), can_drop: can_drop)
    Story { ..whole, shortest_talk: rng.below(intro + 1) }
  })

  setup = Setup { minutes: 1, channels: 2 + rng.below(4) / 3 }
  rest = max(-Rehearsal(RunningOrder(setup, stories)).over() + rng.below(13) - 6, 1)
  var order = RunningOrder(setup, stories + [spoken(7, rest)])
  if has_fixed_starts { order = steps.with_fixed_starts(order, edit rng, spread: 4) }
  var rehearsal = Rehearsal(order)
  for _ in 0..rng.below(4) { follow(edit rehearsal, steps.random_step(edit rng)) }

  rehearsal
}

test "no plan that's allowed is better than the one that's offered" (seed: u64) {
  set_time_limit(240s)
  var rng = random.new(seed)
  for _ in 0..4 {
    compare(tiny_rehearsal(edit rng), List.filled_by(rng.below(2), _ => rng.below(7)))
  }
}

test "nor is any after a plan has been accepted, and the programme has overrun again" (seed: u64) {
  set_time_limit(240s)
  var rng = random.new(seed)
  var rehearsal = tiny_rehearsal(edit rng)
  for _ in 0..3 {
    rehearsal = recovery.propose(rehearsal, Strategy.all[rng.below(2)], []).outcome
    rehearsal.extend(1 + rng.below(3))
    compare(rehearsal, List.filled_by(rng.below(2), _ => rng.below(7)))
  }
}

test "nor is any for each part, given what the plan does to the earlier parts" (seed: u64) {
  set_time_limit(240s)
  var rng = random.new(seed)
  var rehearsal = tiny_rehearsal(edit rng, has_fixed_starts: true)
  for _ in 0..4 {
    compare(rehearsal, List.filled_by(rng.below(2), _ => rng.below(7)))
    rehearsal = recovery.propose(rehearsal, Strategy.all[rng.below(2)], []).outcome
    follow(edit rehearsal, steps.random_step(edit rng))
    rehearsal.extend(rng.below(4))
  }
}

fn compare(rehearsal: Rehearsal, spared: [Int]) {
  was = rehearsal.timeline.items()
  for strategy in Strategy.all {
    outcome = recovery.propose(rehearsal, strategy, spared).outcome.timeline
    var from = rehearsal.reached()
    for to in rehearsal.reached()..=was.size {
      if to < was.size and was[to].story.fixed_before_hour is none { continue }
      given = rehearsal.forecast(outcome.items()[..from] + was[from..])
      planned = rehearsal.forecast(outcome.items()[..to] + was[to..])
      part = Part { rehearsal, given, from, to }
      expect part.ending(planned).over == part.ending(outcome).over
      part.compare(planned, spared)
      from = to
    }
  }
}

// `outcome` has the plan's changes up to the end of this part.
fn Part.compare(self, outcome: Timeline, spared: [Int]) {
  all = @endings(spared, was => allowed(was))
  distance = all.map(it => it.over.abs()).min() else panic("Doing nothing is allowed.")
  nearest = if all.any(it => it.over == -distance) { -distance } else { distance }
  expect @ending(outcome).over == nearest
  expect (outcome.items()[@from..@to] == @given.items()[@from..@to])
    == (@ending(@given).over == nearest)

  ending = @ending(outcome)
  if ending.adds_wait {
    expect not all.any(it => it.over == nearest and not it.adds_wait)
  }

  // Later waits are avoided for certain only if no tape is late already.
  is_clear = @given.slots[@from..].all(slot => slot.wait() == 0)
  if ending.adds_later_wait and is_clear {
    expect not all.has(Ending { over: nearest, adds_wait: false })
  }

  // Padding goes first, unless another plan avoids a wait that it adds to a later part.
  landings = @endings(spared, was => unpadded(was)).filter(it => it.over == 0 and not it.adds_wait)
  if not landings.is_empty() and any i in @from..@to {
    not unpadded(@given.slots[i].item).has(outcome.slots[i].item)
  } {
    expect not ending.adds_later_wait and landings.any(it => it.adds_later_wait)
    expect not is_clear or landings.all(it => it.adds_later_wait)
  }
}
