// Compares the planner with trying every plan that's allowed, a second at a time, on the timeline.
import random { Rng }
import ./examples { most_talk, report, spoken }
import ./recovery { Strategy }
import ./rehearsal { Rehearsal }
import ./running_order { RunningOrder, Setup }
import ./steps { follow }
import ./story { Story }
import ./timeline { Item }

// Every way in which a plan may play this story.
fn allowed(was: Item) -> List<Item> {
  var ways = List<Item>()
  for talk in was.story.shortest_talk..=most_talk(was) {
    ways.push(Item { ..was, talk, is_dropped: false })
  }

  if was.story.can_drop { ways.push(Item { ..was, is_dropped: true }) }
  ways
}

// Every way to take back some or none of a stretch.
fn unpadded(was: Item) -> List<Item> {
  padding = if was.is_dropped { 0 } else { max(was.talk - was.story.talk, 0) }
  List.filled_by(padding + 1, seconds => Item { ..was, talk: was.talk - seconds })
}

data Ending { over: Int, adds_wait: Bool }

// How the programme ends for each combination of `ways` to play the coming stories.
fn endings(rehearsal: Rehearsal, spared: [Int], ways: fn(Item) -> List<Item>) -> List<Ending> {
  choices = rehearsal.timeline.slots.map(slot => {
    is_open = slot.start > rehearsal.now and not spared.has(slot.item.story.id)
    if is_open { ways(slot.item) } else { [slot.item] }
  })

  var combinations = 1
  for choice in choices { combinations *= choice.size }

  List.filled_by(combinations, number => {
    var items = List<Item>(), rest = number
    for choice in choices {
      items.push(choice[rest % choice.size])
      rest /= choice.size
    }

    timeline = rehearsal.forecast(items)
    Ending {
      over: timeline.end - 60,
      adds_wait: timeline.total_wait() > rehearsal.timeline.total_wait(),
    }
  })
}

// A minute with seven very short stories and a read to fill it, after a few of a producer's steps.
fn tiny_rehearsal(edit rng: Rng) -> Rehearsal {
  stories = List.filled_by(7, id => {
    can_drop = rng.below(3) == 0
    if rng.below(2) == 0 {
      talk = 1 + rng.below(3)
      return spoken(id, talk, shortest: max(talk - rng.below(3), 1), can_drop: can_drop)
    }

    intro = rng.below(3)
    whole = report(id, intro, 1 + rng.below(5), rng.below(10), can_drop: can_drop)
    Story { ..whole, shortest_talk: rng.below(intro + 1) }
  })

  setup = Setup { minutes: 1, channels: 2 + rng.below(4) / 3 }
  rest = max(-Rehearsal(RunningOrder(setup, stories)).over() + rng.below(13) - 6, 1)
  var rehearsal = Rehearsal(RunningOrder(setup, stories + [spoken(7, rest)]))
  for _ in 0..rng.below(4) { follow(edit rehearsal, steps.random_step(edit rng)) }

  rehearsal
}

test "no plan that's allowed is better than the one that's offered" (seed: u64) {
  set_time_limit(240s)
  var rng = random.new(seed)
  for _ in 0..4 {
    compare(tiny_rehearsal(edit rng), List.filled_by(rng.below(2), _ => rng.below(7)))
  }
}

test "nor is any after a plan has been accepted, and the programme has overrun again" (seed: u64) {
  set_time_limit(240s)
  var rng = random.new(seed)
  var rehearsal = tiny_rehearsal(edit rng)
  for _ in 0..3 {
    rehearsal = recovery.propose(rehearsal, Strategy.all[rng.below(2)], []).outcome
    rehearsal.extend(1 + rng.below(3))
    compare(rehearsal, List.filled_by(rng.below(2), _ => rng.below(7)))
  }
}

fn compare(rehearsal: Rehearsal, spared: [Int]) {
  all = endings(rehearsal, spared, was => allowed(was))
  distance = all.map(it => it.over.abs()).min() else panic("Doing nothing is allowed.")
  nearest = if all.any(it => it.over == -distance) { -distance } else { distance }
  unpadding_lands =
    endings(rehearsal, spared, was => unpadded(was)).has(Ending { over: 0, adds_wait: false })
  for strategy in Strategy.all {
    plan = recovery.propose(rehearsal, strategy, spared)
    expect plan.outcome.over() == nearest
    expect plan.changes.is_empty() == (rehearsal.over() == nearest)
    if plan.outcome.timeline.total_wait() > rehearsal.timeline.total_wait() {
      expect not all.has(Ending { over: nearest, adds_wait: false })
    }

    if unpadding_lands {
      expect plan.changes.all(change => unpadded(change.was).has(change.item))
    }
  }
}
