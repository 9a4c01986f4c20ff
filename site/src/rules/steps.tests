// All that a producer can do to a rehearsal, for tests to generate.
import random { Rng }
import ./examples { Few, Sketch }
import ./recovery { Strategy }
import ./rehearsal { Rehearsal }
import ./running_order { RunningOrder, Setup }

// A step's positions count from the story that's on air. A move puts the first before the second.
pub type Step =
  | play(Few)
  | extend(Few)
  | take_next
  | toggle_drop(Few)
  | set_talk(Few, Few)
  | move(Few, Few)
  | accept_plan(Strategy, left_alone: List<Few>)

pub fn follow(edit rehearsal: Rehearsal, step: Step) {
  on_air = rehearsal.on_air()?.position else return
  var items = rehearsal.timeline.items()
  match step {
    :play(seconds) => rehearsal.advance(seconds)
    :extend(seconds) => rehearsal.extend(seconds)
    :take_next => rehearsal.take_next()
    :toggle_drop(at) => if on_air + at < items.size {
      items[on_air + at].is_dropped = not items[on_air + at].is_dropped
      _ = rehearsal.revise(items)
    }
    :set_talk(at, talk) => if on_air + at < items.size {
      items[on_air + at].talk = talk
      _ = rehearsal.revise(items)
    }
    :move(from, before) => if items.get(on_air + from) is some(item) {
      rehearsal.move(item.story.id, items.get(on_air + before)?.story.id)
    }
    :accept_plan(strategy, left_alone) =>
      rehearsal = recovery.propose(rehearsal, strategy, left_alone).outcome
  }
}

// Has 6 to 14 stories, and is within a minute of its length.
pub fn random_order(edit rng: Rng) -> RunningOrder {
  sketches = List.filled_by(6 + rng.below(9), _ => Sketch {
    talk: rng.below(10),
    slack: rng.below(10),
    tape: rng.below(3).clamp(0, 1) * rng.below(10),
    load_time: rng.below(10),
    can_drop: rng.below(2) == 0,
  })

  var order = RunningOrder(Setup { channels: 2 + rng.below(3) }, examples.from_sketches(sketches))
  order.setup.minutes = max(Rehearsal(order).timeline.end / 60 + rng.below(2), 1)
  order
}

// Fixes one to three stories, mostly within `spread` seconds of when they're reached. The others
// may be out of order, or before the programme's start.
pub fn with_fixed_starts(
  take order: RunningOrder,
  edit rng: Rng,
  spread: Int = 15,
) -> RunningOrder {
  for _ in 0..=rng.below(3) {
    slot = Rehearsal(order).timeline.slots[rng.below(order.stories.size)]
    length = order.setup.length()
    near = length - slot.start + rng.below(2 * spread + 1) - spread
    before_hour = if near <= 0 or rng.below(8) == 0 { 1 + rng.below(length + 10) } else { near }
    _ = order.save(examples.fixed(slot.item.story, before_hour), slot.item.story)
  }

  order
}

pub fn random_ids(edit rng: Rng) -> List<Few> { List.filled_by(rng.below(4), _ => rng.below(10)) }

pub fn random_step(edit rng: Rng) -> Step {
  match rng.below(7) {
    0 => :play(rng.below(10))
    1 => :extend(rng.below(10))
    2 => :take_next
    3 => :toggle_drop(rng.below(6))
    4 => :set_talk(rng.below(6), rng.below(10))
    5 => :move(rng.below(6), rng.below(6))
    else => :accept_plan(Strategy.all[rng.below(2)], random_ids(edit rng))
  }
}
