// Compares a rehearsal with a plain gallery that has no timeline, and only counts seconds down.
import random
import ./examples { Sketch }
import ./playout { Part }
import ./recovery { Change }
import ./rehearsal { Rehearsal }
import ./running_order { ChannelCount, RunningOrder, Setup }
import ./steps { Step, follow }
import ./story { Story }

data Remaining { story: Story, talk: Int, tape: Int, load: Int, is_dropped: Bool = false }

// The first story in the queue is on air.
data Gallery { queue: List<Remaining>, channels: Int, hour: Int, now: Int = 0 }

fn Gallery.on_air(self) -> (Int, Part)? {
  first = try @queue.first()
  if first.story.fixed_before_hour is some(seconds) and @hour - @now > seconds {
    return (first.story.id, :hold)
  }

  part: Part = if first.talk > 0 { :talk } else if first.load > 0 { :wait } else { :tape }
  (first.story.id, part)
}

// The channels hold the next few tapes.
fn Gallery.in_channels(self) -> List<Int> {
  var ids = @queue.filter(it => it.tape > 0 and not it.is_dropped).map(it => it.story.id)
  ids.truncate(min(ids.size, @channels))
  ids
}

fn Gallery.cue_first_tapes(edit self) {
  held = @in_channels()
  for edit it in @queue {
    if held.has(it.story.id) { it.load = 0 }
  }
}

// A tape that has lost its channel has to load again from the start.
fn Gallery.eject(edit self) {
  held = @in_channels()
  for edit it in @queue {
    if not held.has(it.story.id) { it.load = it.story.load_time }
  }
}

fn Gallery.tick(edit self) {
  (_, part) = @on_air() else return
  held = @in_channels()
  for edit it in @queue {
    if held.has(it.story.id) and it.load > 0 { it.load -= 1 }
  }

  if part == :talk { @queue[0].talk -= 1 }
  if part == :tape { @queue[0].tape -= 1 }
  while @queue.first() is some(it) and (it.is_dropped or it.talk + it.tape == 0) {
    _ = @queue.remove(0)
  }

  @now += 1
}

fn Gallery.end(take self) -> Int {
  while not @queue.is_empty() { @tick() }

  @now
}

// The gallery is told only the changes that the producer reads, and never sees a plan's outcome.
fn Gallery.carry_out(edit self, changes: [Change]) {
  for change in changes {
    at = @queue.find_where(it => it.story.id == change.item.story.id) else panic("It has gone out.")
    @queue[at].is_dropped = change.action() == :drop
    @queue[at].talk = change.item.talk
  }
}

fn Gallery.follow(edit self, step: Step, on_screen: Rehearsal) {
  part = @on_air()?.1
  match step {
    :play(seconds) => for _ in 0..seconds { @tick() }
    :extend(seconds) => if part == :talk { @queue[0].talk += seconds }
    :take_next => {
      if part == :talk { @queue[0].talk = 1 }
      if part == :tape { @queue[0].tape = 1 }
      if part is some(:talk | :tape) { @tick() }
    }
    :toggle_drop(at) => if 0 < at < @queue.size and @queue[at].story.can_drop {
      @queue[at].is_dropped = not @queue[at].is_dropped
    }
    :set_talk(at, talk) => if 0 < at < @queue.size and talk >= @queue[at].story.shortest_talk {
      @queue[at].talk = talk
    }
    :move(from, to) => if 0 < from < @queue.size and 0 < to < @queue.size {
      moved = @queue.remove(from)
      @queue.insert(to, moved)
    }
    :accept_plan(strategy, spared) =>
      @carry_out(recovery.propose(on_screen, strategy, spared).changes)
  }

  @eject()
}

test "a rehearsal agrees with a gallery that counts every second" (
  sketches: [Sketch],
  channels: ChannelCount,
  history: [Step],
) {
  compare(RunningOrder(Setup { minutes: 1, channels }, examples.from_sketches(sketches)), history)
}

test "they still agree through a long run of a full programme" (seed: u64) {
  var rng = random.new(seed)
  order = steps.random_order(edit rng)
  compare(order, List.filled_by(60, _ => steps.random_step(edit rng)))
}

test "and through one that has fixed starts" (seed: u64) {
  var rng = random.new(seed)
  order = steps.with_fixed_starts(steps.random_order(edit rng), edit rng)
  compare(order, List.filled_by(60, _ => steps.random_step(edit rng)))
}

fn compare(order: RunningOrder, history: [Step]) {
  channels = order.setup.channels
  var rehearsal = Rehearsal(order)
  queue = order.stories.map(story => Remaining {
    story,
    talk: story.talk,
    tape: story.tape,
    load: story.load_time,
  })

  var gallery = Gallery { queue, channels, hour: 60 * order.setup.minutes }
  gallery.cue_first_tapes()
  for step in history {
    earlier = copy rehearsal
    follow(edit rehearsal, step)
    gallery.follow(step, earlier)
    expect rehearsal.now == gallery.now
    expect rehearsal.on_air().map(shot => (shot.story.id, shot.part)) == gallery.on_air()
    expect rehearsal.over() == gallery.end() - 60 * order.setup.minutes

    jobs = List.filled_by(
      channels,
      channel => playout.job_at(rehearsal.timeline, channel, rehearsal.now),
    )
    expect jobs.filter_map(job => job?.story.id).sorted() == gallery.in_channels().sorted()
    expect gone_out(rehearsal, earlier.now) == gone_out(earlier, earlier.now)
  }
}

// The shots that had started by this second.
fn gone_out(rehearsal: Rehearsal, second: Int) -> List<(Int, Part, Int)> {
  started = playout.shots(rehearsal.timeline).filter(shot => shot.from <= second)
  started.map(shot => (shot.story.id, shot.part, shot.from))
}
