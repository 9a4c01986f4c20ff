// Compares a rehearsal with a plain gallery that has no timeline, and only counts seconds down.
import ./examples { Few, Sketch }
import ./playout { Part }
import ./rehearsal { Rehearsal }
import ./running_order { ChannelCount, RunningOrder, Setup }
import ./story { Story }

data Remaining { story: Story, talk: Int, tape: Int, load: Int, is_dropped: Bool = false }

// The first story in the queue is on air.
data Gallery { queue: List<Remaining>, channels: Int, now: Int = 0 }

fn Gallery.on_air(self) -> (Int, Part)? {
  first = try @queue.first()
  part: Part = if first.talk > 0 { :talk } else if first.load > 0 { :wait } else { :tape }
  (first.story.id, part)
}

// The channels hold the next few tapes.
fn Gallery.in_channels(self) -> List<Int> {
  var ids = @queue.filter(it => it.tape > 0 and not it.is_dropped).map(it => it.story.id)
  ids.truncate(min(ids.size, @channels))
  ids
}

// A tape that has lost its channel has to load again from the start.
fn Gallery.eject(edit self) {
  held = @in_channels()
  for edit it in @queue {
    if not held.has(it.story.id) { it.load = it.story.load_time }
  }
}

fn Gallery.tick(edit self) {
  (_, part) = @on_air() else return
  held = @in_channels()
  for edit it in @queue {
    if held.has(it.story.id) and it.load > 0 { it.load -= 1 }
  }

  if part == :talk { @queue[0].talk -= 1 }
  if part == :tape { @queue[0].tape -= 1 }
  while @queue.first() is some(it) and (it.is_dropped or it.talk + it.tape == 0) {
    _ = @queue.remove(0)
  }

  @now += 1
}

fn Gallery.end(take self) -> Int {
  while not @queue.is_empty() { @tick() }

  @now
}

type Step =
  | play(Few)
  | extend(Few)
  | take_next
  | toggle_drop(Few)
  | set_talk(Few, Few)
  | move(Few, Few)

// A step's positions count from the story that's on air.
fn Gallery.follow(edit self, step: Step) {
  part = @on_air()?.1
  match step {
    :play(seconds) => for _ in 0..seconds { @tick() }
    :extend(seconds) => if part == :talk { @queue[0].talk += seconds }
    :take_next => {
      if part == :talk { @queue[0].talk = 1 }
      if part == :tape { @queue[0].tape = 1 }
      if part != :wait { @tick() }
    }
    :toggle_drop(at) => if 0 < at < @queue.size and @queue[at].story.can_drop {
      @queue[at].is_dropped = not @queue[at].is_dropped
    }
    :set_talk(at, talk) => if 0 < at < @queue.size and talk >= @queue[at].story.shortest_talk {
      @queue[at].talk = talk
    }
    :move(from, to) => if 0 < from < @queue.size and 0 < to < @queue.size {
      moved = @queue.remove(from)
      @queue.insert(to, moved)
    }
  }

  @eject()
}

fn follow(edit rehearsal: Rehearsal, step: Step) {
  on_air = rehearsal.on_air()?.position else return
  var items = rehearsal.timeline.items()
  match step {
    :play(seconds) => rehearsal.advance(seconds)
    :extend(seconds) => rehearsal.extend(seconds)
    :take_next => rehearsal.take_next()
    :toggle_drop(at) => if on_air + at < items.size {
      items[on_air + at].is_dropped = not items[on_air + at].is_dropped
      _ = rehearsal.revise(items)
    }
    :set_talk(at, talk) => if on_air + at < items.size {
      items[on_air + at].talk = talk
      _ = rehearsal.revise(items)
    }
    :move(from, to) => if items.get(on_air + from) is some(item) {
      rehearsal.move(item.story.id, on_air + to)
    }
  }
}

test "a rehearsal agrees with a gallery that counts every second" (
  sketches: [Sketch],
  channels: ChannelCount,
  steps: [Step],
) {
  stories = examples.from_sketches(sketches)
  var rehearsal = Rehearsal(RunningOrder(Setup { minutes: 1, channels }, stories))
  queue = stories.map(story => Remaining {
    story,
    talk: story.talk,
    tape: story.tape,
    load: story.load_time,
  })

  var gallery = Gallery { queue, channels }
  for step in steps {
    earlier = copy rehearsal
    follow(edit rehearsal, step)
    gallery.follow(step)
    expect rehearsal.now == gallery.now
    expect rehearsal.on_air().map(shot => (shot.story.id, shot.part)) == gallery.on_air()
    expect rehearsal.over() == gallery.end() - 60

    jobs = List.filled_by(
      channels,
      channel => playout.job_at(rehearsal.timeline, channel, rehearsal.now),
    )
    expect jobs.filter_map(job => job?.story.id).sorted() == gallery.in_channels().sorted()
    expect gone_out(rehearsal, earlier.now) == gone_out(earlier, earlier.now)
  }
}

// The shots that had started by this second.
fn gone_out(rehearsal: Rehearsal, second: Int) -> List<(Int, Part, Int)> {
  started = playout.shots(rehearsal.timeline).filter(shot => shot.from <= second)
  started.map(shot => (shot.story.id, shot.part, shot.from))
}
