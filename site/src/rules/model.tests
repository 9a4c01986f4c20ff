// Compares a rehearsal with a plain gallery that has no timeline, and only counts seconds down.
import random { Rng }
import ./examples { Sketch }
import ./plan_undo { PlanUndo }
import ./playout { Phase }
import ./recovery { Change }
import ./rehearsal { Rehearsal }
import ./running_order { ChannelCount, RunningOrder, Setup }
import ./steps { Step, follow }
import ./story { Story }

data Remaining {
  story: Story,
  talk: Int,
  tape: Int,
  load: Int,
  is_dropped: Bool = false,
  // The talk and the drop that Undo plan would give it.
  before_plan: (Int, Bool)? = none,
}

type Action = step(Step) | undo_plan

// The first story in the queue is on air.
data Gallery { queue: List<Remaining>, channels: Int, hour: Int, now: Int = 0 }

fn Gallery.on_air(self) -> (Int, Phase)? {
  first = try @queue.first()
  if first.story.fixed_before_hour is some(seconds) and @hour - @now > seconds {
    return (first.story.id, :hold)
  }

  phase: Phase = if first.talk > 0 { :talk } else if first.load > 0 { :wait } else { :tape }
  (first.story.id, phase)
}

// The channels hold the next few tapes.
fn Gallery.in_channels(self) -> List<Int> {
  var ids = @queue.filter(it => it.tape > 0 and not it.is_dropped).map(it => it.story.id)
  ids.truncate(min(ids.size, @channels))
  ids
}

fn Gallery.cue_first_tapes(edit self) {
  held = @in_channels()
  for edit it in @queue {
    if held.has(it.story.id) { it.load = 0 }
  }
}

// A tape that has lost its channel has to load again from the start.
fn Gallery.eject(edit self) {
  held = @in_channels()
  for edit it in @queue {
    if not held.has(it.story.id) { it.load = it.story.load_time }
  }
}

fn Gallery.tick(edit self) {
  (_, phase) = @on_air() else return
  held = @in_channels()
  for edit it in @queue {
    if held.has(it.story.id) and it.load > 0 { it.load -= 1 }
  }

  if phase == :talk { @queue[0].talk -= 1 }
  if phase == :tape { @queue[0].tape -= 1 }
  while @queue.first() is some(it) and (it.is_dropped or it.talk + it.tape == 0) {
    _ = @queue.remove(0)
  }

  @now += 1
}

fn Gallery.end(take self) -> Int {
  while not @queue.is_empty() { @tick() }

  @now
}

// The gallery is told only the changes that the producer reads, and never sees a plan's outcome.
fn Gallery.carry_out(edit self, changes: [Change]) {
  if changes.is_empty() { return }
  for edit it in @queue { it.before_plan = none }

  for change in changes {
    at = @queue.find_where(it => it.story.id == change.item.story.id) else panic("It has gone out.")
    @queue[at].before_plan = (@queue[at].talk, @queue[at].is_dropped)
    @queue[at].is_dropped = change.action() == :drop
    @queue[at].talk = change.item.talk
  }
}

fn Gallery.undo_plan(edit self) {
  for at in 0..@queue.size {
    (talk, is_dropped) = @queue[at].before_plan.take() else continue
    if at == 0 { continue }
    @queue[at].talk = talk
    @queue[at].is_dropped = is_dropped
  }

  @eject()
}

fn Gallery.follow(edit self, step: Step, on_screen: Rehearsal) {
  phase = @on_air()?.1
  match step {
    :play(seconds) => for _ in 0..seconds { @tick() }
    :extend(seconds) => if phase == :talk { @queue[0].talk += seconds }
    :take_next => {
      if phase == :talk { @queue[0].talk = 1 }
      if phase == :tape { @queue[0].tape = 1 }
      if phase is some(:talk | :tape) { @tick() }
    }
    :toggle_drop(at) => if 0 < at < @queue.size and @queue[at].story.can_drop {
      @queue[at].is_dropped = not @queue[at].is_dropped
      @queue[at].before_plan = none
    }
    :set_talk(at, talk) => if 0 < at < @queue.size and talk >= @queue[at].story.shortest_talk {
      if talk != @queue[at].talk { @queue[at].before_plan = none }
      @queue[at].talk = talk
    }
    :move(from, before) => if 0 < from < @queue.size and before != from {
      next = @queue.get(before)?.story.id
      moved = @queue.remove(from)
      @queue.insert(max(@queue.find_where(it => it.story.id == next) else @queue.size, 1), moved)
    }
    :accept_plan(strategy, left_alone) =>
      @carry_out(recovery.propose(on_screen, strategy, left_alone).changes)
  }

  @eject()
}

test "a rehearsal agrees with a gallery that counts every second" (
  sketches: [Sketch],
  channels: ChannelCount,
  history: [Action],
) {
  compare(RunningOrder(Setup { minutes: 1, channels }, examples.from_sketches(sketches)), history)
}

test "a rehearsal agrees with the counting gallery through a long, full programme" (seed: u64) {
  var rng = random.new(seed)
  order = steps.random_order(edit rng)
  compare(order, random_history(edit rng))
}

test "a rehearsal agrees with the counting gallery through fixed starts" (seed: u64) {
  var rng = random.new(seed)
  order = steps.with_fixed_starts(steps.random_order(edit rng), edit rng)
  compare(order, random_history(edit rng))
}

// Has 60 steps, with Undo plan pressed after some of them.
fn random_history(edit rng: Rng) -> List<Action> {
  var history = List<Action>()
  for _ in 0..60 {
    history.push(:step(steps.random_step(edit rng)))
    if rng.below(5) == 0 { history.push(:undo_plan) }
  }

  history
}

// Follows a step, and keeps the plan's undo up to date as the page does.
fn follow_with_undo(edit rehearsal: Rehearsal, edit undo: PlanUndo?, step: Step) {
  before = copy rehearsal
  follow(edit rehearsal, step)
  changed = rehearsal.timeline.items().filter(item => not before.timeline.items().has(item))
  if step is :accept_plan(_, _) and not changed.is_empty() { undo = PlanUndo(before, rehearsal) }
  if step is :toggle_drop(_) | :set_talk(_, _) and edit undo is some(it) {
    for item in changed { it.forget(item.story.id) }
  }
}

fn compare(order: RunningOrder, history: [Action]) {
  channels = order.setup.channels
  var rehearsal = Rehearsal(order)
  queue = order.stories.map(story => Remaining {
    story,
    talk: story.talk,
    tape: story.tape,
    load: story.load_time,
  })

  var gallery = Gallery { queue, channels, hour: 60 * order.setup.minutes }
  gallery.cue_first_tapes()
  var undo: PlanUndo? = none
  for pressed in history {
    earlier = copy rehearsal
    match pressed {
      :step(step) => {
        follow_with_undo(edit rehearsal, edit undo, step)
        gallery.follow(step, earlier)
      }
      :undo_plan => {
        if undo.take() is some(it) { it.apply(edit rehearsal) }
        gallery.undo_plan()
      }
    }

    expect rehearsal.now == gallery.now
    expect rehearsal.on_air().map(shot => (shot.story.id, shot.phase)) == gallery.on_air()
    expect rehearsal.over() == gallery.end() - 60 * order.setup.minutes

    jobs = List.filled_by(
      channels,
      channel => playout.job_at(rehearsal.timeline, channel, rehearsal.now),
    )
    expect jobs.filter_map(job => job?.story.id).sorted() == gallery.in_channels().sorted()
    expect gone_out(rehearsal, earlier.now) == gone_out(earlier, earlier.now)
  }
}

// The shots that had started by this second.
fn gone_out(rehearsal: Rehearsal, second: Int) -> List<(Int, Phase, Int)> {
  started = playout.shots(rehearsal.timeline).filter(shot => shot.from <= second)
  started.map(shot => (shot.story.id, shot.phase, shot.from))
}
