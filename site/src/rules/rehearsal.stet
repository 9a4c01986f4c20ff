// A run-through of the programme. It plays its timeline to the second, so the timeline is both the
// record of what has gone out and the forecast of the rest.
import ./playout { Activity, Shot }
import ./reorder { asks_for_a_move, find_move, puts_before }
import ./running_order { RunningOrder, Setup }
import ./timeline { Deadline, Item, Slot, Timeline, backdates_no_load }

pub type Rehearsal {
  pub readonly setup: Setup,
  pub readonly timeline: Timeline,
  // The playhead, which is the second that's going out.
  pub readonly now: Int = 0,
}
  // Every tape is on one of the channels that the programme has.
  claim @timeline.fits_in(@setup.channels)
  claim @timeline.hour == 60 * @setup.minutes
  claim @timeline.repeats_no_story()
  claim @timeline.loads_promptly(@now)
  claim 0 <= @now <= @timeline.end
  // A story that's still to come is cut no further than the producer has marked that it can be.
  claim every slot in @timeline.slots {
    if slot.start > @now { is_as_marked(slot.item) }
  }
  // A fixed story is never dropped or cut to nothing, so a hold always leads to it.
  claim every slot in @timeline.slots {
    if slot.item.story.fixed_before_hour is not none {
      not slot.item.is_dropped and slot.item.talk + slot.item.tape > 0
    }
  }
  claim every method { carries_on(old self, self) }

pub spec fn is_as_marked(item: Item) -> Bool {
  item.talk >= item.story.shortest_talk
    and item.tape == item.story.tape
    and (item.story.can_drop or not item.is_dropped)
}

// `later` is the same run-through, with nothing behind the playhead rewritten. A story that has
// ended is untouched, and the one on air can change only in seconds that haven't gone out.
pub spec fn carries_on(earlier: Rehearsal, later: Rehearsal) -> Bool {
  later.now >= earlier.now
    and later.setup == earlier.setup
    and backdates_no_load(earlier.timeline, later.timeline, earlier.now)
    and later.timeline.slots.size == earlier.timeline.slots.size
    and every i, was in earlier.timeline.slots {
      if was.start <= earlier.now { airs_alike(later.timeline.slots[i], was, earlier.now) }
    }
}

spec fn airs_alike(slot: Slot, was: Slot, now: Int) -> Bool {
  if was.exact_end() <= now { return slot == was }
  differs_only_in_length(slot, was) and every second in 0..=now {
    playout.exact_phase_at(slot, second) == playout.exact_phase_at(was, second)
  }
}

// For each second that the viewers have seen, the record still has the shot that they saw.
pub proof fn what_went_out_stays(earlier: Rehearsal, later: Rehearsal, second: Int) {
  require carries_on(earlier, later) and second <= earlier.now
  claim if playout.shot_at(earlier.timeline, second) is some(seen) {
    playout.shot_at(later.timeline, second) is some(shot) and shot == Shot { ..seen, to: shot.to }
  }

  if playout.shot_at(earlier.timeline, second) is some(seen) {
    slot = later.timeline.slots[seen.position]
    prove airs_alike(slot, earlier.timeline.slots[seen.position], earlier.now)
    prove playout.exact_phase_at(slot, second) == seen.phase
    if playout.shot_at(later.timeline, second) is some(shot) {
      prove shot.position == seen.position
      prove playout.exact_phase_at(slot, shot.from) == seen.phase
      prove playout.exact_phase_at(slot, seen.from) == seen.phase
    }
  }
}

// What holds for each action holds for any number of them.
pub proof fn carrying_on_adds_up(first: Rehearsal, middle: Rehearsal, last: Rehearsal) {
  require carries_on(first, middle) and carries_on(middle, last)
  claim carries_on(first, last)
}

pub fn Rehearsal.new(order: RunningOrder) -> Rehearsal {
  // It starts at the top, with every story just as it was planned.
  claim result.now == 0 and result.setup == order.setup
  claim result.timeline.items()
    == order.stories.map(story => Item { story, talk: story.talk, tape: story.tape })
  claim result.timeline.cues_first_tapes(order.setup.channels)

  items = order.stories.map(story => Item(story))
  Rehearsal {
    setup: order.setup,
    timeline: Timeline(items, order.setup.channels, order.setup.length()),
  }
}

pub fn Rehearsal.is_finished(self) -> Bool { @now >= @timeline.end }

pub fn Rehearsal.on_air(self) -> Shot? { playout.shot_at(@timeline, @now) }

// Whatever has been pressed, all that goes out of a fixed story before its time is its hold, and a
// hold is never on air at any other time.
pub proof fn no_fixed_story_starts_early(rehearsal: Rehearsal, second: Int) {
  claim if playout.shot_at(rehearsal.timeline, second) is some(shot) {
    (shot.phase == :hold)
      == (shot.story.fixed_before_hour is some(seconds)
        and second < 60 * rehearsal.setup.minutes - seconds)
  }
}

// The channel that the on-air monitor names is shown playing that tape, or still loading it if the
// viewers are waiting, and the two count down to the same second.
pub proof fn the_channel_agrees_with_the_monitor(rehearsal: Rehearsal) {
  claim if rehearsal.on_air() is some(shot) and shot.phase is :wait | :tape {
    shot.channel is some(channel)
      and playout.job_at(rehearsal.timeline, channel, rehearsal.now) is some(job)
      and job.story == shot.story
      and job.to == shot.to
      and job.activity == if shot.phase == :tape { Activity.playing } else { Activity.loading }
  }
}

// The next shot that anyone means to show, so never a hold or a wait.
pub fn Rehearsal.next_up(self) -> Shot? {
  claim (result is not none) == (@on_air() is some(shot) and shot.to < @timeline.end)
  claim if result is some(next) and @on_air() is some(shot) {
    is_first_meant_from(next, @timeline, shot.to)
  }

  @shot_meant_at((try @on_air()).to)
}

// What's next up before the programme starts.
pub fn Rehearsal.opening_shot(self) -> Shot? {
  claim (result is not none) == (@timeline.end > 0)
  claim if result is some(shot) { is_first_meant_from(shot, @timeline, 0) }

  @shot_meant_at(0)
}

fn Rehearsal.shot_meant_at(self, second: Int) -> Shot? {
  first = try playout.shot_at(@timeline, second)
  shot = if first.phase == :hold { try playout.shot_at(@timeline, first.to) } else { first }
  if shot.phase == :wait { playout.shot_at(@timeline, shot.to) } else { shot }
}

// The shot isn't a hold or a wait, and nothing comes between `second` and it but its own story's.
spec fn is_first_meant_from(shot: Shot, timeline: Timeline, second: Int) -> Bool {
  slot = timeline.slots.get(shot.position) else return false
  shot.phase is :talk | :tape
    and playout.is_shot_of(shot, timeline)
    and second <= shot.from
    and every between in second..shot.from {
      playout.exact_phase_at(slot, between) is some(:hold | :wait)
    }
}

// How many seconds past the hour the programme will end. It's negative if the programme is under.
pub fn Rehearsal.over(self) -> Int {
  claim result == @timeline.slots.sum(slot => slot.exact_length()) - 60 * @setup.minutes

  @timeline.end - @setup.length()
}

// When the story at this position has to start, for its part to end on its deadline.
// That takes each wait as it stands, though another start might change it.
pub fn Rehearsal.back_time(self, position: Size) -> Int {
  require position < @timeline.slots.size
  spec deadline = @timeline.deadline_after(position)
  claim result
      + @timeline.slots[position..deadline.position].sum(slot => slot.exact_length())
      - @timeline.slots[position].exact_hold()
    == deadline.due

  @timeline.slots[position].talk_start() - @timeline.deadline_after(position).over
}

// How many stories the playhead has reached, which includes the one that's on air.
pub fn Rehearsal.reached(self) -> Size {
  claim result <= @timeline.slots.size
  claim every i, slot in @timeline.slots { (i < result) == (slot.start <= @now) }

  @timeline.slots.find_where(slot => slot.start > @now) else @timeline.slots.size
}

pub fn Rehearsal.to_come(self) -> [Slot] { @timeline.slots[@reached()..] }

// The fixed starts that the playhead hasn't reached, in order, and then the hour.
pub fn Rehearsal.deadlines_to_come(self) -> List<Deadline> {
  claim every deadline in result {
    @reached() <= deadline.position <= @timeline.slots.size
      and @timeline.deadline_at(deadline.position) == deadline
  }

  claim every position in @reached()..=@timeline.slots.size {
    if @timeline.deadline_at(position) is some(deadline) { result.has(deadline) }
  }

  var found = List<Deadline>()
  for position in @reached()..=@timeline.slots.size {
    if @timeline.deadline_at(position) is some(deadline) { found.push(deadline) }
  }

  found
}

// The tapes that will keep the viewers waiting, or are doing so now.
pub fn Rehearsal.late_tapes(self) -> List<Slot> {
  claim result == @timeline.slots.filter(slot => is_late(slot, @now))

  // No holding caption goes on air without a warning.
  claim every slot in @timeline.slots {
    every second in @now..@timeline.end {
      if playout.exact_phase_at(slot, second) == :wait { result.has(slot) }
    }
  }

  @timeline.slots.filter(slot => slot.wait() > 0 and slot.tape_start() > @now)
}

// Its load ends after its introduction does, and hasn't ended yet.
spec fn is_late(slot: Slot, now: Int) -> Bool {
  slot.booking is some(booking)
    and booking.from + slot.item.story.load_time
      > max(slot.start + slot.exact_hold() + slot.item.talk, now)
}

// The tapes that would be late in `outcome`, but for those that are just as late already.
pub fn Rehearsal.newly_late_tapes(self, outcome: Rehearsal) -> List<Slot> {
  claim every slot in result {
    outcome.timeline.slots.has(slot) and is_late(slot, outcome.now)
  }

  // Each of them is warned of, here or by `late_tapes`, and with the right wait.
  claim every slot in outcome.timeline.slots {
    if is_late(slot, outcome.now) {
      result.has(slot) != any known in @timeline.slots {
        is_late(known, @now)
          and known.item.story.id == slot.item.story.id
          and known.exact_wait() == slot.exact_wait()
      }
    }
  }

  late = @late_tapes()
  outcome.late_tapes().filter(slot => {
    not late.any(known => known.item.story.id == slot.item.story.id and known.wait() == slot.wait())
  })
}

pub fn Rehearsal.advance(edit self, seconds: Size) {
  // Time passing never changes the forecast.
  claim identical(@timeline, old @timeline)
  claim @now == min(old @now + seconds, @timeline.end)

  @now = min(@now + seconds, @timeline.end)
}

// A tape can't run for longer than it is, so only talk can be extended.
pub fn Rehearsal.can_extend(self) -> Bool { @on_air()?.phase == :talk }

pub fn Rehearsal.extend(edit self, seconds: Size) {
  claim @now == old @now
  claim if old @on_air() is some(shot) and shot.phase == :talk {
    retimes(old self, self, shot.position, seconds, 0)
  } else {
    identical(self, old self)
  }

  shot = @on_air() else return
  if not @can_extend() { return }
  var items = @timeline.items()
  items[shot.position].talk += seconds
  @timeline = @timeline_from(shot.position, items)
}

pub fn Rehearsal.can_take(self) -> Bool { @on_air()?.phase is some(:talk | :tape) }

// Cuts to the next shot. The second that's going out finishes first, so a shot that has been seen
// never vanishes from the record.
pub fn Rehearsal.take_next(edit self) {
  // The shot loses just the seconds that hadn't gone out.
  claim if old @on_air() is some(shot) and shot.phase is :talk | :tape {
    @now == old @now + 1
      and if shot.phase == :talk {
        retimes(old self, self, shot.position, @now - shot.to, 0)
      } else {
        retimes(old self, self, shot.position, 0, @now - shot.to)
      }
  } else {
    identical(self, old self)
  }

  shot = @on_air() else return
  aired = @now + 1 - shot.from
  var items = @timeline.items()
  match shot.phase {
    :talk => items[shot.position].talk = aired
    :tape => items[shot.position].tape = aired
    :hold | :wait => return
  }

  @timeline = @timeline_from(shot.position, items)
  @advance(1)
}

// The story at `position` gains this much talk and tape, and keeps its start, channel and load.
// Those before it are untouched, and those after it keep their order and lengths.
spec fn retimes(earlier: Rehearsal, later: Rehearsal, position: Int, talk: Int, tape: Int) -> Bool {
  later.timeline.slots.size == earlier.timeline.slots.size
    and every i, was in earlier.timeline.slots {
      slot = later.timeline.slots[i]
      if i < position {
        slot == was
      } else if i > position {
        slot.item == was.item
      } else {
        differs_only_in_length(slot, was)
          and slot.item.talk == was.item.talk + talk
          and slot.item.tape == was.item.tape + tape
      }
    }
}

spec fn differs_only_in_length(slot: Slot, was: Slot) -> Bool {
  slot == Slot { ..was, item: Item { ..was.item, talk: slot.item.talk, tape: slot.item.tape } }
}

// Puts a story that's still to come just before the one whose id is `before`, or last if that's
// none. If the playhead has reached that one, the story becomes the next to come.
pub fn Rehearsal.move(edit self, id: Int, before: Int?) {
  spec was = old @timeline.items()
  spec ids = was.map(item => item.story.id)
  spec reached = old @reached()
  claim keeps_the_past(old self, self)

  // No story is lost, doubled or cut.
  claim is_permutation(@timeline.items(), was)

  claim puts_before(was, @timeline.items(), ids, id, before, reached)
  claim identical(self, old self) or asks_for_a_move(ids, id, before, reached)

  var items = @timeline.items()
  move = find_move(items.map(item => item.story.id), id, before, @reached()) else return
  move.apply(edit items)
  @timeline = @forecast(items)
  prove @timeline.items() == items
}

// Carries out a recovery plan, Undo plan, or a cut or restore that's made by hand. `items` has
// every story as it's to be played. If any of that breaks a rule, the whole of it is refused.
pub fn Rehearsal.revise(edit self, items: [Item]) -> Bool {
  claim result == (old self).allows(items)
  claim if result {
    every i, item in items { @timeline.slots[i].item == item }
  } else {
    identical(self, old self)
  }

  claim keeps_the_past(old self, self)
  claim keeps_to_the_marks(old self, self)

  if not @allows(items) { return false }
  @timeline = @forecast(items)
  true
}

// Every story that had started has the same place, times, lengths and channel as before, and no
// other has been given a head start on its load.
pub spec fn keeps_the_past(earlier: Rehearsal, later: Rehearsal) -> Bool {
  later.now == earlier.now
    and later.setup == earlier.setup
    and backdates_no_load(earlier.timeline, later.timeline, earlier.now)
    and later.timeline.slots.size == earlier.timeline.slots.size
    and every i, slot in earlier.timeline.slots {
      if slot.start <= earlier.now { later.timeline.slots[i] == slot }
    }
}

// No story is lost, and none is cut further than the producer has marked that it can be.
pub spec fn keeps_to_the_marks(earlier: Rehearsal, later: Rehearsal) -> Bool {
  later.timeline.slots.size == earlier.timeline.slots.size
    and every i, slot in earlier.timeline.slots {
      (was, item) = (slot.item, later.timeline.slots[i].item)
      item.story == was.story
        and item.tape == was.tape
        and item.talk >= min(was.talk, was.story.shortest_talk)
        and (was.story.can_drop or was.is_dropped or not item.is_dropped)
    }
}

pub fn Rehearsal.allows(self, items: [Item]) -> Bool {
  items.size == @timeline.slots.size and every i, slot in @timeline.slots {
    items[i] == slot.item or (slot.start > @now and respects_marks(items[i], slot.item))
  }
}

fn respects_marks(item: Item, was: Item) -> Bool {
  item.story == was.story
    and item.tape == was.tape
    and item.talk >= was.story.shortest_talk
    and (was.story.can_drop or not item.is_dropped)
}

// What the timeline would be if the stories that are still to come were played as `items` has them.
pub fn Rehearsal.forecast(self, items: [Item]) -> Timeline { @timeline_from(@reached(), items) }

fn Rehearsal.timeline_from(self, position: Size, items: [Item]) -> Timeline {
  @timeline.revised(position, items[position..], @now, @setup.channels)
}
