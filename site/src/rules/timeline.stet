// Lays stories out in time, and books a playback channel for each tape.
import ./running_order { ChannelCount }
import ./story { Story }

// A story as it's being played this time, which may not be as it was planned.
pub data Item { story: Story, talk: Size, tape: Size, is_dropped: Bool = false }

pub fn Item.new(story: Story) -> Item { Item { story, talk: story.talk, tape: story.tape } }

pub fn Item.airtime(self) -> Int {
  if @is_dropped { 0 } else { @talk + @tape }
}

pub fn Item.needs_channel(self) -> Bool { @tape > 0 and not @is_dropped }

// A channel is booked from the second that it starts loading a tape until that tape has played.
// That second is negative for a tape that was cued before the programme.
pub data Booking { channel: Size, from: Int }

pub fn channel_name(channel: Int) -> Str { ["A", "B", "C", "D"][channel] }

// An item's place in time, from the second that it's reached. If it's fixed, it's held from then
// until it's `due`. Next comes its talk, then any wait for its tape to load, and then the tape.
pub data Slot { item: Item, start: Int, due: Int?, booking: Booking? }

// The claims have these definitions of their own, so that a slip in the code's sums can't change
// both.
pub spec fn Slot.exact_hold(self) -> Int {
  if @due is some(due) and due > @start and not @item.is_dropped { due - @start } else { 0 }
}

// A wait is whatever is left of the load when the introduction ends.
pub spec fn Slot.exact_wait(self) -> Int {
  booking = @booking else return 0
  talk = if @item.is_dropped { 0 } else { @item.talk }
  max(booking.from + @item.story.load_time - @start - @exact_hold() - talk, 0)
}

pub spec fn Slot.exact_length(self) -> Int {
  @exact_hold() + @exact_wait() + if @item.is_dropped { 0 } else { @item.talk + @item.tape }
}

pub spec fn Slot.exact_end(self) -> Int { @start + @exact_length() }

pub fn Slot.talk_start(self) -> Int {
  if @item.is_dropped { @start } else { max(@start, @due else @start) }
}

// For how long the viewers look at a holding caption because the story was reached early.
pub fn Slot.hold(self) -> Int {
  claim result == @exact_hold()

  @talk_start() - @start
}

pub fn Slot.talk_end(self) -> Int {
  if @item.is_dropped { @start } else { @talk_start() + @item.talk }
}

pub fn Slot.loaded_at(self) -> Int? { (try @booking).from + @item.story.load_time }

pub fn Slot.tape_start(self) -> Int {
  if @loaded_at() is some(ready) { max(ready, @talk_end()) } else { @talk_end() }
}

// For how long the viewers look at a holding caption because the tape had no time to load.
pub fn Slot.wait(self) -> Int {
  claim result == @exact_wait()

  @tape_start() - @talk_end()
}

pub fn Slot.end(self) -> Int {
  claim result == @exact_end()

  @start + @length()
}

pub fn Slot.length(self) -> Int {
  claim result == @exact_length()
  claim @item.is_dropped or @start + result == @tape_start() + @item.tape

  @hold() + @item.airtime() + @wait()
}

pub fn Slot.is_on(self, channel: Int) -> Bool {
  @booking is some(booking) and booking.channel == channel
}

// `hour` is the second at which the bulletin is due.
pub type Timeline {
  pub readonly hour: Int,
  pub readonly slots: List<Slot> = [],
  pub readonly end: Int = 0,
}
  // A story is due at a time just if it's fixed, and that time keeps its distance from the hour.
  claim every slot in @slots {
    match slot.item.story.fixed_before_hour {
      some(seconds) => slot.due is some(due) and due + seconds == @hour
      none => slot.due is none
    }
  }
  // Each story is reached on the very second that those before it have used up.
  claim every i, slot in @slots { slot.start == @slots[..i].sum(it => it.exact_length()) }
  claim @end == @slots.sum(it => it.exact_length())
  claim every slot in @slots { slot.exact_end() <= @end }
  // A dropped story gives back all of its time, and that includes a report's introduction.
  claim every slot in @slots {
    if slot.item.is_dropped { slot.exact_end() == slot.start }
  }
  // Every tape that's to be played has a channel, and nothing else has one.
  claim every slot in @slots {
    (slot.booking is not none) == (slot.item.tape > 0 and not slot.item.is_dropped)
  }
  claim every later in 0..@slots.size {
    every earlier in 0..later { follows(@slots[later], @slots[earlier]) }
  }

// Stories don't overlap, and a channel doesn't start loading until its earlier tapes have played.
spec fn follows(later: Slot, earlier: Slot) -> Bool {
  earlier.exact_end() <= later.start
    and if later.booking is some(booking) and earlier.is_on(booking.channel) {
      earlier.exact_end() <= booking.from
    } else {
      true
    }
}

// No tape is booked on a channel beyond the first `channels`.
pub spec fn Timeline.fits_in(self, channels: Int) -> Bool {
  every slot in @slots {
    if slot.booking is some(booking) { booking.channel < channels }
  }
}

pub spec fn Timeline.repeats_no_story(self) -> Bool {
  every later in 0..@slots.size {
    every earlier in 0..later { @slots[earlier].item.story.id != @slots[later].item.story.id }
  }
}

// No load is put off beyond both `now` and its story's start.
pub spec fn Timeline.loads_promptly(self, now: Int) -> Bool {
  every slot in @slots {
    if slot.booking is some(booking) { booking.from <= max(now, slot.start) }
  }
}

// A load can't be begun in the past. So any that `later` dates before `now` is one that `earlier`
// had too, of the same tape, on the same channel and from the same second.
pub spec fn backdates_no_load(earlier: Timeline, later: Timeline, now: Int) -> Bool {
  every slot in later.slots {
    if slot.booking is some(booking) and booking.from < now {
      any was in earlier.slots {
        was.item.story.id == slot.item.story.id and was.booking == booking
      }
    }
  }
}

// The first tapes are cued, one in each channel from A onward, and no other has a head start.
pub spec fn Timeline.cues_first_tapes(self, channels: Int) -> Bool {
  every i, slot in @slots {
    if slot.booking is some(booking) {
      tapes_before = @slots[..i].count(it => it.booking is not none)
      if tapes_before < channels {
        booking.channel == tapes_before and booking.from + slot.item.story.load_time == 0
      } else {
        booking.from >= 0
      }
    }
  }
}

pub fn Timeline.new(items: [Item], channels: ChannelCount, hour: Int) -> Timeline {
  claim result.slots.size == items.size and result.hour == hour
  claim every i, item in items { result.slots[i].item == item }
  claim result.fits_in(channels) and result.loads_promptly(0)
  claim result.cues_first_tapes(channels)

  var timeline = Timeline { hour }, tapes = 0
  for i, item in items {
    invariant tapes == timeline.slots.count(it => it.booking is not none)
    invariant timeline.fits_in(min(tapes, channels))

    booking: Booking? = if not item.needs_channel() {
      none
    } else if tapes < channels {
      Booking { channel: tapes, from: -item.story.load_time }
    } else {
      timeline.best_booking(items[i..], Map(), 0, channels)
    }

    timeline.append(item, booking)
    if booking is not none { tapes += 1 }
  }

  timeline
}

pub fn Timeline.items(self) -> List<Item> { @slots.map(slot => slot.item) }

pub fn Timeline.total_wait(self) -> Int { @wait_before(@slots.size) }

pub fn Timeline.wait_before(self, position: Size) -> Int {
  @slots[..position].sum(slot => slot.wait())
}

// What a part of the programme has to end by: the time of the fixed `story` at `position`, or the
// hour if that's past the last story. `over` is how late it's reached, and is negative if it's
// early.
pub data Deadline { key position: Size, story: Story?, due: Int, over: Int }

pub fn Timeline.deadline_at(self, position: Size) -> Deadline? {
  require position <= @slots.size
  claim (result is not none) == @has_deadline_at(position)
  claim if result is some(deadline) {
    deadline.position == position
      and deadline.story == @slots.get(position)?.item.story
      and deadline.due == @hour - (deadline.story?.fixed_before_hour else 0)
      and deadline.due + deadline.over == @slots[..position].sum(slot => slot.exact_length())
  }

  slot = @slots.get(position)
    else return Deadline { position, story: none, due: @hour, over: @end - @hour }
  due = try slot.due
  Deadline { position, story: slot.item.story, due, over: slot.start - due }
}

pub spec fn Timeline.has_deadline_at(self, position: Int) -> Bool {
  position == @slots.size or @slots.get(position)?.item.story.fixed_before_hour is not none
}

// The deadline of the part that the story at this position is in.
pub fn Timeline.deadline_after(self, position: Size) -> Deadline {
  require position < @slots.size
  claim position < result.position <= @slots.size and @deadline_at(result.position) == result
  claim every between in position + 1..result.position { not @has_deadline_at(between) }

  for later in position + 1..=@slots.size {
    if @deadline_at(later) is some(deadline) { return deadline }
  }

  panic("The hour is a deadline.")
}

// The timeline that results if, at the second `now`, everything after the first `kept` slots is
// replaced by `items`.
pub fn Timeline.revised(
  self,
  kept: Size,
  items: [Item],
  now: Int,
  channels: ChannelCount,
) -> Timeline {
  require kept <= @slots.size
  claim result.slots.size == kept + items.size and result.hour == @hour
  claim every i in 0..kept { result.slots[i] == @slots[i] }
  claim every i, item in items { result.slots[kept + i].item == item }
  claim (result.slots.get(kept)?.start else result.end) == (@slots.get(kept)?.start else @end)
  claim if @fits_in(channels) { result.fits_in(channels) }
  claim if @loads_promptly(now) { result.loads_promptly(now) }
  claim backdates_no_load(self, result, now)

  // If the story on air is laid out again, its tape stays where it's loaded.
  claim if @repeats_no_story()
      and @loads_promptly(now)
      and @slots.get(kept) is some(slot)
      and slot.start <= now < slot.exact_end()
      and items.first() is some(item)
      and item.story == slot.item.story
      and item.needs_channel() == slot.item.needs_channel() {
    result.slots[kept].booking == slot.booking
  }

  loaded = @loaded_by(now)
  var timeline = @first(kept)
  for i, item in items {
    invariant if @loads_promptly(now) { timeline.loads_promptly(now) }

    booking = if item.needs_channel() {
      some(timeline.best_booking(items[i..], loaded, now, channels))
    } else {
      none
    }

    timeline.append(item, booking)
  }

  timeline
}

fn Timeline.first(self, count: Size) -> Timeline {
  require count <= @slots.size

  Timeline { hour: @hour, slots: @slots[..count], end: @slots.get(count)?.start else @end }
}

fn Timeline.append(edit self, item: Item, booking: Booking?) {
  proved require (booking is not none) == item.needs_channel()
  proved require if booking is some(it) { @has_room_for(it) }

  due = item.story.fixed_before_hour.map(seconds => @hour - seconds)
  slot = Slot { item, start: @end, due, booking }
  @end = slot.end()
  @slots.push(slot)
}

spec fn Timeline.has_room_for(self, booking: Booking) -> Bool {
  every slot in @slots {
    if slot.is_on(booking.channel) { slot.exact_end() <= booking.from }
  }
}

// When a channel will have played all that's booked on it.
fn Timeline.free_at(self, channel: Int) -> Int {
  claim 0 <= result <= @end
  claim result == 0 or any slot in @slots { slot.is_on(channel) and slot.exact_end() == result }
  claim every slot in @slots {
    if slot.is_on(channel) { slot.exact_end() <= result }
  }

  if @slots.last_where(slot => slot.is_on(channel)) is some(slot) { slot.end() } else { 0 }
}

// At `now`, the story with this id has its tape in a channel, under this booking.
spec fn Timeline.has_loaded(self, id: Int, booking: Booking, now: Int) -> Bool {
  any slot in @slots {
    slot.item.story.id == id and slot.booking == booking and booking.from <= now < slot.exact_end()
  }
}

// The bookings of the tapes that are in the channels at `now`, by their stories' ids.
fn Timeline.loaded_by(self, now: Int) -> Map<Int, Booking> {
  claim every id, booking in result { @has_loaded(id, booking, now) }
  claim every slot in @slots {
    if slot.booking is some(booking) and booking.from <= now < slot.exact_end() {
      result.has(slot.item.story.id)
    }
  }

  var loaded = Map<Int, Booking>()
  for slot in @slots {
    if slot.booking is some(booking) and booking.from <= now < slot.end() {
      loaded[slot.item.story.id] = booking
    }
  }

  loaded
}

// Books the first of the `coming` items. A tape stays in the channel that has it, unless an earlier
// tape has taken that. Otherwise it gets the channel that's free first, which makes them alternate.
//
// The planner has a quick copy of this rule, `legs_of` in outline.stet, which has to agree on when
// each tape starts to load. So change both or neither. outline.tests compares them.
fn Timeline.best_booking(
  self,
  coming: [Item],
  loaded: Map<Int, Booking>,
  now: Int,
  channels: ChannelCount,
) -> Booking {
  claim @has_room_for(result)
  claim result.from <= max(now, @end) or loaded.get(coming[0].story.id) == result
  claim result.channel < channels or loaded.get(coming[0].story.id) == result

  claim if loaded.get(coming[0].story.id) is some(booking) and @has_room_for(booking) {
    result == booking
  }

  // A load can't be begun in the past.
  claim result.from >= now or loaded.get(coming[0].story.id) == result

  if loaded.get(coming[0].story.id) is some(booking)
      and not @slots.any(slot => slot.is_on(booking.channel) and slot.end() > booking.from) {
    return booking
  }

  // If a loaded tape has to be thrown out, it's the one that's needed last.
  channel = List.filled_by(channels, i => i).min_by(it => {
    (max(now, @free_at(it)), -next_use(it, coming, loaded), @free_at(it))
  }) else panic("There are at least two channels.")

  Booking { channel, from: max(now, @free_at(channel)) }
}

// How many items come before the tape that's in this channel. That's all of them if it's empty.
fn next_use(channel: Int, coming: [Item], loaded: Map<Int, Booking>) -> Int {
  coming.find_where(item => item.needs_channel() and loaded.get(item.story.id)?.channel == channel)
    else coming.size
}
