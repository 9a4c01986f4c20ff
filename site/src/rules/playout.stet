// Reads a timeline second by second: what's going out, and what each channel is doing.
import ./story { Story }
import ./timeline { Slot, Timeline }

pub type Phase = hold | talk | wait | tape

// One unbroken shot, which is on air from the second `from` until just before `to`.
pub data Shot { position: Size, story: Story, phase: Phase, channel: Size?, from: Int, to: Int }

// A story is any hold, its talk, any wait, and then its tape, each for just its own length.
pub spec fn exact_phase_at(slot: Slot, second: Int) -> Phase? {
  elapsed = second - slot.start
  talk = if slot.item.is_dropped { 0 } else { slot.item.talk }
  if elapsed < 0 or elapsed >= slot.exact_length() { return none }
  begun = elapsed - slot.exact_hold()
  if begun < 0 { return :hold }
  if begun < talk { :talk } else if begun < talk + slot.exact_wait() { :wait } else { :tape }
}

// Which phase of this story is going out during a second, if any is.
pub fn phase_at(slot: Slot, second: Int) -> Phase? {
  claim result == exact_phase_at(slot, second)

  if not (slot.start <= second < slot.end()) { return none }
  if second < slot.talk_start() { return :hold }
  if second < slot.talk_end() { :talk } else if second < slot.tape_start() { :wait } else { :tape }
}

// The shot is the whole of one phase of one story, so the monitors count down to the right second.
pub spec fn is_shot_of(shot: Shot, timeline: Timeline) -> Bool {
  slot = timeline.slots.get(shot.position) else return false
  talk_start = slot.start + slot.exact_hold()
  talk_end = talk_start + slot.item.talk
  tape_start = talk_end + slot.exact_wait()
  not slot.item.is_dropped
    and shot.story == slot.item.story
    and shot.channel == slot.booking?.channel
    and shot.from < shot.to
    and match shot.phase {
      :hold => shot.from == slot.start and shot.to == talk_start
      :talk => shot.from == talk_start and shot.to == talk_end
      :wait => shot.from == talk_end and shot.to == tape_start
      :tape => shot.from == tape_start and shot.to == tape_start + slot.item.tape
    }
}

pub fn shot_at(timeline: Timeline, second: Int) -> Shot? {
  claim if result is some(shot) { is_shot_of(shot, timeline) and shot.from <= second < shot.to }
  claim if result is some(shot) {
    exact_phase_at(timeline.slots[shot.position], second) == shot.phase
  }

  // Nothing of a dropped story is ever on air, and that includes a report's introduction.
  claim if result is some(shot) { not timeline.slots[shot.position].item.is_dropped }

  // The programme fills every second up to the end that's forecast, and none after it.
  claim (result is not none) == (0 <= second < timeline.end)

  for position, slot in timeline.slots {
    invariant second < 0 or second >= timeline.slots[..position].sum(it => it.exact_length())

    phase = phase_at(slot, second) else continue
    (from, to) = match phase {
      :hold => (slot.start, slot.talk_start())
      :talk => (slot.talk_start(), slot.talk_end())
      :wait => (slot.talk_end(), slot.tape_start())
      :tape => (slot.tape_start(), slot.end())
    }

    return Shot {
      position,
      story: slot.item.story,
      phase,
      channel: slot.booking?.channel,
      from,
      to,
    }
  }

  none
}

pub fn shots(timeline: Timeline) -> List<Shot> {
  var found = List<Shot>()
  while shot_at(timeline, found.last()?.to else 0) is some(shot) { found.push(shot) }

  found
}

pub type Activity = loading | cued | playing

// What's being done with this story's tape during a second, if it's in a channel then.
fn activity_at(slot: Slot, second: Int) -> Activity? {
  booking = try slot.booking
  if not (booking.from <= second < slot.end()) { return none }
  if second < try slot.loaded_at() {
    :loading
  } else if second < slot.tape_start() {
    :cued
  } else {
    :playing
  }
}

// A channel's job lasts from the second `from` until just before `to`.
pub data Job { story: Story, activity: Activity, from: Int, to: Int }

pub fn job_at(timeline: Timeline, channel: Int, second: Int) -> Job? {
  // A channel is shown as empty only if it is, and otherwise with the one tape that's in it.
  claim (result is not none) == any slot in timeline.slots { is_in_channel(slot, channel, second) }
  claim every slot in timeline.slots {
    if is_in_channel(slot, channel, second) {
      result is some(job) and job.from <= second < job.to and describes(job, slot)
    }
  }

  for slot in timeline.slots {
    if not slot.is_on(channel) { continue }
    activity = activity_at(slot, second) else continue
    loaded = try slot.loaded_at()
    (from, to) = match activity {
      :loading => ((try slot.booking).from, loaded)
      :cued => (loaded, slot.tape_start())
      :playing => (slot.tape_start(), slot.end())
    }

    return Job { story: slot.item.story, activity, from, to }
  }

  none
}

spec fn is_in_channel(slot: Slot, channel: Int, second: Int) -> Bool {
  slot.booking is some(booking)
    and booking.channel == channel
    and booking.from <= second < slot.exact_end()
}

spec fn describes(job: Job, slot: Slot) -> Bool {
  booking = slot.booking else return false
  ready = booking.from + slot.item.story.load_time
  rolls = slot.exact_end() - slot.item.tape
  job.story == slot.item.story and match job.activity {
    :loading => job.from == booking.from and job.to == ready
    :cued => job.from == ready and job.to == rolls
    :playing => job.from == rolls and job.to == slot.exact_end()
  }
}

// While a tape is on air, its channel is playing it, and isn't loading or holding any other.
pub proof fn a_playing_channel_loads_nothing(
  timeline: Timeline,
  on_air: Size,
  other: Size,
  second: Int,
) {
  require on_air < timeline.slots.size and other < timeline.slots.size and other != on_air
  require phase_at(timeline.slots[on_air], second) == :tape
  claim activity_at(timeline.slots[on_air], second) == :playing
  claim if timeline.slots[other].booking?.channel == timeline.slots[on_air].booking?.channel {
    activity_at(timeline.slots[other], second) is none
  }
}
