// The programme up to one deadline, cut down to the numbers that its timing depends on, for one
// choice of drops. A plan has to try over a thousand such choices every second, and a whole
// timeline is too slow for that.
import ./crashing { Task }
import ./leeway { Leeway }
import ./rehearsal { Rehearsal }
import ./timeline { Deadline, Item, Timeline }

// A leg is a story, or else it stands for a later part's tape. Neither one of those nor a dropped
// story takes any time.
//
// However short its talk is, a leg ends at least `lag` seconds after the first `after` legs have.
// That's how long its tape takes to load and play, from when its channel is free.
data Leg { takes_no_time: Bool, hold: Int = 0, tape: Int = 0, after: Int = 0, lag: Int = 0 }

fn Leg.airtime(self, talk: Int) -> Int {
  if @takes_no_time { 0 } else { @hold + talk + @tape }
}

pub type Outline { legs: List<Leg>, due: Int }

// `drops` says of each story whether it's dropped. The holds are taken from `before`, since they
// depend only on the earlier parts, which are settled.
pub fn Outline.new(
  rehearsal: Rehearsal,
  before: Timeline,
  deadline: Deadline,
  drops: [Bool],
) -> Outline {
  Outline { legs: legs_of(rehearsal, before, drops[..deadline.position]), due: deadline.due }
}

// Such an outline can end `over` past the deadline only if it leaves the later parts' tapes time to
// load. Each of those becomes a leg that takes no time, whose lag is what the later stories don't
// cover. With `may_swap`, a tape can also be late by as much as a later wait would make up for.
pub fn Outline.with_later_tapes(
  rehearsal: Rehearsal,
  before: Timeline,
  deadline: Deadline,
  drops: [Bool],
  over: Int,
  may_swap: Bool = false,
) -> Outline {
  all = legs_of(rehearsal, before, drops)
  slack = if may_swap { slack_in(before) } else { List.filled(all.size, 0) }
  part_end = deadline.due + over
  var legs = all[..deadline.position].list(), end = part_end
  for position in deadline.position..all.size {
    (leg, slot) = (all[position], before.slots[position])
    end = max(end, slot.due else end) + slot.item.airtime() + slot.wait()
    lag = leg.lag - (end - part_end) - slack[position]
    if lag > 0 and leg.after <= deadline.position {
      legs.push(Leg { takes_no_time: true, after: leg.after, lag })
    }
  }

  Outline { legs, due: deadline.due }
}

// How much later each story could end, and only shorten later waits by as much. That's until it
// would move the programme's end, or eat into a hold.
fn slack_in(timeline: Timeline) -> List<Int> {
  var slacks = List.filled(timeline.slots.size, 0), slack = 0, of_next_load = Map<Int, Int>()
  for position, slot in reverse timeline.slots {
    if slot.booking is some(booking) and slot.loaded_at() is some(ready) {
      if of_next_load.get(booking.channel) is some(most) { slack = min(slack, most) }
      of_next_load[booking.channel] = slack + slot.tape_start() - ready
    }

    slacks[position] = slack
    slack = if slot.hold() > 0 { 0 } else { slack + slot.wait() }
  }

  slacks
}

// There's a leg for each of the `drops`.
//
// This has to agree with `Timeline.best_booking` on when each tape starts to load, or plans won't
// end where they were meant to. So change both or neither. outline.tests compares them.
fn legs_of(rehearsal: Rehearsal, before: Timeline, drops: [Bool]) -> List<Leg> {
  (now, channels) = (rehearsal.now, rehearsal.setup.channels)

  // The positions of the tapes that have yet to finish, which take the channels in turn.
  var tapes = List<Int>()
  var legs = List<Leg>()
  for position, slot in rehearsal.timeline.slots[..drops.size] {
    var leg = Leg {
      takes_no_time: drops[position],
      hold: before.slots[position].hold(),
      tape: slot.item.tape,
    }

    if slot.start <= now {
      leg.lag = slot.end()
      if slot.booking is not none and slot.end() > now { tapes.push(position) }
    } else if leg.tape > 0 and not drops[position] {
      leg.lag = slot.item.story.load_time + leg.tape
      if tapes.size >= channels {
        leg.after = tapes[tapes.size - channels] + 1
      } else {
        // It has a channel at once, and carries on with any load that it has begun.
        leg.lag += min(slot.booking?.from else now, now)
      }

      tapes.push(position)
    }

    legs.push(leg)
  }

  legs
}

// How many seconds past its deadline the part ends, if each story has this much talk.
pub fn Outline.over(self, talks: [Int]) -> Int {
  var ends = List.filled(@legs.size + 1, 0)
  for i, leg in @legs {
    ends[i + 1] = max(ends[i] + leg.airtime(talks[i]), ends[leg.after] + leg.lag)
  }

  ends[@legs.size] - @due
}

// A second more of talk moves the end by one second or by none. So the part can end on any
// second from its earliest end to its latest.
pub fn Outline.nearest_over(self, leeway: Leeway) -> Int {
  earliest = @over(leeway.shortest)
  if earliest >= 0 { earliest } else { min(@over(leeway.longest), 0) }
}

// An end, and the most that the programme may wait for tapes in all on the way to it.
pub data Goal { over: Int, wait: Int }

pub fn Outline.can_meet(self, goal: Goal, leeway: Leeway) -> Bool {
  @least_wait(goal, leeway) is not none
}

// Whatever isn't a hold, talk or tape is waiting, so the least of that goes with cutting the least
// talk. It's none if no talks meet the goal.
fn Outline.least_wait(self, goal: Goal, leeway: Leeway) -> Int? {
  Leeway { shortest, longest } = leeway
  if not (@over(shortest) <= goal.over <= @over(longest)) { return none }
  end = @due + goal.over
  var tasks = List<Task>(), uncut_wait = end
  for i, leg in @legs {
    uncut_wait -= leg.airtime(longest[i])
    tasks.push(Task {
      from: i,
      to: i + 1,
      shortest: leg.airtime(shortest[i]),
      longest: leg.airtime(longest[i]),
    })

    if leg.lag > 0 {
      tasks.push(Task { from: leg.after, to: i + 1, shortest: leg.lag, longest: leg.lag })
    }
  }

  uncut_wait + try crashing.least_cut(tasks, @legs.size, end, goal.wait - uncut_wait)
}

// Gives each story the talk that ends nearest the deadline, with no more waiting than `wait` or
// than that needs. Where there's a choice, it keeps a talk as `items` has it.
pub fn Outline.best_talks(self, leeway: Leeway, items: [Item], wait: Int) -> List<Int> {
  proved require leeway.holds(items.map(item => item.talk))
  claim leeway.holds(result)

  over = @nearest_over(leeway)
  needed = @least_wait(Goal { over, wait: @due + over }, leeway)
    else panic("It can't wait for longer than it lasts.")
  goal = Goal { over, wait: max(wait, needed) }

  // The last stories are the first to be stretched, and only once every trim has been undone.
  var room = copy leeway
  for i, item in items {
    unstretched = min(max(item.talk, item.story.talk), room.longest[i])
    room.longest[i] =
      approach(room.longest[i], unstretched, talk => @can_meet(goal, room.with_longest(i, talk)))
  }

  for i, item in reverse items {
    invariant leeway.holds(room.longest)

    room.longest[i] =
      approach(room.longest[i], item.talk, talk => @can_meet(goal, room.with_longest(i, talk)))
  }

  // Giving back the small trims first leaves a few large ones, which are easier to call.
  for i in List.filled_by(items.size, i => i).sorted_by(i => room.longest[i] - room.shortest[i]) {
    room.shortest[i] = approach(
      room.shortest[i],
      room.longest[i],
      talk => @can_meet(goal, room.with_shortest(i, talk)),
    )
  }

  room.shortest
}

// How near to `wanted` a talk can go from `talk`, with `will_do` still true of it.
fn approach(talk: Int, wanted: Int, will_do: fn(Int) -> Bool) -> Int {
  claim min(talk, wanted) <= result <= max(talk, wanted)

  if talk == wanted or will_do(wanted) { return wanted }
  var good = talk, bad = wanted
  while (good - bad).abs() > 1 {
    invariant talk <= good <= bad <= wanted or wanted <= bad <= good <= talk

    middle = (good + bad) / 2
    if will_do(middle) { good = middle } else { bad = middle }
  }

  good
}
