// Proposes how to meet each fixed start in turn, and then the top of the hour. A cut can leave a
// tape with no time to load, and so save less than its length. That's why each one is timed with
// its loads, and not just added up.
//
// This file has what the page calls. To see which plan wins, start at recovery/preference.stet.
import ./leeway { Leeway, Means, fully_stretched }
import ./outline { Goal, Outline }
import ./rehearsal { Rehearsal, is_as_marked, keeps_the_past, keeps_to_the_marks }
import ./timeline { Deadline, Item, Timeline }

part recovery/preference, recovery/candidates, recovery/draft, recovery/usual_plan, recovery/search

pub table Strategy | label: Str {
  trim_first       | "Trim first"
  drop_first       | "Drop first"
}

pub data Change { was: Item, item: Item }

pub table Action | label: Str {
  drop           | "Drop"
  trim           | "Trim"
  restore        | "Restore"
  stretch        | "Stretch"
}

pub fn Change.action(self) -> Action {
  // The verb never hides a drop, or passes a cut off as anything else.
  claim (result == :drop) == @item.is_dropped
  claim if not @item.is_dropped and @item.tape == @was.tape {
    (result == :trim) == (not @was.is_dropped and @item.talk < @was.talk)
  }

  if @item.is_dropped { return :drop }
  if @seconds() < 0 { return :trim }
  if @was.is_dropped or @item.talk <= @item.story.talk { :restore } else { :stretch }
}

// The time that this adds to the programme, which is negative for a cut.
pub fn Change.seconds(self) -> Int { @item.airtime() - @was.airtime() }

// `outcome` is the rehearsal as it will be if the plan is accepted.
pub data Plan { changes: List<Change>, outcome: Rehearsal }

// `left_alone` has the ids of the stories that the plan mustn't change.
pub fn propose(rehearsal: Rehearsal, strategy: Strategy, left_alone: [Int]) -> Plan {
  claim keeps_the_past(rehearsal, result.outcome)
  claim keeps_to_the_marks(rehearsal, result.outcome)

  // The first deadline whose result it changes comes nearer, and it has no changes unless one does.
  spec before = rehearsal.timeline
  spec after = result.outcome.timeline
  claim every position in 0..=before.slots.size {
    if agree_before(before, after, position) {
      over_at(after, position) == over_at(before, position) or comes_nearer(before, after, position)
    }
  }

  claim result.changes.is_empty()
    or any position in 0..=before.slots.size { comes_nearer(before, after, position) }

  // It leaves her further from the hour only to bring a fixed start nearer.
  claim result.outcome.over().abs() <= rehearsal.over().abs()
    or any position, slot in before.slots {
      slot.item.story.fixed_before_hour is not none and comes_nearer(before, after, position)
    }

  // What the producer reads is all that she'd be accepting, in order, and nothing else.
  claim result.changes == differences(rehearsal.timeline, result.outcome.timeline)
  claim every i, slot in rehearsal.timeline.slots {
    if left_alone.has(slot.item.story.id) { result.outcome.timeline.slots[i].item == slot.item }
  }

  // Nobody is asked to talk for more than twice as long as was planned.
  claim every i, slot in rehearsal.timeline.slots {
    result.outcome.timeline.slots[i].item.talk <= max(slot.item.talk, 2 * slot.item.story.talk)
  }

  // A story of fixed length isn't stretched at all, and nor is a report's introduction.
  claim every i, slot in rehearsal.timeline.slots {
    story = slot.item.story
    if story.shortest_talk == story.talk or story.kind == :report {
      result.outcome.timeline.slots[i].item.talk <= max(slot.item.talk, story.talk)
    }
  }

  items = best_items(rehearsal, strategy, left_alone)
  var outcome = rehearsal
  _ = outcome.revise(items)
  if not is_nearer(outcome.timeline, rehearsal.timeline) {
    return Plan { changes: [], outcome: rehearsal }
  }

  changes = List.filled_by(items.size, i => Change {
    was: rehearsal.timeline.slots[i].item,
    item: items[i],
  })

  prove changes == range_list(0, items.size).map(i => Change {
    was: rehearsal.timeline.slots[i].item,
    item: outcome.timeline.slots[i].item,
  })

  Plan { changes: changes.filter(change => change.item != change.was), outcome }
}

// The first deadline at which they differ decides.
fn is_nearer(outcome: Timeline, was: Timeline) -> Bool {
  proved require outcome.slots.size == was.slots.size
  proved require every i, slot in was.slots { outcome.slots[i].item.story == slot.item.story }
  claim result == any position in 0..=was.slots.size {
    comes_nearer(was, outcome, position) and agree_before(was, outcome, position)
  }

  for position in 0..=was.slots.size {
    invariant agree_before(was, outcome, position)

    (some(before), some(after)) =
      (was.deadline_at(position), outcome.deadline_at(position)) else continue
    if after.over != before.over { return Miss(after.over) < Miss(before.over) }
  }

  false
}

// How late the fixed story at this position is reached, or the hour if it's past the last story.
spec fn over_at(timeline: Timeline, position: Int) -> Int? {
  slot = timeline.slots.get(position) else return timeline.end - timeline.hour
  slot.start - (timeline.hour - try slot.item.story.fixed_before_hour)
}

spec fn agree_before(before: Timeline, after: Timeline, position: Int) -> Bool {
  every earlier in 0..position { over_at(after, earlier) == over_at(before, earlier) }
}

spec fn comes_nearer(before: Timeline, after: Timeline, position: Int) -> Bool {
  over_at(before, position) is some(was)
    and over_at(after, position) is some(over)
    and (over.abs() < was.abs() or (was > 0 and over == -was))
}

spec fn differences(earlier: Timeline, later: Timeline) -> [Change] {
  require earlier.slots.size == later.slots.size

  range_list(0, earlier.slots.size)
    .map(i => Change { was: earlier.slots[i].item, item: later.slots[i].item })
    .filter(change => change.item != change.was)
}

// For how much longer whoever is on air has to talk, to bring their part up to its deadline.
pub fn extension_to_fill(rehearsal: Rehearsal) -> Size? {
  position = (try rehearsal.on_air()).position
  over = rehearsal.timeline.deadline_after(position).over
  if over >= 0 or not rehearsal.can_extend() { return none }

  // Talk that only takes the place of a wait fills nothing. So this tries enough to outlast every
  // wait, and takes back the excess.
  ample = rehearsal.timeline.total_wait() - over
  var extended = copy rehearsal
  extended.extend(ample)
  ample - extended.timeline.deadline_after(position).over
}

// Takes the parts in order, and leaves alone any that it can't bring nearer its deadline.
fn best_items(rehearsal: Rehearsal, strategy: Strategy, left_alone: [Int]) -> List<Item> {
  // `revise` never refuses a plan.
  claim rehearsal.allows(result)
  claim every i, slot in rehearsal.timeline.slots {
    result[i] == slot.item
      or (not left_alone.has(slot.item.story.id) and is_within_limits(result[i], slot.item))
  }

  var planned = copy rehearsal.timeline, first = rehearsal.reached()
  for position in rehearsal.reached()..=rehearsal.timeline.slots.size {
    invariant first >= rehearsal.reached() and planned.slots.size == rehearsal.timeline.slots.size
    invariant every i, slot in rehearsal.timeline.slots {
      item = planned.slots[i].item
      item == slot.item
        or (slot.start > rehearsal.now
          and not left_alone.has(slot.item.story.id)
          and is_within_limits(item, slot.item))
    }

    deadline = planned.deadline_at(position) else continue
    open = List
      .filled_by(position, i => i)
      .filter(i => i >= first and not left_alone.has(planned.slots[i].item.story.id))
    has_late_tape = planned.wait_before(position) > planned.wait_before(first)
    first = position
    if deadline.over == 0 { continue }

    part = Part { rehearsal, before: planned, deadline, open, has_late_tape }
    draft = part.best_plan(strategy)
    if Miss(draft.over()) < Miss(deadline.over) { planned = draft.forecast() }
  }

  planned.items()
}
