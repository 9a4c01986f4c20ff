// Takes back a recovery plan that has been accepted.
import ./rehearsal { Rehearsal, is_as_marked, keeps_the_past, keeps_to_the_marks }
import ./timeline { Item, Slot }

// The stories that the plan changed, each as it was just before. A copy of the whole rehearsal
// wouldn't do, since the clock has run on and the producer has done other things.
pub type PlanUndo { pub readonly earlier: List<Item> }
  claim every item in @earlier { is_as_marked(item) }

pub fn PlanUndo.new(before: Rehearsal, outcome: Rehearsal) -> PlanUndo {
  proved require keeps_the_past(before, outcome)
  claim records(result, before, outcome)

  var earlier = List<Item>()
  for i, slot in before.timeline.slots {
    if outcome.timeline.slots[i].item != slot.item { earlier.push(slot.item) }
  }

  PlanUndo { earlier }
}

// It has each story that the plan changed, as that was before, and no other.
pub spec fn records(undo: PlanUndo, before: Rehearsal, outcome: Rehearsal) -> Bool {
  outcome.timeline.slots.size == before.timeline.slots.size
    and (every item in undo.earlier {
      any slot in before.timeline.slots { slot.item == item }
    })
    and every i, slot in before.timeline.slots {
      undo.earlier.has(slot.item) == (outcome.timeline.slots[i].item != slot.item)
    }
}

// Undoing the plan will now leave this story as it is.
pub fn PlanUndo.forget(edit self, id: Int) {
  claim @earlier == (old @earlier).filter(item => item.story.id != id)

  @earlier.retain(item => item.story.id != id)
}

// Puts back each story that's still to come, wherever it has been moved to.
pub fn PlanUndo.apply(self, edit rehearsal: Rehearsal) {
  claim reverses(self, old rehearsal, rehearsal)

  items = rehearsal.timeline.slots.map(slot => {
    if slot.start <= rehearsal.now { return slot.item }
    @earlier.first_where(item => item.story == slot.item.story) else slot.item
  })

  _ = rehearsal.revise(items)
}

// The stories that `apply` would put back but for the playhead, in the order that they ran.
pub fn PlanUndo.too_late_for(self, rehearsal: Rehearsal) -> List<Slot> {
  claim every slot in result { rehearsal.timeline.slots.has(slot) }
  claim every slot in rehearsal.timeline.slots {
    result.has(slot)
      == (slot.start <= rehearsal.now and any item in @earlier { item.story == slot.item.story })
  }

  rehearsal.timeline.slots[..rehearsal.reached()].filter(
    slot => @earlier.any(item => item.story == slot.item.story)
  )
}

// Each coming story that `undo` has is as it has it. No other changes, and nor do the clock and the
// order.
pub spec fn reverses(undo: PlanUndo, was: Rehearsal, now: Rehearsal) -> Bool {
  keeps_the_past(was, now)
    and keeps_to_the_marks(was, now)
    and every i, slot in was.timeline.slots {
      item = now.timeline.slots[i].item
      if slot.start > was.now and undo.earlier.any(it => it.story == slot.item.story) {
        undo.earlier.has(item)
      } else {
        item == slot.item
      }
    }
}

// However the rehearsal has gone on since, a story goes back to how it was if the plan changed it
// and it's still to come. Any other isn't touched.
pub proof fn undoing_reverses_just_the_plan(
  undo: PlanUndo,
  before: Rehearsal,
  outcome: Rehearsal,
  later: Rehearsal,
  undone: Rehearsal,
) {
  require records(undo, before, outcome) and reverses(undo, later, undone)
  claim every i, was in before.timeline.slots {
    every j, slot in later.timeline.slots {
      if slot.item.story == was.item.story {
        is_reversed = outcome.timeline.slots[i].item != was.item and slot.start > later.now
        undone.timeline.slots[j].item == if is_reversed { was.item } else { slot.item }
      }
    }
  }
}
