// Takes back a recovery plan that has been accepted.
import ./rehearsal { Rehearsal, is_as_marked, keeps_the_past, keeps_to_the_marks }
import ./timeline { Item }

// The stories that the plan changed, each as it was just before. A copy of the whole rehearsal
// wouldn't do, since the clock has run on and the producer has done other things.
pub type PlanUndo { pub readonly earlier: List<Item> }
  claim every item in @earlier { is_as_marked(item) }

pub fn PlanUndo.new(before: Rehearsal, outcome: Rehearsal) -> PlanUndo {
  proved require keeps_the_past(before, outcome)

  var earlier = List<Item>()
  for i, slot in before.timeline.slots {
    if outcome.timeline.slots[i].item != slot.item { earlier.push(slot.item) }
  }

  PlanUndo { earlier }
}

// Undoing the plan will now leave this story as it is.
pub fn PlanUndo.forget(edit self, id: Int) { @earlier.retain(item => item.story.id != id) }

// Puts back each story that's still to come, wherever it has been moved to.
pub fn PlanUndo.apply(self, edit rehearsal: Rehearsal) {
  items = rehearsal.timeline.slots.map(slot => {
    if slot.start <= rehearsal.now { return slot.item }
    @earlier.first_where(item => item.story == slot.item.story) else slot.item
  })

  _ = rehearsal.revise(items)
}
