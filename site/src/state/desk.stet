// The running order that the producer is planning, which is saved in the browser.
import storage
import extra/undo
import ../rules/running_order { RunningOrder, Setup }
import ../rules/sample
import ../rules/story { Story }

var history = undo.History<RunningOrder>.new()

// Undo would erase another tab's work, so a change from outside clears the history.
live saved = storage.slot("running-order", sample.order(), on.outside_change: @history.clear())

pub live order = @saved.value
pub live is_unreadable = @saved.is_unreadable
pub live can_undo = @history.can_undo()
pub live can_redo = @history.can_redo()

// The change is made to the newest saved order, which this tab may not have heard of yet.
fn change<R: Owned>(make_change: pure fn(edit RunningOrder) -> R) -> R {
  (before, answer) = @saved.change(it => (copy it, make_change(edit it)))
  if before != @order { @history.record(before) }
  answer
}

pub fn save(story: Story, opened: Story?) -> Int { change(it => it.save(story, opened)) }

// The place was chosen in the order that this tab knows, so a newer save calls the move off. For a
// change that this tab has heard of, `must_call_off` in views/story_in_hand.stet does that.
pub fn move(id: Int, before: Int?) {
  known = copy @order
  change(it => if it == known { it.move(id, before) })
}

pub fn remove(id: Int) { change(it => it.remove(id)) }

pub fn set_setup(setup: Setup) { change(it => it.setup = setup) }

pub fn has_own_work() -> Bool { not @order.stories.is_empty() and @order != sample.order() }

pub fn replace_order(fresh: RunningOrder) { change(it => it = copy fresh) }

pub fn undo_change() {
  var earlier = copy @order
  if @history.undo(edit earlier) { go_to(earlier) }
}

pub fn redo_change() {
  var later = copy @order
  if @history.redo(edit later) { go_to(later) }
}

// The history knows nothing of a newer save, so it mustn't replace one.
fn go_to(step: RunningOrder) {
  known = copy @order
  @saved.change(it => if it == known { it = copy step })
}
