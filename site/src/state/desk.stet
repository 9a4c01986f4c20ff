// The running order that the producer is planning, which is saved in the browser.
import storage
import extra/undo
import ../rules/running_order { RunningOrder, Setup }
import ../rules/sample
import ../rules/story { Story }

var history = undo.History<RunningOrder>.new()

// Undo would erase another tab's work, so a change from outside clears the history.
live saved = storage.slot("running-order", sample.order(), on.outside_change: @history.clear())

pub live order = @saved.value
pub live is_unreadable = @saved.is_unreadable
pub live can_undo = @history.can_undo()
pub live can_redo = @history.can_redo()

fn change<R: Owned>(make_change: fn(edit RunningOrder) -> R) -> R {
  var changed = copy @order
  answer = make_change(edit changed)
  if changed == @order { return answer }
  @history.record(@order)
  @saved.set(changed)
  answer
}

pub fn save(story: Story, opened: Story?) -> Int { change(it => it.save(story, opened)) }

pub fn move(id: Int, to: Size) { change(it => it.move(id, to)) }

pub fn remove(id: Int) { change(it => it.remove(id)) }

pub fn set_setup(setup: Setup) { change(it => it.setup = setup) }

pub fn clear() { change(it => it = RunningOrder(it.setup, [])) }

pub fn load_sample() { change(it => it = sample.order()) }

pub fn undo_change() {
  var earlier = copy @order
  if @history.undo(edit earlier) { @saved.set(earlier) }
}

pub fn redo_change() {
  var later = copy @order
  if @history.redo(edit later) { @saved.set(later) }
}
