import ./examples { fixed, overrun, report, spoken }
import ./recovery

fn accept_plan(edit rehearsal: Rehearsal) -> PlanUndo {
  before = copy rehearsal
  rehearsal = recovery.propose(before, :trim_first, []).outcome
  PlanUndo(before, rehearsal)
}

fn airtimes(rehearsal: Rehearsal) -> List<Int> {
  rehearsal.timeline.items().map(item => item.airtime())
}

test "a trim can be undone until the second that its story starts" {
  (second, lengths) = each((79, [80, 60, 60]), (80, [80, 50, 60]), (130, [80, 50, 50]))
  stories = [spoken(1, 60), spoken(2, 60, shortest: 50), spoken(3, 60, shortest: 50)]
  var rehearsal = overrun(stories, 20, minutes: 3)
  undo = accept_plan(edit rehearsal)
  rehearsal.advance(second)
  undo.apply(edit rehearsal)
  expect airtimes(rehearsal) == lengths and rehearsal.now == second
}

test "a drop can be undone until the playhead passes its place" {
  (second, lengths) = each((89, [90, 30, 90]), (90, [90, 0, 90]))
  var rehearsal =
    overrun([spoken(1, 60), spoken(2, 30, can_drop: true), spoken(3, 90)], 30, minutes: 3)
  undo = accept_plan(edit rehearsal)
  rehearsal.advance(second)
  undo.apply(edit rehearsal)
  expect airtimes(rehearsal) == lengths
}

test "a story that's in its hold has started, so it keeps its trim" {
  (second, lengths) = each((39, [40, 130]), (40, [40, 120]))
  var rehearsal = overrun([spoken(1, 40), fixed(spoken(2, 130, shortest: 100), 120)], 0, minutes: 3)
  undo = accept_plan(edit rehearsal)
  rehearsal.advance(second)
  undo.apply(edit rehearsal)
  expect airtimes(rehearsal) == lengths
}

// The tape was cued. Now it loads from 70 to 110, and its introduction ends at 95.
test "a tape that's brought back has to load again" {
  stories = [spoken(1, 60), report(2, 5, 25, 40, can_drop: true), spoken(3, 90)]
  var rehearsal = overrun(stories, 30, minutes: 3)
  undo = accept_plan(edit rehearsal)
  rehearsal.advance(70)
  undo.apply(edit rehearsal)
  expect rehearsal.late_tapes().map(slot => slot.wait()) == [15] and rehearsal.over() == 45
}
