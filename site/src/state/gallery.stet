// The rehearsal that's under way, and the clock that drives it.
import widgets/toasts
import ../rules/guests { Overrun }
import ../rules/plan_undo { PlanUndo, records, reverses }
import ../rules/recovery { Plan, Strategy }
import ../rules/rehearsal { Rehearsal, keeps_the_past, keeps_to_the_marks }
import ../rules/timecode
import ../rules/timeline { Item }
import ./desk
import ./playhead

pub type Stage = planning | running | paused | finished

var is_paused = false
pub var speed = 1
pub var strategy = Strategy.trim_first
pub var guests_overrun = false
var pending_overruns: List<Overrun> = []

// The ids of the stories that plans have to leave alone.
pub var left_alone: List<Int> = []

// What Undo plan would take back, from when a plan is accepted until that has been done. Planning's
// Undo is another thing, and desk.stet has it.
var plan_to_undo: PlanUndo? = none

// Before the start, this is the programme as it would go if nothing went wrong.
pub live rehearsal: Rehearsal = playhead.run else Rehearsal(desk.order)

pub live stage: Stage = match playhead.run {
  none => :planning
  some(run) if run.is_finished() => :finished
  some(_) => if @is_paused { :paused } else { :running }
}

pub live is_on_air = @stage is :running | :paused
pub live on_air = if @is_on_air { @rehearsal.on_air() } else { none }
pub live reached = if @stage == :planning { 0 } else { @rehearsal.reached() }
pub live has_fixed_starts = @rehearsal.timeline.slots.any(slot => slot.due is not none)
pub live can_undo_plan = @is_on_air and @plan_to_undo is not none

// The plan is worked out again whenever the playhead moves, so it can't go stale on the screen.
pub live plan: Plan? = if @is_on_air {
  proposed = recovery.propose(@rehearsal, @strategy, @left_alone)
  if proposed.changes.is_empty() { none } else { proposed }
} else {
  none
}

// This counts from when it began, so a late timer or a hidden tab doesn't make the clock drift.
task keep_time {
  run while @stage == :running
  restart on @speed

  began = Clock.monotonic()
  var played = 0
  loop {
    await sleep(began + 1s * (played + 1) / @speed - Clock.monotonic())
    due = (Clock.monotonic() - began).ms() * @speed / 1000
    advance(due - played)
    played = due
  }
}

fn advance(seconds: Size) {
  var run = playhead.run else return
  overran = guests.advance(edit run, edit @pending_overruns, seconds)
  playhead.carry_on(run)
  if overran is some(overrun) {
    // The producer gets real time in which to think.
    @speed = 1
    toasts.show(
      "{overrun.story.title} is running {timecode.length(overrun.seconds)} over.",
      kind: :warning,
    )
  }
}

fn start() {
  proved require if playhead.run is some(run) { run.now == run.timeline.end }

  if desk.order.stories.is_empty() { return }
  playhead.start(desk.order)
  @is_paused = false
  @left_alone = []
  @plan_to_undo = none
  unruly = desk.order.stories.filter(story => @guests_overrun and story.kind == :interview)
  @pending_overruns =
    unruly.map(story => Overrun { story, seconds: 10 + Random.below(story.talk / 2 + 1) })
}

pub fn play_or_pause() {
  if @is_on_air { @is_paused = not @is_paused } else { start() }
}

pub fn stop() { playhead.abandon() }

pub fn set_speed(times: Int) { @speed = times }

pub fn set_guests_overrun(is_on: Bool) { @guests_overrun = is_on }

// Winds the clock on to the next shot. Unlike a take, that leaves the timing as it is.
pub fn wind_on() {
  if @on_air is some(shot) { advance(shot.to - @rehearsal.now) }
}

pub fn extend(seconds: Size) {
  var run = playhead.run else return
  run.extend(seconds)
  playhead.carry_on(run)
}

pub fn take_next() {
  var run = playhead.run else return
  run.take_next()
  playhead.carry_on(run)
}

pub fn set_strategy(chosen: Strategy) { @strategy = chosen }

pub fn leave_alone(id: Int) {
  if not @left_alone.has(id) { @left_alone.push(id) }
}

pub fn let_plans_change(id: Int) { @left_alone.retain(other => other != id) }

pub fn accept_plan() {
  // She gets the plan that's on the screen, and it doesn't touch even the story that's on air.
  claim playhead.run == if old @plan is some(plan) { some(plan.outcome) } else { old playhead.run }
  claim if old playhead.run is some(was) {
    playhead.run is some(run) and keeps_the_past(was, run) and keeps_to_the_marks(was, run)
  }

  claim if old @plan is some(plan) {
    @plan_to_undo is some(record) and records(record, old @rehearsal, plan.outcome)
  } else {
    @plan_to_undo == old @plan_to_undo
  }

  if @plan is some(plan) {
    @plan_to_undo = PlanUndo(@rehearsal, plan.outcome)
    playhead.carry_on(plan.outcome)
  }
}

// This is the Undo plan button. It also names the stories that it's too late for.
pub fn undo_plan_with_notice() {
  // She's told if the playhead has reached one of the plan's stories, and otherwise hears nothing.
  claim (toasts.show called)
    == (old @can_undo_plan
      and old @plan_to_undo is some(record)
      and any slot in (old @rehearsal).timeline.slots {
        slot.start <= (old @rehearsal).now and record.earlier.any(it => it.story == slot.item.story)
      })

  claim undo_plan_silently.calls.size == 1
  claim never uses playhead.carry_on except [undo_plan_silently]

  // It doesn't touch the saved running order.
  claim never uses Storage

  missed = if @can_undo_plan and @plan_to_undo is some(record) {
    record.too_late_for(@rehearsal)
  } else {
    []
  }

  undo_plan_silently()
  if missed.is_empty() { return }
  titles = missed.map(slot => "“{slot.item.story.title}”").join(", ")

  // A longer list takes longer to read.
  toasts.show(
    "It was too late to undo the plan for {titles}.",
    kind: :warning,
    duration: 5s * (1 + missed.size),
  )
}

// Makes all of Undo plan's changes. It's apart from the notice because a proof knows nothing of a
// var once a toast has been shown.
fn undo_plan_silently() {
  claim if old @can_undo_plan and old @plan_to_undo is some(record) {
    playhead.run is some(run) and reverses(record, old @rehearsal, run)
  } else {
    playhead.run == old playhead.run
  }

  claim not @can_undo_plan and @left_alone == old @left_alone

  if not @can_undo_plan { return }
  var run = playhead.run else return
  if @plan_to_undo.take() is some(record) { record.apply(edit run) }
  playhead.carry_on(run)
}

// Plans then leave the story alone, or the next would offer to undo what the producer just did.
pub fn change_by_hand(item: Item) {
  claim if old playhead.run is some(was) {
    playhead.run is some(run) and keeps_the_past(was, run) and keeps_to_the_marks(was, run)
  }

  // The cut goes to the story that she chose, and to no other.
  claim if old playhead.run is some(was) and playhead.run is some(run) {
    every i, slot in was.timeline.slots {
      run.timeline.slots[i].item == slot.item
        or (slot.item.story.id == item.story.id and run.timeline.slots[i].item == item)
    }
  }

  // Undo plan won't take it back, but still has the plan's other stories.
  claim if old @plan_to_undo is some(was) {
    @plan_to_undo is some(record)
      and (record.earlier == was.earlier.filter(it => it.story.id != item.story.id)
        or (record == was and playhead.run == old playhead.run))
  }

  items =
    @rehearsal.timeline.items().map(it => if it.story.id == item.story.id { item } else { it })
  var run = playhead.run else return
  if not run.revise(items) { return }
  playhead.carry_on(run)
  leave_alone(item.story.id)
  if edit @plan_to_undo is some(record) { record.forget(item.story.id) }
}

// Puts a story just before the one whose id is `before`, or last.
pub fn move(id: Int, before: Int?) {
  var run = playhead.run else return desk.move(id, before)
  run.move(id, before)
  playhead.carry_on(run)
}
