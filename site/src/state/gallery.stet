// The rehearsal that's under way, and the clock that drives it.
import widgets/toasts
import ../rules/guests { Overrun }
import ../rules/recovery { Plan, Strategy }
import ../rules/rehearsal { Rehearsal }
import ../rules/timecode
import ../rules/timeline { Item }
import ./desk

pub type Stage = planning | running | paused | finished

// A rehearsal has its own copy of the stories, so its cuts never reach the running order.
var started: Rehearsal? = none
var is_paused = false
pub var speed = 1
pub var strategy = Strategy.trim_first
pub var guests_overrun = false
var pending_overruns: List<Overrun> = []

// The ids of the stories that plans have to leave alone.
pub var spared: List<Int> = []

// Before the start, this is the programme as it would go if nothing went wrong.
pub live rehearsal: Rehearsal = @started else Rehearsal(desk.order)

pub live stage: Stage = match @started {
  none => :planning
  some(run) if run.is_finished() => :finished
  some(_) => if @is_paused { :paused } else { :running }
}

pub live is_on_air = @stage is :running | :paused
pub live on_air = if @is_on_air { @rehearsal.on_air() } else { none }
pub live reached = if @stage == :planning { 0 } else { @rehearsal.reached() }

// The plan is worked out again whenever the playhead moves, so it can't go stale on the screen.
pub live plan: Plan? = if @is_on_air {
  proposed = recovery.propose(@rehearsal, @strategy, @spared)
  if proposed.changes.is_empty() { none } else { proposed }
} else {
  none
}

// This counts from when it began, so a late timer or a hidden tab doesn't make the clock drift.
task keep_time {
  run while @stage == :running
  restart on @speed

  began = Clock.monotonic()
  var played = 0
  loop {
    await sleep(began + 1s * (played + 1) / @speed - Clock.monotonic())
    due = (Clock.monotonic() - began).ms() * @speed / 1000
    advance(due - played)
    played = due
  }
}

fn advance(seconds: Size) {
  if edit @started is some(run)
      and guests.advance(edit run, edit @pending_overruns, seconds) is some(overrun) {
    // The producer gets real time in which to think.
    @speed = 1
    toasts.show(
      "{overrun.story.title} is running {timecode.length(overrun.seconds)} over.",
      kind: :warning,
    )
  }
}

fn start() {
  if desk.order.stories.is_empty() { return }
  @started = Rehearsal(desk.order)
  @is_paused = false
  @spared = []
  unruly = desk.order.stories.filter(story => @guests_overrun and story.kind == :interview)
  @pending_overruns =
    unruly.map(story => Overrun { story, seconds: 10 + Random.below(story.talk / 2 + 1) })
}

pub fn play_or_pause() {
  if @is_on_air { @is_paused = not @is_paused } else { start() }
}

pub fn stop() { @started = none }

pub fn set_speed(times: Int) { @speed = times }

pub fn set_guests_overrun(is_on: Bool) { @guests_overrun = is_on }

// Winds the clock on to the next shot. Unlike a take, that leaves the timing as it is.
pub fn skip() {
  if @on_air is some(shot) { advance(shot.to - @rehearsal.now) }
}

pub fn extend(seconds: Size) {
  if edit @started is some(run) { run.extend(seconds) }
}

pub fn take_next() {
  if edit @started is some(run) { run.take_next() }
}

pub fn set_strategy(chosen: Strategy) { @strategy = chosen }

pub fn spare(id: Int) {
  if not @spared.has(id) { @spared.push(id) }
}

pub fn stop_sparing(id: Int) { @spared.retain(other => other != id) }

pub fn accept_plan() {
  if @plan is some(plan) { @started = plan.outcome }
}

// The story is then spared, or else the next plan would offer to undo what the producer just did.
pub fn change_by_hand(item: Item) {
  items =
    @rehearsal.timeline.items().map(it => if it.story.id == item.story.id { item } else { it })
  if edit @started is some(run) and run.revise(items) { spare(item.story.id) }
}

// `to` counts from the first story that the playhead hasn't reached.
pub fn move(id: Int, to: Size) {
  if edit @started is some(run) { run.move(id, run.reached() + to) } else { desk.move(id, to) }
}
