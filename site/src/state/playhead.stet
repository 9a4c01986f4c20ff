// Holds the rehearsal that's under way. Only this file can change its var, so every handler, and
// any that's added later, has to prove what these functions require. Keep other code out of it.
import ../rules/rehearsal { Rehearsal, carries_on }
import ../rules/running_order { RunningOrder }

// A rehearsal has its own copy of the stories, so its cuts never reach the running order.
pub var run: Rehearsal? = none

// A rehearsal can be replaced only once it has finished.
pub fn start(order: RunningOrder) {
  proved require if @run is some(run) { run.now == run.timeline.end }

  @run = Rehearsal(order)
}

pub fn carry_on(take next: Rehearsal) {
  proved require @run is some(run) and carries_on(run, next)

  @run = next
}

pub fn abandon() { @run = none }
