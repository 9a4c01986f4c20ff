// Live guests who talk for longer than they were given.
import ./rehearsal { Rehearsal, carries_on }
import ./story { Story }

pub data Overrun { story: Story, seconds: Size }

// Advances the playhead, but stops as soon as a guest overruns, and returns that overrun. Each of
// those that are `pending` happens once, halfway through its story.
pub fn advance(edit rehearsal: Rehearsal, edit pending: List<Overrun>, seconds: Size) -> Overrun? {
  claim carries_on(old rehearsal, rehearsal)

  for _ in 0..seconds {
    rehearsal.advance(1)
    shot = try rehearsal.on_air()
    if shot.phase == :hold or rehearsal.now < (shot.from + shot.to) / 2 { continue }
    due = pending.find_where(overrun => overrun.story.id == shot.story.id) else continue
    rehearsal.extend(pending[due].seconds)
    return pending.remove(due)
  }

  none
}
