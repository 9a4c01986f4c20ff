// The three figures that a producer keeps an eye on.
import ../rules/timecode
import ../state/gallery

pub view Clocks() {
  live rehearsal = gallery.rehearsal
  live to_the_hour = @rehearsal.setup.length() - @rehearsal.now

  <dl class="clocks">
    <div>
      <dt>"Gallery clock"</dt>
      <dd id="clock" class="time">{@rehearsal.setup.clock(@rehearsal.now)}</dd>
    </div>
    <div>
      <dt>
        if @to_the_hour < 0 { "Past the hour" } else { "To the hour" }
      </dt>
      <dd id="countdown" class="time" class.over={@to_the_hour < 0}>
        {timecode.length(@to_the_hour.abs())}
      </dd>
    </div>
    <div class="verdict {tone(@rehearsal.over())}">
      <dt id="off-air">"Off air at {@rehearsal.setup.clock(@rehearsal.timeline.end)}"</dt>
      <dd id="over" class="time" aria-live="polite">{timecode.over_or_under(@rehearsal.over())}</dd>
    </div>
  </dl>
}

// The class that colours a time over or under.
pub fn tone(over: Int) -> Literal {
  if over > 0 { "over" } else if over < 0 { "under" } else { "on-time" }
}
