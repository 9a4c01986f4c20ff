// The figures that a producer keeps an eye on.
import ../rules/timecode
import ../rules/story { Story }
import ../rules/timeline { Deadline }
import ../state/gallery
import ./tones { tone }

// A story that's being held is still the next, since the countdown is to the end of its hold.
live next_fixed_start: Deadline? = {
  timeline = gallery.rehearsal.timeline
  position = timeline.slots.find_where(slot => {
    slot.due is not none
      and (gallery.stage == :planning or slot.talk_start() > gallery.rehearsal.now)
  })

  if position is some(at) { timeline.deadline_at(at) } else { none }
}

pub view Clocks() {
  live rehearsal = gallery.rehearsal
  live to_the_hour = @rehearsal.setup.length() - @rehearsal.now

  <dl class="clocks">
    <div>
      <dt>"Gallery clock"</dt>
      <dd id="clock" class="time">{@rehearsal.setup.clock(@rehearsal.now)}</dd>
    </div>
    <div>
      <dt>
        if @to_the_hour < 0 { "Past the hour" } else { "To the hour" }
      </dt>
      <dd id="countdown" class="time" class.over={@to_the_hour < 0}>
        {timecode.length(@to_the_hour.abs())}
      </dd>
    </div>
    <div class="verdict {tone(@rehearsal.over())}">
      <dt id="off-air">"Off air at {@rehearsal.setup.clock(@rehearsal.timeline.end)}"</dt>
      <dd id="over" class="time" aria-live="polite">{timecode.over_or_under(@rehearsal.over())}</dd>
    </div>
    if @next_fixed_start is some(deadline) and deadline.story is some(story) {
      <NextFixedStart story={story} deadline={deadline}/>
    }
  </dl>
}

view NextFixedStart(story: Story, deadline: Deadline) {
  live left = deadline.due - gallery.rehearsal.now

  <div id="next-fixed" class={tone(deadline.over)}>
    <dt>
      <span class="title">{story.title}</span>
      <span>" at {gallery.rehearsal.setup.clock(deadline.due)}"</span>
    </dt>
    <dd class="time">
      <span class="countdown" class.over={@left < 0}>
        if @left < 0 { "{timecode.length(-@left)} ago" } else { "in {timecode.length(@left)}" }
      </span>
      " "
      <span aria-live="polite">{timecode.early_or_late(deadline.over)}</span>
    </dd>
  </div>
}
