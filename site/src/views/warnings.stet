// Warns of the tapes that have no time to load, as things stand and under the proposed plan.
import icons { Icon }
import ../rules/timecode
import ../rules/timeline { Slot, channel_name }
import ../state/gallery

pub view LateTapes() {
  live late = gallery.rehearsal.late_tapes()
  live late_with_plan =
    gallery.plan.map(plan => gallery.rehearsal.newly_late_tapes(plan.outcome)) else []

  <div class="late-tapes" role="status">
    for slot in @late key slot.item.story.id {
      <Warning slot={slot} title="{slot.item.story.title} has no time to load."/>
    }
    for slot in @late_with_plan key slot.item.story.id {
      <Warning
        slot={slot}
        title="With this plan, {slot.item.story.title} would have no time to load."
      />
    }
  </div>
}

view Warning(slot: Slot, title: Str) {
  if slot.booking is some(booking) {
    needs = timecode.length(slot.item.story.load_time)
    gets = timecode.length(slot.talk_end() - booking.from)
    <p>
      <Icon name={icons.triangle_alert}/>
      <span>
        <strong>{title}</strong>
        " Channel {channel_name(booking.channel)} needs {needs} and gets {gets},"
        " so viewers wait {timecode.length(slot.wait())}."
      </span>
    </p>
  }
}
