// One story in the running order.
import ../rules/timecode
import ../rules/timeline { Slot, channel_name }
import ../state/gallery

pub view StoryRow(slot: Slot, position: Int, back_time: Int) {
  live setup = gallery.rehearsal.setup
  live story = slot.item.story
  live is_current = gallery.on_air?.position == position

  <div
    id="story-{@story.id}"
    class="story-grid story"
    class.current={@is_current}
    class.aired={position < gallery.reached and not @is_current}
    class.dropped={slot.item.is_dropped}
  >
    <span class="kind kind-{@story.kind.name}">{@story.kind.tag}</span>
    <div class="about">
      <div class="title-line">
        <strong class="title">{@story.title}</strong><Proposal id={@story.id}/>
      </div>
      <Details slot={slot} is_to_come={position >= gallery.reached}/>
    </div>
    if slot.item.is_dropped {
      <span class="gone">"Dropped"</span>
    } else {
      <span class="time length" class.changed={slot.length() != @story.length()}>
        {timecode.length(slot.length())}
      </span>
      <span class="time start">{@setup.clock(slot.start)}</span>
      <span class="time back-time">{@setup.clock(back_time)}</span>
    }
  </div>
}

// What the plan that's on offer would do to this story.
view Proposal(id: Int) {
  if gallery.plan is some(plan)
      and plan.changes.first_where(it => it.item.story.id == id) is some(change) {
    <span class="verb verb-{change.action().name}">
      "Plan: {change.action().label.lower_ascii()} {timecode.length(change.seconds().abs())}"
    </span>
  }
}

view Details(slot: Slot, is_to_come: Bool) {
  live item = slot.item
  live slack = @item.talk - @item.story.shortest_talk

  <small class="details">
    if slot.booking is some(booking) { <b class="channel">{channel_name(booking.channel)}</b> }
    if @item.story.kind == :report {
      <span class="parts">
        "Intro {timecode.length(@item.talk)} + tape {timecode.length(@item.tape)}"
      </span>
    }
    if slot.wait() > 0 { <b class="waits">"+ wait {timecode.length(slot.wait())}"</b> }
    if is_to_come and not @item.is_dropped {
      if @slack > 0 {
        <span class="mark">"can lose {timecode.length(@slack)}"</span>
      }
      if @item.story.can_drop { <span class="mark">"can drop"</span> }
    }
  </small>
}
