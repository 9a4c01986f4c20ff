// One story in the running order.
import ../rules/timecode
import ../rules/timeline { Slot, channel_name }
import ../state/gallery

pub view StoryRow(slot: Slot, position: Int, back_time: Int) {
  live setup = gallery.rehearsal.setup
  live story = slot.item.story
  live is_current = gallery.on_air?.position == position

  <div
    id="story-{@story.id}"
    class="story-grid story"
    class.current={@is_current}
    class.aired={position < gallery.reached and not @is_current}
  >
    <span class="kind kind-{@story.kind.name}">{@story.kind.tag}</span>
    <div class="about">
      <strong class="title">{@story.title}</strong>
      <Details slot={slot}/>
    </div>
    <span class="time length">{timecode.length(slot.item.airtime())}</span>
    <span class="time start">{@setup.clock(slot.start)}</span>
    <span class="time back-time">{@setup.clock(back_time)}</span>
  </div>
}

view Details(slot: Slot) {
  live item = slot.item

  <small class="details">
    if slot.booking is some(booking) { <b class="channel">{channel_name(booking.channel)}</b> }
    if @item.story.kind == :report {
      <span class="parts">
        "Intro {timecode.length(@item.talk)} + tape {timecode.length(@item.tape)}"
      </span>
    }
    if @item.story.can_shrink() {
      <span class="mark">
        "can lose {timecode.length(@item.story.talk - @item.story.shortest_talk)}"
      </span>
    }
    if @item.story.can_drop { <span class="mark">"can drop"</span> }
  </small>
}
