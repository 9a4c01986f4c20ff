// One story in the running order.
import icons { Icon }
import ../rules/story { Story }
import ../rules/timecode
import ../rules/timeline { Deadline, Item, Slot, channel_name }
import ../state/desk
import ../state/gallery
import ./icon_button { IconButton }
import ./story_editor
import ./tones { tone }

pub data Row { key id: Int, position: Int, slot: Slot, back_time: Int, fixed_start: Deadline? }

pub view StoryRow(row: Row) {
  live slot = row.slot
  live is_to_come = row.position >= gallery.reached
  live setup = gallery.rehearsal.setup
  live story = @slot.item.story
  live length = @slot.length() - @slot.hold()
  live is_current = gallery.on_air?.position == row.position

  <div
    id="story-{@story.id}"
    class="story-grid story"
    class.current={@is_current}
    class.aired={not @is_to_come and not @is_current}
    class.dropped={@slot.item.is_dropped}
  >
    <span class="kind kind-{@story.kind.name}">{@story.kind.tag}</span>
    <div class="about">
      <div class="title-line">
        <strong class="title">{@story.title}</strong><Proposal id={@story.id}/>
      </div>
      <Details slot={@slot} fixed_start={row.fixed_start} is_to_come={@is_to_come}/>
    </div>
    if @slot.item.is_dropped {
      <span class="gone">"Dropped"</span>
    } else {
      <span class="time length" class.changed={@length != @story.length()}>
        {timecode.length(@length)}
      </span>
      <span class="time start">{@setup.clock(@slot.talk_start())}</span>
      // A back-time moves with every later cut, so a story that has started has none.
      <span class="time back-time">
        if @is_to_come { "{@setup.clock(row.back_time)}" }
      </span>
    }
    <div class="actions">
      if gallery.stage == :planning {
        <EditButtons story={@story}/>
      } else if @is_to_come {
        <CutButtons item={@slot.item}/>
      }
    </div>
  </div>
}

// What the plan that's on offer would do to this story.
view Proposal(id: Int) {
  if gallery.plan is some(plan)
      and plan.changes.first_where(it => it.item.story.id == id) is some(change) {
    <span class="verb verb-{change.action().name}">
      "Plan: {change.action().label.lower_ascii()} {timecode.length(change.seconds().abs())}"
    </span>
  }
}

view Details(slot: Slot, fixed_start: Deadline?, is_to_come: Bool) {
  live item = slot.item
  live slack = @item.talk - @item.story.shortest_talk

  <small class="details">
    if fixed_start is some(deadline) {
      <span class="fixed-start">
        "Fixed at {gallery.rehearsal.setup.clock(deadline.due)}, "
        <b class={tone(deadline.over)}>{timecode.early_or_late(deadline.over)}</b>
      </span>
    }
    if slot.booking is some(booking) { <b class="channel">{channel_name(booking.channel)}</b> }
    if @item.story.kind == :report {
      <span class="breakdown">
        "Intro {timecode.length(@item.talk)} + tape {timecode.length(@item.tape)}"
      </span>
    }
    if slot.wait() > 0 { <b class="waits">"+ wait {timecode.length(slot.wait())}"</b> }
    if is_to_come and not @item.is_dropped {
      if @slack > 0 {
        <span class="mark">"can lose {timecode.length(@slack)}"</span>
      }
      if @item.story.can_drop { <span class="mark">"can drop"</span> }
    }
  </small>
}

view EditButtons(story: Story) {
  <IconButton label="Edit {story.title}" on.click={story_editor.open(story)}>
    <Icon name={icons.pencil}/>
  </IconButton>
  <IconButton label="Delete {story.title}" on.click={desk.remove(story.id)}>
    <Icon name={icons.trash_2}/>
  </IconButton>
}

view CutButtons(item: Item) {
  live story = item.story

  if item.is_dropped or item.talk < @story.talk {
    <IconButton label="Restore {@story.title}" on.click={gallery.change_by_hand(Item(@story))}>
      <Icon name={icons.rotate_ccw}/>
    </IconButton>
  } else if @story.can_shrink() {
    <IconButton
      label="Trim {@story.title}"
      on.click={gallery.change_by_hand(Item { ..item, talk: @story.shortest_talk })}
    >
      <Icon name={icons.scissors}/>
    </IconButton>
  }
  if @story.can_drop and not item.is_dropped {
    <IconButton
      label="Drop {@story.title}"
      on.click={gallery.change_by_hand(Item { ..item, is_dropped: true })}
    >
      <Icon name={icons.ban}/>
    </IconButton>
  }
}
