// The running order, with each story's times.
import icons { Icon }
import widgets/dialog
import ../state/gallery
import ./debrief { AsRunLog }
import ./planning_buttons { PlanningButtons }
import ./story_in_hand { StoriesToCome }
import ./story_row { Row, StoryRow }

// rundown.css gives each story that has been reached this many pixels.
const reached_row_height = 43

live rows = List.filled_by(gallery.rehearsal.timeline.slots.size, position => {
  slot = gallery.rehearsal.timeline.slots[position]
  Row {
    id: slot.item.story.id,
    position,
    slot,
    back_time: gallery.rehearsal.back_time(position),
    fixed_start: gallery.rehearsal.timeline.deadline_at(position),
  }
})

pub view Rundown() {
  <section class="panel rundown" aria-label="Running order" tabindex="-1">
    <header>
      <h2>
        if gallery.stage == :finished { "As it ran" } else { "Running order" }
      </h2>
      if gallery.stage == :planning {
        <PlanningButtons/>
      } else {
        <BackToPlanning/>
      }
    </header>
    if gallery.stage == :finished { <AsRunLog/> } else { <Stories/> }
  </section>
}

view BackToPlanning() {
  action go_back() {
    skip if running

    if gallery.is_on_air {
      agrees = await dialog.confirm(
        "End this rehearsal?",
        detail: "Its overruns and cuts will be lost. Your running order stays as you planned it.",
        accept: "End rehearsal",
        is_destructive: true,
      )
      if not agrees { return }
    }

    gallery.stop()
  }

  <button class="small" on.click={go_back()}>
    <Icon name={icons.arrow_left}/>"Back to planning"
  </button>
}

view Stories() {
  var has_pointer = false
  live hand = story_in_hand.hand()
  live target = if gallery.has_fixed_starts {
    "the next fixed start or the hour"
  } else {
    "the hour"
  }

  // The list follows the playhead, but not from under someone's pointer or a story that's in hand.
  task follow_playhead {
    restart on @hand.first_listed

    await next_draw()
    if not @has_pointer {
      Window.scroll("stories", 0, max(gallery.reached - 2, 0) * reached_row_height)
    }
  }

  <div class="story-grid headings">
    <span class="about">"Story"</span>
    <span>"Length"</span>
    <span tabindex="0" data-tip="When it goes on air, as things stand">"Starts"</span>
    <span tabindex="0" data-tip="When it has to start to make {@target}, if waits stay the same">
      "Back-time"
    </span>
  </div>
  <div
    id="stories"
    class="scroller"
    on.pointerenter={@has_pointer = true}
    on.pointerleave={@has_pointer = false}
  >
    if @rows.is_empty() {
      <p class="empty">"There are no stories yet. Add one to begin."</p>
    }
    <ul class="stories reached" aria-label="Stories so far">
      for row in @rows.filter(row => row.position < @hand.first_listed) {
        <li><StoryRow row={row}/></li>
      }
    </ul>
    <StoriesToCome rows={@rows} hand={@hand}/>
  </div>
}
