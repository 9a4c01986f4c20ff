// The running order, with each story's times.
import icons { Icon }
import extra/sortable
import widgets/dialog
import ../rules/story { Story }
import ../state/gallery
import ./debrief { AsRunLog }
import ./planning_buttons { PlanningButtons }
import ./story_row { Row, StoryRow }

// rundown.css gives each story that has been reached this many pixels.
const reached_row_height = 43

live rows = List.filled_by(gallery.rehearsal.timeline.slots.size, position => {
  slot = gallery.rehearsal.timeline.slots[position]
  Row {
    id: slot.item.story.id,
    position,
    slot,
    back_time: gallery.rehearsal.back_time(position),
    fixed_start: gallery.rehearsal.timeline.deadline_at(position),
  }
})

live stories_in_order = @rows.map(row => row.slot.item.story)

pub view Rundown() {
  <section class="panel rundown" aria-label="Running order" tabindex="-1">
    <header>
      <h2>
        if gallery.stage == :finished { "As it ran" } else { "Running order" }
      </h2>
      if gallery.stage == :planning {
        <PlanningButtons/>
      } else {
        <BackToPlanning/>
      }
    </header>
    if gallery.stage == :finished { <AsRunLog/> } else { <Stories/> }
  </section>
}

view BackToPlanning() {
  action go_back() {
    skip if running

    if gallery.is_on_air {
      agrees = await dialog.confirm(
        "End this rehearsal?",
        detail: "Its overruns and cuts will be lost. Your running order stays as you planned it.",
        accept: "End rehearsal",
        is_destructive: true,
      )
      if not agrees { return }
    }

    gallery.stop()
  }

  <button class="small" on.click={go_back()}>
    <Icon name={icons.arrow_left}/>"Back to planning"
  </button>
}

// How things stood when the story that's in hand was picked up.
data Pickup { stories: List<Story>, reached: Size }

view Stories() {
  var has_pointer = false
  var pickup: Pickup? = none
  var moves_called_off = 0

  // A sortable list knows the chosen place only by how many rows are above it. So while a story is
  // in hand, those that go on air stay in that list.
  live split = @pickup?.reached else gallery.reached
  live target = if gallery.has_fixed_starts {
    "the next fixed start or the hour"
  } else {
    "the hour"
  }

  // The list follows the playhead, but not from under someone's pointer or a story that's in hand.
  task follow_playhead {
    restart on @split

    await next_draw()
    if not @has_pointer {
      Window.scroll("stories", 0, max(gallery.reached - 2, 0) * reached_row_height)
    }
  }

  <div class="story-grid headings">
    <span class="about">"Story"</span>
    <span>"Length"</span>
    <span tabindex="0" data-tip="When it goes on air, as things stand">"Starts"</span>
    <span tabindex="0" data-tip="When it has to start to make {@target}, if waits stay the same">
      "Back-time"
    </span>
  </div>
  <div
    id="stories"
    class="scroller"
    on.pointerenter={@has_pointer = true}
    on.pointerleave={@has_pointer = false}
  >
    if @rows.is_empty() {
      <p class="empty">"There are no stories yet. Add one to begin."</p>
    }
    <ul class="stories reached" aria-label="Stories so far">
      for row in @rows.filter(row => row.position < @split) {
        <li><StoryRow row={row}/></li>
      }
    </ul>
    // A sortable list can't be told to let go, but a new one has nothing in hand.
    <StoriesToCome
      key={@moves_called_off}
      listed={@rows.filter(row => row.position >= @split)}
      pickup={edit @pickup}
      on.call_off={@moves_called_off += 1}
    />
  </div>
}

view StoriesToCome(listed: List<Row>, edit pickup: Pickup?, on.call_off) {
  live board = sortable.board(
    [listed],
    row => row.id,
    row => row.slot.item.story.title,
    on.move: gallery.move(value.id, value.before),
  )
  live is_holding = @board.holding is not none
  live has_gone_on_air =
    listed.any(row => row.id == @board.planned?.id and row.position < gallery.reached)

  task note_pickup {
    restart on @is_holding

    @pickup = if @is_holding {
      Pickup { stories: @stories_in_order, reached: gallery.reached }
    } else {
      none
    }
  }

  task call_off {
    run while @is_holding
      and @pickup is some(was)
      and (was.stories != @stories_in_order or @has_gone_on_air)

    on.call_off()
  }

  <sortable.Column class="stories" label="Stories to come" board={@board} index={0}>
    view row(row) { <StoryRow row={row}/> }
  </sortable.Column>
}
