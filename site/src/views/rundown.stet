// The running order, with each story's times.
import icons { Icon }
import ../state/gallery
import ./story_row { StoryRow }

pub view Rundown() {
  <section class="panel rundown" aria-label="Running order">
    <header>
      <h2>"Running order"</h2>
      if gallery.stage != :planning {
        <button class="small" on.click={gallery.stop()}>
          <Icon name={icons.square}/>"Back to planning"
        </button>
      }
    </header>
    <div class="story-grid headings" aria-hidden="true">
      <span class="about">"Story"</span>
      <span>"Length"</span>
      <span>"Starts"</span>
      <span>"Back-time"</span>
    </div>
    <ul class="stories scroller">
      for position, slot in gallery.rehearsal.timeline.slots key slot.item.story.id {
        <li>
          <StoryRow
            slot={slot}
            position={position}
            back_time={gallery.rehearsal.back_time(position)}
          />
        </li>
      }
    </ul>
  </section>
}
