// The running order, with each story's times.
import ../state/gallery
import ./story_row { StoryRow }

pub view Rundown() {
  <section class="panel rundown" aria-label="Running order">
    <header><h2>"Running order"</h2></header>
    <div class="story-grid headings" aria-hidden="true">
      <span class="about">"Story"</span>
      <span>"Length"</span>
      <span>"Starts"</span>
      <span>"Back-time"</span>
    </div>
    <ul class="stories">
      for position, slot in gallery.rehearsal.timeline.slots key slot.item.story.id {
        <li><StoryRow slot={slot} back_time={gallery.rehearsal.back_time(position)}/></li>
      }
    </ul>
  </section>
}
