// The next-up and on-air monitors.
import ../rules/playout { Shot }
import ../rules/timecode
import ../rules/timeline { channel_name }
import ../state/gallery
import ./shots { Card, ShotPicture }

pub view Monitors() {
  <div class="monitors">
    <NextUpMonitor/>
    <OnAirMonitor/>
  </div>
}

view OnAirMonitor() {
  <section
    id="on-air"
    class="monitor"
    class.lit={gallery.stage != :planning}
    class.rolling={gallery.stage == :running}
    aria-label="On air"
  >
    <div class="screen">
      if gallery.on_air is some(shot) {
        <ShotPicture shot={shot}/>
      } else if gallery.stage == :finished {
        <Bulletin/>
      } else {
        <Card title="News Hour" detail="On air at {gallery.rehearsal.setup.clock(0)}" has_bars/>
      }
    </div>
    <footer>
      <h2>"On air"</h2>
      if gallery.on_air is some(shot) {
        left = shot.to - gallery.rehearsal.now
        <Source shot={shot}/>
        <span class="time" class.ending={left <= 10}>"{timecode.length(left)} left"</span>
      }
    </footer>
  </section>
}

view NextUpMonitor() {
  live next = if gallery.stage == :planning {
    gallery.rehearsal.opening_shot()
  } else {
    gallery.rehearsal.next_up()
  }

  <section id="next-up" class="monitor" class.lit={gallery.stage != :finished} aria-label="Next up">
    <div class="screen">
      if @next is some(shot) {
        <ShotPicture shot={shot}/>
      } else if gallery.stage == :finished {
        <Card title="News Hour" detail="Off air" has_bars/>
      } else {
        <Bulletin/>
      }
    </div>
    <footer>
      <h2>"Next up"</h2>
      if @next is some(shot) {
        <Source shot={shot}/>
        <span class="time">{timecode.length(shot.to - shot.from)}</span>
      }
    </footer>
  </section>
}

view Bulletin() {
  <Card title="The bulletin" detail="Due at {gallery.rehearsal.setup.top_of_hour()}"/>
}

view Source(shot: Shot) {
  <span class="source">
    match (shot.phase, shot.story.kind) {
      (:hold, _) => "Holding caption"
      (:talk, :report) => "Introduction"
      (:talk, kind) => "{kind.label}"
      (:wait, _) => "Waiting for tape"
      (:tape, _) => if shot.channel is some(channel) { "Tape on channel {channel_name(channel)}" }
    }
  </span>
}
