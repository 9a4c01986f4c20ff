// The programme and its channels, drawn along one line of time.
import widgets/list_keys
import ../rules/playout
import ../rules/timecode
import ../rules/timeline { Timeline, channel_name }
import ../state/gallery
import ./scenery { Scenery }

// The seconds that the chart covers, which leave a margin after the hour or any overrun.
live span = max(gallery.rehearsal.setup.length(), gallery.rehearsal.timeline.end) * 21 / 20

fn percent(seconds: Int) -> F64 { F64(seconds) * 100.0 / F64(@span) }

data Mark { key id: Int, at: Int, label: Text }

// The fixed times, from left to right. One that's before the programme's start is at the edge.
live marks = gallery.rehearsal.timeline.slots
  .filter_map(slot => {
    due = try slot.due
    label = "{gallery.rehearsal.setup.clock(due)} {slot.item.story.title}"
    Mark { id: slot.item.story.id, at: max(due, 0), label }
  })
  .sorted_by(mark => mark.at)

pub view Chart() {
  live rehearsal = gallery.rehearsal

  <section class="panel chart" aria-label="Timeline and channels">
    <div class="lane ruler" aria-hidden="true"><Ruler/></div>
    if gallery.has_fixed_starts {
      <div class="lane" id="fixed-lane">
        <span class="lane-name">"Fixed starts"</span><FixedTrack/>
      </div>
    }
    <div class="lane" id="programme-lane">
      <span class="lane-name">"As it stands"</span>
      <ShotTrack label="As it stands" timeline={@rehearsal.timeline}/>
    </div>
    if gallery.plan is some(plan) {
      <div class="lane" id="plan-lane">
        <span class="lane-name">"With the plan"</span>
        <ShotTrack label="With the plan" timeline={plan.outcome.timeline}/>
      </div>
    }
    for channel in 0..@rehearsal.setup.channels {
      <div class="lane kind-report" id="channel-{channel}">
        <Deck channel={channel}/><ChannelTrack channel={channel}/>
      </div>
    }
    <div class="markers" aria-hidden="true">
      for mark in @marks {
        <div class="fixed-line" style.left="{percent(mark.at)}%"></div>
      }
      <div class="past-the-hour" style.left="{percent(@rehearsal.setup.length())}%"></div>
      <div class="playhead" style.width="{percent(@rehearsal.now)}%"></div>
    </div>
  </section>
}

// The marks count back from the hour, as everything else does.
view Ruler() {
  live setup = gallery.rehearsal.setup
  live step = [60, 120, 300, 600].first_where(seconds => seconds * 6 >= @span) else 1200

  <div class="track">
    for count in 0..=@setup.length() / @step {
      second = @setup.length() - count * @step
      <span class="time" style.--at="{percent(second)}%">
        {@setup.clock(second).first_bytes(5)}
      </span>
    }
  </div>
}

// A track is one stop for Tab, and the arrows go along its blocks, which shows their tooltips.
view Track(label: Str, children: view()) {
  <div class="track" role="group" aria-label={label} tabindex="0" on.keydown={go_along(event)}>
    children()
  </div>
}

fn go_along(event: KeyEvent) {
  if event.alt or event.meta { return }
  move = list_keys.move_for(event.key, :row) else return
  event.prevent_default()
  selector = ".track:focus-within > .block"
  blocks = Window.find(selector, "data-tip")
  current = blocks.find_where(((_, has_focus)) => has_focus)
  next = list_keys.item_after(move, current, blocks.size, :stop, _ => true) else return
  Window.focus_match(selector, next)
}

// Each label has the room up to the next mark.
view FixedTrack() {
  <Track label="Fixed starts">
    for i, mark in @marks {
      <div
        class="block fixed"
        role="img"
        tabindex="-1"
        aria-label={mark.label}
        style.left="{percent(mark.at)}%"
        style.width="{percent((@marks.get(i + 1)?.at else @span) - mark.at)}%"
        data-tip="{mark.label}"
      >
        <span>{mark.label}</span>
      </div>
    }
  </Track>
}

view ShotTrack(label: Str, timeline: Timeline) {
  <Track label={label}>
    for shot in playout.shots(timeline) key (shot.story.id, shot.phase) {
      <Block
        class="block kind-{shot.story.kind.name} phase-{shot.phase.name}"
        from={shot.from}
        to={shot.to}
        label={if shot.phase == :hold { "Hold for {shot.story.title}" } else { shot.story.title }}
      />
    }
  </Track>
}

// A timeline forgets a load that was abandoned, so loads are drawn only from the playhead on.
view ChannelTrack(channel: Int) {
  live now = gallery.rehearsal.now

  <Track label="Channel {channel_name(channel)}">
    for slot in gallery.rehearsal.timeline.slots key slot.item.story.id {
      if slot.is_on(channel) and slot.booking is some(booking) and slot.loaded_at() is some(ready) {
        <Block
          class="block loading"
          class.late={slot.wait() > 0}
          from={max(booking.from, @now)}
          to={ready}
          label="Load"
        />
        <Block class="block cued" from={max(ready, @now)} to={slot.tape_start()} label="Cued"/>
        <Block
          class="block phase-tape"
          from={slot.tape_start()}
          to={slot.end()}
          label={slot.item.story.title}
        />
      }
    }
  </Track>
}

view Block(from: Int, to: Int, label: Str, ...div) {
  if from < to {
    tip = "{label}, {timecode.length(to - from)}"
    <div
      role="img"
      tabindex="-1"
      aria-label={tip}
      style.left="{percent(from)}%"
      style.width="{percent(to - from)}%"
      data-tip="{tip}"
      ...
    >
      <span>{label}</span>
    </div>
  }
}

// What a channel is doing at the playhead.
view Deck(channel: Int) {
  live now = gallery.rehearsal.now

  <div class="deck">
    <b><span class="sr-only">"Channel "</span>{channel_name(channel)}</b>
    if playout.job_at(gallery.rehearsal.timeline, channel, @now) is some(job) {
      <svg viewBox="0 0 320 180" aria-hidden="true"><Scenery picture={job.story.picture}/></svg>
      <div>
        <span>{job.story.title}</span>
        <span class="activity activity-{job.activity.name}">
          "{activity_label(job.activity)} {timecode.length(job.to - @now)}"
        </span>
      </div>
    } else {
      <div><span class="activity">"Empty"</span></div>
    }
  </div>
}

table activity_label(activity: playout.Activity) -> Str {
  :loading => "Loading, ready in"
  :cued    => "Cued, plays in"
  :playing => "Playing, ends in"
}
