// How a finished rehearsal went.
import fields
import extra/data_table
import ../rules/timecode
import ../rules/timeline { Deadline, Slot }
import ../state/gallery
import ./tones { tone }

// The lengths leave out any hold, and any wait for a tape.
data Entry {
  id: Int,
  title: Text,
  start: Int,
  planned: Int,
  ran: Int,
  change: Int,
  hold: Int,
  wait: Int,
}

pub Entry is fields.Fields

fn Entry.new(slot: Slot) -> Entry {
  (story, ran) = (slot.item.story, slot.item.airtime())
  planned = story.length()
  Entry {
    id: story.id,
    title: story.title,
    start: slot.talk_start(),
    planned,
    ran,
    change: ran - planned,
    hold: slot.hold(),
    wait: slot.wait(),
  }
}

live entries = gallery.rehearsal.timeline.slots.map(slot => Entry(slot))

fn verdict(over: Int) -> Text {
  if over == 0 { return "You hit the bulletin on the second." }
  "You reached the bulletin {timecode.length(over.abs())} {if over > 0 { "late" } else { "early" }}."
}

fn how_it_was_met(deadline: Deadline) -> Text {
  due = gallery.rehearsal.setup.clock(deadline.due)
  if deadline.over == 0 { return "started on time, at {due}." }
  miss = timecode.early_or_late(deadline.over)
  if deadline.over < 0 {
    "was reached {miss}, and held until {due}."
  } else {
    "started {miss}, and was due at {due}."
  }
}

pub view Debrief() {
  live over = gallery.rehearsal.over()
  live timeline = gallery.rehearsal.timeline

  <header><h2>"Debrief"</h2></header>
  <div class="scroller debrief">
    <p class="headline {tone(@over)}">{verdict(@over)}</p>
    for position in 0..@timeline.slots.size {
      if @timeline.deadline_at(position) is some(deadline) and deadline.story is some(story) {
        <p class="met {tone(deadline.over)}">"{story.title} {how_it_was_met(deadline)}"</p>
      }
    }
    <dl>
      <Figure label="Time added">
        {timecode.length(@entries.sum(entry => max(entry.change, 0)))}
      </Figure>
      <Figure label="Time cut">
        {timecode.length(@entries.sum(entry => max(-entry.change, 0)))}
      </Figure>
      <Figure label="Waiting for tapes">
        {timecode.length(@entries.sum(entry => entry.wait))}
      </Figure>
      if gallery.has_fixed_starts {
        <Figure label="Holds">{timecode.length(@entries.sum(entry => entry.hold))}</Figure>
      }
      <Figure label="Stories dropped">{@entries.count(entry => entry.ran == 0)}</Figure>
    </dl>
    <p class="muted">
      "Your running order is just as you planned it. A rehearsal's cuts aren't saved."
    </p>
  </div>
}

view Figure(label: Str, children: view()) {
  <div><dt>{label}</dt><dd class="time">children()</dd></div>
}

pub view AsRunLog() {
  live columns = [
    data_table.column("start", "Time", width: 80),
    data_table.column("title", "Story", width: 200),
    data_table.column("planned", "Planned", width: 100),
    data_table.column("ran", "Ran", width: 84),
    data_table.column("change", "Change", width: 84),
  ]
  live log = data_table.table(@entries, entry => "{entry.id}", @columns, is_paged: false)

  <data_table.Table class="as-run" table={@log} label="As-run log" cards={false}>
    view cell(entry, field) {
      match field {
        "start" => "{gallery.rehearsal.setup.clock(entry.start)}"
        "planned" => "{timecode.length(entry.planned)}"
        "ran" => if entry.ran == 0 { "Dropped" } else { "{timecode.length(entry.ran)}" }
        "change" => if entry.change != 0 {
          <b class={tone(entry.change)}>{timecode.signed(entry.change)}</b>
        }
        else => {
          "{entry.title}"
          if entry.wait > 0 {
            <small class="under">" + wait {timecode.length(entry.wait)}"</small>
          }
          if entry.hold > 0 {
            <small class="under">" after a hold of {timecode.length(entry.hold)}"</small>
          }
        }
      }
    }
  </data_table.Table>
}
