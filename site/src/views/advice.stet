// The panel that says how the programme stands, and what to do about it.
import icons { Icon }
import ../rules/recovery { Change, Plan, Strategy }
import ../rules/timecode
import ../rules/timeline { Deadline }
import ../state/desk
import ../state/gallery
import ./debrief { Debrief }
import ./tones { tone }
import ./warnings { LateTapes }

pub view Advice() {
  <section class="panel advice" aria-label="Advice" tabindex="-1">
    match gallery.stage {
      :planning => <Briefing/>
      :running | :paused => <Recovery/>
      :finished => <Debrief/>
    }
  </section>
}

view Briefing() {
  <header><h2>"Before you go on air"</h2></header>
  <div class="scroller">
    if desk.is_unreadable {
      <p class="alert warning">
        "Your saved running order couldn't be read, so this is the sample."
      </p>
    }
    <LateTapes/>
    <p class="headline">
      "Hand over to the bulletin at {gallery.rehearsal.setup.top_of_hour()}, on the second."
    </p>
    <ol class="steps">
      <li>
        <b>"Arrange"</b>"Drag the stories into order, and mark those that can shrink or be dropped."
      </li>
      <li>
        <b>"Overrun"</b>"Start the rehearsal, and extend whoever is talking. Try two minutes."
      </li>
      <li>
        <b>"Recover"</b>"Weigh up the proposed cuts, and watch for a tape with no time to load."
      </li>
    </ol>
    <label class="unruly">
      <input
        type="checkbox"
        role="switch"
        checked={gallery.guests_overrun}
        on.change={gallery.set_guests_overrun(checked)}
      />
      "Live guests overrun without warning"
    </label>
  </div>
}

view Recovery() {
  <header>
    <h2>
      "Recovery plan"
      if gallery.plan is some(plan) { ": {plan.changes.size.with_noun("change", "changes")}" }
    </h2>
    <div class="buttons">
      if gallery.can_undo_plan {
        <button
          class="small"
          data-tip="Take back the last plan's changes to the stories that are still to come"
          on.click={gallery.undo_plan_with_notice()}
        >
          "Undo plan"
        </button>
      }
      <div class="segmented" role="group" aria-label="How to cut">
        for strategy in Strategy.all {
          <button
            class="small"
            aria-pressed={gallery.strategy == strategy}
            on.click={gallery.set_strategy(strategy)}
          >
            {strategy.label}
          </button>
        }
      </div>
    </div>
  </header>
  <div class="scroller">
    <LateTapes/>
    if gallery.plan is some(plan) {
      <ul class="changes">
        for change in plan.changes key change.item.story.id { <ChangeRow change={change}/> }
      </ul>
    } else {
      <NoPlan/>
    }
    <LeftAlone/>
  </div>
  if gallery.plan is some(plan) { <Outcome plan={plan}/> }
}

view ChangeRow(change: Change) {
  live story = change.item.story

  <li>
    <span class="verb verb-{change.action().name}">{change.action().label}</span>
    <span class="what">"{@story.title} " <small>{extent(change)}</small></span>
    <span class="time">{timecode.signed(change.seconds())}</span>
    <button
      class="small ghost"
      aria-label="Leave {@story.title} alone"
      data-tip="Find a plan that doesn't touch this"
      on.click={gallery.leave_alone(@story.id)}
    >
      "Leave"
    </button>
  </li>
}

fn extent(change: Change) -> Text {
  Change { was, item } = change
  has_intro = item.story.kind == :report and item.story.talk > 0
  if item.is_dropped or (was.is_dropped and item.talk == item.story.talk) {
    return if has_intro { "with its introduction" } else { "" }
  }

  length = timecode.length(item.talk)
  if not has_intro { return "to {length}" }
  if was.is_dropped { "with its introduction at {length}" } else { "introduction to {length}" }
}

view Outcome(plan: Plan) {
  live end = timecode.over_or_under(plan.outcome.over())
  live added_wait = plan.outcome.timeline.total_wait() - gallery.rehearsal.timeline.total_wait()

  <footer>
    <p id="outcome">
      "With this plan: "
      for deadline in plan.outcome.deadlines_to_come() {
        if deadline.story is some(story) {
          "{story.title} "
          <strong class={tone(deadline.over)}>{timecode.early_or_late(deadline.over)}</strong>
          ", "
        }
      }
      if gallery.has_fixed_starts { "the programme " }
      <strong class={tone(plan.outcome.over())}>
        {if gallery.has_fixed_starts { @end.lower_ascii() } else { @end }}
      </strong>
      if @added_wait != 0 { ", counting {timecode.signed(@added_wait)} of waiting" }
    </p>
    <button class="accept" on.click={gallery.accept_plan()}>
      <Icon name={icons.check}/>"Accept plan"
    </button>
  </footer>
}

view NoPlan() {
  live missed = gallery.rehearsal.deadlines_to_come().filter(deadline => deadline.over != 0)

  <div class="no-plan">
    if @missed.first() is some(first) {
      <p class="headline {tone(first.over)}">{shortfall(first)}</p>
      <p>{remedy(first)}</p>
      if recovery.extension_to_fill(gallery.rehearsal) is some(seconds) {
        <button on.click={gallery.extend(seconds)}>"Extend by {timecode.length(seconds)}"</button>
      }
      for later in @missed[1..] {
        <p class="later {tone(later.over)}">"As things stand, {shortfall(later)}"</p>
      }
    } else {
      <p class="headline on-time">"On course for {gallery.rehearsal.setup.top_of_hour()}"</p>
      <p>"Extend whoever is talking, and a set of cuts will appear here."</p>
    }
  </div>
}

fn shortfall(deadline: Deadline) -> Text {
  amount = "{timecode.length(deadline.over.abs())} still to {if deadline.over > 0 { "find" } else { "fill" }}"
  if gallery.has_fixed_starts {
    "{amount} before {deadline.story?.title else "the hour"}"
  } else {
    amount
  }
}

// Only the part on air can be taken or extended, so a later one has to wait its turn.
fn remedy(deadline: Deadline) -> Text {
  opener = gallery.rehearsal.deadlines_to_come().last_where(it => it.position < deadline.position)
  when = if opener?.story is some(story) { " once {story.title} has started" } else { "" }
  if deadline.over > 0 {
    "No cut that's left would help. Press Take to come out of something early{when}."
  } else {
    "Nothing that's left can stretch, so someone on air has to keep talking{when}."
  }
}

view LeftAlone() {
  live stories = gallery.rehearsal.to_come()
    .map(slot => slot.item.story)
    .filter(story => gallery.left_alone.has(story.id))

  if not @stories.is_empty() {
    <p class="left-alone">
      "Plans leave alone:"
      for story in @stories {
        <button
          class="small"
          aria-label="Let plans change {story.title}"
          on.click={gallery.let_plans_change(story.id)}
        >
          <span>{story.title}</span><Icon name={icons.x}/>
        </button>
      }
    </p>
  }
}
