// The buttons that run the clock, and those that change what's on air.
import icons { Icon }
import ../rules/timecode
import ../state/gallery { Stage }

pub table play_label(stage: Stage) -> Str {
  :planning => "Start rehearsal"
  :running  => "Pause"
  :paused   => "Resume"
  :finished => "Rehearse again"
}

pub view Transport() {
  <section class="panel transport" aria-label="Controls">
    <ClockButtons/>
    <OnAirButtons/>
  </section>
}

view ClockButtons() {
  <div class="buttons">
    <button
      class="primary play"
      disabled={gallery.rehearsal.timeline.slots.is_empty()}
      on.click={gallery.play_or_pause()}
    >
      <Icon name={if gallery.stage == :running { icons.pause } else { icons.play }}/>
      {play_label(gallery.stage)}
    </button>
    <button
      class="icon"
      aria-label="Wind on"
      data-tip="Wind the clock on to the next shot"
      disabled={not gallery.is_on_air}
      on.click={gallery.wind_on()}
    >
      <Icon name={icons.skip_forward}/>
    </button>
    <div class="segmented" role="group" aria-label="Speed">
      for times in [1, 5, 20] {
        <button aria-pressed={gallery.speed == times} on.click={gallery.set_speed(times)}>
          "{times}×"
        </button>
      }
    </div>
  </div>
}

view OnAirButtons() {
  live can_extend = gallery.is_on_air and gallery.rehearsal.can_extend()

  <div class="buttons">
    <span class="hint">
      if gallery.on_air?.phase == :tape { "Tapes can't run on" } else { "Extend" }
    </span>
    for seconds in [5, 20, 60] {
      <button class="extend time" disabled={not @can_extend} on.click={gallery.extend(seconds)}>
        {timecode.signed(seconds)}
      </button>
    }
    <button
      class="take"
      data-tip="Cut this shot short, and go to the next"
      disabled={not (gallery.is_on_air and gallery.rehearsal.can_take())}
      on.click={gallery.take_next()}
    >
      "Take"
    </button>
  </div>
}
