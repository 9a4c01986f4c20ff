// The time signal: five short pips, and a long one that starts on the hour.
import browser
import icons { Icon }
import ../state/gallery
import ./icon_button { IconButton }

// A browser allows sound only after a click, so this is made when the pips are first turned on.
var audio: AudioContext? = none
var is_on = false

live to_the_hour = gallery.rehearsal.setup.length() - gallery.rehearsal.now

table pip_seconds(to_the_hour: Int) -> F64? {
  0     => 0.5
  1..=5 => 0.1
  else  => none
}

// At a higher speed, the pips would run together.
task sound_pips {
  restart on @to_the_hour

  if @is_on and gallery.speed == 1 and pip_seconds(@to_the_hour) is some(seconds) { beep(seconds) }
}

fn beep(seconds: F64) {
  context = @audio else return
  tone = OscillatorNode(context, frequency: 1000.0)
  volume = GainNode(context, gain: 0.15)
  tone.connect(volume)
  volume.connect(context.destination)
  tone.start(context.current_time)
  tone.stop(context.current_time + seconds)
}

fn toggle() {
  if @audio is none and window.supports("AudioContext") { @audio = AudioContext() }
  @is_on = not @is_on
}

pub view PipsButton() {
  <IconButton label="Sound the pips on the hour" aria-pressed={@is_on} on.click={toggle()}>
    <Icon name={if @is_on { icons.volume_2 } else { icons.volume_x }}/>
  </IconButton>
}
