// The keyboard's shortcuts, and the sheet that lists them.
import icons { Icon }
import widgets/dialog
import widgets/shortcuts { Command }
import ../state/desk
import ../state/gallery
import ./icon_button { IconButton }

type Shortcut = play | wind_on | extend | take_next | accept | undo | redo | help

const commands: List<Command<Shortcut>> = [
  Command { id: :play, label: "Start, pause or resume", keys: "p" },
  Command { id: :wind_on, label: "Wind the clock on to the next shot", keys: "w" },
  Command { id: :extend, label: "Extend by five seconds", keys: "e" },
  Command { id: :take_next, label: "Take the next shot now", keys: "t" },
  Command { id: :accept, label: "Accept the recovery plan", keys: "a" },
  Command {
    id: :undo,
    label: "Undo while planning, or Undo plan during a rehearsal",
    keys: "mod+z",
  },
  Command { id: :redo, label: "Redo, while planning", keys: "mod+shift+z" },
  Command { id: :help, label: "Show these keys", keys: "?" },
]

var listener = shortcuts.Listener()
var shows_help = false

pub fn press(event: KeyEvent) {
  // A Take that's held down a moment too long would run through half the programme.
  if event.repeat { return }
  shortcut = @listener.press(event, commands) else return
  match shortcut {
    :play => gallery.play_or_pause()
    :wind_on => gallery.wind_on()
    :extend => gallery.extend(5)
    :take_next => gallery.take_next()
    :accept => gallery.accept_plan()
    :undo => if gallery.stage == :planning {
      desk.undo_change()
    } else {
      gallery.undo_plan_with_notice()
    }
    :redo => if gallery.stage == :planning { desk.redo_change() }
    :help => @shows_help = true
  }
}

pub view KeyHelp() {
  <IconButton label="Keyboard shortcuts" on.click={@shows_help = true}>
    <Icon name={icons.keyboard}/>
  </IconButton>
  if @shows_help {
    <dialog.Dialog aria-label="Keys" on.close={@shows_help = false}>
      <h2>"Keys"</h2>
      <shortcuts.Sheet commands={commands}/>
      <footer><button type="button" on.click={@shows_help = false}>"Close"</button></footer>
    </dialog.Dialog>
  }
}
