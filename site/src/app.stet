import widgets/dialog
import widgets/toasts
import widgets/tooltips
import ./state/desk
import ./state/playhead
import ./views/advice { Advice }
import ./views/chart { Chart }
import ./views/clocks { Clocks }
import ./views/keys { KeyHelp }
import ./views/monitors { Monitors }
import ./views/pips { PipsButton }
import ./views/rundown { Rundown }
import ./views/story_editor { StoryEditor }
import ./views/transport { Transport }

// No handler can get around the rule about the playhead by throwing the rehearsal away.
claim never uses playhead.abandon except [rundown.BackToPlanning]

// A rehearsal isn't saved, so one that's unfinished goes only if the producer agrees.
claim before playhead.abandon() {
  if playhead.run is some(run) and run.now < run.timeline.end { dialog.confirm returned true }
}

// Undo doesn't outlast a reload, so the producer's own running order goes only if she agrees.
claim before desk.replace_order(_) {
  desk.has_own_work returned false or dialog.confirm returned true
}

view Page() {
  <div class="app dark" on.keydown={keys.press(event)}>
    <header class="masthead">
      <h1><b>"News Hour"</b> <span>"Playout rehearsal"</span></h1>
      <Clocks/>
      <div class="buttons"><PipsButton/><KeyHelp/></div>
    </header>
    <main>
      <div class="gallery">
        <Monitors/>
        <Transport/>
        <Advice/>
      </div>
      <Rundown/>
      <Chart/>
    </main>
    <StoryEditor/>
    <dialog.ConfirmDialog/>
    <toasts.ToastList/>
    <tooltips.Tooltips/>
  </div>
}
