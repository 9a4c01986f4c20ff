// The buttons above the running order while it's being planned.
import icons { Icon }
import widgets/menus
import ../rules/story { Kind }
import ../state/desk
import ./icon_button { IconButton }
import ./programme_settings { ProgrammeSettings }
import ./story_editor

pub view PlanningButtons() {
  <IconButton label="Undo" disabled={not desk.can_undo} on.click={desk.undo_change()}>
    <Icon name={icons.undo_2}/>
  </IconButton>
  <IconButton label="Redo" disabled={not desk.can_redo} on.click={desk.redo_change()}>
    <Icon name={icons.redo_2}/>
  </IconButton>
  <ProgrammeSettings/>
  <menus.Menu class="small">
    view label() { <Icon name={icons.plus}/> "Add story" }
    for kind in Kind.all {
      <menus.MenuItem on.click={story_editor.open_new(kind)}>{kind.label}</menus.MenuItem>
    }
  </menus.Menu>
}
