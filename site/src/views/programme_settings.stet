// The popover that sets the programme's slot and channels, or starts it afresh.
import icons { Icon }
import widgets/dialog
import widgets/menus
import ../rules/running_order { RunningOrder, Setup }
import ../rules/sample
import ../state/desk

action start_afresh(fresh: RunningOrder) {
  skip if running

  if desk.has_own_work() {
    agrees = await dialog.confirm(
      "Throw away your running order?",
      detail: "Undo can bring it back, but not after you close or reload the page,"
        + " or after a change in another tab.",
      accept: "Throw it away",
      is_destructive: true,
    )
    if not agrees { return }
  }

  desk.replace_order(fresh)
}

pub view ProgrammeSettings() {
  live setup = desk.order.setup

  <menus.Popover class="small" popup_label="Programme settings">
    view label() { <Icon name={icons.sliders_horizontal}/> "Programme" }
    <div class="stack">
      <label>
        "Bulletin at"
        <select value={@setup.hour} on.change={desk.set_setup(Setup { ..@setup, hour: value })}>
          for hour in 0..24 { <option value="{hour}">"{hour.zero_pad(2)}:00"</option> }
        </select>
      </label>
      <label>
        "Minutes on air"
        <select
          value={@setup.minutes}
          on.change={desk.set_setup(Setup { ..@setup, minutes: value })}
        >
          for minutes in 1..=60 { <option value="{minutes}">"{minutes}"</option> }
        </select>
      </label>
      <label>
        "Playback channels"
        <select
          value={@setup.channels}
          on.change={desk.set_setup(Setup { ..@setup, channels: value })}
        >
          for count in 2..=4 { <option value="{count}">"{count}"</option> }
        </select>
      </label>
      <div class="buttons">
        <button class="small" on.click={start_afresh(RunningOrder(@setup, []))}>
          "Clear all stories"
        </button>
        <button class="small" on.click={start_afresh(sample.order())}>"Load the sample"</button>
      </div>
    </div>
  </menus.Popover>
}
