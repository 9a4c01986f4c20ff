# News Hour Playout Rehearsal

A news gallery in a web page. You have to reach the bulletin at the top of the hour, on the second, while your guests overrun and your tapes take time to load.

It's written in Stet, whose pages are experimental, and it has been tried only in Chromium. It needs no server, but building and testing it need Node 22.15 or later, and some tests need Chromium.

    stet run --watch    # serves the page, and prints its address
    stet test           # runs the tests
    stet prove          # proves the claims

## Using it

1. **Arrange** presenter reads, taped reports and live segments by dragging them. Edit one to mark that it can shrink or be dropped. Each shows when it starts, and its *back-time*: when it has to start for the programme to end on the hour. **Programme** sets the hour, the length, and two to four channels.
2. **Start rehearsal.** The monitors show what's on air and next up, and the chart shows each channel loading and playing. **Extend** whoever is talking, or **Take** the next shot early. For a harder run, let live guests overrun without warning.
3. **Recover.** When you're over or under, the page proposes trims, drops or stretches. Accept them, tell it to **Leave** a story alone, or cut and reorder by hand. A debrief follows the last story.

To see a load warning, start the sample, press **+1:00** twice, and choose **Drop first**. Press `?` for the keys.

## What it decides where the brief is silent

- A report and its introduction are one story. Once the introduction is on air, the report can't be dropped.
- Only talk can shrink or overrun. A tape has a fixed length, though Take can leave it early.
- Channels start loading when the programme starts. Each tape gets the channel that's free first, so they alternate. After a drop or a move, a loaded tape stays where it is unless an earlier one needs its channel.
- A tape that isn't ready puts a holding caption on air, and that wait counts in the time over or under.
- Plans prefer a drop that makes no tape late, and never stretch a story past twice its planned length.
- Take lets the current second finish, so it moves the clock on by one even while paused.
- The running order is saved in the browser. A rehearsal and its cuts aren't, so a reload ends it.

## The rules, and what's proved

These are proved of the code in site/src/rules, for every call that returns. It isn't proved that no call panics.

| Rule | What's proved | Where |
|-|-|-|
| A recovery plan changes nothing behind the playhead | After a plan, a cut by hand or a move, every story that has started keeps its place, times, lengths and channel. That includes the one on air. | rehearsal, recovery |
| Cuts keep to the producer's marks | A plan or a cut by hand never drops a story that isn't marked, or trims one below its shortest length. Each plan is checked for this whenever it's made, and it's the check that's proved. That the planner always passes it is only tested. | rehearsal |
| A channel never loads one clip while playing another | Every tape that will play has a channel. While a tape is on air, it has finished loading, and its channel is neither loading nor holding another. | timeline, playout |
| Dropping a report drops its introduction | No part of a dropped story is ever on air, and it takes no time. | timeline, playout |
| The time over or under is exact | It's the sum of all talk, waits and tapes, less the programme's length. Something is on air for every second up to that end and for none after it, and advancing the playhead doesn't move the end. A back-time plus all that's left from there is the hour. | rehearsal, playout |

These are only tested:

- **Extend, Take, the choice of channel and the length of each wait** are compared, on generated programmes and actions, with a separate gallery that counts every second (model.tests).
- **The planner** is tried on generated programmes. It doesn't end over if making every allowed cut would be enough, and with Trim first it lands exactly when trims are enough. It doesn't promise the fewest cuts, and a drop can leave time to fill, which the page shows.
- **All that the page shows,** including the warnings, is read back by page tests. So are the clock, the editor, saving and undo. No test hears the pips or checks the monitors' drawings.

## The code

site/src/rules has the plain types and functions, site/src/state the saved order and the rehearsal under way, and site/src/views the page. saved/ records the layout of what's saved.

It uses Stet's look, icons, sortable, data_table, undo, dialog, menus, toasts, tooltips and shortcuts. These parts were left:

- **data_table, for the running order,** whose rows have to be dragged, which sortable can't do in a table. The as-run log does use it.
- **panes,** since the panels have to stack and scroll as one page on a phone.
- **zoomable,** since the chart is there to show the playhead and the hour together.
- **tabs,** since a producer needs every panel in sight at once.
