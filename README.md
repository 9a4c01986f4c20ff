# News Hour Playout Rehearsal

A news gallery in a web page. You have to reach the bulletin at the top of the hour, on the second, while your guests overrun and your tapes take time to load.

It's written in Stet, whose pages are experimental, and it has been tried only in Chromium. It needs no server, but building and testing it need Node 22.15 or later, and some tests need Chromium.

    stet run --watch    # serves the page, and prints its address
    stet test           # runs the tests
    stet prove          # proves the claims

## What the owner has decided

Where these speak of the hour, a fixed start may take its place, as the next section says.

- **A plan ends as near the hour as any could,** under either strategy, using the drops, restores, trims and stretches that the marks and Leave allow. Of two ends that are equally near, under beats over. If no plan beats doing nothing, none is offered, and the page says what's still to find or fill.
- **Of the plans that end equally near, it prefers one that adds no waiting for tapes,** and that comes before Trim first or Drop first. If the nearest end needs a wait, it's offered with a warning.
- **Those two are promised while ten or fewer coming stories are marked as droppable.** With more, a plan may miss the best choice of drops, but it never ends further from the hour than doing nothing.
- **Padding goes first.** If taking back stretches from coming stories is enough to land, and adds no waiting, the plan does only that, under either strategy.
- **So does undoing cuts.** If the programme is under, and restoring dropped stories and giving back trims, wholly or partly, is enough to land and adds no waiting, the plan does only that, under either strategy. Leave and the limit of ten apply.
- **The first tapes are cued.** The first in the running order, one for each channel from A onward, are ready when the programme starts, however long they take to load. Once the rehearsal has started, even while it's paused on its first second, every other load takes its full time. That includes reloading a cued tape that has lost its channel.
- **Tapes go on alternating.** After the first tapes, each one gets the channel that's free first. So a moved tape takes that channel even if it throws out a cued one, which then has to load again.
- **Back to planning asks first** while a rehearsal is unfinished. Saying no leaves it running or paused, as it was. From the debrief it doesn't ask.
- **"Can shrink" also lets a plan stretch** a read or a live segment to twice its planned length, and the editor says so.
- **A back-time counts waits as they stand.** A later start can shorten a wait, so a story can start on its back-time and the programme still miss the hour.
- **A reload loses** a rehearsal, a half-written story and Undo. Escape closes the editor without asking.

### Moving a story

- **It lands just before the story that you put it before,** or last if you put it last, whatever has gone on air meanwhile. That holds by key, click, tap or drag. If you chose no new place, nothing moves.
- **It never goes behind the playhead.** If your place has gone by, the story becomes the next to come. If it has itself gone on air, it stays.
- **The move is called off** if Undo, Redo or another tab changes the running order while you hold the story. Another tab doesn't disturb a rehearsal.

### Fixed starts

- **Any story that can't be dropped may have a "Must start at" time,** after the programme's start and before the hour. It keeps its distance from the hour when the settings change.
- **No fixed story starts before its time.** If it's reached early, a holding caption fills the gap. That *hold* counts in the time over or under, but isn't waiting for a tape. Channels go on loading through it, Next up skips it, Extend and Take do nothing, and Wind on goes to its end. Once it begins, the story counts as on air.
- **One that's reached late starts late,** and nothing is cut off. The same goes if fixed times are out of order, or the settings leave one before the programme's start.
- **Each fixed story begins a new *part* of the programme.** A part's *deadline* is the next fixed story's time, or the hour for the last part. A back-time counts from its own part's deadline.
- **A plan takes the parts in order, from the one on air.** It brings each as near its deadline as the part's own stories allow, given what it does to earlier parts, and leaves alone a part that it can't bring nearer. The rules above about plans apply to each part as if its deadline were the hour, and so does the limit of ten.
- **The first deadline whose result a plan changes comes nearer,** or goes from late to equally early. So a plan may end further from the hour, but only to bring a fixed start nearer.
- **Extend by… is offered only for the part on air,** and lands that part.

### Undo plan

- **Undo plan reverses the last accepted plan's drops, trims, restores and stretches.** Its stories go back to how they were just before that plan, which may not be how they were planned. It changes the talk or the drop of no other story, and never moves the clock, reorders stories or touches the saved running order.
- **What you've done since stays:** Extends, Takes, moves, and any story that you've trimmed, dropped or restored by hand.
- **It says when it's too late,** naming each story that it would have reversed but for the playhead, and no other. If there's none, it says nothing.
- **Leave doesn't stop it,** and it neither sets nor clears Leave. So the same plan may be offered again.
- **There's one step, and no redo.** The button is in the recovery panel, running or paused, from when a plan is accepted until it's used. During a rehearsal Undo's key does the same, and with no button it does nothing.
- **It's not offered in planning or the debrief,** and a new rehearsal starts without it.

## Using it

1. **Arrange** presenter reads, taped reports and live segments by dragging them. Edit one to mark that it can shrink or be dropped, or to fix its start. Each shows when it starts and, until then, its *back-time*: when it has to start for the programme to make the next fixed start or the hour, if any waits for tapes stay as they are. **Programme** sets the hour, the length, and two to four channels.
2. **Start rehearsal.** The monitors show what's on air and next up, and the chart shows each channel loading and playing. **Extend** whoever is talking, or **Take** the next shot early. For a harder run, let live guests overrun without warning.
3. **Recover.** When you're over or under, the page proposes trims, drops or stretches. Accept them, tell it to **Leave** a story alone, or cut and reorder by hand. If you regret a plan, press **Undo plan**. A debrief follows the last story.

To see a load warning, start the sample, press **+1:00** twice, choose **Drop first**, and press **Leave** on the sheep.

To try a fixed start, edit the sample's **Empty offices**, and type 17:53:00 in **Must start at**. It's now reached 0:15 early. Start the rehearsal, and accept the plan that meets both deadlines, or **Wind on** until you see the hold. Empty the field to unfix it.

Press `?` for the keys. In the chart, Tab picks a lane and the arrows go along it.

## What it decides where the brief is silent

- A report and its introduction are one story. Once the introduction is on air, the report can't be dropped.
- Only talk can shrink or overrun. A tape has a fixed length, though Take can leave it early.
- After a drop or a move, a loaded tape stays where it is unless an earlier one takes its channel.
- While you hold a story, the list keeps still. Stories that go on air are marked where they are, and the list catches up with the playhead once you let go.
- A tape that isn't ready puts a holding caption on air, and that wait counts in the time over or under.
- A plan "adds waiting" if the programme's waits come to more in all, so it may swap one wait for another that's no longer. It warns of that too.
- Where the owner's rules leave a choice, Trim first drops a story only if trims aren't enough, and Drop first trims only if drops aren't. If undoing cuts can't land, time is filled by undoing what fits, and then by stretching from the last story backward.
- Undoing a drop brings a story back at the length that it had, as it was planned, or in between. Any shorter would be a trim.
- A dropped tape loses its load. So if a plan drops one and still misses a deadline, a second plan may follow that brings it back with a wait.
- For a part, "adds waiting" means the part's own waits, given the plan's changes to earlier parts. If it adds none there, it also tries not to add to the later parts' waits, as those parts stand. That too comes before padding first, undoing cuts, Trim first and Drop first. It's promised only while no tape is late already, and the plan warns of any wait that it does add. If one of the part's own tapes is late, undoing cuts comes first.
- The next fixed start is the next in the running order. It stays beside the clocks through its hold, and until it starts if it's late. A plan's outcome leaves it out once it's reached.
- With no plan, the page lists each coming deadline that's missed, as things stand. So lateness that carries over is given for each of them.
- A fixed story's row starts when its hold ends, and its length leaves the hold out.
- A fixed time can be typed without its seconds. If the settings leave one before the programme's start, the chart marks it at the left edge, and the editor won't save that story until the time is changed or emptied.
- In the as-run log, a long title is cut short, but a row's wait and hold never are.
- A guest overruns while talking, and never during a hold.
- Undo plan changes nothing behind the playhead. A story that has started, or is in its hold, stays as the plan left it, and so does a dropped one whose place has gone by. The button stays even if that leaves nothing to reverse. The notice that names them is a toast, which stays for longer the more it names.
- A tape that Undo plan brings back has to load again, as after any restore, and the page warns if it's late. So the programme may end later than it would have without the plan.
- Take lets the current second finish, so it moves the clock on by one even while paused.
- The running order is saved in the browser.
- The clock runs on while Back to planning waits for its answer.
- If another tab changes a story while it's open in the editor, Save keeps both versions, and says so.
- Clear all stories and Load the sample ask first, unless the running order is empty or is just the sample. The question says that Undo can't bring it back once the page is closed or reloaded, or after a change in another tab. Undo never erases another tab's work.

## The rules, and what's proved

These are proved of the rules behind the page. What the page draws, and how it turns a click, a key or a drag into an action, are only tested, except where a row says otherwise. It isn't proved that the code never panics or hangs. The last column names files in site/src/rules and site/src/state.

| Rule | What's proved | Where |
|-|-|-|
| A recovery plan changes nothing behind the playhead | After a plan, Undo plan, a cut by hand or a move, every story that has started keeps its place, times, lengths and channel. That includes the one on air, even during its hold. | rehearsal, recovery, plan_undo, gallery |
| Nothing else rewrites what has gone out | Whatever a button, a key or the clock does to a rehearsal, the playhead never goes back, each second that has gone out keeps its shot or its hold, and no tape is given a load that began in the past. That covers buttons and keys that are added later. Only Back to planning can throw away an unfinished rehearsal, and only after a yes. | rehearsal, playhead, and app.stet |
| Extend and Take change one length | Extend adds just the seconds asked for to the talk on air. Take removes just the seconds of the talk or tape that hadn't gone out. The story keeps its start, channel and load, and no other story's talk or tape changes. During a hold or a wait, they do nothing. | rehearsal |
| A move only reorders | Given a coming story and the one to put it before, it puts it just there, or last if there's none, or next to come if that one has been reached. The others keep their order, and none is lost, doubled or cut. Any other move changes nothing. Which two stories a key, a tap or a drag means is only tested. | rehearsal |
| Cuts keep to the producer's marks | A plan or a cut by hand never drops a story that isn't marked, trims one below its shortest length, or shortens a tape. A cut by hand changes the talk or the drop of no story but the one that was chosen. | rehearsal, recovery, gallery |
| A plan does just what it lists | Its list has every story that it drops, restores, trims or stretches, and no other. Every drop is called a drop. It changes no story that it's told to leave alone. It stretches none past twice its planned talk, and no introduction or fixed-length story at all. Accepting it gives exactly the outcome that was offered. | recovery, gallery |
| Undo plan reverses just the last plan | Accepting a plan records just the stories that it changes, and a cut by hand takes its own story off that record. Undo plan gives each recorded story that's still to come the talk and the drop that it had before the plan, and changes those of no other story. Loads aren't put back, so waits and times may differ. It leaves the clock, the order, Leave and the saved running order alone. Once it's used it's no longer offered, and then does nothing. It shows a notice just if the playhead has reached a recorded story, and finds just those stories. Putting their names in the notice is only tested. | plan_undo, gallery |
| The first deadline that a plan changes comes nearer | That deadline is missed by less, or goes from late to equally early. A plan is offered only if it improves a deadline. A plan ends further from the hour only if a fixed start comes nearer. This is checked on every call, by timing the plan before it's offered. | recovery |
| No fixed story starts before its time | In any rehearsal, a story's hold is on air from when it's reached until its fixed time, and never otherwise. None of its talk or tape is on air before that time, and it's never dropped. The editor's form accepts only a time inside the programme. | rehearsal, timeline, story_form |
| How early or late a fixed story is reached is exact | It's the sum of all the holds, talk, waits and tapes before it, less its time, which is counted back from the hour. The coming deadlines are each fixed story that hasn't been reached, and the hour. | timeline, rehearsal |
| A channel never loads one clip while playing another | Every tape that will play has one of the programme's channels. While a tape is on air, it has finished loading, and its channel is neither loading nor holding another. | timeline, playout, rehearsal |
| Only the first tapes get a head start | A rehearsal starts with the first tapes loaded, one in each channel from A onward. No other load begins before the programme does. | rehearsal |
| The channels and monitors are told the truth | A channel is reported as loading, cued or playing, with the tape that's in it and the second when that ends, and as empty only if it is. That agrees with what's on air. Next up is the following shot, or the first one before the start, skipping only a hold or a wait. | playout, rehearsal |
| A tape with no time to load is warned of | The late tapes are exactly those whose load ends after their introduction, and hasn't ended yet. A plan's warnings add each tape that it would make late, or late by a different amount. | rehearsal |
| Dropping a report drops its introduction | No part of a dropped story is ever on air, and it takes no time. | timeline, playout |
| The time over or under is exact | It's the sum of all holds, talk, waits and tapes, less the programme's length. A rehearsal starts with the planned lengths, and a wait is what's left of the load when the introduction ends. Something is on air for every second up to that end and for none after it, and advancing the playhead doesn't move the end. A back-time plus all that's left of its part, apart from the story's own hold, is that part's deadline. | timeline, rehearsal, playout |
| Planning loses no story | Saving a story keeps it, and replaces nothing but the version that the editor opened. Deleting one leaves the others as they were. A move puts one just before the story that it's given, or last, and keeps the rest in order. Clear all stories and Load the sample wait for a yes if the page finds work of your own. Finding that is only tested, and so are Undo, Redo and keeping the running order in the browser. | running_order, and app.stet |

The proofs about buttons and keys rest on Stet's experimental model of a page. They also assume that the rehearsal is changed only by the three one-line functions in state/playhead.stet, and that `undo_plan` in state/gallery.stet changes no var but through `take_back_plan`.

These are only tested:

- **Which channel a later tape gets, and that it starts loading as early as it can.** The waits follow from that, and so does how far an Extend, a Take, a cut or Undo plan moves the end. They're compared, on generated programmes and actions, with a separate gallery that counts every second (model.tests). That gallery carries out a plan from its list of changes alone.
- **That a plan ends each part as near its deadline as any could, leaves alone one that it can't bring nearer, adds no wait that it could avoid, and only takes back stretches, or only undoes cuts, if that's enough.** A planner that proposed nothing would meet the claims. So on tiny generated rehearsals it's compared with every allowed plan, second by second (every_plan.tests), with and without fixed starts. On longer ones without fixed starts, its end is compared with every set of drops (recovery.tests). Both comparisons include Leave, and earlier plans, cuts, moves and Takes. Which of the nearest plans each strategy picks has only examples.
- **That Extend by… lands the part on air,** which is tried all through generated rehearsals.
- **That a cut by hand is made at all,** and that such a cut, or Leave, tells later plans to leave its story alone.
- **That Undo plan and its record last** through Extends, Takes, moves and Leave, and that a new rehearsal starts without them.
- **That a story lands where you put it,** by key, click, tap, mouse and finger, while others go on air or the running order changes (moves.tests).
- **What the page shows and does.** Page tests read back the wording of plans and warnings, and the rows behind the playhead before and after a plan. They also try the buttons and keys, the clock, guests' overruns, and how the editor reads lengths and times. No test hears the pips or checks the monitors' drawings.

A saved running order is checked at run time, as it's read. If it repeats an id, has an impossible length, or fixes a story that can be dropped, the page says that it couldn't be read, and shows the sample.

## The code

site/src/rules has the plain types and functions, site/src/state the saved order and the rehearsal under way, and site/src/views the page. saved/ records the layout of what's saved.

In rules/, recovery.stet makes the plans, a part at a time. It times its choices with outline.stet, a quick copy of the timeline's arithmetic, so a change to holds or to how tapes get channels belongs in both. outline.tests compares them. plan_undo.stet takes an accepted plan back.

It uses Stet's look, icons, sortable, data_table, undo, dialog, menus, toasts, tooltips, shortcuts and list_keys. These parts were left:

- **data_table, for the running order,** whose rows have to be dragged, which sortable can't do in a table. The as-run log does use it.
- **undo, for Undo plan,** since it goes back to a whole earlier value, and would take the clock and all that you've done since with it. Undo in planning does use it.
- **panes,** since the panels have to stack and scroll as one page on a phone.
- **zoomable,** since the chart is there to show the playhead and the hour together.
- **tabs,** since a producer needs every panel in sight at once.
