# News Hour Playout Rehearsal

This is a web page for rehearsing a news programme. You're the producer in the *gallery*, which is the control room. You have to hand over to the bulletin at the top of the hour, on the second, while your guests overrun and your tapes take time to load. When you drift off time, the page proposes a way back.

## Terms

- The **running order** is the list of **stories**. Each is a presenter's read, a live segment, or a taped report with its introduction.
- **Talk** is a read, a live segment or an introduction. A **tape** is a report's video, and a **shot** is one unbroken piece of what's on air.
- A tape has to load into a playback **channel**, and is then **cued**. If it isn't ready in time, viewers see a holding caption, which is a **wait**.
- A story can have a **fixed start**. If it's reached early, viewers see a holding caption until its time, which is a **hold**.
- Each fixed story begins a new **part** of the programme. A part's **deadline** is the next fixed story's time, or the hour for the last part. With no fixed starts, the whole programme is one part.
- The programme is **over** if it will end late, and **under** if it will end early. A part **lands** if it ends just on its deadline.
- A story's **back-time** is when it has to start for its part to land.
- The **playhead** is the second that's going out. A story that it hasn't reached is a **coming** story.
- A **plan** is a set of changes that the page proposes. It can **trim** talk or **drop** a story, which are both **cuts**. It can also **restore** what was cut, or **stretch** talk past its planned length, which is **padding**.

## Running it

It's written in Stet, whose pages are experimental, and it has been tried only in Chromium. It needs no server, but building and testing it need Node 22.15 or later, and some tests need Chromium.

    stet run --watch    # serves the page, and prints its address
    stet test           # runs the tests
    stet prove          # proves the claims

## Rehearsing a programme

1. **Arrange it.** The page opens in *planning*, where you add stories and drag them into order. Edit one to mark that it can shrink or be dropped, or to fix its start. **Programme** sets the hour, the length, and two to four channels.
2. **Start rehearsal.** The monitors show what's on air and next up, and the chart shows each channel loading and playing. **Extend** whoever is talking, or **Take** the next shot early. **Wind on** moves the clock to the next shot, and changes no timing. For a harder run, let live guests overrun without warning.
3. **Recover.** When you're over or under, the page proposes a plan, by the strategy that you choose: **Trim first** or **Drop first**. Accept it, tell it to **Leave** a story alone, or cut and reorder by hand. If you regret a plan, press **Undo plan**.
4. **Read the debrief,** which follows the last story, with a log of the programme as it ran.

Press `?` for the keys. In the chart, Tab picks a lane and the arrows go along it.

### An example

The page opens with a sample, which fills the 15 minutes before 18:00:00 exactly. If you've changed it, choose **Programme** and then **Load the sample**.

1. Press **Start rehearsal**, and then **Pause** while Headlines is still on air.
2. Press **+1:00** twice. The programme is 2:00 over, and would be off air at 18:02:00.
3. Read Trim first's plan. It trims Transport minister to 1:30, drops "And finally: sheep", and trims Weather to 1:05, which ends on time.
4. Say that you want to keep the sheep, and press **Leave** beside it. The plan now drops Markets and News in brief, and trims Transport minister to 1:30, Weather to 0:55 and Goodbye to 0:15. It warns that Cup final would have no time to load: "Channel A needs 1:00 and gets 0:45, so viewers wait 0:15."
5. Press **Accept plan**. The programme is on time, counting that wait.
6. Press **Wind on** 18 times, to reach the debrief. It says "You hit the bulletin on the second." It counts 2:00 added, 2:15 cut, 0:15 of waiting for tapes, and 2 stories dropped.

To try a fixed start, go **Back to planning**, edit Empty offices, and type 17:53 in **Must start at**. It's now reached 0:15 early. Start the rehearsal, and accept the plan that meets both deadlines, or wind on until you see the hold. Empty the field to unfix it.

## The rules

### Stories and time

- A report and its introduction are one story, so they're moved and dropped together. Once the introduction is on air, the report can't be dropped.
- Only talk can shrink or overrun, so Extend and guests' overruns come only while someone is talking. A tape has a fixed length, though Take can leave it early.
- Take lets the current second finish, so it moves the clock on by one even while it's paused. Extend and Take do nothing during a hold or a wait, and Next up skips both.
- The time over or under is exact to the second, and counts all holds and waits.
- A coming story's back-time takes the waits as they stand. A later start can shorten a wait, so a story can start on its back-time and its part still miss the deadline.
- In the as-run log, a long title is cut short, but a row's wait and hold never are.

### Tapes and channels

- A channel never loads one tape while it's playing another. The first tapes in the running order, one for each channel from A onward, are cued when the programme starts, however long they take to load.
- Once the rehearsal has started, even while it's paused on its first second, every other load takes its full time. A tape that's dropped or loses its channel has to load again from the start, even if it was cued.
- Each later tape gets the channel that's free first, so tapes go on alternating. After a drop or a move, a loaded tape stays where it is unless an earlier one takes its channel. A moved tape does throw out a cued one in that way, even if another channel would have been free in time.
- The page warns of each tape that has no time to load, and of each wait that a plan would add or change.

### Fixed starts

- Any story that can't be dropped may have a "Must start at" time, after the programme's start and before the hour. You can type it without its seconds.
- That time keeps its distance from the hour when the settings change. If that leaves it before the programme's start, the chart marks it at the left edge, and the editor won't save that story until the time is changed or emptied.
- No fixed story starts before its time. If it's reached early, it's held, and it counts as on air once its hold begins. A hold isn't counted as waiting for a tape. Channels go on loading through it, and Wind on goes to its end.
- A fixed story that's reached late starts late, and nothing is cut off. The same goes if fixed times are out of order, or one is before the programme's start.
- A fixed story's row starts when its hold ends, and its length leaves the hold out.
- The next fixed start in the running order stays beside the clocks through its hold, and until it starts if it's late. A plan's outcome leaves it out once it's reached.

### What a plan may change

- A plan changes nothing behind the playhead, and no story that you've told it to Leave or have cut or restored by hand, until you let plans change it again.
- It drops or trims only as far as a story's marks allow. "Can shrink" also lets it stretch a read or a live segment to twice its planned length, and the editor says so. It never stretches an introduction.
- It takes the parts in order, from the one on air. It brings each as near its deadline as the part's own stories allow, given what it does to earlier parts, and leaves alone a part that it can't bring nearer.
- The first deadline whose result it changes comes nearer, or goes from late to equally early. So a plan may end further from the hour, by any amount, but only to bring a fixed start nearer.
- If no plan beats doing nothing, none is offered. The page then says what's still to find or fill before each coming deadline that's missed, so lateness that carries over is given for each. **Extend by…** is offered only for the part on air, and lands that part.

### Which plan is offered

Each part's plan is chosen by this order of preference.

1. **It ends as near the deadline as any plan could, and under beats over.** That holds even if it needs a wait.
2. **It adds no waiting in its own part.** A plan adds waiting if the waits come to more in all, given its changes to earlier parts. So it may swap one wait for another that's no longer.
3. **It adds no waiting in the later parts,** as those stand. That's tried only if step 2 is met, and promised only while no tape is late already.
4. **It only takes back padding, if that lands.**
5. **It only undoes cuts, if that lands.** That means restoring dropped stories and giving back trims, wholly or partly. A dropped story comes back at the length that it had, as it was planned, or in between, since any shorter would be a trim.
6. **It follows the strategy.** Trim first drops a story only if trims aren't enough, and Drop first trims only if drops aren't. Both fill time by undoing the cuts that fit, and then by stretching from the last story backward.

There's one exception: while one of the part's own tapes is late already, step 5 comes before step 3.

Plans have three limits:

- Steps 1, 2, 3 and 5 are promised while ten or fewer of a part's coming stories are marked as droppable. With more, a plan may miss the best choice of drops without saying so, but it never does worse than leaving the part alone.
- If a plan drops a loaded tape and still misses a deadline, a second plan may follow at once that brings the tape back with a wait.
- The plan is worked out again every second, which is slow for a huge programme. For an overfull hour of droppable reports, Chromium took 0.2 seconds with 60 stories, 0.9 with 120, and about 10 with 240.

### Undo plan

- Undo plan puts the last accepted plan's stories back as they were just before that plan, which may not be how they were planned.
- It changes no other story's talk or drop, and leaves the clock and the order alone. So what you've done since stays: Extends, Takes, moves, and any story that you've cut or restored by hand.
- It's too late for a story that has started or is in its hold, and for a dropped one whose place has gone by. Those stay as the plan left them, and a notice names them and no others. It stays for 10 seconds, and 5 more for each further story. If it isn't too late for any, there's no notice.
- A tape that it brings back has to load again, even if no time has passed. So the programme may end later than if you'd never accepted the plan, and the warning comes only after you press.
- Leave doesn't stop it, and it neither sets nor clears Leave. So the same plan may be offered again.
- There's one step, and no redo. The button is in the recovery panel, running or paused, from when a plan is accepted until it's used, even if nothing is left to reverse. It isn't offered in planning or the debrief, and a new rehearsal starts without it.
- During a rehearsal, Undo's key does the same as the button, and does nothing if there's no button.

### Moving a story

- A story goes just before the one that you put it before, or last if you put it last, whatever has gone on air meanwhile. That holds by key, click, tap or drag. If you chose no new place, nothing moves.
- It never goes behind the playhead. If your place has gone by, the story becomes the next to come. If it has itself gone on air, it stays.
- While a story is in your hand, the list keeps still. Stories that go on air are marked where they are, and the list catches up once you let go.
- The move is called off, with no message, if Undo, Redo or another tab changes the running order while the story is in your hand.

### Keeping your work

- The running order is saved in the browser, and a rehearsal never changes it. If it can't be saved, the page says so, and keeps your edits in the tab.
- A saved order is checked as it's read. If it repeats an id, has an impossible length, or fixes a story that can be dropped, the page says that it couldn't be read, and shows the sample.
- A reload loses a rehearsal, a half-written story and Undo, and Escape closes the editor. Neither asks first.
- Back to planning asks first while a rehearsal is unfinished, but not from the debrief. The clock runs on while it waits, and saying no leaves the rehearsal running or paused, as it was.
- Clear all stories and Load the sample ask first, unless the running order is empty or is just the sample. The question says that Undo can't bring it back once the page is closed or reloaded, or after a change in another tab.
- Another tab doesn't disturb a rehearsal, and Undo never erases another tab's work. If another tab changes a story while it's open in the editor, Save keeps both versions, and says so. If it deletes that story, Save puts it back at the end.

## What's proved

These are proved of the rules behind the page, in the files named from site/src/rules and site/src/state. It isn't proved that the code never panics or hangs.

- **The past stays as it was.** A plan, Undo plan, a cut by hand or a move changes no story that has started. No button, key or tick of the clock takes the playhead back, changes a second that has gone out, or backdates a load. Only Back to planning can throw away an unfinished rehearsal, and only after a yes. (rehearsal, playhead, gallery, app.stet)
- **Extend and Take change one length,** by just the seconds that were asked for or hadn't gone out. During a hold or a wait, they do nothing. (rehearsal)
- **A move only reorders.** Given a story and the one to put it before, it puts it where the rules say. The others keep their order, and none is lost, doubled or cut. (reorder, rehearsal, running_order)
- **Cuts keep to the marks,** and never shorten a tape. A cut by hand changes the talk or the drop of no other story. (rehearsal, gallery)
- **A plan does just what it lists,** and calls every drop a drop. It keeps to Leave and the limits on stretching, and accepting it gives exactly the outcome that was offered. (recovery, gallery)
- **The first deadline that a plan changes comes nearer,** or goes from late to equally early, and no plan is offered unless one does. This is checked on every call, by timing the plan before it's offered. (recovery)
- **Undo plan reverses just the last plan,** once, in the talk and the drop of its coming stories that haven't been cut by hand. It leaves the clock, the order, Leave and the saved running order alone. It finds just the stories that it's too late for, and shows a notice just if there are any. (plan_undo, gallery)
- **No fixed story starts before its time,** or is dropped, and a hold is on air only until that time. The editor accepts only a time inside the programme. (rehearsal, story_form)
- **A channel never loads one tape while playing another.** Every tape plays from one of the programme's channels, once it has loaded, and only the first tapes get a head start. (timeline, playout, rehearsal)
- **The channels and monitors are told the truth** about what's loading, cued, on air and next up, and when that ends. (playout, rehearsal)
- **Just the late tapes are found,** as things stand and under a plan. (rehearsal)
- **A dropped story takes no time,** and nothing of it goes on air, not even a report's introduction. (timeline, playout)
- **The times are exact.** The time over or under, each fixed start's miss and each back-time add up from the holds, talk, waits and tapes. Something is on air for every second up to the end, and time passing doesn't move that end. (timeline, rehearsal, playout)
- **Planning loses no story** but the one that's deleted, or the version that the editor opened. Clear all stories and Load the sample wait for a yes if the page finds work of your own. (running_order, app.stet)

The proofs about buttons and keys rest on Stet's experimental model of a page. They assume that only the three functions in state/playhead.stet change the rehearsal, and that `undo_plan_with_notice` changes no var but through `undo_plan_silently`.

## What's only tested

- **Which channel a later tape gets, and that it loads as early as it can,** are only tested. So are the waits that follow, and how far an action moves the end. model.tests compares them, on generated programmes and actions, with a separate gallery that counts every second.
- **Which plan is offered** is only tested, since a planner that proposed nothing would meet the claims. On tiny generated rehearsals, with and without fixed starts, every_plan.tests checks steps 1 to 5 against every allowed plan. On longer ones without fixed starts, recovery.tests checks step 1 against every set of drops, and it also checks that Extend by… lands its part. Step 6 has only examples.
- **What the page shows, and which action a click, a key or a drag means,** are checked by page tests. That includes which place a move means, the wording of plans and notices, the clock, guests' overruns, and how the editor reads lengths and times. readme.tests runs the example above.
- **What the page remembers** is checked by page tests too. They show that a cut by hand is made, that it and Leave bind later plans, and that Undo plan lasts through other actions but not into a new rehearsal. They also cover Undo, Redo, saving, and finding work of your own.

No test hears the pips that mark the hour, or checks the monitors' drawings.

## The code

site/src/rules has the plain types and functions, site/src/state has the saved order and the rehearsal under way, and site/src/views has the page. saved/ records the layout of what's saved.

| To change | Look in site/src at |
|-|-|
| When stories start, and which channel a tape gets | rules/timeline.stet. The planner times its choices with rules/outline.stet, a quick copy of that arithmetic, so a change to holds or channels belongs in both. outline.tests compares them. |
| What's on air | rules/playout.stet, which calls a story's hold, talk, wait and tape its *phases*. |
| What the page asks of the planner | rules/recovery.stet, which takes the parts in order. |
| Which plan is offered | rules/recovery/preference.stet. Beside it, candidates.stet makes the plans that it chooses among, with usual_plan.stet and search.stet, and draft.stet measures them. |
| How far a plan may change a story's talk | rules/leeway.stet. |
| Undo plan | rules/plan_undo.stet and state/gallery.stet. Planning's Undo is in state/desk.stet. |
| Moving a story | rules/reorder.stet for where it goes, and views/story_in_hand.stet for while it's in hand. |

The page tests share helpers.tests, and the rules' tests share rules/examples.tests and rules/steps.tests. Spec functions and slow models look like the code that they check, but are kept apart so that one slip can't change both. They include `longest_talk`, `most_talk`, `puts_before`, the `exact_` functions, model.tests and every_plan.tests.

The page uses Stet's look, icons, sortable, data_table, undo, dialog, menus, toasts, tooltips, shortcuts and list_keys. Some that might have fitted were left:

- **data_table** isn't used for the running order, whose rows have to be dragged, which sortable can't do in a table. The as-run log does use it.
- **undo** isn't used for Undo plan, since it goes back to a whole earlier value, and would take the clock and all that you've done since with it. Undo in planning does use it.
- **panes** isn't used, since the panels have to stack and scroll as one page on a phone.
- **zoomable** isn't used, since the chart is there to show the playhead and the hour together.
- **tabs** isn't used, since a producer needs every panel in sight at once.
