# Reviews

## 2027-01-08, at 1909cef

One bug was found.

### Bug: a story that's being moved slips down a place when another goes on air

**Input.** In the sample, press Start rehearsal, and leave the clock running. Tab to the handle of "Transport minister", and press Space to pick it up. Press no arrow. Wait until "Storm hits the coast" goes on air at 17:45:20, and press Space to put it down.

**The right answer.** The order is unchanged, with "Transport minister" before "Markets". She asked for no move, and both stories are still to come. README.md says that a coming story goes to the place that's asked for.

**What it did.** At 17:45:20 the story slid below "Markets" by itself, and Space left it there. Nothing was announced until the drop. The same happens if the handle is clicked, or tapped on a phone, to pick it up and put it down. A drag with the mouse held down landed in the right place.

A place that she has chosen slips too, and that can cost the hour. Fix "Empty offices" at 17:52:45, start, pick up "Transport minister" and press Down once, so that it's just before "Empty offices". Put it down after 17:45:20. The programme should still be on time. Instead the story lands after the fixed start, which gets a 2:00 hold, and the programme is 2:00 over.

### For the owner to decide

README.md names each of these, so they aren't counted as bugs. Each was tried.

1. **Undo plan can leave her worse off than never accepting.** In the sample, press +1:00, accept Drop first's plan, and undo it at 17:57:46. The sheep has to load, viewers wait 0:11, and the programme is 1:11 over, not 1:00. Even an undo on the same paused second throws away a cued tape's load. The warning comes only after the press, and there's no redo.
2. **Undo plan may be offered and then do nothing.** Accept the drop of the next story, press Take, and press Undo plan. The story stays dropped and the button goes, with no word of why.
3. **With eleven droppable stories, a plan can miss an exact landing, and doesn't say so.** With three reads of 0:07 and eight of 0:25, at 0:21 over, it drops one of 0:25 and ends 0:04 under. With ten, it drops the three and lands.
4. **A second plan can reverse the first at once.** Five minutes have a 4:33 read, a droppable 0:12 tape that takes 4:48 to load, and a droppable 0:15 read. After +0:10, the plan drops the tape. The next brings it back with a 0:05 wait and drops the read. Undo plan then takes back only the second.
5. **A plan gives up any amount of the hour for a fixed start.** In a programme that was on time, it dropped a 3:00 story to turn 1:31 late into 1:29 early, and ended 1:31 under.
6. **A back-time that counts a wait can mislead.** A waiting tape's back-time was 17:58:50. It was started just then, and the programme was still 0:20 under.
7. **While a tape is late already, a plan may add a wait to a later part that it could have avoided.** That was so in 2 of about 18,000 generated plans.
8. **Escape throws away a half-written story, and a reload a rehearsal,** without asking.

### What else was tried, and held

- **In Chromium, on the built page:** double clicks on Accept plan, Undo plan, Leave, Drop, Delete and Save; the keys behind the editor and Back to planning's question; odd titles, lengths and fixed times at their limits; a bulletin at midnight; a second tab's edit during a rehearsal; replacing saved work and getting it back; an unreadable saved order; the clock at 20×; the debrief's sums; and widths of 320, 900 and 1440.
- **The planner, against trying every allowed plan,** with the project's comparison on 12,000 new small programmes that have up to four channels, slow loads and fixed starts. In 420,000 first plans, Trim first never dropped and Drop first never trimmed without need.
- **Undo plan** gave every story its old talk and drop after each of 6,000 generated plans, for programmes of 20 to 79 stories.
- **Size.** For an overfull hour in which every story is a droppable report, one replan in Chromium took 0.2 s with 60 stories, 0.9 s with 120, and about 10 s with 240. It replans every second, but 240 is far beyond a real hour.

## 2027-01-08, second review, at 9ee6b15

One small new bug was found, in the debrief. No wrong time was found.

### Bug: the as-run log cuts off a tape's wait

**Input.** In the sample, edit "And finally: sheep", and set Time to load to 3:00. Start the rehearsal, and wind on to the end without accepting a plan.

**The right answer.** Its row in "As it ran" reads "And finally: sheep + wait 0:45". That wait is the whole reason that the programme is 0:45 late, and the log's columns leave waits out. The owner has already had a cut-off figure mended in the running order.

**What it did.** At 1440 wide the row reads "And finally: sheep + …", with Planned 1:15, Ran 1:15 and no change, so no row accounts for the 0:45. It's cut off at 1920 and on a phone too, and there's no tooltip. With a longer title, such as "The long investigation into water", even the "+" is hidden. The debrief's total of waits is right.

### The last review's bug also reaches the saved running order

It happens in planning too, with no clock running. In the sample, delete "Headlines", click the handle of "Markets" to pick it up, press Ctrl+Z, and click the handle again. She asked for no move, but "Markets" is now before "Transport minister", and is still there after a reload.

### For the owner to decide

Each was seen in Chromium. An owner could have wanted them, so they aren't counted as bugs.

1. **A move can throw out a cued tape when the other channel would have done.** Five minutes on two channels have One (intro 0:10, tape 0:20), a 1:00 read, Slow (intro 0:10, tape 1:00, load 2:30), Quick (intro 0:10, tape 0:20, load 0:10) and a 1:50 read. Start, pause, and move Quick before Slow. Quick takes Slow's channel, so Slow reloads, viewers wait 0:50, and no plan helps. One's channel is free 1:10 before Quick's tape rolls, and using that would have kept the programme on time. The tapes do alternate, but README.md also says that a loaded tape stays unless an earlier one "needs" its channel.
2. **A plan may pad the programme while a report that would fit stays dropped.** In the sample, choose Drop first, and twice press +1:00 and accept. Take at 17:45:59, which leaves it 1:20 under. Restoring the sheep and Transport minister lands exactly, with no wait. The plan instead restores Markets and the minister, stretches Weather, and doubles Goodbye to 1:00. README.md says that time is filled by undoing cuts first, but not which. About 100 of 50,000 generated plans for the sample stretched where restores alone would have landed.
3. **An edit in another tab takes away the Undo that was promised.** "Throw away your running order?" says that Undo can bring it back until the page is closed or reloaded. Say yes, and delete a story in a second tab. Undo is now disabled in the first, and her running order is gone.

### What else was tried, and held

- **Whole hours in Chromium:** about 17,000 random presses through 76 generated programmes of 36 to 84 stories, with two to four channels, up to five fixed starts, and guests' overruns in half of them. The rows' starts, each fixed start's miss and the time over or under always added up, and each accepted plan ended as it had offered. Nothing panicked, and the slowest press took 0.2 s.
- **Later plans,** after Extends, Takes and earlier plans: in those 50,000, Trim first never dropped and Drop first never trimmed without need.
- **Storage** that's full or blocked, where the page says so and keeps the edits in the tab; Undo after opening a second tab, and after leaving the page and going Back; and saving a story that another tab had deleted, which puts it back at the end.
- **Moves:** a story that itself goes on air while it's held, by key or by mouse, and a drag by finger.
- **The rest of the page:** keys in the Add story menu and with Ctrl, Alt or Meta; sorting the log; the pips' count and lengths; the clock after a stall; an empty programme, a one-second story, and hour-long tapes fixed out of order; and figures of ten minutes or more at eight sizes from 320 to 1440 wide.
