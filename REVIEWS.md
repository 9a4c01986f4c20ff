# Reviews

## 2027-01-08, at 1909cef

One bug was found.

### Bug: a story that's being moved slips down a place when another goes on air

**Input.** In the sample, press Start rehearsal, and leave the clock running. Tab to the handle of "Transport minister", and press Space to pick it up. Press no arrow. Wait until "Storm hits the coast" goes on air at 17:45:20, and press Space to put it down.

**The right answer.** The order is unchanged, with "Transport minister" before "Markets". She asked for no move, and both stories are still to come. README.md says that a coming story goes to the place that's asked for.

**What it did.** At 17:45:20 the story slid below "Markets" by itself, and Space left it there. Nothing was announced until the drop. The same happens if the handle is clicked, or tapped on a phone, to pick it up and put it down. A drag with the mouse held down landed in the right place.

A place that she has chosen slips too, and that can cost the hour. Fix "Empty offices" at 17:52:45, start, pick up "Transport minister" and press Down once, so that it's just before "Empty offices". Put it down after 17:45:20. The programme should still be on time. Instead the story lands after the fixed start, which gets a 2:00 hold, and the programme is 2:00 over.

### For the owner to decide

README.md names each of these, so they aren't counted as bugs. Each was tried.

1. **Undo plan can leave her worse off than never accepting.** In the sample, press +1:00, accept Drop first's plan, and undo it at 17:57:46. The sheep has to load, viewers wait 0:11, and the programme is 1:11 over, not 1:00. Even an undo on the same paused second throws away a cued tape's load. The warning comes only after the press, and there's no redo.
2. **Undo plan may be offered and then do nothing.** Accept the drop of the next story, press Take, and press Undo plan. The story stays dropped and the button goes, with no word of why.
3. **With eleven droppable stories, a plan can miss an exact landing, and doesn't say so.** With three reads of 0:07 and eight of 0:25, at 0:21 over, it drops one of 0:25 and ends 0:04 under. With ten, it drops the three and lands.
4. **A second plan can reverse the first at once.** Five minutes have a 4:33 read, a droppable 0:12 tape that takes 4:48 to load, and a droppable 0:15 read. After +0:10, the plan drops the tape. The next brings it back with a 0:05 wait and drops the read. Undo plan then takes back only the second.
5. **A plan gives up any amount of the hour for a fixed start.** In a programme that was on time, it dropped a 3:00 story to turn 1:31 late into 1:29 early, and ended 1:31 under.
6. **A back-time that counts a wait can mislead.** A waiting tape's back-time was 17:58:50. It was started just then, and the programme was still 0:20 under.
7. **While a tape is late already, a plan may add a wait to a later part that it could have avoided.** That was so in 2 of about 18,000 generated plans.
8. **Escape throws away a half-written story, and a reload a rehearsal,** without asking.

### What else was tried, and held

- **In Chromium, on the built page:** double clicks on Accept plan, Undo plan, Leave, Drop, Delete and Save; the keys behind the editor and Back to planning's question; odd titles, lengths and fixed times at their limits; a bulletin at midnight; a second tab's edit during a rehearsal; replacing saved work and getting it back; an unreadable saved order; the clock at 20×; the debrief's sums; and widths of 320, 900 and 1440.
- **The planner, against trying every allowed plan,** with the project's comparison on 12,000 new small programmes that have up to four channels, slow loads and fixed starts. In 420,000 first plans, Trim first never dropped and Drop first never trimmed without need.
- **Undo plan** gave every story its old talk and drop after each of 6,000 generated plans, for programmes of 20 to 79 stories.
- **Size.** For an overfull hour in which every story is a droppable report, one replan in Chromium took 0.2 s with 60 stories, 0.9 s with 120, and about 10 s with 240. It replans every second, but 240 is far beyond a real hour.
