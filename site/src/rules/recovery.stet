// Proposes how to meet each fixed start in turn, and then the top of the hour. A cut can leave a
// tape with no time to load, and so save less than its length. That's why each one is timed with
// its loads, and not just added up.
import ./outline { Goal, Leeway, Outline }
import ./rehearsal { Rehearsal, keeps_the_past, keeps_to_the_marks }
import ./timeline { Deadline, Item, Timeline }

// With more droppable stories than this, there are too many choices to try them all.
const most_droppable = 10

pub table Strategy | label: Str {
  trim_first       | "Trim first"
  drop_first       | "Drop first"
}

pub data Change { was: Item, item: Item }

pub table Action | label: Str {
  drop           | "Drop"
  trim           | "Trim"
  restore        | "Restore"
  stretch        | "Stretch"
}

pub fn Change.action(self) -> Action {
  // The verb never hides a drop, or passes a cut off as anything else.
  claim (result == :drop) == @item.is_dropped
  claim if not @item.is_dropped and @item.tape == @was.tape {
    (result == :trim) == (not @was.is_dropped and @item.talk < @was.talk)
  }

  if @item.is_dropped { return :drop }
  if @seconds() < 0 { return :trim }
  if @was.is_dropped or @item.talk <= @item.story.talk { :restore } else { :stretch }
}

// The time that this adds to the programme, which is negative for a cut.
pub fn Change.seconds(self) -> Int { @item.airtime() - @was.airtime() }

// `outcome` is the rehearsal as it will be if the plan is accepted.
pub data Plan { changes: List<Change>, outcome: Rehearsal }

// The plan leaves alone the stories whose ids are in `spared`.
pub fn propose(rehearsal: Rehearsal, strategy: Strategy, spared: [Int]) -> Plan {
  claim keeps_the_past(rehearsal, result.outcome)
  claim keeps_to_the_marks(rehearsal, result.outcome)

  // The first deadline whose result it changes comes nearer, and it has no changes unless one does.
  spec before = rehearsal.timeline
  spec after = result.outcome.timeline
  claim every position in 0..=before.slots.size {
    if agree_before(before, after, position) {
      over_at(after, position) == over_at(before, position) or comes_nearer(before, after, position)
    }
  }

  claim result.changes.is_empty()
    or any position in 0..=before.slots.size { comes_nearer(before, after, position) }

  // It leaves her further from the hour only to bring a fixed start nearer.
  claim result.outcome.over().abs() <= rehearsal.over().abs()
    or any position, slot in before.slots {
      slot.item.story.fixed_before_hour is not none and comes_nearer(before, after, position)
    }

  // What the producer reads is all that she'd be accepting, in order, and nothing else.
  claim result.changes == differences(rehearsal.timeline, result.outcome.timeline)
  claim every i, slot in rehearsal.timeline.slots {
    if spared.has(slot.item.story.id) { result.outcome.timeline.slots[i].item == slot.item }
  }

  // Nobody is asked to talk for more than twice as long as was planned.
  claim every i, slot in rehearsal.timeline.slots {
    result.outcome.timeline.slots[i].item.talk <= max(slot.item.talk, 2 * slot.item.story.talk)
  }

  // A story of fixed length isn't stretched at all, and nor is a report's introduction.
  claim every i, slot in rehearsal.timeline.slots {
    story = slot.item.story
    if story.shortest_talk == story.talk or story.kind == :report {
      result.outcome.timeline.slots[i].item.talk <= max(slot.item.talk, story.talk)
    }
  }

  items = best_items(rehearsal, strategy, spared)
  var outcome = rehearsal
  _ = outcome.revise(items)
  if not is_nearer(outcome.timeline, rehearsal.timeline) {
    return Plan { changes: [], outcome: rehearsal }
  }

  changes = List.filled_by(items.size, i => Change {
    was: rehearsal.timeline.slots[i].item,
    item: items[i],
  })

  prove changes == range_list(0, items.size).map(i => Change {
    was: rehearsal.timeline.slots[i].item,
    item: outcome.timeline.slots[i].item,
  })

  Plan { changes: changes.filter(change => change.item != change.was), outcome }
}

// A nearer end is less than a further one, and of two that are equally near, under is less.
fn miss(over: Int) -> (Int, Bool) { (over.abs(), over > 0) }

// The first deadline at which they differ decides.
fn is_nearer(outcome: Timeline, was: Timeline) -> Bool {
  proved require outcome.slots.size == was.slots.size
  proved require every i, slot in was.slots { outcome.slots[i].item.story == slot.item.story }
  claim result == any position in 0..=was.slots.size {
    comes_nearer(was, outcome, position) and agree_before(was, outcome, position)
  }

  for position in 0..=was.slots.size {
    invariant agree_before(was, outcome, position)

    (some(before), some(after)) =
      (was.deadline_at(position), outcome.deadline_at(position)) else continue
    if after.over != before.over { return miss(after.over) < miss(before.over) }
  }

  false
}

// How late the fixed story at this position is reached, or the hour if it's past the last story.
spec fn over_at(timeline: Timeline, position: Int) -> Int? {
  slot = timeline.slots.get(position) else return timeline.end - timeline.hour
  slot.start - (timeline.hour - try slot.item.story.fixed_before_hour)
}

spec fn agree_before(before: Timeline, after: Timeline, position: Int) -> Bool {
  every earlier in 0..position { over_at(after, earlier) == over_at(before, earlier) }
}

spec fn comes_nearer(before: Timeline, after: Timeline, position: Int) -> Bool {
  over_at(before, position) is some(was)
    and over_at(after, position) is some(over)
    and (over.abs() < was.abs() or (was > 0 and over == -was))
}

spec fn differences(earlier: Timeline, later: Timeline) -> [Change] {
  require earlier.slots.size == later.slots.size

  range_list(0, earlier.slots.size)
    .map(i => Change { was: earlier.slots[i].item, item: later.slots[i].item })
    .filter(change => change.item != change.was)
}

// For how much longer whoever is on air has to talk, to bring their part up to its deadline.
pub fn extension_to_fill(rehearsal: Rehearsal) -> Size? {
  position = (try rehearsal.on_air()).position
  over = rehearsal.timeline.deadline_after(position).over
  if over >= 0 or not rehearsal.can_extend() { return none }

  // Talk that only takes the place of a wait fills nothing. So this tries enough to outlast every
  // wait, and takes back the excess.
  ample = rehearsal.timeline.total_wait() - over
  var extended = copy rehearsal
  extended.extend(ample)
  ample - extended.timeline.deadline_after(position).over
}

fn best_items(rehearsal: Rehearsal, strategy: Strategy, spared: [Int]) -> List<Item> {
  // `revise` never refuses a plan.
  claim rehearsal.allows(result)
  claim every i, slot in rehearsal.timeline.slots {
    result[i] == slot.item
      or (not spared.has(slot.item.story.id) and is_within_limits(result[i], slot.item))
  }

  var planned = copy rehearsal.timeline, first = rehearsal.reached()
  for position in rehearsal.reached()..=rehearsal.timeline.slots.size {
    invariant first >= rehearsal.reached() and planned.slots.size == rehearsal.timeline.slots.size
    invariant every i, slot in rehearsal.timeline.slots {
      item = planned.slots[i].item
      item == slot.item
        or (slot.start > rehearsal.now
          and not spared.has(slot.item.story.id)
          and is_within_limits(item, slot.item))
    }

    deadline = planned.deadline_at(position) else continue
    items = planned.items()
    open =
      List.filled_by(position, i => i).filter(i => i >= first and not spared.has(items[i].story.id))
    has_late_tape = planned.wait_before(position) > planned.wait_before(first)
    first = position
    if deadline.over == 0 { continue }

    var draft = Draft { rehearsal, before: planned, deadline, items, open }
    draft.land_with_care(strategy, has_late_tape)
    if miss(draft.over()) < miss(deadline.over) { planned = draft.forecast() }
  }

  planned.items()
}

// The plan for one part, as it's being worked out. `before` has the changes to the earlier parts,
// and `open` has the positions of the stories that it may change. It's always timed from
// `rehearsal`, since a tape keeps its load unless the plan as a whole takes its channel.
type Draft {
  rehearsal: Rehearsal,
  before: Timeline,
  deadline: Deadline,
  items: List<Item>,
  open: List<Int>,
  // Whether waiting that it adds to the later parts counts against it, as its own part's does.
  minds_later_tapes: Bool = false,
  // Whether it looks for plans in which one of those waits only takes the place of another.
  swaps_later_waits: Bool = false,
}
  claim @items.size == @before.slots.size
  claim every i in @open {
    0 <= i < @items.size and @before.slots[i].item.talk >= @before.slots[i].item.story.shortest_talk
  }
  claim every i, slot in @before.slots {
    if @open.has(i) { is_within_limits(@items[i], slot.item) } else { @items[i] == slot.item }
  }
  claim every method { identical(self, Draft { ..old self, items: @items }) }

spec fn is_within_limits(item: Item, was: Item) -> Bool {
  item.story == was.story
    and item.tape == was.tape
    and was.story.shortest_talk <= item.talk <= longest_talk(was)
    and (was.story.can_drop or not item.is_dropped)
}

spec fn longest_talk(was: Item) -> Int {
  can_stretch = was.story.shortest_talk < was.story.talk and was.story.kind != :report
  max(was.talk, if can_stretch { 2 * was.story.talk } else { was.story.talk })
}

fn Draft.forecast(self) -> Timeline { @rehearsal.forecast(@items) }

fn Draft.drops(self) -> List<Bool> { @items.map(item => item.is_dropped) }

fn Draft.talks(self) -> List<Int> { @items.map(item => item.talk) }

fn Draft.outline(self, drops: [Bool]) -> Outline { Outline(@rehearsal, @before, @deadline, drops) }

// The outline with which to find talks that end at `over`, and add no waiting.
fn Draft.outline_for(self, drops: [Bool], over: Int) -> Outline {
  if not @minds_later_tapes { return @outline(drops) }
  Outline.with_later_tapes(@rehearsal, @before, @deadline, drops, over, @swaps_later_waits)
}

// All the waiting for tapes up to the part's end.
fn Draft.wait_in(self, timeline: Timeline) -> Int { timeline.wait_before(@deadline.position) }

fn Draft.adds_own_wait(self) -> Bool { @wait_in(@forecast()) > @wait_in(@before) }

fn Draft.adds_later_wait(self) -> Bool {
  forecast = @forecast()
  forecast.total_wait() - @wait_in(forecast) > @before.total_wait() - @wait_in(@before)
}

fn Draft.over(self) -> Int { @outline(@drops()).over(@talks()) }

// How far it misses, and then whether it adds waiting. A better plan's faults are less.
fn Draft.faults(self) -> ((Int, Bool), Bool) {
  (miss(@over()), @adds_own_wait() or (@minds_later_tapes and @adds_later_wait()))
}

fn Draft.droppable(self) -> List<Int> { @open.filter(i => @items[i].story.can_drop) }

fn Draft.tries_every_choice(self) -> Bool { @droppable().size <= most_droppable }

// Lands the part, and tries again if that makes a later part's tapes wait. `has_late_tape` says
// whether any of the part's own coming tapes is late already.
fn Draft.land_with_care(edit self, strategy: Strategy, has_late_tape: Bool) {
  var careful = Draft { ..self, minds_later_tapes: true }
  @land(strategy)

  // A plan that can't even avoid waits in its own part isn't worth a second search.
  if not @adds_later_wait() or @adds_own_wait() { return }
  careful.land(strategy)

  // With a late tape, that search may miss a way to land by undoing cuts. So it can't show that
  // anything more is needed.
  if has_late_tape and @lands_by_undoing_cuts() and not careful.lands_by_undoing_cuts() { return }
  if careful.faults() <= @faults() { @items = careful.items }
}

// Brings the part as near its deadline as it can.
fn Draft.land(edit self, strategy: Strategy) {
  if @land_by_unstretching() { return }
  var uncut = Draft { ..self, swaps_later_waits: true }
  @improve(strategy)

  // Past the limit, one round may leave room for another, which shouldn't come as a second plan.
  while not @tries_every_choice() {
    faults = @faults()
    @improve(strategy)
    if @faults() == faults { break }
  }

  // That brings back whatever fits first, and so may pad where other restores would have done.
  if @deadline.over < 0 and not @lands_by_undoing_cuts() {
    dropped = uncut.droppable().filter(i => uncut.items[i].is_dropped)
    uncut.search(strategy, uncut.leeway_to_undo_cuts(), uncut.choices_of_drops(dropped, @drops()))
    if uncut.lands_by_undoing_cuts() { @items = uncut.items }
  }
}

// Whether it lands with no more waiting, and does nothing but restore stories and give back trims.
fn Draft.lands_by_undoing_cuts(self) -> Bool {
  @faults() == (miss(0), false) and every i, item in @items {
    was = @before.slots[i].item
    (shortest, longest) = uncut_talks(was)
    item == was or (not item.is_dropped and shortest <= item.talk <= longest)
  }
}

// The shortest and longest talk that a story may have as its cuts are undone. One that was
// stretched and then dropped needn't bring its padding back.
fn uncut_talks(was: Item) -> (Int, Int) {
  shortest = if was.is_dropped { min(was.talk, was.story.talk) } else { was.talk }
  (shortest, max(was.talk, was.story.talk))
}

fn Draft.leeway_to_undo_cuts(self) -> Leeway {
  claim @permits(result)

  ranges = List.filled_by(@items.size, i => {
    if @open.has(i) { uncut_talks(@items[i]) } else { (@items[i].talk, @items[i].talk) }
  })

  Leeway { shortest: ranges.map(range => range.0), longest: ranges.map(range => range.1) }
}

// Takes back stretches, if that's enough to land and adds no waiting. Returns whether it is.
fn Draft.land_by_unstretching(edit self) -> Bool {
  shortest = List.filled_by(@items.size, i => {
    if @open.has(i) { min(@items[i].talk, @items[i].story.talk) } else { @items[i].talk }
  })

  leeway = Leeway { shortest, longest: @talks() }
  goal = Goal { over: 0, wait: @wait_in(@before) }
  if not @outline_for(@drops(), 0).can_meet(goal, leeway.shortest, leeway.longest) { return false }

  @adopt(@drops(), leeway, 0)
  true
}

// Takes the strategy's usual plan, unless a search finds a better one or neither helps.
fn Draft.improve(edit self, strategy: Strategy) {
  var best = copy self
  if best.over() > 0 { best.cut(strategy) }
  if best.over() < 0 { best.fill() }
  if best.faults() != (miss(0), false) {
    var searched = copy self
    searched.search(strategy, @leeway(), @choices_of_drops(@droppable(), best.drops()))
    if searched.faults() < best.faults() { best = searched }
  }

  if best.faults() < @faults() { @items = best.items }

  // A dropped story keeps the length that it had, whatever an earlier round made of it.
  for position in @open {
    was = @before.slots[position].item
    if @items[position].is_dropped { @items[position].talk = was.talk }
  }
}

// Cuts more than enough, and then gives back all that still fits.
fn Draft.cut(edit self, strategy: Strategy) {
  uncut = copy @items
  if strategy == :drop_first { @drop_enough() }
  @trim_all()

  // Drop first needs this second look, since a drop may save time only along with a trim.
  @drop_enough()

  // Giving back the small trims first leaves a few large ones, which are easier to call.
  for position in @open.sorted_by(i => uncut[i].talk - @items[i].talk) {
    @lengthen(position, uncut[position].talk)
  }
}

fn Draft.drop_enough(edit self) {
  var dropped = List<Int>()
  while @over() > 0 and @best_drop() is some(position) {
    @items[position].is_dropped = true
    dropped.push(position)
  }

  for position in dropped { @bring_back_if_it_fits(position) }
}

// Undoes earlier cuts, and then stretches the stories that can shrink, from the last one backward.
fn Draft.fill(edit self) {
  for position in copy @open { @bring_back_if_it_fits(position) }

  flexible = @open.filter(i => @items[i].story.can_shrink() and not @items[i].is_dropped)
  for position in flexible { @lengthen(position, @items[position].story.talk) }

  // An introduction is scripted to its tape, and nobody can more than double what they had to say.
  for position in reverse flexible {
    story = @items[position].story
    if story.kind != :report { @lengthen(position, 2 * story.talk) }
  }
}

fn Draft.trim_all(edit self) {
  for position in @open { @items[position].talk = @items[position].story.shortest_talk }
}

// Prefers a drop that makes no tape late. Of those, it picks the smallest that saves enough, or
// else the largest.
fn Draft.best_drop(self) -> Int? {
  claim if result is some(position) { @open.has(position) and @items[position].story.can_drop }

  wait = @wait_in(@forecast())
  droppable = @open.filter(i => @items[i].story.can_drop and not @items[i].is_dropped)
  droppable.min_by(position => {
    var items = copy @items
    items[position].is_dropped = true
    without = @rehearsal.forecast(items)
    over = without.deadline_after(position).over
    (@wait_in(without) > wait, over > 0, over.abs())
  })
}

fn Draft.bring_back_if_it_fits(edit self, position: Int) {
  proved require @open.has(position)

  if not @items[position].is_dropped { return }
  allowed = max(@over(), 0)
  @items[position].is_dropped = false
  if @over() > allowed { @items[position].is_dropped = true }
}

// Brings a story's talk as near to `longest` as it can without adding to any overrun.
fn Draft.lengthen(edit self, position: Int, longest: Int) {
  proved require @open.has(position)
  proved require longest <= longest_talk(@before.slots[position].item)

  shortest = @items[position].talk
  if longest <= shortest { return }
  allowed = max(@over(), 0)
  @items[position].talk = longest

  // It takes back no more than it added.
  excess = (@over() - allowed).clamp(0, longest - shortest)
  @items[position].talk = longest - excess
}

// All that the marks and the limits on stretching allow.
fn Draft.leeway(self) -> Leeway {
  claim @permits(result)

  ranges = List.filled_by(@items.size, i => {
    Item { story, talk, .. } = @before.slots[i].item
    if not @open.has(i) { return (talk, talk) }
    times = if story.can_shrink() and story.kind != :report { 2 } else { 1 }
    (story.shortest_talk, max(talk, times * story.talk))
  })

  Leeway { shortest: ranges.map(range => range.0), longest: ranges.map(range => range.1) }
}

spec fn Draft.permits(self, leeway: Leeway) -> Bool {
  leeway.holds(@talks()) and every i in @open {
    was = @before.slots[i].item
    was.story.shortest_talk <= leeway.shortest[i] and leeway.longest[i] <= longest_talk(was)
  }
}

// Takes the choice of drops that can end nearest the deadline, without more waiting if any can.
fn Draft.search(edit self, strategy: Strategy, leeway: Leeway, choices: [List<Bool>]) {
  proved require @permits(leeway)

  overs = choices.map(drops => @outline(drops).nearest_over(leeway))
  nearest = overs.min_by(miss) else panic("Keeping the drops as they are is a choice.")
  ranked = List
    .filled_by(choices.size, i => i)
    .filter(i => overs[i] == nearest)
    .map(i => (@reluctance(strategy, choices[i], nearest), i))
    .sorted()

  goal = Goal { over: nearest, wait: @wait_in(@before) }
  (_, best) = ranked.first_where(((_, i)) => {
    @outline_for(choices[i], nearest).can_meet(goal, leeway.shortest, leeway.longest)
  }) else ranked[0]

  @adopt(choices[best], leeway, nearest)
}

// The ways to drop or restore the stories at these positions. The first keeps the drops as they
// are. Past the limit, the others are just the usual plan's, and each single drop or restore.
fn Draft.choices_of_drops(self, positions: [Int], usual_drops: [Bool]) -> List<List<Bool>> {
  tries_all = positions.size <= most_droppable
  var choices: List<List<Bool>> = [@drops()]
  for position in positions {
    for earlier in 0..(if tries_all { choices.size } else { 1 }) {
      var drops = choices[earlier]
      drops[position] = not drops[position]
      choices.push(drops)
    }
  }

  if not tries_all { choices.push(usual_drops) }
  choices
}

// Orders the choices of drops that can all end at `over`, with the strategy's favourite first.
fn Draft.reluctance(self, strategy: Strategy, drops: [Bool], over: Int) -> (Int, Int, Int) {
  var dropped = 0, restored = 0
  for i, item in @items {
    if drops[i] and not item.is_dropped { dropped += 1 }
    if item.is_dropped and not drops[i] { restored += 1 }
  }

  excess = @outline(drops).over(@talks()) - over
  (to_trim, to_fill) = (max(excess, 0), max(-excess, 0))
  if @deadline.over < 0 { return (dropped, to_trim, to_fill) }
  match strategy {
    :trim_first => (dropped, restored, -excess)
    :drop_first => (to_trim, dropped, to_fill)
  }
}

fn Draft.adopt(edit self, drops: [Bool], leeway: Leeway, over: Int) {
  proved require @permits(leeway)

  talks = @outline_for(drops, over).best_talks(leeway, @items, @wait_in(@before))
  for position in @open {
    @items[position].talk = talks[position]
    if @items[position].story.can_drop { @items[position].is_dropped = drops[position] }
  }
}
