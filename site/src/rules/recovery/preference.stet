// Chooses one part's plan.
part of recovery

// A nearer end is less than a further one, and of two that are equally near, under is less.
data Miss { seconds: Int, is_over: Bool }
Miss is Ordered

fn Miss.new(over: Int) -> Miss { Miss { seconds: over.abs(), is_over: over > 0 } }

// A better plan's faults are less. Its miss counts first.
data Faults { miss: Miss, adds_wait: Bool }
Faults is Ordered

fn Draft.faults(self) -> Faults { Faults { miss: Miss(@over()), adds_wait: @adds_wait() } }

// Lands the part, and tries again if that makes a later part's tapes wait. `has_late_tape` says
// whether any of the part's own coming tapes is late already.
fn Draft.land_with_care(edit self, strategy: Strategy, has_late_tape: Bool) {
  var careful = Draft { ..self, minds: :each_later }
  @land(strategy)

  // A plan that can't even avoid waits in its own part isn't worth a second search.
  if not @adds_later_wait() or @adds_own_wait() { return }
  careful.land(strategy)

  // With a late tape, that search may miss a way to land by undoing cuts. So it can't show that
  // anything more is needed.
  if has_late_tape and @lands_by_undoing_cuts() and not careful.lands_by_undoing_cuts() { return }
  if careful.faults() <= @faults() { @items = careful.items }
}

// Brings the part as near its deadline as it can.
fn Draft.land(edit self, strategy: Strategy) {
  if @land_by_unstretching() { return }
  var uncut = Draft { ..self, minds: if @minds == :own { :own } else { :later_in_all } }
  @improve(strategy)

  // Past the limit, one round may leave room for another, which shouldn't come as a second plan.
  while not @tries_every_choice() {
    faults = @faults()
    @improve(strategy)
    if @faults() == faults { break }
  }

  // That brings back whatever fits first, and so may pad where other restores would have done.
  if @deadline.over < 0 and not @lands_by_undoing_cuts() {
    dropped = uncut.droppable().filter(i => uncut.items[i].is_dropped)
    uncut.search(strategy, uncut.leeway_to_undo_cuts(), uncut.choices_of_drops(dropped, @drops()))
    if uncut.lands_by_undoing_cuts() { @items = uncut.items }
  }
}

// Whether it lands with no more waiting, and does nothing but restore stories and give back trims.
fn Draft.lands_by_undoing_cuts(self) -> Bool {
  @lands_without_adding_wait() and every i, item in @items {
    was = @before.slots[i].item
    (shortest, longest) = uncut_talks(was)
    item == was or (not item.is_dropped and shortest <= item.talk <= longest)
  }
}

// The shortest and longest talk that a story may have as its cuts are undone. One that was
// stretched and then dropped needn't bring its padding back.
fn uncut_talks(was: Item) -> (Int, Int) {
  shortest = if was.is_dropped { min(was.talk, was.story.talk) } else { was.talk }
  (shortest, max(was.talk, was.story.talk))
}

fn Draft.leeway_to_undo_cuts(self) -> Leeway {
  claim @permits(result)

  ranges = List.filled_by(@items.size, i => {
    if @open.has(i) { uncut_talks(@items[i]) } else { (@items[i].talk, @items[i].talk) }
  })

  Leeway { shortest: ranges.map(range => range.0), longest: ranges.map(range => range.1) }
}

// Takes back stretches, if that's enough to land and adds no waiting. Returns whether it is.
fn Draft.land_by_unstretching(edit self) -> Bool {
  shortest = List.filled_by(@items.size, i => {
    if @open.has(i) { min(@items[i].talk, @items[i].story.talk) } else { @items[i].talk }
  })

  leeway = Leeway { shortest, longest: @talks() }
  goal = Goal { over: 0, wait: @wait_in(@before) }
  if not @outline_for(@drops(), 0).can_meet(goal, leeway.shortest, leeway.longest) { return false }

  @adopt(@drops(), leeway, 0)
  true
}

// Takes the strategy's usual plan, unless a search finds a better one or neither helps.
fn Draft.improve(edit self, strategy: Strategy) {
  var best = copy self
  if best.over() > 0 { best.cut(strategy) }
  if best.over() < 0 { best.fill() }
  if not best.lands_without_adding_wait() {
    var searched = copy self
    searched.search(strategy, @leeway(), @choices_of_drops(@droppable(), best.drops()))
    if searched.faults() < best.faults() { best = searched }
  }

  if best.faults() < @faults() { @items = best.items }

  // A dropped story keeps the length that it had, whatever an earlier round made of it.
  for position in @open {
    was = @before.slots[position].item
    if @items[position].is_dropped { @items[position].talk = was.talk }
  }
}
