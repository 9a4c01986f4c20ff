// The three kinds of plan for a part, which preference.stet chooses among.
part of recovery

fn Part.by_taking_back_padding(self, waits: Waits) -> Draft? {
  claim if result is some(plan) { identical(plan.part, self) }

  var plan = Draft(self, waits)
  leeway = plan.leeway(:taking_back_padding)
  goal = Goal { over: 0, wait: @wait_as_it_stands() }
  if not plan.outline_for(plan.drops(), 0).can_meet(goal, leeway) { return none }
  plan.adopt(plan.drops(), leeway, 0)
  plan
}

// If the strategy's plan lands by undoing cuts alone, it's the answer. But it brings back whatever
// fits first, and so may pad where other restores would have done. This then looks for those.
fn Part.by_undoing_cuts(self, take by_strategy: Draft, strategy: Strategy) -> Draft? {
  proved require identical(by_strategy.part, self)
  claim if result is some(plan) { identical(plan.part, self) }

  if @deadline.over >= 0 { return none }
  if by_strategy.lands_by_undoing_cuts() { return by_strategy }
  var plan = Draft(self, if by_strategy.minds == :own { :own } else { :later_in_all })
  dropped = @droppable().filter(i => plan.items[i].is_dropped)
  choices = plan.choices_of_drops(dropped, by_strategy.drops())
  plan.search(strategy, plan.leeway(:undoing_cuts), choices)
  if plan.lands_by_undoing_cuts() { plan } else { none }
}

// Whether it lands with no more waiting, and does nothing but restore stories and give back trims.
fn Draft.lands_by_undoing_cuts(self) -> Bool {
  @lands_without_adding_wait() and every i, item in @items {
    was = @part.before.slots[i].item
    item == was or (not item.is_dropped and Means.undoing_cuts.allows(was, item.talk))
  }
}

fn Part.by_strategy(self, waits: Waits, strategy: Strategy) -> Draft {
  claim identical(result.part, self)

  var plan = Draft(self, waits)
  plan.improve(strategy)

  // Past the limit, one round may leave room for another, which shouldn't come as a second plan.
  while @is_past_the_limit() {
    faults = plan.faults()
    plan.improve(strategy)
    plan.forget_changes_to_dropped_talk()
    if plan.faults() == faults { break }
  }

  plan
}

// Takes the strategy's usual plan, unless a search finds one with fewer faults, or neither helps.
fn Draft.improve(edit self, strategy: Strategy) {
  var best = copy self
  best.follow_usual_plan(strategy)
  if not best.lands_without_adding_wait() {
    var searched = copy self
    choices = @choices_of_drops(@part.droppable(), best.drops())
    searched.search(strategy, @leeway(:any_change), choices)
    if searched.faults() < best.faults() { best = searched }
  }

  if best.faults() < @faults() { @items = best.items }
}

// One round may drop a story that an earlier one trimmed or stretched. The producer sees only the
// drop, so the story has to keep the length that it had.
fn Draft.forget_changes_to_dropped_talk(edit self) {
  for position in @part.open {
    was = @part.before.slots[position].item
    if @items[position].is_dropped { @items[position].talk = was.talk }
  }
}
