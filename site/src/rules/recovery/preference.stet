// Chooses one part's plan. This is the order of preference, as README.md gives it:
//
// 1. It ends as near the deadline as any plan could, and under beats over.
// 2. It adds no waiting in its own part.
// 3. It adds no waiting in the later parts.
// 4. It only takes back padding, if that lands.
// 5. It only undoes cuts, if that lands.
// 6. It follows the strategy.
//
// There's one exception: while one of the part's own tapes is late already, 5 comes before 3.
part of recovery

// Rule 1. A better miss is less.
data Miss { seconds: Int, is_over: Bool }
Miss is Ordered

fn Miss.new(over: Int) -> Miss { Miss { seconds: over.abs(), is_over: over > 0 } }

// Rule 1, and then 2 and 3. A better plan's faults are less.
data Faults { miss: Miss, adds_wait: Bool }
Faults is Ordered

fn Draft.faults(self) -> Faults { Faults { miss: Miss(@over()), adds_wait: @adds_wait() } }

// Rule 3. It takes a second search, so that's made only if the first plan breaks just this rule.
fn Part.best_plan(self, strategy: Strategy) -> Draft {
  claim identical(result.part, self)

  plan = @best_plan_minding(:own, strategy)
  if not plan.adds_later_wait() or plan.adds_own_wait() { return plan }
  careful = @best_plan_minding(:each_later, strategy)

  // This is the exception. With a late tape, the second search may miss a way to land by undoing
  // cuts, so it can't show that anything more is needed.
  if @has_late_tape and plan.lands_by_undoing_cuts() and not careful.lands_by_undoing_cuts() {
    return plan
  }

  // Only `careful` counts later waits among its faults, so a tie means that it has avoided them.
  if careful.faults() <= plan.faults() { careful } else { plan }
}

// Rules 4, 5 and 6. Padding and undoing cuts give a plan only if it has no faults, so nothing can
// beat it. The strategy's plan is made before cuts are undone, since it may do just that itself.
fn Part.best_plan_minding(self, waits: Waits, strategy: Strategy) -> Draft {
  claim identical(result.part, self)

  if @by_taking_back_padding(waits) is some(plan) { return plan }
  by_strategy = @by_strategy(waits, strategy)
  @by_undoing_cuts(by_strategy, strategy) else by_strategy
}
