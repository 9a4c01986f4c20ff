import random
import ./steps { follow }

test "an outline ends when the timeline would, whatever is dropped or retimed" (seed: u64) {
  var rng = random.new(seed)
  var rehearsal = Rehearsal(steps.random_order(edit rng))
  while not rehearsal.is_finished() {
    var items = rehearsal.timeline.items()
    for edit item in items[rehearsal.reached()..] {
      item.is_dropped = rng.below(3) == 0
      item.talk = rng.below(10)
    }

    hour = rehearsal.timeline.deadline_after(0)
    outline = Outline(rehearsal, rehearsal.timeline, hour, items.map(item => item.is_dropped))
    expect outline.over(items.map(item => item.talk))
      == rehearsal.forecast(items).end - 60 * rehearsal.setup.minutes
    follow(edit rehearsal, steps.random_step(edit rng))
  }
}

test "a part's outline ends when the timeline would, whatever becomes of other parts" (seed: u64) {
  var rng = random.new(seed)
  var rehearsal = Rehearsal(steps.with_fixed_starts(steps.random_order(edit rng), edit rng))
  while not rehearsal.is_finished() {
    var items = rehearsal.timeline.items()
    for position in rehearsal.reached()..items.size {
      items[position].is_dropped = items[position].story.can_drop and rng.below(2) == 0
      items[position].talk = rng.below(10)
    }

    forecast = rehearsal.forecast(items)
    for position in rehearsal.reached()..=items.size {
      deadline = forecast.deadline_at(position) else continue
      outline = Outline(rehearsal, forecast, deadline, items.map(item => item.is_dropped))
      expect outline.over(items.map(item => item.talk)) == deadline.over
    }

    follow(edit rehearsal, steps.random_step(edit rng))
  }
}
