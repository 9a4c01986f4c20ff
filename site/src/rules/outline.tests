import random
import ./steps { follow }

test "an outline ends when the timeline would, whatever is dropped or retimed" (seed: u64) {
  var rng = random.new(seed)
  var rehearsal = Rehearsal(steps.random_order(edit rng))
  while not rehearsal.is_finished() {
    var items = rehearsal.timeline.items()
    for edit item in items[rehearsal.reached()..] {
      item.is_dropped = rng.below(3) == 0
      item.talk = rng.below(10)
    }

    outline = Outline(rehearsal, items.map(item => item.is_dropped))
    expect outline.over(items.map(item => item.talk))
      == rehearsal.forecast(items).end - 60 * rehearsal.setup.minutes
    follow(edit rehearsal, steps.random_step(edit rng))
  }
}
