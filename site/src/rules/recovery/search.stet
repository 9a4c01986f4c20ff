// Tries the choices of drops, and finds the best talks for the best of them.
part of recovery

fn Draft.leeway(self, means: Means) -> Leeway {
  // Narrower means might not allow the changes that a draft has made already.
  proved require means == :any_change or @items == @part.before.items()
  claim @permits(result)

  Leeway(@part.before, @part.open, means)
}

spec fn Draft.permits(self, leeway: Leeway) -> Bool {
  leeway.holds(@talks()) and every i in @part.open {
    was = @part.before.slots[i].item
    was.story.shortest_talk <= leeway.shortest[i] and leeway.longest[i] <= longest_talk(was)
  }
}

// Takes the choice of drops that can end nearest the deadline, without more waiting if any can.
fn Draft.search(edit self, strategy: Strategy, leeway: Leeway, choices: [List<Bool>]) {
  proved require @permits(leeway)

  overs = choices.map(drops => @part.outline(drops).nearest_over(leeway))
  nearest =
    overs.min_by(over => Miss(over)) else panic("Keeping the drops as they are is a choice.")
  ranked = List
    .filled_by(choices.size, i => i)
    .filter(i => overs[i] == nearest)
    .map(i => (@reluctance(strategy, choices[i], nearest), i))
    .sorted()

  goal = Goal { over: nearest, wait: @part.wait_as_it_stands() }
  (_, best) = ranked.first_where(((_, i)) => {
    @outline_for(choices[i], nearest).can_meet(goal, leeway)
  }) else ranked[0]

  @adopt(choices[best], leeway, nearest)
}

// The ways to drop or restore the stories at these positions. The first keeps the drops as they
// are. Past the limit, the others are just the usual plan's, and each single drop or restore.
fn Draft.choices_of_drops(self, positions: [Int], usual_drops: [Bool]) -> List<List<Bool>> {
  tries_all = positions.size <= most_droppable
  var choices: List<List<Bool>> = [@drops()]
  for position in positions {
    for earlier in 0..(if tries_all { choices.size } else { 1 }) {
      var drops = choices[earlier]
      drops[position] = not drops[position]
      choices.push(drops)
    }
  }

  if not tries_all { choices.push(usual_drops) }
  choices
}

// Orders the choices of drops that can all end equally near, with the favourite least. The first
// field counts most, and one that doesn't matter to the strategy stays at 0.
data Reluctance {
  // Drop first would rather drop any number of stories than trim a second.
  seconds_left_to_trim: Int = 0,
  stories_dropped: Int,
  stories_restored: Int = 0,
  seconds_trimmed: Int = 0,
  // For Trim first this may be negative, since the more that's trimmed, the less has been dropped.
  seconds_added: Int,
}

Reluctance is Ordered

fn Draft.reluctance(self, strategy: Strategy, drops: [Bool], over: Int) -> Reluctance {
  var stories_dropped = 0, stories_restored = 0
  for i, item in @items {
    if drops[i] and not item.is_dropped { stories_dropped += 1 }
    if item.is_dropped and not drops[i] { stories_restored += 1 }
  }

  excess = @part.outline(drops).over(@talks()) - over
  (to_trim, to_fill) = (max(excess, 0), max(-excess, 0))

  // A part that's under is filled in the same way by both strategies.
  if @part.deadline.over < 0 {
    return Reluctance { stories_dropped, seconds_trimmed: to_trim, seconds_added: to_fill }
  }

  match strategy {
    :trim_first => Reluctance { stories_dropped, stories_restored, seconds_added: -excess }
    :drop_first => Reluctance {
      seconds_left_to_trim: to_trim,
      stories_dropped,
      seconds_added: to_fill,
    }
  }
}

// Takes these drops, and the best talks for ending at `over` with them.
fn Draft.adopt(edit self, drops: [Bool], leeway: Leeway, over: Int) {
  proved require @permits(leeway)

  talks = @outline_for(drops, over).best_talks(leeway, @items, @part.wait_as_it_stands())
  for position in @part.open {
    @items[position].talk = talks[position]
    if @items[position].story.can_drop { @items[position].is_dropped = drops[position] }
  }
}
