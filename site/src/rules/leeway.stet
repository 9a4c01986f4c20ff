// How far a plan may change each story's talk.
import ./story { Story }
import ./timeline { Item, Timeline }

// An introduction is scripted to its tape, and nobody can more than double what they had to say.
pub fn fully_stretched(story: Story) -> Int {
  if story.can_shrink() and story.kind != :report { 2 * story.talk } else { story.talk }
}

// The kind of change by which a plan is trying to land.
pub type Means = taking_back_padding | undoing_cuts | any_change

pub fn Means.shortest(self, was: Item) -> Int {
  unpadded = min(was.talk, was.story.talk)
  match self {
    :taking_back_padding => unpadded
    // A story that was stretched and then dropped needn't bring its padding back.
    :undoing_cuts => if was.is_dropped { unpadded } else { was.talk }
    :any_change => was.story.shortest_talk
  }
}

pub fn Means.longest(self, was: Item) -> Int {
  match self {
    :taking_back_padding => was.talk
    :undoing_cuts => max(was.talk, was.story.talk)
    :any_change => max(was.talk, fully_stretched(was.story))
  }
}

pub fn Means.allows(self, was: Item, talk: Int) -> Bool { @shortest(was) <= talk <= @longest(was) }

// Each story's talk may be anything from its shortest to its longest. The lists go by position.
pub data Leeway { shortest: List<Int>, longest: List<Int> }

// Only the stories at the `open` positions may change.
pub fn Leeway.new(timeline: Timeline, open: [Int], means: Means) -> Leeway {
  var shortest = List<Int>(), longest = List<Int>()
  for i, slot in timeline.slots {
    is_open = open.has(i)
    shortest.push(if is_open { means.shortest(slot.item) } else { slot.item.talk })
    longest.push(if is_open { means.longest(slot.item) } else { slot.item.talk })
  }

  Leeway { shortest, longest }
}

pub spec fn Leeway.holds(self, talks: [Int]) -> Bool {
  @shortest.size == talks.size
    and @longest.size == talks.size
    and every i, talk in talks { @shortest[i] <= talk <= @longest[i] }
}

pub fn Leeway.with_shortest(self, position: Int, talk: Int) -> Leeway {
  var changed = self
  changed.shortest[position] = talk
  changed
}

pub fn Leeway.with_longest(self, position: Int, talk: Int) -> Leeway {
  var changed = self
  changed.longest[position] = talk
  changed
}
