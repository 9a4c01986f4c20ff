// The programme as the producer planned it. This is what the page saves.
import json { Json }
import ./reorder { asks_for_a_move, find_move, puts_before }
import ./story { Story }
import ./timecode

pub type Hour = Int where 0 <= it <= 23
pub type Minutes = Int where 1 <= it <= 60
pub type ChannelCount = Int where 2 <= it <= 4

// The programme fills the last `minutes` before the bulletin at `hour`.
pub data Setup { hour: Hour = 18, minutes: Minutes = 15, channels: ChannelCount = 2 }
pub Setup is Json

// Times are counted from the start of the programme, so this is also the top of the hour.
pub fn Setup.length(self) -> Int { @minutes * 60 }

// What the gallery's clock reads at this second of the programme.
pub fn Setup.clock(self, second: Int) -> Text {
  timecode.time_of_day(@hour * timecode.seconds_per_hour - @length() + second)
}

pub fn Setup.top_of_hour(self) -> Text { @clock(@length()) }

// How long it is from a time of day until the bulletin next comes round.
pub fn Setup.before_hour(self, time_of_day: Int) -> Int {
  (@hour * timecode.seconds_per_hour - time_of_day).floor_mod(timecode.seconds_per_day)
}

pub type RunningOrder { pub setup: Setup, pub readonly stories: List<Story> }
  // allow(slow-guard): An hour of news has a few dozen stories.
  claim every later in 0..@stories.size {
    every earlier in 0..later { @stories[earlier].id != @stories[later].id }
  }

pub RunningOrder is Json

pub fn RunningOrder.new(setup: Setup, stories: [Story]) -> RunningOrder {
  var order = RunningOrder { setup, stories: [] }
  for story in stories { order.put(story) }

  order
}

pub fn RunningOrder.unused_id(self) -> Int {
  claim every story in @stories { story.id != result }

  var id = 1
  while @stories.any(story => story.id == id) { id += 1 }

  id
}

// Saves a story from the editor, and returns its id. `opened` is what the editor began with. If
// another tab has since changed that story or reused its id, both are kept.
pub fn RunningOrder.save(edit self, story: Story, opened: Story?) -> Int {
  claim @setup == old @setup
  claim @stories.has(Story { ..story, id: result })

  // Nothing is lost but the version that the producer was editing.
  claim every i, other in old @stories { other == opened or @stories.get(i) == other }
  claim if opened is some(original) and original.id == story.id and (old @stories).has(original) {
    @stories == (old @stories).map(other => if other.id == story.id { story } else { other })
  }

  is_taken = @stories.any(other => other.id == story.id and other != opened and other != story)
  id = if is_taken { @unused_id() } else { story.id }
  @put(Story { ..story, id })
  id
}

// Replaces the story that has the same id, or else adds this one at the end.
fn RunningOrder.put(edit self, story: Story) {
  claim @setup == old @setup
  claim if any other in old @stories { other.id == story.id } {
    @stories == (old @stories).map(other => if other.id == story.id { story } else { other })
  } else {
    @stories == old @stories + [story]
  }

  match @stories.find_where(other => other.id == story.id) {
    some(position) => @stories[position] = story
    none => @stories.push(story)
  }
}

pub fn RunningOrder.remove(edit self, id: Int) {
  claim @setup == old @setup
  claim @stories == (old @stories).filter(story => story.id != id)

  position = @stories.find_where(story => story.id == id) else return
  _ = @stories.remove(position)
}

// Puts a story just before the one whose id is `before`, or last if that's none.
pub fn RunningOrder.move(edit self, id: Int, before: Int?) {
  spec was = old @stories
  spec ids = was.map(story => story.id)
  claim @setup == old @setup

  // No story is lost, doubled or cut.
  claim is_permutation(@stories, was)

  claim puts_before(was, @stories, ids, id, before, 0)
  claim @stories == was or asks_for_a_move(ids, id, before, 0)

  move = find_move(@stories.map(story => story.id), id, before, 0) else return
  move.apply(edit @stories)
}
