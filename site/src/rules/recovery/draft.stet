// One part's plan while it's being worked out, and the ways to measure it.
part of recovery

// With more droppable stories than this, there are too many choices to try them all.
const most_droppable = 10

// The waits for tapes that a draft minds adding to. It always minds its own part's.
type Waits =
  | own
  // It looks only for plans that make no later tape any later.
  | each_later
  // It also looks for plans in which one later wait takes the place of another.
  | later_in_all

// The plan for one part, as it's being worked out. `before` has the changes to the earlier parts,
// and `open` has the positions of the stories that it may change. It's always timed from
// `rehearsal`, since a tape keeps its load unless the plan as a whole takes its channel.
type Draft {
  rehearsal: Rehearsal,
  before: Timeline,
  deadline: Deadline,
  items: List<Item>,
  open: List<Int>,
  minds: Waits = :own,
}
  claim @items.size == @before.slots.size
  claim every i in @open {
    0 <= i < @items.size and @before.slots[i].item.talk >= @before.slots[i].item.story.shortest_talk
  }
  claim every i, slot in @before.slots {
    if @open.has(i) { is_within_limits(@items[i], slot.item) } else { @items[i] == slot.item }
  }
  claim every method { identical(self, Draft { ..old self, items: @items }) }

spec fn is_within_limits(item: Item, was: Item) -> Bool {
  item.story == was.story
    and item.tape == was.tape
    and was.story.shortest_talk <= item.talk <= longest_talk(was)
    and (was.story.can_drop or not item.is_dropped)
}

spec fn longest_talk(was: Item) -> Int {
  can_stretch = was.story.shortest_talk < was.story.talk and was.story.kind != :report
  max(was.talk, if can_stretch { 2 * was.story.talk } else { was.story.talk })
}

fn Draft.forecast(self) -> Timeline { @rehearsal.forecast(@items) }

fn Draft.drops(self) -> List<Bool> { @items.map(item => item.is_dropped) }

fn Draft.talks(self) -> List<Int> { @items.map(item => item.talk) }

fn Draft.outline(self, drops: [Bool]) -> Outline { Outline(@rehearsal, @before, @deadline, drops) }

// The outline with which to find talks that end at `over`, and add no waiting.
fn Draft.outline_for(self, drops: [Bool], over: Int) -> Outline {
  match @minds {
    :own => @outline(drops)
    :each_later => Outline.with_later_tapes(@rehearsal, @before, @deadline, drops, over)
    :later_in_all =>
      Outline.with_later_tapes(@rehearsal, @before, @deadline, drops, over, may_swap: true)
  }
}

// All the waiting for tapes up to the part's end.
fn Draft.wait_in(self, timeline: Timeline) -> Int { timeline.wait_before(@deadline.position) }

fn Draft.adds_own_wait(self) -> Bool { @wait_in(@forecast()) > @wait_in(@before) }

fn Draft.adds_later_wait(self) -> Bool {
  forecast = @forecast()
  forecast.total_wait() - @wait_in(forecast) > @before.total_wait() - @wait_in(@before)
}

// Whether it adds to any of the waits that it minds.
fn Draft.adds_wait(self) -> Bool { @adds_own_wait() or (@minds != :own and @adds_later_wait()) }

fn Draft.over(self) -> Int { @outline(@drops()).over(@talks()) }

fn Draft.lands_without_adding_wait(self) -> Bool { @over() == 0 and not @adds_wait() }

fn Draft.droppable(self) -> List<Int> { @open.filter(i => @items[i].story.can_drop) }

fn Draft.tries_every_choice(self) -> Bool { @droppable().size <= most_droppable }
