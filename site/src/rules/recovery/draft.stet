// One part of the programme, and a plan for it while that's being worked out.
part of recovery

// With more droppable stories than this, there are too many choices to try them all.
const most_droppable = 10

// The stories up to one deadline. `before` has the plan's changes to the earlier parts, and `open`
// has the positions of the stories that it may change in this one. A draft is always timed from
// `rehearsal`, since a tape keeps its load unless the plan as a whole takes its channel.
type Part {
  rehearsal: read Rehearsal,
  before: read Timeline,
  deadline: Deadline,
  open: List<Int>,
  // Whether any of its own coming tapes is late already.
  has_late_tape: Bool,
}
  claim every i in @open {
    0 <= i < @before.slots.size and is_as_marked(@before.slots[i].item)
  }

fn Part.droppable(self) -> List<Int> { @open.filter(i => @before.slots[i].item.story.can_drop) }

fn Part.is_past_the_limit(self) -> Bool { @droppable().size > most_droppable }

fn Part.outline(self, drops: [Bool]) -> Outline { Outline(@rehearsal, @before, @deadline, drops) }

// All the waiting for tapes up to the part's end.
fn Part.wait_in(self, timeline: Timeline) -> Int { timeline.wait_before(@deadline.position) }

fn Part.wait_as_it_stands(self) -> Int { @wait_in(@before) }

// The waits for tapes that a draft minds adding to. It always minds its own part's.
type Waits =
  | own
  // It looks only for plans that make no later tape any later.
  | each_later
  // It also looks for plans in which one later wait takes the place of another.
  | later_in_all

// `items` has every story in the programme, as this plan would play it.
type Draft { part: read Part, minds: Waits, items: List<Item> }
  claim @items.size == @part.before.slots.size
  claim every i, slot in @part.before.slots {
    if @part.open.has(i) { is_within_limits(@items[i], slot.item) } else { @items[i] == slot.item }
  }
  claim every method { identical(self, Draft { ..old self, items: @items }) }

spec fn is_within_limits(item: Item, was: Item) -> Bool {
  item.story == was.story
    and item.tape == was.tape
    and was.story.shortest_talk <= item.talk <= longest_talk(was)
    and (was.story.can_drop or not item.is_dropped)
}

spec fn longest_talk(was: Item) -> Int {
  can_stretch = was.story.shortest_talk < was.story.talk and was.story.kind != :report
  max(was.talk, if can_stretch { 2 * was.story.talk } else { was.story.talk })
}

// A draft that changes nothing yet.
fn Draft.new(part: Part, minds: Waits) -> Draft {
  Draft { part, minds, items: part.before.items() }
}

fn Draft.forecast(self) -> Timeline { @part.rehearsal.forecast(@items) }

fn Draft.drops(self) -> List<Bool> { @items.map(item => item.is_dropped) }

fn Draft.talks(self) -> List<Int> { @items.map(item => item.talk) }

fn Draft.over(self) -> Int { @part.outline(@drops()).over(@talks()) }

// The outline with which to find talks that end at `over`, and add no waiting.
fn Draft.outline_for(self, drops: [Bool], over: Int) -> Outline {
  Part { rehearsal, before, deadline, .. } = @part
  match @minds {
    :own => @part.outline(drops)
    :each_later => Outline.with_later_tapes(rehearsal, before, deadline, drops, over)
    :later_in_all =>
      Outline.with_later_tapes(rehearsal, before, deadline, drops, over, may_swap: true)
  }
}

fn Draft.adds_own_wait(self) -> Bool { @part.wait_in(@forecast()) > @part.wait_as_it_stands() }

fn Draft.adds_later_wait(self) -> Bool {
  forecast = @forecast()
  forecast.total_wait() - @part.wait_in(forecast)
    > @part.before.total_wait() - @part.wait_as_it_stands()
}

// Whether it adds to any of the waits that it minds.
fn Draft.adds_wait(self) -> Bool { @adds_own_wait() or (@minds != :own and @adds_later_wait()) }

fn Draft.lands_without_adding_wait(self) -> Bool { @over() == 0 and not @adds_wait() }
