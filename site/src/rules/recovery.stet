// Proposes how to get back to the top of the hour. A cut can leave a tape with no time to load, and
// so save less than its length. That's why each one is tried on the timeline, and not just added
// up.
import ./rehearsal { Rehearsal, keeps_the_past }
import ./timeline { Item, Timeline }

pub table Strategy | label: Str {
  trim_first       | "Trim first"
  drop_first       | "Drop first"
}

pub data Change { was: Item, item: Item }

pub table Action | label: Str {
  drop           | "Drop"
  trim           | "Trim"
  restore        | "Restore"
  stretch        | "Stretch"
}

pub fn Change.action(self) -> Action {
  if @item.is_dropped { return :drop }
  if @seconds() < 0 { return :trim }
  if @was.is_dropped or @item.talk <= @item.story.talk { :restore } else { :stretch }
}

// The time that this adds to the programme, which is negative for a cut.
pub fn Change.seconds(self) -> Int { @item.airtime() - @was.airtime() }

// `outcome` is the rehearsal as it will be if the plan is accepted.
pub data Plan { changes: List<Change>, outcome: Rehearsal }

// The plan leaves alone the stories whose ids are in `spared`.
pub fn propose(rehearsal: Rehearsal, strategy: Strategy, spared: [Int]) -> Plan {
  claim keeps_the_past(rehearsal, result.outcome)

  items = best_items(rehearsal, strategy, spared)
  var outcome = rehearsal
  if not outcome.revise(items) { panic("The planner broke a rule.") }
  changes = List.filled_by(items.size, i => Change {
    was: rehearsal.timeline.slots[i].item,
    item: items[i],
  })

  Plan { changes: changes.filter(change => change.item != change.was), outcome }
}

fn best_items(rehearsal: Rehearsal, strategy: Strategy, spared: [Int]) -> List<Item> {
  items = rehearsal.timeline.items()
  open = List
    .filled_by(items.size, i => i)
    .filter(i => i >= rehearsal.reached() and not spared.has(items[i].story.id))
  var draft = Draft { rehearsal, items, open }
  if draft.over() > 0 { draft.cut(strategy) }
  if draft.over() < 0 { draft.fill() }
  draft.items
}

// A plan that's being worked out. `open` has the positions of the stories that it may change.
type Draft { rehearsal: Rehearsal, items: List<Item>, open: List<Int> }

fn Draft.forecast(self) -> Timeline { @rehearsal.forecast(@items) }

fn Draft.over(self) -> Int { @forecast().end - @rehearsal.setup.length() }

// Cuts more than enough, and then gives back all that still fits.
fn Draft.cut(edit self, strategy: Strategy) {
  uncut = copy @items
  if strategy == :drop_first { @drop_enough() }
  @trim_all()

  // Drop first needs this second look, since a drop may save time only along with a trim.
  @drop_enough()

  // Giving back the small trims first leaves a few large ones, which are easier to call.
  for position in @open.sorted_by(i => uncut[i].talk - @items[i].talk) {
    @lengthen(position, uncut[position].talk)
  }
}

fn Draft.drop_enough(edit self) {
  var dropped = List<Int>()
  while @over() > 0 and @best_drop() is some(position) {
    @items[position].is_dropped = true
    dropped.push(position)
  }

  for position in dropped { @bring_back_if_it_fits(position) }
}

// Undoes earlier cuts, and then stretches the stories that can shrink, from the last one backward.
fn Draft.fill(edit self) {
  for position in copy @open { @bring_back_if_it_fits(position) }

  flexible = @open.filter(i => @items[i].story.can_shrink() and not @items[i].is_dropped)
  for position in flexible { @lengthen(position, @items[position].story.talk) }

  // An introduction is scripted to its tape, and nobody can more than double what they had to say.
  for position in reverse flexible {
    story = @items[position].story
    if story.kind != :report { @lengthen(position, 2 * story.talk) }
  }
}

fn Draft.trim_all(edit self) {
  for position in @open { @items[position].talk = @items[position].story.shortest_talk }
}

// Prefers a drop that makes no tape late. Of those, it picks the smallest that saves enough, or
// else the largest.
fn Draft.best_drop(self) -> Int? {
  wait = @forecast().total_wait()
  droppable = @open.filter(i => @items[i].story.can_drop and not @items[i].is_dropped)
  droppable.min_by(position => {
    var items = copy @items
    items[position].is_dropped = true
    without = @rehearsal.forecast(items)
    over = without.end - @rehearsal.setup.length()
    (without.total_wait() > wait, over > 0, over.abs())
  })
}

fn Draft.bring_back_if_it_fits(edit self, position: Int) {
  if not @items[position].is_dropped { return }
  allowed = max(@over(), 0)
  @items[position].is_dropped = false
  if @over() > allowed { @items[position].is_dropped = true }
}

// Brings a story's talk as near to `longest` as it can without adding to any overrun.
fn Draft.lengthen(edit self, position: Int, longest: Int) {
  shortest = @items[position].talk
  if longest <= shortest { return }
  allowed = max(@over(), 0)
  @items[position].talk = longest
  excess = max(@over() - allowed, 0)
  @items[position].talk = longest - excess
}
