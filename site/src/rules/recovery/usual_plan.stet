// The plan that a producer would make by rule of thumb. It's quick, and easy to call, but it may
// miss the deadline or add a wait where another plan wouldn't.
part of recovery

fn Draft.follow_usual_plan(edit self, strategy: Strategy) {
  if @over() > 0 { @cut(strategy) }
  if @over() < 0 { @fill() }
}

// Cuts more than enough, and then gives back all that still fits.
fn Draft.cut(edit self, strategy: Strategy) {
  uncut = copy @items
  if strategy == :drop_first { @drop_enough() }
  @trim_all()

  // Drop first needs this second look, since a drop may save time only along with a trim.
  @drop_enough()

  // Giving back the small trims first leaves a few large ones, which are easier to call.
  for position in @part.open.sorted_by(i => uncut[i].talk - @items[i].talk) {
    @lengthen(position, uncut[position].talk)
  }
}

fn Draft.drop_enough(edit self) {
  var dropped = List<Int>()
  while @over() > 0 and @best_drop() is some(position) {
    @items[position].is_dropped = true
    dropped.push(position)
  }

  for position in dropped { @bring_back_if_it_fits(position) }
}

// Undoes earlier cuts, and then stretches the stories that can shrink, from the last one backward.
fn Draft.fill(edit self) {
  for position in @part.open { @bring_back_if_it_fits(position) }

  flexible = @part.open.filter(i => @items[i].story.can_shrink() and not @items[i].is_dropped)
  for position in flexible { @lengthen(position, @items[position].story.talk) }

  for position in reverse flexible { @lengthen(position, fully_stretched(@items[position].story)) }
}

fn Draft.trim_all(edit self) {
  for position in @part.open { @items[position].talk = @items[position].story.shortest_talk }
}

// Prefers a drop that makes no tape late. Of those, it picks the smallest that saves enough, or
// else the largest.
fn Draft.best_drop(self) -> Int? {
  claim if result is some(position) { @part.open.has(position) and @items[position].story.can_drop }

  wait = @part.wait_in(@forecast())
  droppable = @part.open.filter(i => @items[i].story.can_drop and not @items[i].is_dropped)
  droppable.min_by(position => {
    var items = copy @items
    items[position].is_dropped = true
    without = @part.rehearsal.forecast(items)
    over = without.deadline_after(position).over
    (@part.wait_in(without) > wait, over > 0, over.abs())
  })
}

fn Draft.bring_back_if_it_fits(edit self, position: Int) {
  proved require @part.open.has(position)

  if not @items[position].is_dropped { return }
  allowed = max(@over(), 0)
  @items[position].is_dropped = false
  if @over() > allowed { @items[position].is_dropped = true }
}

// Brings a story's talk as near to `longest` as it can without adding to any overrun.
fn Draft.lengthen(edit self, position: Int, longest: Int) {
  proved require @part.open.has(position)
  proved require longest <= longest_talk(@part.before.slots[position].item)

  shortest = @items[position].talk
  if longest <= shortest { return }
  allowed = max(@over(), 0)
  @items[position].talk = longest

  // It takes back no more than it added.
  excess = (@over() - allowed).clamp(0, longest - shortest)
  @items[position].talk = longest - excess
}
