// Moves a story, in the same way for a running order and for a rehearsal.

// The story is taken out at `from`, and is at `to` once it has been put back.
pub data Move { from: Size, to: Size }

// How to put the story that has this `id` just before the one whose id is `before`, or last if
// that's none. The first `reached` stories can't move, and nothing can go among them, so a story
// that's put before one of those comes straight after them all.
pub fn find_move(ids: [Int], id: Int, before: Int?, reached: Size) -> Move? {
  from = try ids.find(id)
  at = if before is some(next) { try ids.find(next) } else { ids.size }
  if from < reached or at == from { return none }
  Move { from, to: if from < at { at - 1 } else { max(at, reached) } }
}

pub fn Move.apply<T>(self, edit stories: List<T>) {
  moved = stories.remove(@from)
  stories.insert(@to, moved)
}

// Both stories are there, they aren't the same one, and the first is still to come.
pub spec fn asks_for_a_move(ids: [Int], id: Int, before: Int?, reached: Int) -> Bool {
  (any from, it in ids { it == id and reached <= from })
    and (before is none or (before != id and ids.any(it => it == before)))
}

// If that's asked for, the story is now last, or just before the other, or else the next to come.
// The rest keep their order.
pub spec fn puts_before<T: Equal>(
  was: [T],
  now: [T],
  ids: [Int],
  id: Int,
  before: Int?,
  reached: Int,
) -> Bool {
  require ids.size == was.size and reached >= 0

  every from in reached..was.size {
    if ids[from] != id {
      true
    } else if before is none {
      is_moved(was, now, from, was.size - 1)
    } else {
      every at, next in was {
        to = if from < at { at - 1 } else { max(at, reached) }
        if ids[at] == before and at != from {
          is_moved(was, now, from, to) and (at < reached or now.get(to + 1) == next)
        }
      }
    }
  }
}

spec fn is_moved<T: Equal>(was: [T], now: [T], from: Int, to: Int) -> Bool {
  require 0 <= from < was.size

  now.get(to) == was[from] and without(now, to) == without(was, from)
}

spec fn without<T>(stories: [T], position: Int) -> [T] {
  require 0 <= position < stories.size

  stories[..position] + stories[position + 1..]
}
