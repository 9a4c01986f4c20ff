// Lets the producer pick up a coming story, and put it down where she chose, though the playhead or
// the running order may change while it's in her hand.
import extra/sortable
import ../rules/story { Story }
import ../state/gallery
import ./story_row { Row, StoryRow }

live stories_in_order = gallery.rehearsal.timeline.slots.map(slot => slot.item.story)

// How things stood when the story was picked up.
data Pickup { stories: List<Story>, reached: Size }

// What has to be remembered about a move. It outlives the sortable list, which is thrown away to
// call a move off.
pub helper hand() {
  var pickup: Pickup? = none
  pub var moves_called_off = 0

  // The position at which the sortable list begins. That list knows the chosen place only by how
  // many rows are above it. So while a story is in hand, those that go on air stay in the list.
  pub live first_listed = @pickup?.reached else gallery.reached

  pub fn pick_up() {
    @pickup = Pickup { stories: @stories_in_order, reached: gallery.reached }
  }

  pub fn let_go() { @pickup = none }

  // A move is called off as soon as Undo, Redo or another tab changes the stories, since the place
  // was chosen among the old ones. It's also called off once the story in hand is on air, and so
  // can't move. `desk.move` has the rest of this rule, for a save that this tab hasn't heard of.
  pub fn must_call_off(id_in_hand: Int?) -> Bool {
    was = @pickup else return false
    was.stories != @stories_in_order
      or @stories_in_order[..gallery.reached].any(story => story.id == id_in_hand)
  }

  pub fn call_off() { @moves_called_off += 1 }
}

pub view StoriesToCome(rows: [Row], hand: hand) {
  // A sortable list can't be told to let go, but a new one has nothing in hand.
  <SortableStories
    key={hand.moves_called_off}
    listed={rows.filter(row => row.position >= hand.first_listed)}
    hand={hand}
  />
}

view SortableStories(listed: List<Row>, hand: hand) {
  live board = sortable.board(
    [listed],
    row => row.id,
    row => row.slot.item.story.title,
    on.move: gallery.move(value.id, value.before),
  )
  live is_in_hand = @board.holding is not none

  task follow_the_hand {
    restart on @is_in_hand

    if @is_in_hand { hand.pick_up() } else { hand.let_go() }
  }

  task call_off_a_stale_move {
    run while @is_in_hand and hand.must_call_off(@board.planned?.id)

    hand.call_off()
  }

  <sortable.Column class="stories" label="Stories to come" board={@board} index={0}>
    view row(row) { <StoryRow row={row}/> }
  </sortable.Column>
}
