// Steps for tests that drive a board directly, without the server. Its mornings open at 09:00 UTC.
import zone { Zone }
import ../board { Board, Opening }
import ../bookings { Booking }
import ../dispatch
import ../morning { Minute, Morning }
import ../topics { Minutes, Proposal, TopicId }
import ./examples { busy_time, everyone, proposal }

// The minutes count from that day's opening.
pub fn at(minute: Int, day: Int = 0) -> Moment { Moment.epoch() + 24h * day + 9h + 1m * minute }

// ## Setting up

pub fn board_with(proposals: [Proposal]) -> Board {
  var board = Board()
  for wanted in proposals { _ = board.submit(wanted, "ann", everyone, at(0)) }
  board
}

// Ann and Bo are talking until minute 10, and Cy is waiting to talk to Bo for 10 more.
pub fn board_with_cy_waiting(length: Minutes) -> Board {
  var board = board_with([proposal(10, "ann bo"), proposal(10, "bo cy", after: [1])])
  open(edit board, length)
  board
}

// The minutes count from the opening.
pub fn keep_busy(edit board: Board, name: Str, from: Int, until: Int, now: Moment = at(0)) {
  _ = board.add_busy_time(busy_time(name, 540 + from, 540 + until), everyone, Zone.new_utc(), now)
}

pub fn open(edit board: Board, minutes: Minutes, day: Int = 0) {
  open_with(edit board, Opening { minutes }, everyone, day)
}

pub fn open_with(edit board: Board, opening: Opening, members: [Text], day: Int) {
  board.open_morning(opening, members, Zone.new_utc(), at(0, day))
}

// Holds a morning that nobody comes to.
pub fn carry_over(edit board: Board, members: [Text], day: Int) {
  all_away = Opening { minutes: 1, free_for: Map.of(members, name => (name, 0)) }
  open_with(edit board, all_away, members, day)
}

// Opens a morning that has both topics that were carried over and new ones.
pub fn second_morning(leftovers: [Proposal], new: [Proposal], minutes: Minutes) -> Board {
  var board = board_with(leftovers)
  carry_over(edit board, everyone, 0)
  for wanted in new { _ = board.submit(wanted, "ann", everyone, at(0, day: 1)) }
  open(edit board, minutes, day: 1)
  board
}

// ## Running to time

// Ends the next conversation that's due, exactly on time, unless the timer is due first.
pub fn end_on_time(edit board: Board) {
  latest = copy morning_of(board)
  review = board.next_review() else return
  id = latest.running().min_by(it => latest.conversations[it].end) else return board.advance(review)
  end = latest.time_of(latest.conversations[id].end)
  if review <= end { board.advance(review) } else { board.end_conversation(id, :settled, end) }
}

pub fn run_to_time(take board: Board) -> Board {
  while board.is_under_way() { end_on_time(edit board) }
  board
}

// ## Reading

pub fn morning_of(board: Board) -> Morning { board.latest else panic("no morning has opened") }

pub fn still_here(board: Board) -> List<Text> {
  everyone.filter(name => morning_of(board).status_of(name) is not :finished)
}

// Each booking's topic and start, by topic.
pub fn upcoming(board: Board) -> List<(TopicId, Minute)> {
  board.bookings.map(it => (it.topic, it.start)).sorted()
}

// The minute that each conversation began, or is planned to.
pub fn starts(board: Board) -> Map<TopicId, Int> { starts_in(morning_of(board), board.bookings) }

// The same, if `changed` were the board's morning, and were replanned without the omitted topics.
pub fn replanned(
  board: Board,
  take changed: Morning,
  omitted: [TopicId] = [],
) -> Map<TopicId, Int> {
  pending = board.ranked_ids()
    .filter(id => not changed.conversations.has(id) and not omitted.has(id))
    .map(id => (id, board.topics[id]))
  bookings = dispatch.dispatch(edit changed, pending, board.bookings)
  starts_in(changed, bookings)
}

fn starts_in(latest: Morning, bookings: [Booking]) -> Map<TopicId, Int> {
  var found = Map<TopicId, Int>.of(bookings, it => (it.topic, it.start))
  for id, held in latest.conversations { found[id] = held.start }
  found
}
