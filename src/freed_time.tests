// Who gains or loses a booking when time is freed, as by an early end or a withdrawal.
import zone { Zone }
import ./board { Board, Opening }
import ./helpers/boards {
  at, board_with, end_on_time, morning_of, open, run_to_time, second_morning, starts, still_here,
}
import ./helpers/examples { everyone, names, proposal }
import ./helpers/samples { Sample, Scale }
import ./topics { Proposal, TopicId }

// ## Examples

// They all fit in 30 minutes, but only just.
fn seven_topics() -> List<Proposal> {
  [
    proposal(3, "bo cy"),
    proposal(5, "bo dee"),
    proposal(10, "ann cy eli"),
    proposal(5, "bo dee"),
    proposal(10, "dee eli"),
    proposal(10, "ann eli fay"),
    proposal(15, "bo fay"),
  ]
}

fn Board.left_out(self) -> List<TopicId> {
  @topics.keys().filter(id => @progress_of(id) is :open and not @bookings.any(it => it.topic == id))
}

test "an early end costs no equal its booking" {
  var board = board_with(seven_topics())
  open(edit board, 30)
  expect morning_of(board).running().sorted() == [2, 3] and board.bookings.size == 5
  board.end_conversation(2, :settled, at(3))
  expect board.left_out().is_empty()
  board = run_to_time(board)
  expect morning_of(board).conversations.size == 7 and board.topics.is_empty()
}

test "an early end doesn't give a carried-over topic's time to a new one" {
  var board = board_with(seven_topics())
  open(edit board, 1)
  _ = board.submit(proposal(15, "bo"), "ann", everyone, at(2))
  open(edit board, 30, day: 1)
  expect board.left_out() == [8]
  board.end_conversation(2, :settled, at(3, day: 1))
  expect board.left_out() == [8]
}

test "a withdrawal doesn't give a booked topic's time to a younger one" {
  var board = board_with([
    proposal(10, "ann dee eli"),
    proposal(10, "bo fay"),
    proposal(10, "cy fay"),
    proposal(10, "cy dee"),
    proposal(10, "ann bo cy"),
    proposal(5, "dee eli fay"),
    proposal(10, "ann cy dee"),
  ])
  opening = Opening { minutes: 30, free_for: Map.of_pairs([("eli", 20)]) }
  board.open_morning(opening, everyone, Zone.new_utc(), at(0))
  expect board.left_out() == [7]
  board.withdraw(5, at(1))
  expect board.bookings.map(it => it.topic).sorted() == [2, 4, 6] and board.left_out() == [7]
}

test "time that's saved goes to a topic that didn't fit, unless its people have gone" {
  var board = board_with([proposal(20, "ann bo"), proposal(5, "ann cy"), proposal(5, "ann bo")])
  open(edit board, 20)
  expect board.bookings.is_empty() and still_here(board) == names("ann bo")
  board.end_conversation(1, :settled, at(5))
  expect morning_of(board).running() == [3]
  board.end_conversation(3, :settled, at(10))
  expect not board.is_under_way() and board.topics.keys() == [2]
}

test "a carried-over topic that an early end makes room for takes its place from a younger one" {
  var board = second_morning(
    [proposal(5, "ann", urgency: :high), proposal(11, "ann"), proposal(10, "ann")],
    [],
    15,
  )
  board.end_conversation(1, :settled, at(4, day: 1))
  expect starts(board) == Map.of_pairs([(1, 0), (2, 4)])
}

test "an early end brings an urgent topic forward, even if that costs a carried-over one its booking" {
  urgent = [proposal(10, "ann", urgency: :high), proposal(5, "ann bo", urgency: :high, after: [1])]
  leftovers = [proposal(5, "cy"), proposal(5, "bo cy", after: [3]), proposal(5, "cy", after: [4])]
  var board = second_morning(urgent[..] + leftovers, [], 15)
  expect starts(board).get(2) == 10 and starts(board).get(5) == 10
  board.end_conversation(1, :settled, at(3, day: 1))
  expect starts(board).get(2) == 3 and not starts(board).has(5)
}

test "when an urgent topic drops out, its time goes to the oldest carried-over one that fits" {
  urgent = [proposal(5, "ann", urgency: :high), proposal(4, "ann", urgency: :high, after: [1])]
  var board = second_morning(urgent + [proposal(11, "ann"), proposal(7, "ann")], [], 16)
  expect starts(board).keys().sorted() == [1, 2, 4]
  now = at(5, day: 1)
  match each(0..3) {
    0 => board.end_conversation(1, :unsettled, now)
    1 => board.revise(2, proposal(4, "ann", urgency: :low), everyone, now)
    else => board.withdraw(2, now)
  }

  expect starts(board).keys().sorted() == [1, 3]
}

// ## Generated teams

// Frees some time before anything is next due. Returns false if that's refused.
fn Sample.free_time(edit self, edit board: Board) -> Bool {
  latest = copy morning_of(board)
  due = (
    latest.running().map(id => latest.conversations[id].end) + board.bookings.map(it => it.start)
  )
  var now = latest.time_of(latest.minute + @rng.below((due.min() else 0) - latest.minute + 1))
  if board.next_review() is some(review) and review <= now { now = review - 1s }
  name = @members[@rng.below(@members.size)]
  {
    match @rng.below(8) {
      0 => board.withdraw(@rng.choice(board.topics.keys()) else return false, now)
      1 => board.step_out(name, now)
      2 => board.set_free_for(name, 240, now)
      3 => {
        id = @rng.choice(board.diary.ids(latest.date)) else return false
        board.remove_busy_time(id, Zone.new_utc(), now)
      }
      else => board.end_conversation(@rng.choice(latest.running()) else return false, :settled, now)
    }
  } catch _ {
    return false
  }

  true
}

// The topics that are now in the way of this one's old booking: those that have some of its people
// in its minutes, and those that it waits on and that wouldn't be over in time.
fn in_the_way_of(id: TopicId, before: Board, now: Map<TopicId, Int>) -> List<TopicId> {
  start = before.bookings.first_where(it => it.topic == id)?.start else return []
  wanted = before.topics[id].proposal
  before.topics.keys().filter(other => {
    rival = before.topics[other].proposal
    if other == id or morning_of(before).conversations.has(other) { return false }
    begins = now.get(other) else return wanted.after.has(other)
    shares_someone = rival.essential.any(name => wanted.essential.has(name))
    start < begins + rival.minutes
      and (wanted.after.has(other) or (shares_someone and begins < start + wanted.minutes))
  })
}

// Whether a topic's time went to one of higher rank or to an older equal that had no booking, or to
// what those wait on. That may be at one remove or more, if the topic that has it was moved in
// turn.
fn gave_way(lost: TopicId, before: Board, after: Board) -> Bool {
  (was, now, rank) = (starts(before), starts(after), before.topics[lost].rank())
  var found = in_the_way_of(lost, before, now), visited = 0
  while found.get(visited) is some(id) {
    other = before.topics[id].rank()
    if other < rank or (other == rank and id < lost and now.has(id) and not was.has(id)) {
      return true
    }

    waiting =
      after.bookings.map(it => it.topic).filter(it => after.topics[it].proposal.after.has(id))
    for next in in_the_way_of(id, before, now) + waiting { _ = found.push_unique(next) }
    visited += 1
  }

  false
}

test "freeing time never costs a topic its booking, except to one that's ahead of it" {
  set_time_limit(120s)
  scale = each(Scale.all)
  for seed in 0..scale.samples {
    var sample = Sample(scale, seed), board = sample.opened(sample.board)
    for _ in 0..8 {
      if not board.is_under_way() { break }
      before = copy board
      if not sample.free_time(edit board) {
        board = copy before
        end_on_time(edit board)
      }

      now = starts(board)
      lost =
        before.bookings.map(it => it.topic).filter(id => board.topics.has(id) and not now.has(id))
      expect lost.all(id => gave_way(id, before, board))
    }
  }
}
