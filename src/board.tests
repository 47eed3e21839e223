import ./helpers/boards {
  at, board_with, board_with_cy_waiting, end_on_time, keep_busy, morning_of, open, starts,
  still_here, upcoming,
}
import ./helpers/examples { busy_time, everyone, names, proposal }
import ./helpers/samples { Sample, Scale }
import ./topics { Urgency }

// ## Topics

// Returns the field that a board with one topic objects to.
fn refused_field(wanted: Proposal) -> Text? {
  _ = board_with([proposal(5, "ann"), wanted]) catch e { return error.field_of(e) }
  none
}

test "a topic names each person once, from the team, and waits only on topics that exist" {
  expect refused_field(proposal(5, "ann bo", "cy", after: [1])) is none
  expect refused_field(proposal(5, "", "cy")) == "essential"
  expect refused_field(proposal(5, each("ann zed", "ann ann"))) == "essential"
  expect refused_field(proposal(5, "ann", each("zed", "ann", "bo bo"))) == "optional"
  expect refused_field(proposal(5, "ann", after: [1, each(0, 1, 2)])) == "after"
}

test "topics are listed by urgency, and then oldest first" {
  urgencies: List<Urgency> = [:low, :normal, :high, :normal]
  expect board_with(urgencies.map(urgency => proposal(5, "ann", urgency: urgency))).ranked_ids()
    == [3, 2, 4, 1]
}

test "a team has at most 200 topics" {
  expect board_with(List.filled(200, proposal(5, "ann"))).topics.size == 200
  expect board_with(List.filled(201, proposal(5, "ann"))) fails error.Error { status: 409, .. }
}

test "a topic may be revised to wait on a later one, but never on itself" {
  var board = board_with([proposal(5, "ann"), proposal(5, "bo"), proposal(5, "cy", after: [2])])
  board.revise(1, proposal(5, "ann", after: [3]), everyone, at(2))
  expect board.topic(1).proposal.after == [3]
  expect board.revise(
    2,
    proposal(5, "bo", after: [each(1, 2, 3)]),
    everyone,
    at(2),
  ) fails error.Error { status: 400, .. }
}

test "a topic can't be withdrawn while another waits on it, and its number isn't used again" {
  var board = board_with([proposal(5, "ann"), proposal(5, "bo", after: [1])])
  expect board.withdraw(1, at(2)) fails error.Error { status: 409, .. }
  board.withdraw(2, at(2))
  board.withdraw(1, at(2))
  expect board.submit(proposal(5, "ann"), "ann", everyone, at(2)) == 3
}

// ## Mornings

test "when a conversation ends early, the next starts at once and its people go" {
  var board = board_with([proposal(10, "ann bo"), proposal(10, "cy dee"), proposal(20, "bo cy")])
  open(edit board, 30)
  expect morning_of(board).running() == [1, 2] and still_here(board) == names("ann bo cy dee")
  board.end_conversation(1, :settled, at(3))
  expect morning_of(board).running() == [2] and still_here(board) == names("bo cy dee")
  board.end_conversation(2, :settled, at(4))
  expect morning_of(board).conversations[3].start == 4 and still_here(board) == names("bo cy")
  board.end_conversation(3, :settled, at(20))
  expect not board.is_under_way() and board.topics.is_empty()
}

test "a late topic is held today only if its people are still here" {
  var board = board_with([proposal(10, "ann bo")])
  open(edit board, 30)
  expect board.submit(proposal(5, "ann cy", urgency: :high), "ann", everyone, at(2)) == 2
  expect board.submit(proposal(5, "ann", "cy"), "ann", everyone, at(2)) == 3
  expect board.bookings.map(it => (it.topic, it.start, it.guests.size)) == [(3, 10, 0)]
}

test "revising a topic keeps its author and its count of carries" {
  var board = board_with([proposal(20, "ann")])
  open(edit board, 10)
  board.revise(1, proposal(5, "bo"), everyone, at(2))
  expect board.topic(1) == Topic { proposal: proposal(5, "bo"), author: "ann", carried: 1 }
}

test "a team has one morning a day" {
  var board = board_with([proposal(5, "ann")])
  open(edit board, 30, day: 1)
  expect open(edit board, 30, day: 2) fails error.Error { status: 409, .. }
  board.end_conversation(1, :unsettled, at(5, day: 1))
  expect open(edit board, 30, day: each(0, 1)) fails error.Error { status: 409, .. }
  open(edit board, 30, day: 2)
}

test "a topic can't be changed once it's being discussed or is settled" {
  var board = board_with([proposal(5, "ann"), proposal(5, "bo")])
  open(edit board, 30)
  board.end_conversation(1, :settled, at(1))
  id = each(1, 2)
  expect board.withdraw(id, at(2)) fails error.Error { status: 409, .. }
  expect board.revise(id, proposal(5, "cy"), everyone, at(2)) fails error.Error { status: 409, .. }
}

test "a topic that's withdrawn after its conversation counts toward the 200 until the morning is over" {
  var board = board_with([proposal(5, "ann")])
  open(edit board, 30)
  for id in 1..200 {
    _ = board.submit(proposal(5, "ann"), "ann", everyone, at(0))
    board.end_conversation(id, :unsettled, at(0))
    board.withdraw(id, at(0))
  }

  expect board.submit(proposal(5, "ann"), "ann", everyone, at(0)) fails error.Error {
    status: 409,
    ..,
  }

  board.end_conversation(200, :settled, at(1))
  for _ in 0..200 { _ = board.submit(proposal(5, "ann"), "ann", everyone, at(2)) }
}

// ## Overruns

test "a conversation that ends within its last minute costs the next one nothing" {
  var board = board_with_cy_waiting(20)
  board.advance(at(10) + 30s)
  expect morning_of(board).running() == [1] and board.next_review() == at(11)
  board.end_conversation(1, :settled, at(10) + 59s)
  expect morning_of(board).running() == [2]
}

test "an overrun puts the next conversation back, and gives it up only when it can't fit" {
  var board = board_with_cy_waiting(30)
  for (minute, start) in [(11, 12), (15, 20), (16, 16), (20, 20)] {
    board.advance(at(minute))
    expect morning_of(board).running() == [1] and board.bookings.map(it => it.start) == [start]
  }

  board.advance(at(21))
  expect board.bookings.is_empty() and still_here(board) == names("ann bo")
}

test "those who wait for an overrun get on with something else" {
  var board = board_with([
    proposal(10, "ann bo", urgency: :high),
    proposal(10, "cy dee", urgency: :high),
    proposal(10, "bo cy"),
    proposal(3, "cy dee", urgency: :low),
  ])
  open(edit board, 60)
  board.end_conversation(2, :settled, at(10))
  board.advance(at(12))
  expect morning_of(board).running() == [1]
  board.advance(at(13))
  expect morning_of(board).running() == [1, 4]
}

test "asking for more time releases at once whoever it would keep waiting in vain" {
  var board = board_with_cy_waiting(25)
  board.extend_conversation(1, 5, at(8))
  expect board.bookings.map(it => it.start) == [15] and board.next_review() == at(16)
  board.extend_conversation(1, 1, at(9))
  expect still_here(board) == names("ann bo")
  expect board.extend_conversation(1, 70, at(9)) fails error.Error { status: 409, .. }
}

test "a conversation that nobody ends is carried over, an hour after the free time" {
  var board = board_with_cy_waiting(30)
  board.advance(at(89))
  expect board.is_under_way()
  board.advance(each(at(90), at(0, day: 9_000)))
  expect not board.is_under_way() and board.next_review() is none
  expect board.topics.values().map(topic => topic.carried) == [1, 1]
}

// ## Coming and going

test "someone who can't stay for their topic is released, and can't come back" {
  var board = board_with_cy_waiting(30)
  board.set_free_for("cy", 18, at(2))
  expect board.bookings.size == 1
  board.set_free_for("cy", 17, at(2))
  expect still_here(board) == names("ann bo")
  expect board.set_free_for("cy", 30, at(3)) fails error.Error { status: 409, .. }
}

test "withdrawing a booked topic releases whoever was waiting only for that" {
  var board = board_with_cy_waiting(30)
  changes = board.changes
  board.withdraw(2, at(3))
  expect board.bookings.is_empty() and still_here(board) == names("ann bo")
  expect morning_of(board).minute == 3 and board.changes > changes
}

test "a conversation goes on without a guest who leaves the team, but not without someone essential" {
  var board = board_with([proposal(10, "ann bo", "cy")])
  open(edit board, 30)
  board.dismiss("cy", at(1))
  expect morning_of(board).people_in(1) == names("ann bo")
  board.dismiss("bo", at(2))
  expect not board.is_under_way() and board.topic(1).carried == 1
}

// ## Busy times

test "a booking that awaits someone's return starts on time, whatever else is running" {
  var board = board_with([proposal(5, "ann bo"), proposal(each(9, 10, 20), "cy")])
  keep_busy(edit board, "bo", 0, 10)
  open(edit board, 30)
  expect board.next_review() == at(10)
  board.advance(at(10))
  expect morning_of(board).running() == [2, 1]
}

test "the clock isn't consulted about a booking that awaits a conversation's end" {
  var board =
    board_with([proposal(10, "ann"), proposal(5, "ann bo"), proposal(5, "cy", after: [1])])
  keep_busy(edit board, "bo", 0, 10)
  open(edit board, 30)
  expect upcoming(board) == [(2, 10), (3, 10)] and board.next_review() == at(11)
}

test "if a return is missed, the time that's left is shared out again" {
  var board = board_with([proposal(10, "ann bo"), proposal(5, "ann bo cy dee")])
  keep_busy(edit board, "bo", 0, 15)
  open(edit board, 30)
  expect upcoming(board) == [(1, 20), (2, 15)] and morning_of(board).running().is_empty()
  var much_later = copy board
  board.advance(at(17))
  expect morning_of(board).running() == [1] and board.bookings.is_empty()
  much_later.advance(at(0, day: 3))
  expect not much_later.is_under_way() and much_later.topics.values().all(it => it.carried == 1)
}

test "a busy time doesn't stop a conversation, nor keep it from overrunning or being extended" {
  var board = board_with([proposal(10, "ann bo", "cy")])
  open(edit board, 30)
  for name in ["bo", "cy"] { keep_busy(edit board, name, 0, 30, at(1)) }
  board.extend_conversation(1, 5, at(2))
  board.advance(at(16))
  expect morning_of(board).people_in(1) == names("ann bo cy")
}

test "a busy time that's past leaves the store when a morning opens" {
  var board = board_with([proposal(5, "ann")])
  first_day = time.date(at(0))
  dated = BusyTime { ..busy_time("bo", 0, 1), days: none, date: first_day }
  _ = board.add_busy_time(dated, everyone, Zone.new_utc(), at(0))
  open(edit board, 30, day: 1)
  expect board.diary.ids(first_day).is_empty()
}

test "when someone comes back on time, nothing moves, and no booking is ever left to run late" {
  var returns = 0
  for seed in 0..Scale.interrupted.samples {
    var sample = Sample(:interrupted, seed), board = sample.opened(sample.board)
    while board.is_under_way() {
      before = copy board
      end_on_time(edit board)
      expect before.bookings.all(it => it.start >= morning_of(board).minute)
      if morning_of(before).running().all(id => morning_of(board).is_running(id)) {
        expect starts(board) == starts(before)

        // The timer never goes off for nothing. If nobody has come back, a guest has left.
        (was, latest) = (morning_of(before), morning_of(board))
        if latest.running().size > was.running().size {
          returns += 1
        } else {
          expect was.running().any(id => latest.people_in(id).size < was.people_in(id).size)
        }
      }
    }
  }

  expect returns >= 500
}

// ## Bringing someone in

// Brings them into topic 1, and returns the code of the refusal, if there is one.
fn Board.refusal_of(edit self, name: Str, now: Moment) -> Text? {
  @bring_in(1, name, everyone, now) catch e { return "{e.code}" }
  none
}

test "someone who is brought in joins as a guest, and the conversation is due to end when it was" {
  var board = board_with_cy_waiting(30)
  board.bring_in(1, "cy", everyone, at(3))
  expect morning_of(board).people_in(1) == names("ann bo cy") and upcoming(board) == [(2, 10)]
  expect morning_of(board).conversations[1].end == 10
  expect board.topic(1).proposal == proposal(10, "ann bo")
}

test "a guest who began it, stepped out and is brought back is on record once" {
  var board = board_with([proposal(10, "ann", "cy"), proposal(5, "cy", after: [1])])
  open(edit board, 30)
  board.step_out("cy", at(1))
  board.bring_in(1, "cy", everyone, at(2))
  expect morning_of(board).conversations[1].guests == ["cy"]
}

test "nobody is brought in from another conversation, unless they step out of it" {
  var board =
    board_with([proposal(10, "ann"), proposal(10, "bo", "cy"), proposal(5, "bo cy", after: [2])])
  open(edit board, 30)
  expect board.refusal_of("ann", at(1)) == "already_in"
  for name in ["bo", "cy"] { expect board.refusal_of(name, at(1)) == "in_another" }
  board.step_out("cy", at(2))
  expect board.refusal_of("cy", at(2)) is none
}

test "nobody who is finished is brought in, even if stepping out is what finished them" {
  var board = board_with([proposal(10, "ann", "cy")])
  open(edit board, 30)
  board.step_out("cy", at(1))
  expect board.refusal_of(each("bo", "cy"), at(2)) == "finished"
}

test "nobody is brought in who is busy just now, or in a planned minute that's still to come" {
  // The conversation is planned for minutes 0 to 9.
  (from, until, minute, is_refused) = each(
    (3, 4, 3, true),
    (9, 10, 3, true),
    (0, 1, 3, false),
    (0, 3, 3, false),
    (0, 4, 3, true),
    (-5, 0, 3, false),
    (10, 12, 9, false),
    (10, 12, 10, true),
    (12, 13, 12, true),
    (10, 12, 12, false),
    (13, 15, 12, false),
  )
  var board = board_with_cy_waiting(60)
  keep_busy(edit board, "cy", from, until)
  expect board.refusal_of("cy", at(minute)) == if is_refused { "busy" } else { none }
}

test "the minutes of an extension are planned ones too" {
  var board = board_with_cy_waiting(60)
  keep_busy(edit board, "cy", 11, 12)
  board.extend_conversation(1, 2, at(1))
  expect board.refusal_of("cy", at(2)) == "busy"
}

test "someone who has to leave early may be brought in, at the cost of their own booking" {
  var board = board_with([proposal(10, "ann"), proposal(4, "bo"), proposal(4, "bo cy", after: [2])])
  open(edit board, 30)
  board.set_free_for("cy", 8, at(0))
  board.bring_in(1, "cy", everyone, at(1))
  expect morning_of(board).people_in(1) == names("ann cy") and board.bookings.is_empty()
}

test "nobody is brought into a conversation that the timer should have ended" {
  var board = board_with_cy_waiting(30)
  expect board.refusal_of("cy", each(at(90), at(0, day: 9_000))) == "too_long"
}
