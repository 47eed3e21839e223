// Which topics are accepted, and when they may be revised or withdrawn.
import ../helpers/boards { at, board_with, board_with_cy_waiting, morning_of, open, still_here }
import ../helpers/examples { everyone, names, proposal }
import ../topics { Urgency }

// Returns the field that a board with one topic objects to.
fn refused_field(wanted: Proposal) -> Text? {
  _ = board_with([proposal(5, "ann"), wanted]) catch e { return error.field_of(e) }
  none
}

test "a topic names each person once, from the team, and waits only on topics that exist" {
  expect refused_field(proposal(5, "ann bo", "cy", after: [1])) is none
  expect refused_field(proposal(5, "", "cy")) == "essential"
  expect refused_field(proposal(5, each("ann zed", "ann ann"))) == "essential"
  expect refused_field(proposal(5, "ann", each("zed", "ann", "bo bo"))) == "optional"
  expect refused_field(proposal(5, "ann", after: [1, each(0, 1, 2)])) == "after"
}

test "topics are listed by urgency, and then oldest first" {
  urgencies: List<Urgency> = [:low, :normal, :high, :normal]
  expect board_with(urgencies.map(urgency => proposal(5, "ann", urgency: urgency))).ranked_ids()
    == [3, 2, 4, 1]
}

test "a team has at most 200 topics" {
  expect board_with(List.filled(200, proposal(5, "ann"))).topics.size == 200
  expect board_with(List.filled(201, proposal(5, "ann"))) fails error.Error { status: 409, .. }
}

test "a topic may be revised to wait on a later one, but never on itself" {
  var board = board_with([proposal(5, "ann"), proposal(5, "bo"), proposal(5, "cy", after: [2])])
  board.revise(1, proposal(5, "ann", after: [3]), everyone, at(2))
  expect board.topic(1).proposal.after == [3]
  expect board.revise(
    2,
    proposal(5, "bo", after: [each(1, 2, 3)]),
    everyone,
    at(2),
  ) fails error.Error { status: 400, .. }
}

test "a topic can't be withdrawn while another waits on it, and its number isn't used again" {
  var board = board_with([proposal(5, "ann"), proposal(5, "bo", after: [1])])
  expect board.withdraw(1, at(2)) fails error.Error { status: 409, .. }
  board.withdraw(2, at(2))
  board.withdraw(1, at(2))
  expect board.submit(proposal(5, "ann"), "ann", everyone, at(2)) == 3
}

test "revising a topic keeps its author and its count of carries" {
  var board = board_with([proposal(20, "ann")])
  open(edit board, 10)
  board.revise(1, proposal(5, "bo"), everyone, at(2))
  expect board.topic(1) == Topic { proposal: proposal(5, "bo"), author: "ann", carried: 1 }
}

test "a topic can't be changed once it's being discussed or is settled" {
  var board = board_with([proposal(5, "ann"), proposal(5, "bo")])
  open(edit board, 30)
  board.end_conversation(1, :settled, at(1))
  id = each(1, 2)
  expect board.withdraw(id, at(2)) fails error.Error { status: 409, .. }
  expect board.revise(id, proposal(5, "cy"), everyone, at(2)) fails error.Error { status: 409, .. }
}

test "a topic that's withdrawn after its conversation counts toward the 200 until the morning is over" {
  var board = board_with([proposal(5, "ann")])
  open(edit board, 30)
  for id in 1..200 {
    _ = board.submit(proposal(5, "ann"), "ann", everyone, at(0))
    board.end_conversation(id, :unsettled, at(0))
    board.withdraw(id, at(0))
  }

  expect board.submit(proposal(5, "ann"), "ann", everyone, at(0)) fails error.Error {
    status: 409,
    ..,
  }

  board.end_conversation(200, :settled, at(1))
  for _ in 0..200 { _ = board.submit(proposal(5, "ann"), "ann", everyone, at(2)) }
}

test "withdrawing a booked topic releases whoever was waiting only for that" {
  var board = board_with_cy_waiting(30)
  changes = board.changes
  board.withdraw(2, at(3))
  expect board.bookings.is_empty() and still_here(board) == names("ann bo")
  expect morning_of(board).minute == 3 and board.changes > changes
}
