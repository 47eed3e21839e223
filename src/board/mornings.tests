// Opening a morning, and who is released when. The scenes are in morning_routes.tests.
import ../helpers/boards { at, board_with, board_with_cy_waiting, morning_of, open, still_here }
import ../helpers/examples { everyone, names, proposal }

test "when a conversation ends early, the next starts at once and its people go" {
  var board = board_with([proposal(10, "ann bo"), proposal(10, "cy dee"), proposal(20, "bo cy")])
  open(edit board, 30)
  expect morning_of(board).running() == [1, 2] and still_here(board) == names("ann bo cy dee")
  board.end_conversation(1, :settled, at(3))
  expect morning_of(board).running() == [2] and still_here(board) == names("bo cy dee")
  board.end_conversation(2, :settled, at(4))
  expect morning_of(board).conversations[3].start == 4 and still_here(board) == names("bo cy")
  board.end_conversation(3, :settled, at(20))
  expect not board.is_under_way() and board.topics.is_empty()
}

test "a late topic is held today only if its people are still here" {
  var board = board_with([proposal(10, "ann bo")])
  open(edit board, 30)
  expect board.submit(proposal(5, "ann cy", urgency: :high), "ann", everyone, at(2)) == 2
  expect board.submit(proposal(5, "ann", "cy"), "ann", everyone, at(2)) == 3
  expect board.bookings.map(it => (it.topic, it.start, it.guests.size)) == [(3, 10, 0)]
}

test "a team has one morning a day" {
  var board = board_with([proposal(5, "ann")])
  open(edit board, 30, day: 1)
  expect open(edit board, 30, day: 2) fails error.Error { status: 409, .. }
  board.end_conversation(1, :unsettled, at(5, day: 1))
  expect open(edit board, 30, day: each(0, 1)) fails error.Error { status: 409, .. }
  open(edit board, 30, day: 2)
}

// ## Coming and going

test "someone who can't stay for their topic is released, and can't come back" {
  var board = board_with_cy_waiting(30)
  board.set_free_for("cy", 18, at(2))
  expect board.bookings.size == 1
  board.set_free_for("cy", 17, at(2))
  expect still_here(board) == names("ann bo")
  expect board.set_free_for("cy", 30, at(3)) fails error.Error { status: 409, .. }
}

test "a conversation goes on without a guest who leaves the team, but not without someone essential" {
  var board = board_with([proposal(10, "ann bo", "cy")])
  open(edit board, 30)
  board.dismiss("cy", at(1))
  expect morning_of(board).people_in(1) == names("ann bo")
  board.dismiss("bo", at(2))
  expect not board.is_under_way() and board.topic(1).carried == 1
}
