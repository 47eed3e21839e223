// Conversations that overrun or are extended. The scenes about them are in morning_routes.tests.
import error
import ./helpers/boards { at, board_with, board_with_cy_waiting, morning_of, open, still_here }
import ./helpers/examples { names, proposal }

test "a conversation that ends within its last minute costs the next one nothing" {
  var board = board_with_cy_waiting(20)
  board.advance(at(10) + 30s)
  expect morning_of(board).running() == [1] and board.next_review() == at(11)
  board.end_conversation(1, :settled, at(10) + 59s)
  expect morning_of(board).running() == [2]
}

test "an overrun puts the next conversation back, and gives it up only when it can't fit" {
  var board = board_with_cy_waiting(30)
  for (minute, start) in [(11, 12), (15, 20), (16, 16), (20, 20)] {
    board.advance(at(minute))
    expect morning_of(board).running() == [1] and board.bookings.map(it => it.start) == [start]
  }

  board.advance(at(21))
  expect board.bookings.is_empty() and still_here(board) == names("ann bo")
}

test "those who wait for an overrun get on with something else" {
  var board = board_with([
    proposal(10, "ann bo", urgency: :high),
    proposal(10, "cy dee", urgency: :high),
    proposal(10, "bo cy"),
    proposal(3, "cy dee", urgency: :low),
  ])
  open(edit board, 60)
  board.end_conversation(2, :settled, at(10))
  board.advance(at(12))
  expect morning_of(board).running() == [1]
  board.advance(at(13))
  expect morning_of(board).running() == [1, 4]
}

test "asking for more time releases at once whoever it would keep waiting in vain" {
  var board = board_with_cy_waiting(25)
  board.extend_conversation(1, 5, at(8))
  expect board.bookings.map(it => it.start) == [15] and board.next_review() == at(16)
  board.extend_conversation(1, 1, at(9))
  expect still_here(board) == names("ann bo")
  expect board.extend_conversation(1, 70, at(9)) fails error.Error { status: 409, .. }
}

test "a conversation that nobody ends is carried over, an hour after the free time" {
  var board = board_with_cy_waiting(30)
  board.advance(at(89))
  expect board.is_under_way()
  board.advance(each(at(90), at(0, day: 9_000)))
  expect not board.is_under_way() and board.next_review() is none
  expect board.topics.values().map(topic => topic.carried) == [1, 1]
}
