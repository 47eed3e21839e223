// Who may be brought into a conversation. The scenes about that are in morning_routes.tests.
import ../helpers/boards {
  at, board_with, board_with_cy_waiting, keep_busy, morning_of, open, upcoming,
}
import ../helpers/examples { everyone, names, proposal }

// Brings them into topic 1, and returns the code of the refusal, if there is one.
fn Board.refusal_of(edit self, name: Str, now: Moment) -> Text? {
  @bring_in(1, name, everyone, now) catch e { return "{e.code}" }
  none
}

test "someone who is brought in joins as a guest, and the conversation is due to end when it was" {
  var board = board_with_cy_waiting(30)
  board.bring_in(1, "cy", everyone, at(3))
  expect morning_of(board).people_in(1) == names("ann bo cy") and upcoming(board) == [(2, 10)]
  expect morning_of(board).conversations[1].end == 10
  expect board.topic(1).proposal == proposal(10, "ann bo")
}

test "a guest who began it, stepped out and is brought back is on record once" {
  var board = board_with([proposal(10, "ann", "cy"), proposal(5, "cy", after: [1])])
  open(edit board, 30)
  board.step_out("cy", at(1))
  board.bring_in(1, "cy", everyone, at(2))
  expect morning_of(board).conversations[1].guests == ["cy"]
}

test "nobody is brought in from another conversation, unless they step out of it" {
  var board =
    board_with([proposal(10, "ann"), proposal(10, "bo", "cy"), proposal(5, "bo cy", after: [2])])
  open(edit board, 30)
  expect board.refusal_of("ann", at(1)) == "already_in"
  for name in ["bo", "cy"] { expect board.refusal_of(name, at(1)) == "in_another" }
  board.step_out("cy", at(2))
  expect board.refusal_of("cy", at(2)) is none
}

test "nobody who is finished is brought in, even if stepping out is what finished them" {
  var board = board_with([proposal(10, "ann", "cy")])
  open(edit board, 30)
  board.step_out("cy", at(1))
  expect board.refusal_of(each("bo", "cy"), at(2)) == "finished"
}

test "nobody is brought in who is busy just now, or in a planned minute that's still to come" {
  // The conversation is planned for minutes 0 to 9.
  (from, until, minute, is_refused) = each(
    (3, 4, 3, true),
    (9, 10, 3, true),
    (0, 1, 3, false),
    (0, 3, 3, false),
    (0, 4, 3, true),
    (-5, 0, 3, false),
    (10, 12, 9, false),
    (10, 12, 10, true),
    (12, 13, 12, true),
    (10, 12, 12, false),
    (13, 15, 12, false),
  )
  var board = board_with_cy_waiting(60)
  keep_busy(edit board, "cy", from, until)
  expect board.refusal_of("cy", at(minute)) == if is_refused { "busy" } else { none }
}

test "the minutes of an extension are planned ones too" {
  var board = board_with_cy_waiting(60)
  keep_busy(edit board, "cy", 11, 12)
  board.extend_conversation(1, 2, at(1))
  expect board.refusal_of("cy", at(2)) == "busy"
}

test "someone who has to leave early may be brought in, at the cost of their own booking" {
  var board = board_with([proposal(10, "ann"), proposal(4, "bo"), proposal(4, "bo cy", after: [2])])
  open(edit board, 30)
  board.set_free_for("cy", 8, at(0))
  board.bring_in(1, "cy", everyone, at(1))
  expect morning_of(board).people_in(1) == names("ann cy") and board.bookings.is_empty()
}

test "nobody is brought into a conversation that the timer should have ended" {
  var board = board_with_cy_waiting(30)
  expect board.refusal_of("cy", each(at(90), at(0, day: 9_000))) == "too_long"
}
