// How a morning goes around busy times. The scenes about them are in busy_routes.tests.
import time
import ../helpers/boards {
  at, board_with, end_on_time, keep_busy, morning_of, open, starts, upcoming,
}
import ../helpers/examples { busy_time, everyone, names, proposal }
import ../helpers/samples { Sample, Scale }

test "a booking that awaits someone's return starts on time, whatever else is running" {
  var board = board_with([proposal(5, "ann bo"), proposal(each(9, 10, 20), "cy")])
  keep_busy(edit board, "bo", 0, 10)
  open(edit board, 30)
  expect board.next_review() == at(10)
  board.advance(at(10))
  expect morning_of(board).running() == [2, 1]
}

test "the clock isn't consulted about a booking that awaits a conversation's end" {
  var board =
    board_with([proposal(10, "ann"), proposal(5, "ann bo"), proposal(5, "cy", after: [1])])
  keep_busy(edit board, "bo", 0, 10)
  open(edit board, 30)
  expect upcoming(board) == [(2, 10), (3, 10)] and board.next_review() == at(11)
}

test "if a return is missed, the time that's left is shared out again" {
  var board = board_with([proposal(10, "ann bo"), proposal(5, "ann bo cy dee")])
  keep_busy(edit board, "bo", 0, 15)
  open(edit board, 30)
  expect upcoming(board) == [(1, 20), (2, 15)] and morning_of(board).running().is_empty()
  var much_later = copy board
  board.advance(at(17))
  expect morning_of(board).running() == [1] and board.bookings.is_empty()
  much_later.advance(at(0, day: 3))
  expect not much_later.is_under_way() and much_later.topics.values().all(it => it.carried == 1)
}

test "a busy time doesn't stop a conversation, nor keep it from overrunning or being extended" {
  var board = board_with([proposal(10, "ann bo", "cy")])
  open(edit board, 30)
  for name in ["bo", "cy"] { keep_busy(edit board, name, 0, 30, at(1)) }
  board.extend_conversation(1, 5, at(2))
  board.advance(at(16))
  expect morning_of(board).people_in(1) == names("ann bo cy")
}

test "a busy time that's past leaves the store when a morning opens" {
  var board = board_with([proposal(5, "ann")])
  first_day = time.date(at(0))
  dated = BusyTime { ..busy_time("bo", 0, 1), days: none, date: first_day }
  _ = board.add_busy_time(dated, everyone, Zone.new_utc(), at(0))
  open(edit board, 30, day: 1)
  expect board.diary.ids(first_day).is_empty()
}

test "when someone comes back on time, nothing moves, and no booking is ever left to run late" {
  var returns = 0
  for seed in 0..Scale.interrupted.samples {
    var sample = Sample(:interrupted, seed), board = sample.opened(sample.board)
    while board.is_under_way() {
      before = copy board
      end_on_time(edit board)
      expect before.bookings.all(it => it.start >= morning_of(board).minute)
      if morning_of(before).running().all(id => morning_of(board).is_running(id)) {
        expect starts(board) == starts(before)

        // The timer never goes off for nothing. If nobody has come back, a guest has left.
        (was, latest) = (morning_of(before), morning_of(board))
        if latest.running().size > was.running().size {
          returns += 1
        } else {
          expect was.running().any(id => latest.people_in(id).size < was.people_in(id).size)
        }
      }
    }
  }

  expect returns >= 500
}
