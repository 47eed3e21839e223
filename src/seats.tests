// Optional people and their seats. The scenes about them are in morning_routes.tests.
import error
import zone { Zone }
import ./helpers/boards { at, board_with, keep_busy, morning_of, open, replanned, starts, upcoming }
import ./helpers/examples { busy_time, everyone, names, proposal }
import ./helpers/requests { ann, bo, carried, cy, new, request, urgent }
import ./helpers/samples { Sample, Scale, today }
import ./packing { Request, Slot }
import ./planner { plan }
import ./topics { Minutes, Proposal }

// ## Who gets a seat

test "an optional person puts off no topic, and gets a seat only if that's soon enough" {
  (minutes, guests, status) = each((6, "", Status.finished), (5, "cy", :waiting))
  var board = board_with([proposal(minutes, "ann bo"), proposal(minutes, "ann", "cy")])
  open(edit board, 30)
  expect morning_of(board).running() == [1] and morning_of(board).status_of("cy") == status
  expect board.bookings.map(it => (it.topic, it.start, it.guests)) == [(2, minutes, names(guests))]
}

test "a morning opens with the same topics at the same times as it would if nobody were optional" {
  set_time_limit(120s)
  scale = each(Scale.all)
  for seed in 0..scale.samples {
    sample = Sample(scale, seed)
    var without_guests = copy sample.board
    for id, topic in sample.board.topics {
      plain = Proposal { ..topic.proposal, optional: [] }
      without_guests.revise(id, plain, sample.members, at(0, day: today))
    }

    expect starts(sample.opened(sample.board)) == starts(sample.opened(without_guests))
  }
}

// Returns who is a guest in a topic of Ann's that has to wait for another of hers.
fn guests_after(minutes: Minutes, others: [Request] = []) -> Group {
  invitation = Request { ..request(new, 10, ann), optional: bo }
  slots = plan([request(urgent, minutes, ann)] + others + [invitation], Timetable(60)).slots
  (slots.last() else panic("they all fit")).guests
}

test "a guest waits five minutes at most, unless they have to stay anyway" {
  expect guests_after(5) == bo and guests_after(6) == 0
  expect guests_after(15, [request(urgent, 10, bo)]) == bo
  expect guests_after(16, [request(urgent, 10, bo)]) == 0
  expect guests_after(16, [Request { ..request(urgent, 5, bo), not_before: 40 }]) == bo
}

test "a guest who is needed elsewhere holds nobody up" {
  requests = [Request { ..request(carried, 10, ann), optional: bo }, request(new, 10, bo | cy)]
  expect plan(requests, Timetable(30)).slots
    == [Slot { request: 0, start: 0 }, Slot { request: 1, start: 0 }]
}

// ## When a guest leaves

test "a guest holds up a conversation that needs them until they step out" {
  var board = board_with([proposal(10, "ann", "bo"), proposal(10, "cy")])
  open(edit board, 30)
  _ = board.submit(proposal(5, "bo cy"), "ann", everyone, at(1))
  board.end_conversation(2, :settled, at(2))
  expect morning_of(board).running() == [1]
  expect board.step_out(each("ann", "cy", "dee"), at(3)) fails error.Error { status: 409, .. }
  board.step_out("bo", at(3))
  expect morning_of(board).running() == [1, 3] and morning_of(board).people_in(1) == names("ann")
}

test "a guest who would stay in an extended conversation isn't promised another seat meanwhile" {
  var board = board_with([proposal(10, "ann", "cy"), proposal(5, "bo", "cy")])
  keep_busy(edit board, "bo", 0, 10)
  open(edit board, 30)
  board.extend_conversation(1, 5, at(1))
  expect board.bookings.map(it => it.guests) == [[]]

  // Once she has a booking of her own she'll leave, and can have the seat on the way.
  _ = board.submit(proposal(5, "bo cy", after: [2]), "ann", everyone, at(2))
  expect board.bookings.map(it => it.guests) == [["cy"], []]
  board.advance(at(10))
  expect morning_of(board).people_in(2) == names("bo cy")
}

test "a guest leaves on time for a booking that's later, and whatever gets there before the timer" {
  var board = board_with([proposal(10, "ann", "cy"), proposal(5, "bo cy")])
  keep_busy(edit board, "bo", 0, 20)
  open(edit board, 30)
  board.extend_conversation(1, 15, at(1))
  expect board.next_review() == at(10)
  match each(0..4) {
    0 => board.advance(each(at(10), at(13)))
    1 => board.extend_conversation(1, 1, at(10))
    2 => board.revise(2, proposal(6, "bo cy"), everyone, at(10))
    else => _ = board.submit(proposal(5, "ann"), "ann", everyone, at(10))
  }

  expect morning_of(board).status_of("cy") == :waiting and upcoming(board)[0] == (2, 20)
}

test "however a conversation is extended, a seat costs others no more than a meeting of its own length" {
  scale = each(Scale.everyday, :interrupted)
  for seed in 0..scale.samples {
    var sample = Sample(scale, seed), board = sample.opened(sample.board)
    var seated = copy morning_of(board), diary = copy board.diary
    id = sample.rng.choice(seated.running()) else continue
    held = copy seated.conversations[id]
    expect seated.try_extend(id, 1 + sample.rng.below(15))
    var elsewhere = copy seated
    for name in held.guests {
      expect elsewhere.try_step_out(name)
      _ = diary.add(busy_time(name, 9 * 60, 9 * 60 + held.end), sample.members, seated.date)
    }

    elsewhere.set_busy_times(diary, Zone.new_utc())
    expect replanned(board, seated) == replanned(board, elsewhere)
  }
}
