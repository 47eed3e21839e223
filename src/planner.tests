const ann: Group = 1
const bo: Group = 2
const cy: Group = 4
const dee: Group = 8

const urgent: Rank = (-2, 0)
const carried: Rank = (-1, -1)
const new: Rank = (-1, 0)

fn request(rank: Rank, minutes: Minutes, essential: Group, after: [Size] = []) -> Request {
  Request { rank, minutes, essential, after }
}

// Returns each request's start, or -1 if it's left out.
fn starts(requests: [Request], minutes: Size) -> List<Int> {
  bookings = plan(requests, Timetable(minutes))
  List.filled_by(requests.size, i => bookings.first_where(it => it.request == i)?.start else -1)
}

test "separate groups meet at once" {
  requests = [request(new, 10, ann | bo), request(new, 10, cy | dee), request(new, 10, bo | cy)]
  expect starts(requests, 20) == [0, 0, 10]
  expect starts(requests, 19) == [0, 0, -1]
  expect starts(requests, 0) == [-1, -1, -1]
  expect starts([], 20).is_empty()
}

test "a carried-over topic goes first, and gets time that two new ones could have used" {
  requests = [request(carried, 20, ann | bo), request(new, 5, ann | cy), request(new, 5, bo | dee)]
  expect starts(requests, 25) == [0, 20, 20]
  expect starts(requests, 20) == [0, -1, -1]
}

test "a new topic fills a gap only if it's over in time" {
  ahead = [request(urgent, 10, ann), request(carried, 10, ann | bo)]
  expect starts(ahead + [request(new, 10, bo)], 60) == [0, 10, 0]
  expect starts(ahead + [request(new, 11, bo)], 60) == [0, 10, 20]
}

test "an urgent topic takes what it waits on to the front, but only if both fit" {
  requests = [request(urgent, 10, bo, after: [2]), request(carried, 10, ann), request(new, 10, ann)]
  expect starts(requests, 20) == [10, 10, 0]
  expect starts(requests, 19) == [-1, 0, -1]
}

test "nobody is booked after they have to leave" {
  var timetable = Timetable(30)
  timetable.mark_away(bo, 10)
  requests = [request(new, 11, ann | bo), request(new, 10, ann | bo)]
  expect plan(requests, timetable).map(booking => booking.request) == [1]
}
