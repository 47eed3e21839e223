// Packs topics into the time that's left.
import ./timetable { Group, Timetable }
import ./topics { Minutes, Rank }

// A topic that wants a booking. Requests refer to each other by their positions in one list.
pub data Request {
  rank: Rank,
  minutes: Minutes,
  essential: Group,
  after: List<Size> = [],
  not_before: Size = 0,
}

pub data Booking { request: Size, start: Size }

// Books as many of the requests as it can, around what's already in the timetable. They have to be
// in order of rank, and none may wait on itself.
pub fn plan(requests: [Request], timetable: Timetable) -> List<Booking> {
  require every i in 1..requests.size { requests[i - 1].rank <= requests[i].rank }

  pack(requests, List.filled_by(requests.size, i => i), timetable).bookings
}

type Draft {
  timetable: Timetable,
  starts: List<Size?>,  // for each request
  bookings: List<Booking> = [],
}

// Gives each request in turn the earliest time that it can have, so a later one never delays an
// earlier one, and only fills the gaps.
fn pack(requests: [Request], order: [Size], timetable: Timetable) -> Draft {
  var draft = Draft { timetable, starts: List.filled(requests.size, none) }
  for wanted in order {
    kept = draft.bookings.size

    // What it waits on only jumps the queue if that gets this request booked.
    if not draft.book(requests, wanted) { draft.cancel_from(requests, kept) }
  }

  draft
}

// Books what a request waits on, and then the request. Returns false if any of them doesn't fit.
fn Draft.book(edit self, requests: [Request], wanted: Size) -> Bool {
  if @starts[wanted] is not none { return true }
  request = requests[wanted]
  var not_before = request.not_before
  for earlier in request.after {
    if not @book(requests, earlier) { return false }
    earlier_start = @starts[earlier] else panic("it has just been booked")
    not_before = max(not_before, earlier_start + requests[earlier].minutes)
  }

  start = @timetable.earliest(request.essential, request.minutes, not_before) else return false
  @timetable.book(request.essential, start, request.minutes)
  @starts[wanted] = start
  @bookings.push(Booking { request: wanted, start })
  true
}

fn Draft.cancel_from(edit self, requests: [Request], first: Size) {
  for booking in @bookings.split_off(first) {
    request = requests[booking.request]
    @timetable.cancel(request.essential, booking.start, request.minutes)
    @starts[booking.request] = none
  }
}
