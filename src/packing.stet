// Gives requests their turns in an order that's been chosen, and then gives guests their seats.
import ./timetable { Group, Timetable }
import ./topics { Minutes, Rank }

// A topic that wants a booking. Requests refer to each other by their positions in one list.
pub data Request {
  rank: Rank,
  minutes: Minutes,
  essential: Group,
  optional: Group = 0,
  after: List<Size> = [],
  not_before: Size = 0,
}

// Whether an order is of positions in `requests`, and puts none ahead of a higher rank.
pub spec fn is_by_rank(requests: [Request], order: [Size]) -> Bool {
  (every position in order { position < requests.size }) and every later in 0..order.size {
    every earlier in 0..later { requests[order[earlier]].rank <= requests[order[later]].rank }
  }
}

// The time that a plan gives a request, in minutes from now.
pub data Slot { request: Size, start: Size, guests: Group = 0 }

// A request's prerequisites are tried in every order if no more than this many are still to be
// booked. Otherwise they go in the order that they're listed.
const max_reordered = 4

// A plan in the making.
pub type Draft {
  requests: [Request],
  last_starts: [Int?],  // for each request, if the last plan booked it
  timetable: Timetable,
  pub readonly starts: List<Size?>,  // for each request
  turns: List<Size?>,                // likewise, once it has had its turn
  next_turn: Size = 0,
  pub readonly slots: List<Slot> = [],  // in the order that they were booked
  pub steps: Int = 0,                   // the work so far, which counts toward the search's budget
}

pub fn Draft.new(requests: [Request], take timetable: Timetable, last_starts: [Int?]) -> Draft {
  Draft {
    requests,
    last_starts,
    timetable,
    starts: List.filled(requests.size, none),
    turns: List.filled(requests.size, none),
  }
}

pub fn Draft.is_booked(self, request: Size) -> Bool { @starts[request] is not none }

// It doesn't count guests, who aren't seated until the draft is finished.
pub fn Draft.waiting(self) -> Int { @timetable.waiting() }

// ## Taking turns

// Gives each request in turn the earliest time that it can have, so a later one never delays an
// earlier one, and only fills the gaps.
pub fn Draft.give_turns(edit self, order: [Size]) {
  for wanted in order {
    kept = @slots.size

    // What it waits on only jumps the queue if that gets this request booked.
    reorderable = @reorderable_prerequisites(wanted)
    if not @book_after(reorderable, wanted) { @cancel_from(kept) }
    @turns[wanted] = @next_turn
    @next_turn += 1
  }
}

// Undoes these requests' turns, which made the slots from `first` on.
pub fn Draft.take_back(edit self, order: [Size], first: Size) {
  @cancel_from(first)
  for i in order { @turns[i] = none }
}

// All that a request waits on and that isn't booked, or nothing if that's too many to reorder.
// They're in the last plan's order, which gives them the same times again if nothing has changed.
fn Draft.reorderable_prerequisites(edit self, wanted: Size) -> List<Size> {
  var found = List<Size>(), visiting = wanted, visited = 0
  loop {
    @steps += @requests[visiting].after.size
    for earlier in @requests[visiting].after {
      if not @is_booked(earlier) { _ = found.push_unique(earlier) }
      if found.size > max_reordered { return [] }
    }

    visiting = found.get(visited) else break
    visited += 1
  }

  found.sort_by(i => @last_starts[i] else Int.max_value())
  found
}

// Books `first`, in whichever order leaves room for the request, and then the request.
fn Draft.book_after(edit self, first: [Size], wanted: Size) -> Bool {
  if first.is_empty() { return @book(wanted) }
  for next in first {
    @steps += @requests[next].after.size
    if @requests[next].after.any(earlier => first.has(earlier)) { continue }
    kept = @slots.size

    // If it doesn't fit now, it won't once the others are in.
    if not @book(next) { return false }

    // allow(may-not-terminate): Each call has one fewer to book first, out of four at most.
    if @book_after(first.filter(other => other != next), wanted) { return true }
    @cancel_from(kept)
  }

  false
}

// Books what a request waits on, and then the request. Returns false if any of them doesn't fit.
fn Draft.book(edit self, wanted: Size) -> Bool {
  if @is_booked(wanted) { return true }

  // A second try would make its booking depend on the lower-ranked request that waits on it.
  if @turns[wanted] is not none { return false }
  requests = @requests
  request = requests[wanted]
  @steps += request.after.size + @timetable.size() + 1
  var not_before = request.not_before
  for earlier in request.after {
    // allow(may-not-terminate): The board refuses a topic that waits on itself, and has 200 at most.
    if not @book(earlier) { return false }
    earlier_start = @starts[earlier] else panic("it has just been booked")
    not_before = max(not_before, earlier_start + requests[earlier].minutes)
  }

  start = @timetable.earliest(request.essential, request.minutes, not_before) else return false
  @record(wanted, start)
  true
}

fn Draft.record(edit self, wanted: Size, start: Size) {
  @timetable.book(@requests[wanted].essential, start, @requests[wanted].minutes)
  @starts[wanted] = start
  @slots.push(Slot { request: wanted, start })
}

fn Draft.cancel_from(edit self, first: Size) {
  for slot in @slots.split_off(first) {
    request = @requests[slot.request]
    @timetable.cancel(request.essential, slot.start, request.minutes)
    @starts[slot.request] = none
  }
}

// ## Following given starts

// Books those of the requests, and of all that they wait on, that can have just these starts.
pub fn Draft.book_exactly(edit self, wanted: [Size], start_of: fn(Size) -> Int?) {
  requests = @requests
  for (start, i) in @in_sequence(wanted, start_of) {
    request = requests[i]
    if request.not_before <= start <= @timetable.size() - request.minutes
        and request.after.all(it => @starts[it] is some(at) and at + requests[it].minutes <= start)
        and (request.essential & ~@timetable.free_during(start, request.minutes)) == 0 {
      @record(i, start)
    }
  }
}

// Packs the requests, and all that they wait on, in the sequence of these starts. If they could all
// have had those, each gets that time or an earlier one. Any with no start then have their turns.
pub fn Draft.pack_like(edit self, wanted: [Size], start_of: fn(Size) -> Int?) {
  kept = @slots.size
  sequence = @in_sequence(wanted, start_of)
  if not sequence.all(((_, i)) => @book(i)) { @cancel_from(kept) }
  @give_turns(wanted.sorted_by(i => (start_of(i) else Int.max_value(), i)))
}

// Those of the requests, and of all that they wait on, that have a start and could still be booked.
// Each comes with its start, the earliest first.
fn Draft.in_sequence(edit self, wanted: [Size], start_of: fn(Size) -> Int?) -> List<(Int, Size)> {
  var found = List<(Int, Size)>(), to_visit: List<Size> = wanted
  var is_visited = List.filled(@requests.size, false)
  while to_visit.pop() is some(i) {
    if is_visited[i] or @is_booked(i) or @turns[i] is not none { continue }
    is_visited[i] = true
    found.push((start_of(i) else continue, i))
    to_visit.extend(@requests[i].after)
    @steps += @requests[i].after.size + @requests[i].minutes
  }

  found.sorted()
}

// ## Finishing

// Returns the slots with their guests, in the order of their turns. A prerequisite may have been
// booked out of turn, and only the turns give this plan again.
pub fn Draft.finish(take self) -> List<Slot> {
  @seat_guests()
  @slots.sorted_by(it => @turns[it.request] else @next_turn)
}

// Gives guests the seats that cost nobody else anything.
fn Draft.seat_guests(edit self) {
  // A guest whom no booking needs will stay where they are (seats.book_stay).
  var needed: Group = 0
  for slot in @slots { needed |= @requests[slot.request].essential }
  @timetable.confirm_tentative(except: needed)
  for i in List.filled_by(@slots.size, at => at).sorted_by(at => @slots[at].start) {
    start = @slots[i].start
    request = @requests[@slots[i].request]
    free = request.optional & @timetable.free_during(start, request.minutes)
    guests = @timetable.willing_to_wait(free, start)
    @timetable.book(guests, start, request.minutes)
    @slots[i].guests = guests
  }
}
