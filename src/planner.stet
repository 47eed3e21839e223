// Packs topics into the time that's left.
import ./timetable { Group, Timetable }
import ./topics { Minutes, Rank }

// A topic that wants a booking. Requests refer to each other by their positions in one list.
pub data Request {
  rank: Rank,
  minutes: Minutes,
  essential: Group,
  optional: Group = 0,
  after: List<Size> = [],
  not_before: Size = 0,
  last_start: Int? = none,  // in the last plan, and negative if that minute has gone by
}

// The time that a plan gives a request, in minutes from now.
pub data Slot { request: Size, start: Size, guests: Group = 0 }

// Plans are compared first by `is_left_out`, which has an item for each request, and then by
// `cost`. So no saving in waiting is worth a topic, and no number of topics is worth one that's
// ahead of them. `has_restored` is whether its order alone would have lost one of its bookings.
pub data Plan { slots: List<Slot>, is_left_out: List<Bool>, cost: Int, has_restored: Bool }

// A request's prerequisites are tried in every order if no more than this many are still to be
// booked. Otherwise they go in the order that they're listed.
const max_reordered = 4

// The search stops after about this many steps, since other teams' changes wait for it. An everyday
// morning needs a small part of it.
const search_budget = 4_000_000

// Books as many of the requests as it can, around what's already in the timetable. They have to be
// in order of rank, and none may wait on itself. Within a rank, an earlier one has the better claim
// to time that's short.
//
// It decides who is booked one rank at a time, without looking at lower ranks, except for what that
// rank waits on. A search of them all at once would let a new topic steer it, or use up its budget,
// and so cost a carried-over topic its booking.
//
// `previous` is the requests that the last plan booked, in its order. That order is kept unless
// another is better, so that people aren't sent back and forth. Nothing has changed for the first
// `standing` requests since that plan, so which of those are booked isn't decided again.
//
// If a booking's minutes in the last plan are still there to be had, it's only lost to a higher
// rank or to an older equal that had none.
pub fn plan(
  requests: [Request],
  timetable: Timetable,
  previous: [Size] = [],
  standing: Size = 0,
) -> Plan {
  require standing <= requests.size
  require every later in 0..requests.size {
    every earlier in 0..later { requests[earlier].rank <= requests[later].rank }
  }

  order = ordered_like(requests, standing, previous)
  repacked = pack(requests, order, timetable).0

  // If the last plan had to restore a booking, its order alone may not give the same times again.
  has_moved = repacked.slots.any(it => requests[it.request].last_start != it.start)
    or any i in 0..standing {
      repacked.is_left_out[i] and requests[i].last_start is not none
    }

  fixed = if has_moved { standing } else { 0 }
  best = if has_moved { pack(requests, order, timetable, fixed).0 } else { repacked }
  var search = Search { order, best, fixed, decided: standing }
  for end in standing + 1..=requests.size {
    // Once the budget is spent there's no search to steer, so the remaining ranks go in together.
    if end == requests.size
        or (requests[end - 1].rank != requests[end].rank and search.steps <= search_budget) {
      search.decide(requests, timetable, previous, end)
    }
  }

  search.best
}

// ## Choosing an order

spec fn is_by_rank(requests: [Request], order: [Size]) -> Bool {
  (every position in order { position < requests.size }) and every later in 0..order.size {
    every earlier in 0..later { requests[order[earlier]].rank <= requests[order[later]].rank }
  }
}

// The first `count` requests by rank, and within a rank as `preferred` has them, ahead of any
// others.
fn ordered_like(requests: [Request], count: Size, preferred: [Size]) -> List<Size> {
  require count <= requests.size
  claim is_by_rank(requests, result)

  positions: List<Size> = List.filled_by(count, i => i)
  turns = positions.map(i => preferred.find(i) else preferred.size)
  positions.sorted_by(i => (requests[i].rank, turns[i]))
}

// Which of the first `decided` requests are booked is final. They may still trade places, apart
// from the first `fixed`.
type Search { order: List<Size>, best: Plan, fixed: Size, decided: Size, steps: Int = 0 }
  claim every method { books_the_same(old @best, @best, old @decided) }

// Whether two plans agree on which of the first `count` requests are booked.
fn books_the_same(one: Plan, other: Plan, count: Size) -> Bool {
  every i in 0..count { one.is_left_out.get(i) == other.is_left_out.get(i) }
}

// Decides which of the requests before `end` are booked.
fn Search.decide(
  edit self,
  requests: [Request],
  timetable: Timetable,
  previous: [Size],
  end: Size,
) {
  proved require is_by_rank(requests, @order)
  claim is_by_rank(requests, @order), @decided == end

  so_far = copy @order
  @best.cost = Int.max_value()  // It doesn't count the requests that are being added.

  // It starts from the best of the last plan's order and the given one, each either as it is or
  // after the order so far. The first wins a tie.
  var tried = List<List<Size>>()
  for preferred in [copy previous, so_far + previous, [], so_far] {
    order = ordered_like(requests, end, preferred)
    if tried.has(order) { continue }
    _ = @consider(requests, timetable, order)
    tried.push(order)
  }

  while @improve(requests, timetable) {}
  @decided = end
}

// Tries each request in each other position within its rank. Returns whether that helped.
fn Search.improve(edit self, requests: [Request], timetable: Timetable) -> Bool {
  proved require is_by_rank(requests, @order)
  claim is_by_rank(requests, @order)

  var has_improved = false
  for from in 0..@order.size {
    for to in 0..@order.size {
      if @steps > search_budget { return false }
      if from == to or requests[@order[from]].rank != requests[@order[to]].rank { continue }
      order = moved(requests, @order, from, to)

      // Most moves are no better, and restoring what they lose would use up the budget.
      (glance, steps) = pack(requests, order, timetable, @fixed, restores: @best.has_restored)
      @steps += steps
      if @is_bettered_by(glance) and @consider(requests, timetable, order) { has_improved = true }
    }
  }

  has_improved
}

fn moved(requests: [Request], order: [Size], from: Size, to: Size) -> List<Size> {
  proved require is_by_rank(requests, order) and from < order.size and to < order.size
  proved require requests[order[from]].rank == requests[order[to]].rank
  claim is_by_rank(requests, result)

  var reordered: List<Size> = order
  wanted = reordered.remove(from)
  reordered.insert(to, wanted)
  reordered
}

// Adopts this order if it makes a better plan.
fn Search.consider(edit self, requests: [Request], timetable: Timetable, order: [Size]) -> Bool {
  proved require is_by_rank(requests, order)
  claim @order == if result { order } else { old @order }

  (candidate, steps) = pack(requests, order, timetable, @fixed)
  @steps += steps
  if not @is_bettered_by(candidate) { return false }
  @order = order
  @best = candidate
  true
}

fn Search.is_bettered_by(self, candidate: Plan) -> Bool {
  books_the_same(@best, candidate, @decided)
    and (candidate.is_left_out, candidate.cost) < (@best.is_left_out, @best.cost)
}

// ## Packing in one order

type Draft {
  timetable: Timetable,
  starts: List<Size?>,  // for each request
  turns: List<Size?>,   // likewise, once it has had its turn
  next_turn: Size = 0,
  slots: List<Slot> = [],
  steps: Int = 0,
}

// Gives each request in turn the earliest time that it can have, so a later one never delays an
// earlier one, and only fills the gaps. A rank is packed again if that has cost it a booking that
// it should keep. The first `fixed` requests go in the sequence that the last plan had them in,
// whatever the order. Also returns how many steps that took.
fn pack(
  requests: [Request],
  order: [Size],
  timetable: Timetable,
  fixed: Size = 0,
  restores: Bool = true,
) -> (Plan, Int) {
  // A carried-over topic has its turn before any new one of the same urgency.
  proved require is_by_rank(requests, order)

  var draft = Draft {
    timetable,
    starts: List.filled(requests.size, none),
    turns: List.filled(requests.size, none),
  }

  var has_restored = false
  for equals in order.chunks_by(i => requests[i].rank) {
    first = draft.slots.size
    if equals[0] < fixed {
      draft.pack_like(requests, equals, i => requests[i].last_start)
    } else {
      draft.give_turns(requests, equals)
    }

    // Each round restores a booking, and loses none that the last plan had.
    while restores and draft.restored_starts(requests, equals, first) is some(starts) {
      draft.take_back(requests, equals, first)
      draft.pack_like(requests, equals, i => starts[i])
      has_restored = true
    }
  }

  // The cost is taken before guests are seated, so that they have no say in which plan is chosen.
  cost = draft.timetable.waiting()
  draft.seat_guests(requests)
  is_left_out = draft.starts.map(start => start is none)

  // A prerequisite may have been booked out of turn, and only the turns give this plan again.
  slots = draft.slots.sorted_by(it => draft.turns[it.request] else draft.next_turn)
  (Plan { slots, is_left_out, cost, has_restored }, draft.steps)
}

fn Draft.give_turns(edit self, requests: [Request], order: [Size]) {
  for wanted in order {
    kept = @slots.size

    // What it waits on only jumps the queue if that gets this request booked.
    reorderable = @reorderable_prerequisites(requests, wanted)
    if not @book_after(requests, reorderable, wanted) { @cancel_from(requests, kept) }
    @turns[wanted] = @next_turn
    @next_turn += 1
  }
}

// All that a request waits on and that isn't booked, or nothing if that's too many to reorder.
// They're in the last plan's order, which gives them the same times again if nothing has changed.
fn Draft.reorderable_prerequisites(edit self, requests: [Request], wanted: Size) -> List<Size> {
  var found = List<Size>(), visiting = wanted, visited = 0
  loop {
    @steps += requests[visiting].after.size
    for earlier in requests[visiting].after {
      if @starts[earlier] is none { _ = found.push_unique(earlier) }
      if found.size > max_reordered { return [] }
    }

    visiting = found.get(visited) else break
    visited += 1
  }

  found.sort_by(i => requests[i].last_start else Int.max_value())
  found
}

// Books `first`, in whichever order leaves room for the request, and then the request.
fn Draft.book_after(edit self, requests: [Request], first: [Size], wanted: Size) -> Bool {
  if first.is_empty() { return @book(requests, wanted) }
  for next in first {
    @steps += requests[next].after.size
    if requests[next].after.any(earlier => first.has(earlier)) { continue }
    kept = @slots.size

    // If it doesn't fit now, it won't once the others are in.
    if not @book(requests, next) { return false }

    // allow(may-not-terminate): Each call has one fewer to book first, out of four at most.
    if @book_after(requests, first.filter(other => other != next), wanted) { return true }
    @cancel_from(requests, kept)
  }

  false
}

// Books what a request waits on, and then the request. Returns false if any of them doesn't fit.
fn Draft.book(edit self, requests: [Request], wanted: Size) -> Bool {
  if @starts[wanted] is not none { return true }

  // A second try would make its booking depend on the lower-ranked request that waits on it.
  if @turns[wanted] is not none { return false }
  request = requests[wanted]
  @steps += request.after.size + @timetable.size() + 1
  var not_before = request.not_before
  for earlier in request.after {
    // allow(may-not-terminate): The board refuses a topic that waits on itself, and has 200 at most.
    if not @book(requests, earlier) { return false }
    earlier_start = @starts[earlier] else panic("it has just been booked")
    not_before = max(not_before, earlier_start + requests[earlier].minutes)
  }

  start = @timetable.earliest(request.essential, request.minutes, not_before) else return false
  @record(requests, wanted, start)
  true
}

fn Draft.record(edit self, requests: [Request], wanted: Size, start: Size) {
  @timetable.book(requests[wanted].essential, start, requests[wanted].minutes)
  @starts[wanted] = start
  @slots.push(Slot { request: wanted, start })
}

fn Draft.cancel_from(edit self, requests: [Request], first: Size) {
  for slot in @slots.split_off(first) {
    request = requests[slot.request]
    @timetable.cancel(request.essential, slot.start, request.minutes)
    @starts[slot.request] = none
  }
}

// Gives guests the seats that cost nobody else anything.
fn Draft.seat_guests(edit self, requests: [Request]) {
  var needed: Group = 0
  for slot in @slots { needed |= requests[slot.request].essential }
  @timetable.book_lingering(needed)
  for i in List.filled_by(@slots.size, at => at).sorted_by(at => @slots[at].start) {
    start = @slots[i].start
    request = requests[@slots[i].request]
    free = request.optional & @timetable.free_during(start, request.minutes)
    guests = @timetable.willing_to_wait(free, start)
    @timetable.book(guests, start, request.minutes)
    @slots[i].guests = guests
  }
}

// ## Keeping the last plan's bookings

// `equals` is one rank, whose turns have made the bookings from `first` on. If that has left out
// one that the last plan booked, this looks for starts that have it back in its old minutes, and
// lose only younger ones that had no booking.
fn Draft.restored_starts(
  edit self,
  requests: [Request],
  equals: [Size],
  first: Size,
) -> List<Size?>? {
  had_one = equals.filter(i => requests[i].last_start is not none)
  if had_one.all(i => @starts[i] is not none) { return none }

  // Those that are `staying` keep their new times, and the rest go back to their old ones. An older
  // one that has gained a booking stays, and so does any that can't go back.
  var trial = copy self, staying = List<Size>(), tried_with: Size? = none
  for wanted in equals.sorted() {
    (is_booked, was_booked) = (@starts[wanted] is not none, requests[wanted].last_start is not none)
    if is_booked and not was_booked { staying.push(wanted) }
    if is_booked or not was_booked { continue }
    while tried_with != staying.size {
      tried_with = staying.size
      trial.take_back(requests, equals, first)
      trial.book_exactly(requests, staying, i => @starts[i])
      trial.book_exactly(requests, had_one, i => requests[i].last_start)
      staying.extend(had_one.filter(i => @starts[i] is not none and trial.starts[i] is none))
    }

    @steps = trial.steps
    if trial.starts[wanted] is not none { return trial.starts }
  }

  none
}

// Undoes a rank's turns.
fn Draft.take_back(edit self, requests: [Request], equals: [Size], first: Size) {
  @cancel_from(requests, first)
  for i in equals { @turns[i] = none }
}

// Books those of the requests, and of all that they wait on, that can have just these starts.
fn Draft.book_exactly(edit self, requests: [Request], wanted: [Size], start_of: fn(Size) -> Int?) {
  for (start, i) in @in_sequence(requests, wanted, start_of) {
    request = requests[i]
    if request.not_before <= start <= @timetable.size() - request.minutes
        and request.after.all(it => @starts[it] is some(at) and at + requests[it].minutes <= start)
        and (request.essential & ~@timetable.free_during(start, request.minutes)) == 0 {
      @record(requests, i, start)
    }
  }
}

// Packs a rank, and all that it waits on, in the sequence of these starts. If they could all have
// had those, each gets that time or an earlier one. Any with no start then have their turns.
fn Draft.pack_like(edit self, requests: [Request], equals: [Size], start_of: fn(Size) -> Int?) {
  kept = @slots.size
  sequence = @in_sequence(requests, equals, start_of)
  if not sequence.all(((_, i)) => @book(requests, i)) { @cancel_from(requests, kept) }
  @give_turns(requests, equals.sorted_by(i => (start_of(i) else Int.max_value(), i)))
}

// Those of the requests, and of all that they wait on, that have a start and could still be booked.
// Each comes with its start, the earliest first.
fn Draft.in_sequence(
  edit self,
  requests: [Request],
  wanted: [Size],
  start_of: fn(Size) -> Int?,
) -> List<(Int, Size)> {
  var found = List<(Int, Size)>(), to_visit: List<Size> = wanted
  var is_visited = List.filled(requests.size, false)
  while to_visit.pop() is some(i) {
    if is_visited[i] or @starts[i] is not none or @turns[i] is not none { continue }
    is_visited[i] = true
    found.push((start_of(i) else continue, i))
    to_visit.extend(requests[i].after)
    @steps += requests[i].after.size + requests[i].minutes
  }

  found.sorted()
}
