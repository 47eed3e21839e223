// Packs topics into the time that's left.
import ./packing { Draft, Request, Slot }
import ./timetable { Timetable }

// Plans are compared first by `is_left_out`, which has an item for each request, and then by
// `cost`. So no saving in waiting is worth a topic, and no number of topics is worth one that's
// ahead of them. `has_restored` is whether its order alone would have lost one of its bookings.
pub data Plan { slots: List<Slot>, is_left_out: List<Bool>, cost: Int, has_restored: Bool }

// The search stops after about this many steps, since other teams' changes wait for it. An everyday
// morning needs a small part of it.
const search_budget = 4_000_000

// Books as many of the requests as it can, around what's already in the timetable. They have to be
// in order of rank, and none may wait on itself. Within a rank, an earlier one has the better claim
// to time that's short.
//
// It decides who is booked one rank at a time, without looking at lower ranks, except for what that
// rank waits on. A search of them all at once would let a new topic steer it, or use up its budget,
// and so cost a carried-over topic its booking.
//
// `previous` is the requests that the last plan booked, in its order. That order is kept unless
// another is better, so that people aren't sent back and forth. Nothing has changed for the first
// `standing` requests since that plan, so which of those are booked isn't decided again.
//
// If a booking's minutes in the last plan are still there to be had, it's only lost to a higher
// rank or to an older equal that had none.
pub fn plan(
  requests: [Request],
  timetable: Timetable,
  previous: [Size] = [],
  standing: Size = 0,
) -> Plan {
  require standing <= requests.size
  require every later in 0..requests.size {
    every earlier in 0..later { requests[earlier].rank <= requests[later].rank }
  }

  order = ordered_like(requests, standing, previous)
  repacked = pack(requests, order, timetable).0

  // If the last plan had to restore a booking, its order alone may not give the same times again.
  has_moved = repacked.slots.any(it => requests[it.request].last_start != it.start)
    or any i in 0..standing {
      repacked.is_left_out[i] and requests[i].last_start is not none
    }

  fixed = if has_moved { standing } else { 0 }
  best = if has_moved { pack(requests, order, timetable, fixed).0 } else { repacked }
  var search = Search { order, best, fixed, decided: standing }
  for end in standing + 1..=requests.size {
    // Once the budget is spent there's no search to steer, so the remaining ranks go in together.
    if end == requests.size
        or (requests[end - 1].rank != requests[end].rank and search.steps <= search_budget) {
      search.decide(requests, timetable, previous, end)
    }
  }

  search.best
}

// ## Choosing an order

spec fn is_by_rank(requests: [Request], order: [Size]) -> Bool {
  (every position in order { position < requests.size }) and every later in 0..order.size {
    every earlier in 0..later { requests[order[earlier]].rank <= requests[order[later]].rank }
  }
}

// The first `count` requests by rank, and within a rank as `preferred` has them, ahead of any
// others.
fn ordered_like(requests: [Request], count: Size, preferred: [Size]) -> List<Size> {
  require count <= requests.size
  claim is_by_rank(requests, result)

  positions: List<Size> = List.filled_by(count, i => i)
  turns = positions.map(i => preferred.find(i) else preferred.size)
  positions.sorted_by(i => (requests[i].rank, turns[i]))
}

// Which of the first `decided` requests are booked is final. They may still trade places, apart
// from the first `fixed`.
type Search { order: List<Size>, best: Plan, fixed: Size, decided: Size, steps: Int = 0 }
  claim every method { books_the_same(old @best, @best, old @decided) }

// Whether two plans agree on which of the first `count` requests are booked.
fn books_the_same(one: Plan, other: Plan, count: Size) -> Bool {
  every i in 0..count { one.is_left_out.get(i) == other.is_left_out.get(i) }
}

// Decides which of the requests before `end` are booked.
fn Search.decide(
  edit self,
  requests: [Request],
  timetable: Timetable,
  previous: [Size],
  end: Size,
) {
  proved require is_by_rank(requests, @order)
  claim is_by_rank(requests, @order), @decided == end

  so_far = copy @order
  @best.cost = Int.max_value()  // It doesn't count the requests that are being added.

  // It starts from the best of the last plan's order and the given one, each either as it is or
  // after the order so far. The first wins a tie.
  var tried = List<List<Size>>()
  for preferred in [copy previous, so_far + previous, [], so_far] {
    order = ordered_like(requests, end, preferred)
    if tried.has(order) { continue }
    _ = @consider(requests, timetable, order)
    tried.push(order)
  }

  while @improve(requests, timetable) {}
  @decided = end
}

// Tries each request in each other position within its rank. Returns whether that helped.
fn Search.improve(edit self, requests: [Request], timetable: Timetable) -> Bool {
  proved require is_by_rank(requests, @order)
  claim is_by_rank(requests, @order)

  var has_improved = false
  for from in 0..@order.size {
    for to in 0..@order.size {
      if @steps > search_budget { return false }
      if from == to or requests[@order[from]].rank != requests[@order[to]].rank { continue }
      order = moved(requests, @order, from, to)

      // Most moves are no better, and restoring what they lose would use up the budget.
      (glance, steps) = pack(requests, order, timetable, @fixed, restores: @best.has_restored)
      @steps += steps
      if @is_bettered_by(glance) and @consider(requests, timetable, order) { has_improved = true }
    }
  }

  has_improved
}

fn moved(requests: [Request], order: [Size], from: Size, to: Size) -> List<Size> {
  proved require is_by_rank(requests, order) and from < order.size and to < order.size
  proved require requests[order[from]].rank == requests[order[to]].rank
  claim is_by_rank(requests, result)

  var reordered: List<Size> = order
  wanted = reordered.remove(from)
  reordered.insert(to, wanted)
  reordered
}

// Adopts this order if it makes a better plan.
fn Search.consider(edit self, requests: [Request], timetable: Timetable, order: [Size]) -> Bool {
  proved require is_by_rank(requests, order)
  claim @order == if result { order } else { old @order }

  (candidate, steps) = pack(requests, order, timetable, @fixed)
  @steps += steps
  if not @is_bettered_by(candidate) { return false }
  @order = order
  @best = candidate
  true
}

fn Search.is_bettered_by(self, candidate: Plan) -> Bool {
  books_the_same(@best, candidate, @decided)
    and (candidate.is_left_out, candidate.cost) < (@best.is_left_out, @best.cost)
}

// ## Packing in one order

// Gives each rank its turns. A rank is packed again if that has cost it a booking that it should
// keep. The first `fixed` requests go in the sequence that the last plan had them in, whatever the
// order. Also returns how many steps that took.
fn pack(
  requests: [Request],
  order: [Size],
  timetable: Timetable,
  fixed: Size = 0,
  restores: Bool = true,
) -> (Plan, Int) {
  // A carried-over topic has its turn before any new one of the same urgency.
  proved require is_by_rank(requests, order)

  var draft = Draft(requests, timetable)
  var has_restored = false
  for equals in order.chunks_by(i => requests[i].rank) {
    first = draft.slots.size
    if equals[0] < fixed {
      draft.pack_like(equals, i => requests[i].last_start)
    } else {
      draft.give_turns(equals)
    }

    // Each round restores a booking, and loses none that the last plan had.
    while restores and restored_starts(edit draft, equals, first) is some(starts) {
      draft.take_back(equals, first)
      draft.pack_like(equals, i => starts[i])
      has_restored = true
    }
  }

  (is_left_out, cost, steps) =
    (draft.starts.map(start => start is none), draft.waiting(), draft.steps)
  (Plan { slots: draft.finish(), is_left_out, cost, has_restored }, steps)
}

// ## Keeping the last plan's bookings

// `equals` is one rank, whose turns have made the bookings from `first` on. If that has left out
// one that the last plan booked, this looks for starts that have it back in its old minutes, and
// lose only younger ones that had no booking.
fn restored_starts(edit draft: Draft, equals: [Size], first: Size) -> List<Size?>? {
  requests = draft.requests
  had_one = equals.filter(i => requests[i].last_start is not none)
  if had_one.all(i => draft.starts[i] is not none) { return none }

  // Those that are `staying` keep their new times, and the rest go back to their old ones. An older
  // one that has gained a booking stays, and so does any that can't go back.
  var trial = copy draft, staying = List<Size>(), tried_with: Size? = none
  for wanted in equals.sorted() {
    (is_booked, was_booked) =
      (draft.starts[wanted] is not none, requests[wanted].last_start is not none)
    if is_booked and not was_booked { staying.push(wanted) }
    if is_booked or not was_booked { continue }
    while tried_with != staying.size {
      tried_with = staying.size
      trial.take_back(equals, first)
      trial.book_exactly(staying, i => draft.starts[i])
      trial.book_exactly(had_one, i => requests[i].last_start)
      staying.extend(had_one.filter(i => draft.starts[i] is not none and trial.starts[i] is none))
    }

    draft.steps = trial.steps
    if trial.starts[wanted] is not none { return trial.starts }
  }

  none
}
