// Searches for the best order in which to give topics their turns. Each order that it tries is
// packed by packing.stet, through keeping.stet, which holds on to the last plan's bookings.
import ./keeping { Keeper, LastPlan, Packed }
import ./packing { Request, Slot, is_by_rank }
import ./timetable { Timetable }

// Plans are compared first by `is_left_out`, which has an item for each request, and then by
// `cost`, which is the waiting. So no saving in waiting is worth a topic, and no number of topics
// is worth one that's ahead of them.
pub data Plan { slots: List<Slot>, is_left_out: List<Bool>, cost: Int }

// The search stops after about this many steps, since other teams' changes wait for it. An everyday
// morning needs a small part of it.
const search_budget = 4_000_000

// Books as many of the requests as it can, around what's already in the timetable. They have to be
// in order of rank, and none may wait on itself. Within a rank, an earlier one has the better claim
// to time that's short.
//
// It decides who is booked one rank at a time, without looking at lower ranks, except for what that
// rank waits on. A search of them all at once would let a new topic steer it, or use up its budget,
// and so cost a carried-over topic its booking.
//
// The last plan's order is kept unless another is better, so that people aren't sent back and
// forth.
pub fn plan(requests: [Request], timetable: Timetable, last: LastPlan = LastPlan {}) -> Plan {
  require last.standing <= requests.size
  require every later in 0..requests.size {
    every earlier in 0..later { requests[earlier].rank <= requests[later].rank }
  }

  // The last plan has already decided the ranks that stand, so the search begins after them.
  last_order = last.order()
  order = ordered_like(requests, last.standing, last_order)
  keeper = Keeper(requests, timetable, last, order)
  var search = Search { keeper, order, best: keeper.pack(order), decided: last.standing }
  for end in last.standing + 1..=requests.size {
    // Once the budget is spent there's no search to steer, so the remaining ranks go in together.
    if end == requests.size
        or (requests[end - 1].rank != requests[end].rank and search.steps <= search_budget) {
      search.decide(last_order, end)
    }
  }

  // Guests are only seated now, so they have no say in which plan is chosen.
  Packed { draft, is_left_out, cost, .. } = take search.best
  Plan { slots: draft.finish(), is_left_out, cost }
}

// `best` is what `order` packs to. Which of the first `decided` requests are booked is final,
// though they may still trade places.
type Search { keeper: read Keeper, order: List<Size>, best: Packed, decided: Size, steps: Int = 0 }
  claim every method { books_the_same(old @best, @best, old @decided) }

// Whether two plans agree on which of the first `count` requests are booked.
fn books_the_same(one: Packed, other: Packed, count: Size) -> Bool {
  every i in 0..count { one.is_left_out.get(i) == other.is_left_out.get(i) }
}

// Decides which of the requests before `end` are booked.
fn Search.decide(edit self, last_order: [Size], end: Size) {
  proved require is_by_rank(@keeper.requests, @order)
  claim is_by_rank(@keeper.requests, @order), @decided == end

  so_far = copy @order
  @best.cost = Int.max_value()  // It doesn't count the requests that are being added.

  // It starts from the best of the last plan's order and the given one, each either as it is or
  // after the order so far. The first wins a tie.
  var tried = List<List<Size>>()
  for preferred in [copy last_order, so_far + last_order, [], so_far] {
    order = ordered_like(@keeper.requests, end, preferred)
    if tried.has(order) { continue }
    _ = @consider(order)
    tried.push(order)
  }

  while @improve() {}
  @decided = end
}

// Tries each request in each other position within its rank. Returns whether that helped.
fn Search.improve(edit self) -> Bool {
  proved require is_by_rank(@keeper.requests, @order)
  claim is_by_rank(@keeper.requests, @order)

  requests = @keeper.requests
  var has_improved = false
  for from in 0..@order.size {
    for to in 0..@order.size {
      if @steps > search_budget { return false }
      if from == to or requests[@order[from]].rank != requests[@order[to]].rank { continue }
      order = moved(requests, @order, from, to)
      if @looks_better(order) and @consider(order) { has_improved = true }
    }
  }

  has_improved
}

// Most moves are no better, and restoring what they lose would use up the budget, so a sketch has
// to do. But it would be no match for a best plan that has had a booking restored.
fn Search.looks_better(edit self, order: [Size]) -> Bool {
  proved require is_by_rank(@keeper.requests, order)

  glance = if @best.has_restored { @keeper.pack(order) } else { @keeper.sketch(order) }
  @steps += glance.draft.steps
  @is_bettered_by(glance)
}

// Adopts this order if it makes a better plan.
fn Search.consider(edit self, order: [Size]) -> Bool {
  proved require is_by_rank(@keeper.requests, order)
  claim @order == if result { order } else { old @order }

  candidate = @keeper.pack(order)
  @steps += candidate.draft.steps
  if not @is_bettered_by(candidate) { return false }
  @order = order
  @best = candidate
  true
}

fn Search.is_bettered_by(self, candidate: Packed) -> Bool {
  books_the_same(@best, candidate, @decided)
    and (candidate.is_left_out, candidate.cost) < (@best.is_left_out, @best.cost)
}

// ## Orders

// The first `count` requests by rank, and within a rank as `preferred` has them, ahead of any
// others.
fn ordered_like(requests: [Request], count: Size, preferred: [Size]) -> List<Size> {
  require count <= requests.size
  claim is_by_rank(requests, result)

  positions: List<Size> = List.filled_by(count, i => i)
  turns = positions.map(i => preferred.find(i) else preferred.size)
  positions.sorted_by(i => (requests[i].rank, turns[i]))
}

fn moved(requests: [Request], order: [Size], from: Size, to: Size) -> List<Size> {
  proved require is_by_rank(requests, order) and from < order.size and to < order.size
  proved require requests[order[from]].rank == requests[order[to]].rank
  claim is_by_rank(requests, result)

  var reordered: List<Size> = order
  wanted = reordered.remove(from)
  reordered.insert(to, wanted)
  reordered
}
