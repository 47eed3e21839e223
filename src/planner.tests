import random
import ./helpers/requests {
  ann, as_last, bo, carried, cy, dee, last_plan, new, pack_as_listed, request, urgent,
}
import ./timetable { Group }

// Returns each request's start, or -1 if it's left out.
fn planned_starts(requests: [Request], minutes: Size) -> List<Int> {
  slots = plan(requests, Timetable(minutes)).slots
  List.filled_by(requests.size, i => slots.first_where(it => it.request == i)?.start else -1)
}

test "separate groups meet at once" {
  requests = [request(new, 10, ann | bo), request(new, 10, cy | dee), request(new, 10, bo | cy)]
  expect planned_starts(requests, 20) == [0, 0, 10]
  expect planned_starts(requests, 19) == [0, 0, -1]
  expect planned_starts(requests, 0) == [-1, -1, -1]
  expect planned_starts([], 20).is_empty()
}

test "a carried-over topic goes first, and gets time that two new ones could have used" {
  requests = [request(carried, 20, ann | bo), request(new, 5, ann | cy), request(new, 5, bo | dee)]
  expect planned_starts(requests, 25) == [0, 20, 20]
  expect planned_starts(requests, 20) == [0, -1, -1]
}

test "a new topic fills a gap only if it's over in time" {
  ahead = [request(urgent, 10, ann), request(carried, 10, ann | bo)]
  expect planned_starts(ahead + [request(new, 10, bo)], 60) == [0, 10, 0]
  expect planned_starts(ahead + [request(new, 11, bo)], 60) == [0, 10, 20]
}

test "an urgent topic takes what it waits on to the front, but only if both fit" {
  requests = [request(urgent, 10, bo, after: [2]), request(carried, 10, ann), request(new, 10, ann)]
  expect planned_starts(requests, 20) == [10, 10, 0]
  expect planned_starts(requests, 19) == [-1, 0, -1]
}

test "a new topic doesn't steer the search away from fitting all the carried-over ones" {
  leftovers = [
    request(carried, 2, bo | cy),
    request(carried, 4, ann),
    request(carried, 7, bo | dee),
    request(carried, 2, ann | bo),
    request(carried, 5, ann | dee),
  ]
  expect not planned_starts(leftovers, 15).has(-1)
  expect not planned_starts(leftovers + [request(new, 2, bo | cy)], 15)[..5].has(-1)
}

test "a topic that's left out isn't tried again for one of lower rank that waits on it" {
  requests = [
    request(urgent, 5, cy, after: [2, 1, 3, 4, 5]),
    request(carried, 5, ann | bo),
    request(new, 5, ann),
    request(new, 1, dee),
    request(new, 1, dee),
    request(new, 1, dee),
    request(new, 5, dee, after: [0]),
  ]
  var timetable = Timetable(20)
  timetable.mark_away(bo, 5)
  expect plan(requests[..each(6, 7)], timetable).slots.map(it => it.request) == [1, 2, 3, 4, 5]
}

test "nobody is booked after they have to leave" {
  var timetable = Timetable(30)
  timetable.mark_away(bo, 10)
  requests = [request(new, 11, ann | bo), request(new, 10, ann | bo)]
  expect plan(requests, timetable).slots.map(slot => slot.request) == [1]
}

// ## Busy minutes

fn with_bo_busy(minutes: Size, from: Size, until: Size) -> Timetable {
  var timetable = Timetable(minutes)
  for minute in from..until { timetable.mark_busy(bo, minute) }
  timetable
}

test "a topic goes before or after a busy time, and a lower one may use the gap" {
  requests = [request(carried, 6, ann | bo), request(new, 5, bo), request(new, 11, ann)]
  expect plan(requests, with_bo_busy(20, 5, 10)).slots
    == [Slot { request: 0, start: 10 }, Slot { request: 1, start: 0 }]
}

test "a guest isn't seated over a busy minute" {
  requests = [Request { ..request(new, 5, ann), optional: bo }]
  expect [4, 5].map(from => plan(requests, with_bo_busy(20, from, 10)).slots[0].guests) == [0, bo]
}

// If Bo's goes first, Cy and Dee wait 3 minutes each. If theirs does, Bo waits 10, but he's busy
// for 7.
test "busy minutes don't count as waiting when an order is chosen" {
  requests = [request(new, 3, ann | bo), request(new, 10, ann | cy | dee)]
  expect plan(requests, Timetable(20)).slots.map(it => it.request) == [0, 1]
  expect plan(requests, with_bo_busy(20, 3, 10)).slots.map(it => it.request) == [1, 0]
}

// ## Waiting

test "a short topic goes first, so that its people can leave" {
  expect planned_starts([request(new, 20, ann | bo), request(new, 5, ann | cy | dee)], 30) == [5, 0]
}

test "when time is short, the topic that was submitted first keeps its place" {
  expect planned_starts([request(new, 20, ann | bo), request(new, 5, ann | cy | dee)], 20)
    == [0, -1]
}

test "topics are rearranged to fit one more" {
  requests = [
    request(new, 10, ann),
    request(new, 10, bo),
    request(new, 10, ann | cy),
    request(new, 10, bo | cy),
  ]
  expect not planned_starts(requests, 20).has(-1)
}

// ## Any requests

type Short = Int where 1 <= it <= 12
type FourPeople = u64 where 1 <= it <= 15
type Level = Int where 0 <= it <= 2
type Horizon = Int where 0 <= it <= 45

data Drawn {
  level: Level,
  minutes: Short,
  essential: FourPeople,
  optional: FourPeople,
  waits_on: u8?,
}

// A request can only wait on one that was drawn before it, which may be of any rank.
fn requests_from(drawn: [Drawn]) -> List<Request> {
  ranked = List.filled_by(min(drawn.size, 12), i => i).sorted_by(i => drawn[i].level)
  ranked.map(i => Request {
    rank: [urgent, carried, new][drawn[i].level],
    minutes: drawn[i].minutes,
    essential: drawn[i].essential,
    optional: drawn[i].optional & ~drawn[i].essential,
    after: if drawn[i].waits_on is some(n) and i > 0 {
      [ranked.find(Int(n) % i) else panic("it was drawn")]
    } else {
      []
    },
  })
}

fn clashes(requests: [Request], slot: Slot, people: Group, start: Int, minutes: Int) -> Bool {
  other = requests[slot.request]
  (other.essential & people) != 0
    and slot.start < start + minutes
    and start < slot.start + other.minutes
}

// Some people, and a minute in which they're busy.
type BusyMinute = (FourPeople, Horizon)

fn timetable_with(horizon: Horizon, busy: [BusyMinute]) -> Timetable {
  var timetable = Timetable(horizon)
  for (people, minute) in busy {
    if minute < horizon { timetable.mark_busy(people, minute) }
  }

  timetable
}

fn is_any_busy(busy: [BusyMinute], people: Group, start: Int, minutes: Int) -> Bool {
  busy.any(it => (it.0 & people) != 0 and start <= it.1 < start + minutes)
}

test "a plan can be kept" (drawn: List<Drawn>, horizon: Horizon, busy: List<BusyMinute>) {
  requests = requests_from(drawn)
  taken = busy.first_items(each(0, 4, 40))
  slots = plan(requests, timetable_with(horizon, taken)).slots
  for slot in slots {
    wanted = requests[slot.request]
    expect slot.start + wanted.minutes <= horizon and (slot.guests & ~wanted.optional) == 0
    expect not is_any_busy(taken, wanted.essential | slot.guests, slot.start, wanted.minutes)
    for earlier in wanted.after {
      expect slots.any(it => {
        it.request == earlier and it.start + requests[earlier].minutes <= slot.start
      })
    }
  }

  for minute in 0..horizon {
    var seated: Group = 0
    for slot in slots {
      wanted = requests[slot.request]
      if not (slot.start <= minute < slot.start + wanted.minutes) { continue }
      expect (seated & (wanted.essential | slot.guests)) == 0
      seated |= wanted.essential | slot.guests
    }
  }
}

test "no topic is delayed or left out for one of lower rank" (
  drawn: List<Drawn>,
  horizon: Horizon,
  busy: List<BusyMinute>,
) {
  requests = requests_from(drawn).map(it => Request { ..it, after: [] })
  taken = busy.first_items(each(0, 4, 40))
  slots = plan(requests, timetable_with(horizon, taken)).slots
  for i, wanted in requests {
    rivals = slots.filter(it => it.request != i and requests[it.request].rank <= wanted.rank)
    given = slots.first_where(it => it.request == i)?.start else horizon - wanted.minutes + 1
    for sooner in 0..given {
      if is_any_busy(taken, wanted.essential, sooner, wanted.minutes) { continue }
      expect rivals.any(rival => clashes(requests, rival, wanted.essential, sooner, wanted.minutes))
    }
  }
}

// These requests and all that they wait on, with each after its prerequisites.
fn with_prerequisites(requests: [Request], wanted: [Size]) -> List<Size> {
  Set.of(wanted.flat_map(i => with_prerequisites(requests, requests[i].after) + [i])).keys()
}

// Tries every start for each of the requests in `rest`. `leaves_at` is for Ann, Bo and Cy.
fn could_add(
  requests: [Request],
  booked: [Slot],
  rest: [Size],
  leaves_at: [Size],
  busy: [BusyMinute],
) -> Bool {
  next = rest.first() else return true
  if booked.any(it => it.request == next) {
    return could_add(requests, booked, rest[1..], leaves_at, busy)
  }

  wanted = requests[next]
  for start in 0..12 {
    if (every bit in 0..3 {
      ((wanted.essential >> bit) & 1) == 0 or start + wanted.minutes <= leaves_at[bit]
    })
        and not is_any_busy(busy, wanted.essential, start, wanted.minutes)
        and booked.all(it => not clashes(requests, it, wanted.essential, start, wanted.minutes))
        and booked.all(
          it => not wanted.after.has(it.request) or it.start + requests[it.request].minutes <= start
        )
        and could_add(
          requests,
          booked + [Slot { request: next, start }],
          rest[1..],
          leaves_at,
          busy,
        ) {
      return true
    }
  }

  false
}

test "a topic with up to four prerequisites is left out only if no times would fit them all" {
  busy_count = each(0, 3)
  for seed in 0..3000 {
    var rng = random.new(seed), requests = List<Request>(), busy = List<BusyMinute>()
    for i, rank in [urgent, urgent, carried, carried, new, new] {
      var later = List<Size>()
      for other in i + 1..6 {
        if rng.below(3) == 0 { later.push(other) }
      }

      requests.push(request(rank, 1 + rng.below(4), u64(1 + rng.below(7)), later))
    }

    leaves_at: List<Size> = [12, 6 + rng.below(7), 2 + rng.below(11)]
    for _ in 0..busy_count { busy.push((u64(1) << rng.below(3), rng.below(12))) }
    var timetable = timetable_with(12, busy)
    for bit, minute in leaves_at { timetable.mark_away(u64(1) << bit, minute) }
    slots = plan(requests, timetable).slots
    for i, wanted in requests {
      needed = with_prerequisites(requests, [i])
      if needed.size > 5 or slots.any(it => it.request == i) { continue }

      // It only has to give way to its equals and betters, and to what those wait on.
      rivals = slots.map(it => it.request).filter(it => requests[it].rank <= wanted.rank)
      ahead = slots.filter(it => with_prerequisites(requests, rivals).has(it.request))
      expect not could_add(requests, ahead, needed, leaves_at, busy)
    }
  }
}

test "which topics are booked doesn't depend on lower ranks that they don't wait on" (
  drawn: List<Drawn>,
  horizon: Horizon,
) {
  requests = requests_from(drawn)
  is_left_out = plan(requests, Timetable(horizon)).is_left_out
  for rank in [urgent, carried] {
    ahead = requests.filter(it => it.rank <= rank)
    if ahead.any(it => it.after.any(earlier => earlier >= ahead.size)) { continue }
    expect plan(ahead, Timetable(horizon)).is_left_out == is_left_out[..ahead.size]
  }
}

test "optional people have no say in any plan's bookings, whatever the last plan was" (
  drawn: List<Drawn>,
  horizon: Horizon,
  last_starts: [Horizon; 12],
) {
  requests = requests_from(drawn)
  last = last_plan(last_starts[..requests.size].map(start => start - 15))
  plans = [requests, requests.map(it => Request { ..it, optional: 0 })].map(wanted => {
    plan(wanted, Timetable(horizon), last).slots.map(it => (it.request, it.start))
  })

  expect plans[0] == plans[1]
}

test "planning again is never worse" (drawn: List<Drawn>, horizon: Horizon) {
  requests = requests_from(drawn)
  first = plan(requests, Timetable(horizon))
  again = plan(requests, Timetable(horizon), as_last(first))
  expect (again.is_left_out, again.cost) <= (first.is_left_out, first.cost)
}

test "on everyday mornings, the search saves at least 40% of the waiting" {
  var rng = random.new(1), plain = 0, searched = 0
  for _ in 0..50 {
    var requests = List<Request>()
    for _ in 0..12 {
      var people: Group = 0
      for _ in 0..3 { people |= u64(1) << rng.below(9) }
      requests.push(request(new, 3 + rng.below(8), people))
    }

    plain += pack_as_listed(requests, Timetable(120)).cost
    searched += plan(requests, Timetable(120)).cost
  }

  expect searched * 100 <= plain * 60
}
