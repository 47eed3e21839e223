// What one plan keeps of the last. freed_time.tests tries that on whole mornings.
import ./helpers/requests {
  ann, as_last, bo, carried, cy, dee, last_plan, new, pack_as_listed, request,
}
import ./planner { plan }

test "the last plan stands if nothing is better" {
  requests = [request(new, 10, ann | bo), request(new, 10, ann | cy)]
  last = LastPlan { slots: [LastSlot { request: 1, start: 0 }, LastSlot { request: 0, start: 10 }] }
  expect plan(requests, Timetable(20), last).slots.map(it => it.request) == [1, 0]
}

test "a plan that stands is packed again as it was, even where a prerequisite went out of turn" {
  requests = [
    request(carried, 5, cy, after: [2, 1]),
    request(carried, 5, ann),
    request(new, 5, ann | bo),
  ]
  var timetable = Timetable(15)
  timetable.mark_away(bo, 5)
  first = plan(requests, timetable)
  expect first.slots.map(it => (it.request, it.start)).sorted() == [(0, 10), (1, 5), (2, 0)]
  expect plan(requests, timetable, as_last(first, standing: 2)) == first
}

test "a plan that stands keeps its times, even if no order of turns would give them" {
  requests = [
    request(carried, 5, ann, after: [2]),
    request(carried, 5, ann, after: [3]),
    request(new, 5, ann),
    request(new, 5, ann),
  ]
  last_starts = [10, 15, 0, 5]
  again = plan(requests, Timetable(20), last_plan(last_starts, standing: each(2, 4)))
  expect again.slots.map(it => it.start) == last_starts
}

test "an older topic that gains a booking costs one to nobody but those whose time it takes" {
  requests = [
    request(new, 10, dee),
    request(new, 10, dee),
    request(new, 5, ann),
    request(new, 5, ann | bo),
  ]
  var timetable = Timetable(10)
  timetable.mark_away(bo, 5)

  // There's no search here, as in a team that has used up its budget.
  packed = pack_as_listed(requests, timetable, last_plan([-1, 0, 5, 0]))
  expect packed.is_left_out == [false, true, false, false]
}
