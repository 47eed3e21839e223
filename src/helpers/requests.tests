// For tests that call the planner directly.
import ../keeping { Keeper, LastPlan, LastSlot, Packed }
import ../packing { Request }
import ../planner { Plan }
import ../timetable { Group, Timetable }
import ../topics { Minutes, Rank }

pub const ann: Group = 1
pub const bo: Group = 2
pub const cy: Group = 4
pub const dee: Group = 8

pub const urgent: Rank = (-2, 0)
pub const carried: Rank = (-1, -1)
pub const new: Rank = (-1, 0)

pub fn request(rank: Rank, minutes: Minutes, essential: Group, after: [Size] = []) -> Request {
  Request { rank, minutes, essential, after }
}

// A plan that gave the requests these starts, in turn, where -1 is for one that was left out.
pub fn last_plan(starts: [Int], standing: Size = 0) -> LastPlan {
  slots = List.filled_by(starts.size, i => LastSlot { request: i, start: starts[i] })
  LastPlan { slots: slots.filter(it => it.start >= 0), standing }
}

pub fn as_last(made: Plan, standing: Size = 0) -> LastPlan {
  LastPlan {
    slots: made.slots.map(it => LastSlot { request: it.request, start: it.start }),
    standing,
  }
}

// Packs the requests in the order that they're listed, with no search.
pub fn pack_as_listed(
  requests: [Request],
  timetable: Timetable,
  last: LastPlan = LastPlan {},
) -> Plan {
  keeper = Keeper(requests, timetable, last, [])
  Packed { draft, is_left_out, cost, .. } = take keeper.pack(List.filled_by(requests.size, i => i))
  Plan { slots: draft.finish(), is_left_out, cost }
}
