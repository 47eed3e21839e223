// Packs an order so that it keeps what it should of the last plan. That's two things:
// - The requests that stand get their old times again, unless the search has them trade places.
// - If any booking's old minutes are still there to be had, it's only lost to a higher rank, or to
//   an older equal that had none.
import ./packing { Draft, Request, is_by_rank }
import ./timetable { Timetable }

// `start` is in minutes from now, so it's negative if that minute has gone by.
pub data LastSlot { request: Size, start: Int }

// `slots` is in the order of that plan's turns. The first `standing` requests, which are whole
// ranks, haven't been affected by anything since, so those that were booked still are, and no
// others.
pub data LastPlan { slots: List<LastSlot> = [], standing: Size = 0 }

pub fn LastPlan.order(self) -> List<Size> { @slots.map(slot => slot.request) }

// An order that has been packed. `cost` is the waiting, and `has_restored` is whether the turns
// alone would have lost a booking.
pub data Packed { draft: Draft, is_left_out: List<Bool>, cost: Int, has_restored: Bool }

fn Packed.new(take draft: Draft, has_restored: Bool = false) -> Packed {
  is_left_out = draft.starts.map(start => start is none)
  cost = draft.waiting()
  Packed { draft, is_left_out, cost, has_restored }
}

pub type Keeper {
  pub readonly requests: [Request],
  timetable: read Timetable,
  last: read LastPlan,
  last_starts: List<Int?>,  // for each request

  // Whether the ranks that stand are packed in the sequence of their old times, whatever the order.
  is_pinned: Bool = false,
}

// `standing_order` is the requests that stand, in the last plan's order. That usually gives them
// their old times again, and they're then left free to trade places. But it may not, as when the
// last plan had to restore a booking, and then they're pinned.
pub fn Keeper.new(
  requests: [Request],
  timetable: Timetable,
  last: LastPlan,
  standing_order: [Size],
) -> Keeper {
  proved require is_by_rank(requests, standing_order)
  claim identical(result.requests, requests)

  var last_starts: List<Int?> = List.filled(requests.size, none)
  for slot in last.slots { last_starts[slot.request] = slot.start }
  var keeper = Keeper { requests, timetable, last, last_starts }
  keeper.is_pinned = not keeper.gives_old_times(standing_order)
  keeper
}

// Whether this order books the requests that stand, and what they wait on, just as they were.
fn Keeper.gives_old_times(self, order: [Size]) -> Bool {
  proved require is_by_rank(@requests, order)

  starts = @pack(order).draft.starts
  every i in 0..starts.size {
    if starts[i] is some(start) {
      @last_starts[i] == start
    } else {
      i >= @last.standing or not @had_booking(i)
    }
  }
}

fn Keeper.had_booking(self, request: Size) -> Bool { @last_starts[request] is not none }

// ## Packing rank by rank

// Each rank has its turns, and is packed again if those have lost a booking that can be restored.
pub fn Keeper.pack(self, order: [Size]) -> Packed {
  from self

  // A carried-over topic has its turn before any new one of the same urgency.
  proved require is_by_rank(@requests, order)

  var draft = Draft(@requests, @timetable, @last_starts), has_restored = false
  for equals in order.chunks_by(i => @requests[i].rank) {
    rank = PackedRank { equals, first_slot: draft.slots.size }
    @give_turns(edit draft, equals)

    // Each round restores a booking, and loses none that the last plan had.
    while @restored_starts(edit draft, rank) is some(starts) {
      draft.take_back(equals, rank.first_slot)
      draft.pack_like(equals, i => starts[i])
      has_restored = true
    }
  }

  Packed(draft, has_restored)
}

// A cheaper look at an order, which restores nothing.
pub fn Keeper.sketch(self, order: [Size]) -> Packed {
  from self
  proved require is_by_rank(@requests, order)

  var draft = Draft(@requests, @timetable, @last_starts)
  for equals in order.chunks_by(i => @requests[i].rank) { @give_turns(edit draft, equals) }
  Packed(draft)
}

fn Keeper.give_turns(self, edit draft: Draft, equals: [Size]) {
  if @is_pinned and equals[0] < @last.standing {
    draft.pack_like(equals, i => @last_starts[i])
  } else {
    draft.give_turns(equals)
  }
}

// ## Restoring a lost booking

// The requests of the rank that was packed last, whose turns made the slots from `first_slot` on.
data PackedRank { equals: [Size], first_slot: Size }

// If the rank has lost a booking, looks for starts that have it back in its old minutes, and lose
// only younger requests that had none. It changes nothing in the draft but its count of steps.
fn Keeper.restored_starts(self, edit draft: Draft, rank: PackedRank) -> List<Size?>? {
  if rank.equals.all(i => draft.is_booked(i) or not @had_booking(i)) { return none }

  // From the oldest on, these are runs of requests that have gained a booking or have lost one. A
  // gain stays ahead of the losses that follow it, so each run of losses needs a trial of its own.
  changed = rank.equals.filter(i => draft.is_booked(i) != @had_booking(i)).sorted()
  var trial = copy draft, staying = List<Size>()
  for run in changed.chunks_by(i => @had_booking(i)) {
    if not @had_booking(run[0]) {
      staying.extend(run)
      continue
    }

    @roll_back(edit trial, draft, rank, edit staying)
    draft.steps = trial.steps
    if run.any(i => trial.is_booked(i)) { return trial.starts }
  }

  none
}

// Books the rank again in `trial`. Those that are `staying` have their times in `draft`, and the
// rest have their old ones, if those are free.
fn Keeper.roll_back(
  self,
  edit trial: Draft,
  draft: Draft,
  rank: PackedRank,
  edit staying: List<Size>,
) {
  had_one = rank.equals.filter(i => @had_booking(i))
  loop {
    trial.take_back(rank.equals, rank.first_slot)
    trial.book_exactly(staying, i => draft.starts[i])
    trial.book_exactly(had_one, i => @last_starts[i])

    // One that can't go back has to stay too, or it would be lost instead. That may be in the way
    // of another's old time, so this goes on until no more are stuck.
    stuck = had_one.filter(i => draft.is_booked(i) and not trial.is_booked(i))
    if stuck.is_empty() { return }
    staying.extend(stuck)
  }
}
