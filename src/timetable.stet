// Who is booked in each of the minutes that are left. Minute 0 is now.

// A set of people, with one bit for each. That's why a team has at most 64 members.
pub type Group = u64

// Those who are `busy` have something on elsewhere, and those who are `away` have left for good.
// Those who are `tentative` count as free until that's confirmed.
data Row { booked: Group = 0, busy: Group = 0, away: Group = 0, tentative: Group = 0 }

// How long a guest who has nothing else to stay for is asked to wait.
const guest_patience = 5

pub type Timetable { rows: List<Row> }

pub fn Timetable.new(minutes: Size) -> Timetable {
  Timetable { rows: List.filled(minutes, Row {}) }
}

pub fn Timetable.size(self) -> Size { @rows.size }

pub fn Timetable.mark_away(edit self, group: Group, from: Size) {
  for minute in from..@rows.size { @rows[minute].away |= group }
}

pub fn Timetable.mark_busy(edit self, group: Group, minute: Size) { @rows[minute].busy |= group }

pub fn Timetable.book(edit self, group: Group, start: Size, minutes: Size) {
  for minute in start..start + minutes { @rows[minute].booked |= group }
}

pub fn Timetable.cancel(edit self, group: Group, start: Size, minutes: Size) {
  for minute in start..start + minutes { @rows[minute].booked &= ~group }
}

pub fn Timetable.book_tentatively(edit self, group: Group, minutes: Size) {
  for minute in 0..minutes { @rows[minute].tentative |= group }
}

pub fn Timetable.confirm_tentative(edit self, except: Group) {
  for edit row in @rows { row.booked |= row.tentative & ~except }
}

// The first minute, from `not_before` on, at which the whole group is free for long enough.
pub fn Timetable.earliest(self, group: Group, minutes: Size, not_before: Size) -> Size? {
  require minutes >= 1
  claim if result is some(start) { not_before <= start and fits(self, group, start, minutes) }
  claim every other in not_before..(result else @rows.size) {
    not fits(self, group, other, minutes)
  }

  var start = not_before
  for minute in not_before..@rows.size {
    // The stretch from `start` is still too short.
    invariant not_before <= start <= minute and minute - start < minutes

    // The group has been free since `start`.
    invariant every free in start..minute { is_free(@rows[free], group) }

    if (@rows[minute].taken() & group) != 0 {
      start = minute + 1
    } else if minute + 1 - start == minutes {
      return start
    }
  }

  none
}

spec fn is_free(row: Row, group: Group) -> Bool {
  ((row.booked | row.busy | row.away) & group) == 0
}

fn Row.taken(self) -> Group { @booked | @busy | @away }

spec fn fits(timetable: Timetable, group: Group, start: Int, minutes: Int) -> Bool {
  0 <= start
    and start + minutes <= timetable.rows.size
    and every minute in start..start + minutes { is_free(timetable.rows[minute], group) }
}

// Who has nothing on, and isn't away, for all of these minutes.
pub fn Timetable.free_during(self, start: Size, minutes: Size) -> Group {
  var taken: Group = 0
  for row in @rows[start..start + minutes] { taken |= row.taken() }
  ~taken
}

// Which of these guests can be asked to stay until `start`: those who are booked later anyway, and
// those with little enough to wait, from now or from their last conversation.
pub fn Timetable.willing_to_wait(self, guests: Group, start: Size) -> Group {
  if start <= guest_patience { return guests }
  var waiting = guests
  for row in @rows[start..] { waiting &= ~row.booked }

  // Item n is those who have been found to wait for more than n minutes.
  var over: [Group; guest_patience + 1] = [0; guest_patience + 1]
  for row in reverse @rows[..start] {
    waiting &= ~row.booked & ~over[guest_patience]
    if waiting == 0 { break }
    idle = waiting & ~row.busy
    for n in reverse 0..guest_patience { over[n + 1] |= over[n] & idle }
    over[0] |= idle
  }

  guests & ~over[guest_patience]
}

// The minutes that people spend idle before their last conversation, added up. Someone who's busy
// elsewhere isn't idle.
pub fn Timetable.waiting(self) -> Int {
  var needed_later: Group = 0, total = 0
  for row in reverse @rows {
    total += (needed_later & ~row.booked & ~row.busy).count_ones()
    needed_later |= row.booked
  }

  total
}
