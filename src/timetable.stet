// Who is booked in each of the minutes that are left. Minute 0 is now.

// A set of people, with one bit for each. That's why a team has at most 64 members.
pub type Group = u64

data Row { busy: Group = 0, away: Group = 0 }

pub type Timetable { rows: List<Row> }

pub fn Timetable.new(minutes: Size) -> Timetable {
  Timetable { rows: List.filled(minutes, Row {}) }
}

pub fn Timetable.size(self) -> Size { @rows.size }

pub fn Timetable.mark_away(edit self, group: Group, from: Size) {
  for minute in from..@rows.size { @rows[minute].away |= group }
}

pub fn Timetable.book(edit self, group: Group, start: Size, minutes: Size) {
  for minute in start..start + minutes { @rows[minute].busy |= group }
}

pub fn Timetable.cancel(edit self, group: Group, start: Size, minutes: Size) {
  for minute in start..start + minutes { @rows[minute].busy &= ~group }
}

// The first minute, from `not_before` on, at which the whole group is free for long enough.
pub fn Timetable.earliest(self, group: Group, minutes: Size, not_before: Size) -> Size? {
  require minutes >= 1
  claim if result is some(start) { not_before <= start and fits(self, group, start, minutes) }
  claim every other in not_before..(result else @rows.size) {
    not fits(self, group, other, minutes)
  }

  var start = not_before
  for minute in not_before..@rows.size {
    invariant not_before <= start <= minute and minute - start < minutes

    // The group has been free since `start`.
    invariant every free in start..minute { is_free(@rows[free], group) }

    if ((@rows[minute].busy | @rows[minute].away) & group) != 0 {
      start = minute + 1
    } else if minute + 1 - start == minutes {
      return start
    }
  }

  none
}

spec fn is_free(row: Row, group: Group) -> Bool { ((row.busy | row.away) & group) == 0 }

spec fn fits(timetable: Timetable, group: Group, start: Int, minutes: Int) -> Bool {
  0 <= start
    and start + minutes <= timetable.rows.size
    and every minute in start..start + minutes { is_free(timetable.rows[minute], group) }
}

// Who has nothing on, and isn't away, for all of these minutes.
pub fn Timetable.free_during(self, start: Size, minutes: Size) -> Group {
  var taken: Group = 0
  for row in @rows[start..start + minutes] { taken |= row.busy | row.away }
  ~taken
}

// Who has something on in this minute or a later one.
pub fn Timetable.booked_from(self, minute: Size) -> Group {
  var booked: Group = 0
  for row in @rows[minute..] { booked |= row.busy }
  booked
}

// The minutes that people spend idle before their last conversation, added up.
pub fn Timetable.waiting(self) -> Int {
  var needed_later: Group = 0, total = 0
  for row in reverse @rows {
    total += (needed_later & ~row.busy).count_ones()
    needed_later |= row.busy
  }

  total
}
