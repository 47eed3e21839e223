// The times when a team's members are busy elsewhere.
import error
import json { Json }
import time
import zone { LocalTime }
import server/store
import ./refusals { check_in_team, invalid }

pub const max_per_person = 20

type MinuteOfDay = Int where 0 <= it <= 24 * 60

// A time on the team's clock, from "00:00" to "24:00".
pub data ClockTime { minute: MinuteOfDay }

pub ClockTime is Shown {
  fn text(self) -> Text { "{(@minute / 60).zero_pad(2)}:{(@minute % 60).zero_pad(2)}" }
}

pub ClockTime is FromText {
  misfit = "must be a time, such as 09:45"

  fn read(text: Str) -> ClockTime? {
    if text.size != 5 or text.bytes[2] != ':' { return none }
    (hour, minute) = (try text.bytes[..2].to_u64(), try text.bytes[3..].to_u64())
    if minute >= 60 { return none }
    ClockTime { minute: try MinuteOfDay.of(Int(hour) * 60 + Int(minute)) }
  }
}

pub type Weekday = mon | tue | wed | thu | fri | sat | sun
pub Weekday is Json

// It has either a `date`, or the `days` on which it repeats.
pub data BusyTime {
  name: Text,
  from: ClockTime,
  until: ClockTime,
  date: time.Date? = none,
  days: List<Weekday>? = none,
}

pub BusyTime is Json

fn BusyTime.is_past(self, today: time.Date) -> Bool { @date is some(date) and date < today }

fn BusyTime.covers(self, clock: LocalTime) -> Bool {
  is_that_day = @date == clock.date
    or (@days is some(days) and days.any(day => Int(day) + 1 == clock.date.weekday()))
  is_that_day and @from.minute <= clock.time.hour * 60 + clock.time.minute < @until.minute
}

// `members` is the names of everyone in the team.
fn BusyTime.check(self, members: [Text], today: time.Date) {
  check_in_team(@name, members, "name")
  if @until.minute <= @from.minute { fail invalid("until", "It has to end after it begins.") }
  if (@date is none) == (@days is none) { fail invalid("date", "Give either a date or days.") }
  if @is_past(today) { fail invalid("date", "That date is past.") }
  if @days is some(days) and (days.is_empty() or Set.of(days).size < days.size) {
    fail invalid("days", "Name at least one day, and none twice.")
  }
}

// Busy times are numbered within their team, in the order that they're added.
pub type BusyId = Int

// A busy time that's past may still be in `times`, but nothing shows it or counts it.
pub type Diary { times: Map<BusyId, BusyTime> = Map(), last_id: BusyId = 0 }
  // A number is never used again.
  claim every id, _ in @times { id <= @last_id }
  claim every method { @last_id >= old @last_id }

pub Diary is store.Row

pub fn Diary.new() -> Diary { Diary {} }

pub fn Diary.ids(self, today: time.Date) -> List<BusyId> {
  @times.keys().filter(id => not @times[id].is_past(today))
}

pub fn Diary.get(self, id: BusyId, today: time.Date) -> BusyTime {
  found = error.found(@times.get(id))
  if found.is_past(today) { fail error.not_found() }
  found
}

pub spec fn Diary.has_busy(self, name: Str, clock: LocalTime) -> Bool {
  any _, busy in @times { busy.name == name and busy.covers(clock) }
}

// For each person, the positions of the readings of the team's clock at which they're busy.
pub fn Diary.busy_at(self, clock: [LocalTime]) -> Map<Text, Set<Int>> {
  claim every name: Text {
    every at in 0..clock.size {
      (result.get(name) is some(positions) and positions.has(at)) == @has_busy(name, clock[at])
    }
  }

  var found = Map<Text, Set<Int>>()
  for _, busy in @times {
    invariant every name, positions in found {
      every at in 0..clock.size { positions.has(at) == @has_busy(name, clock[at]) }
    }

    if not found.has(busy.name) { found[busy.name] = @positions_for(busy.name, clock) }
  }

  found
}

fn Diary.positions_for(self, name: Str, clock: [LocalTime]) -> Set<Int> {
  claim every at in 0..clock.size { result.has(at) == @has_busy(name, clock[at]) }

  own = @times.values().filter(it => it.name == name)
  var found = Set<Int>()
  for at, reading in clock {
    if own.any(it => it.covers(reading)) { _ = found.add(at) }
  }

  found
}

pub fn Diary.add(edit self, take wanted: BusyTime, members: [Text], today: time.Date) -> BusyId {
  claim if succeeds { result > old @last_id and result == @last_id }

  wanted.check(members, today)
  if @times.count((_, it) => it.name == wanted.name and not it.is_past(today)) >= max_per_person {
    fail error.conflict("They have too many busy times.", code: "too_many_busy_times")
  }

  @last_id += 1
  @times[@last_id] = wanted
  @last_id
}

pub fn Diary.remove(edit self, id: BusyId) { @times.retain((other, _) => other != id) }

pub fn Diary.has_any_of(self, name: Str) -> Bool { @times.any((_, it) => it.name == name) }

pub fn Diary.remove_all_of(edit self, name: Str) { @times.retain((_, it) => it.name != name) }

pub fn Diary.remove_past(edit self, today: time.Date) {
  @times.retain((_, it) => not it.is_past(today))
}
