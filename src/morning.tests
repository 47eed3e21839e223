import tzdata
import ./busy { BusyTime }
import ./helpers/examples { busy_time, names, proposal }

// It's 30 minutes long, and Dee has to leave after 10.
fn new_morning() -> Morning {
  free_until = Map<Text, Minute>.of_pairs([("ann", 30), ("bo", 30), ("cy", 30), ("dee", 10)])
  Morning(time.date(Moment.epoch()), Moment.epoch(), 30, free_until, ["Kitchen"])
}

test "a conversation starts only when all its essential people are free" {
  var morning = new_morning()
  expect morning.try_start(1, proposal(5, "ann bo"), [])
  expect not morning.try_start(2, proposal(5, "bo cy"), [])
  expect not morning.try_start(2, proposal(11, "cy dee"), [])
  expect not morning.try_start(2, proposal(5, "cy zed"), [])
  morning.end(1, :settled)
  expect morning.try_start(2, proposal(5, "bo cy"), [])
}

test "only the guests who are free come along" {
  var morning = new_morning()
  expect morning.try_start(1, proposal(5, "ann"), [])
  expect morning.try_start(2, proposal(15, "bo", "ann cy dee"), names("ann cy dee"))
  expect morning.people_in(2) == names("bo cy") and morning.people_in(1) == names("ann")
}

test "nobody is called into a conversation that has a busy minute of theirs" {
  var morning = new_morning(), diary = Diary()
  _ = diary.add(busy_time("bo", 5, 6), ["bo"], morning.date)
  morning.set_busy_times(diary, Zone.new_utc())
  expect not morning.try_start(1, proposal(6, "ann bo"), [])
  expect morning.try_start(1, proposal(6, "ann", "bo"), ["bo"]) and morning.people_in(1) == ["ann"]
  expect morning.try_start(2, proposal(5, "bo"), [])
}

// Bo's busy minutes in a morning of four hours in Berlin, as the first, the last and how many.
fn busy_in_berlin(opened_at: Str, busy: BusyTime) -> (Int?, Int?, Int) {
  berlin = tzdata.load("Europe/Berlin") else panic("it's a zone")
  now = time.parse(opened_at) else panic("it's a time")
  var morning = Morning(berlin.to_local(now).date, now, 240, Map(), []), diary = Diary()
  _ = diary.add(busy, ["bo"], morning.date)
  morning.set_busy_times(diary, berlin)
  minutes = List.filled_by(240, i => i).filter(minute => morning.is_busy_during("bo", minute, 1))
  (minutes.first(), minutes.last(), minutes.size)
}

test "a minute is busy by the team's clock and date as it begins" {
  late = "2027-01-10T23:49:40+01:00"  // a Sunday
  to_midnight = busy_time("bo", 23 * 60 + 55, 24 * 60)
  expect busy_in_berlin(late, BusyTime { ..to_midnight, days: [:sun] }) == (6, 10, 5)
  expect busy_in_berlin(late, BusyTime { ..to_midnight, days: [:sat, :mon] }) == (none, none, 0)
  for (day, expected) in [(10, 0), (11, 10), (18, 0)] {
    dated = BusyTime { ..busy_time("bo", 0, 10), days: none, date: time.Date.of(2027, 1, day) }
    expect busy_in_berlin(late, dated).2 == expected
  }

  // The clocks skip the hour from 02:00 in March, and repeat it in October.
  at_night = busy_time("bo", 2 * 60 + 30, 3 * 60 + 10)
  expect busy_in_berlin("2027-03-28T01:00:00+01:00", at_night) == (60, 69, 10)
  expect busy_in_berlin("2027-10-31T01:00:00+02:00", at_night) == (90, 189, 70)
}

test "someone who is finished is neither needed nor invited" {
  var morning = new_morning()
  morning.release("bo")
  expect not morning.try_start(1, proposal(5, "ann bo"), [])
  expect morning.try_start(1, proposal(5, "ann", "bo"), names("bo"))
  expect morning.status_of("bo") == :finished
}

test "a topic waits until the one before it is settled, and each is discussed once" {
  var morning = new_morning()
  expect morning.try_start(1, proposal(5, "ann"), [])
  expect not morning.try_start(2, proposal(5, "bo", after: [1]), [])
  outcome = each(Outcome.all)
  morning.end(1, outcome)
  expect morning.try_start(2, proposal(5, "bo", after: [1]), []) == (outcome == :settled)
  expect not morning.try_start(1, proposal(5, "ann"), [])
}

test "each group has a place of its own" {
  var morning = new_morning()
  for i, name in names("ann bo cy") { expect morning.try_start(i, proposal(5, name), []) }
  morning.end(0, :settled)
  expect morning.try_start(3, proposal(5, "dee"), [])
  expect morning.conversations.values().map(held => held.place)
    == ["Kitchen", "Huddle 1", "Huddle 2", "Kitchen"]
}

test "the clock counts whole minutes, never goes back, and stops" {
  var morning = new_morning()
  for (elapsed, minute) in [(59s, 0), (61s, 1), (-1h, 1), (10m, 10), (9_000h, 90)] {
    morning.set_clock(Moment.epoch() + elapsed)
    expect morning.minute == minute
  }
}
