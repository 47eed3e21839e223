import random

// The minutes that one person would wait for a seat at `start`, counted one by one.
fn plain_wait(timetable: Timetable, person: Group, start: Size) -> Int {
  var waited = 0
  for minute, row in timetable.rows {
    if (row.booked & person) != 0 {
      waited = 0
    } else if minute < start and (row.busy & person) == 0 {
      waited += 1
    }
  }

  waited
}

test "a guest is asked to wait five minutes at most, not counting busy ones" {
  var rng = random.new(1)
  for _ in 0..2000 {
    var timetable = Timetable(20)
    for _ in 0..rng.below(6) { timetable.book(u64(rng.below(16)), rng.below(19), 2) }
    for _ in 0..rng.below(30) { timetable.mark_busy(u64(rng.below(16)), rng.below(20)) }
    (guests, start) = (u64(rng.below(16)), rng.below(20))
    var expected: Group = 0
    for bit in 0..4 {
      if plain_wait(timetable, u64(1) << bit, start) <= 5 { expected |= guests & (u64(1) << bit) }
    }

    expect timetable.willing_to_wait(guests, start) == expected
  }
}
