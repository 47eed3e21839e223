import ./examples { names, proposal }

// It's 30 minutes long, and Dee has to leave after 10.
fn new_morning() -> Morning {
  free_until = Map<Text, Minute>.of_pairs([("ann", 30), ("bo", 30), ("cy", 30), ("dee", 10)])
  Morning(time.date(Moment.epoch()), Moment.epoch(), 30, free_until, ["Kitchen"])
}

test "a conversation starts only when all its essential people are free" {
  var morning = new_morning()
  expect morning.try_start(1, proposal(5, "ann bo"), [])
  expect not morning.try_start(2, proposal(5, "bo cy"), [])
  expect not morning.try_start(2, proposal(11, "cy dee"), [])
  expect not morning.try_start(2, proposal(5, "cy zed"), [])
  morning.end(1, :settled)
  expect morning.try_start(2, proposal(5, "bo cy"), [])
}

test "only the guests who are free come along" {
  var morning = new_morning()
  expect morning.try_start(1, proposal(5, "ann"), [])
  expect morning.try_start(2, proposal(15, "bo", "ann cy dee"), names("ann cy dee"))
  expect morning.people_in(2) == names("bo cy") and morning.people_in(1) == names("ann")
}

test "someone who is finished is neither needed nor invited" {
  var morning = new_morning()
  morning.release("bo")
  expect not morning.try_start(1, proposal(5, "ann bo"), [])
  expect morning.try_start(1, proposal(5, "ann", "bo"), names("bo"))
  expect morning.status_of("bo") == :finished
}

test "a topic waits until the one before it is settled, and each is discussed once" {
  var morning = new_morning()
  expect morning.try_start(1, proposal(5, "ann"), [])
  expect not morning.try_start(2, proposal(5, "bo", after: [1]), [])
  outcome = each(Outcome.all)
  morning.end(1, outcome)
  expect morning.try_start(2, proposal(5, "bo", after: [1]), []) == (outcome == :settled)
  expect not morning.try_start(1, proposal(5, "ann"), [])
}

test "each group has a place of its own" {
  var morning = new_morning()
  for i, name in names("ann bo cy") { expect morning.try_start(i, proposal(5, name), []) }
  morning.end(0, :settled)
  expect morning.try_start(3, proposal(5, "dee"), [])
  expect morning.conversations.values().map(held => held.place)
    == ["Kitchen", "Huddle 1", "Huddle 2", "Kitchen"]
}

test "the clock counts whole minutes, never goes back, and stops" {
  var morning = new_morning()
  for (elapsed, minute) in [(59s, 0), (61s, 1), (-1h, 1), (10m, 10), (9_000h, 90)] {
    morning.set_clock(Moment.epoch() + elapsed)
    expect morning.minute == minute
  }
}
