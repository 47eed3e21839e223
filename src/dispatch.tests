import time
import ./helpers/examples { everyone, names, proposal }
import ./topics { Proposal }

fn new_morning() -> Morning {
  free_until = Map<Text, Minute>.of(everyone, name => (name, 30))
  Morning(time.date(Moment.epoch()), Moment.epoch(), 30, free_until, [])
}

fn numbered(proposals: [Proposal], from: TopicId = 1) -> List<(TopicId, Topic)> {
  List.filled_by(proposals.size, i => (from + i, Topic { proposal: proposals[i], author: "ann" }))
}

test "what's due starts, whoever is needed later waits, and the rest are released" {
  var morning = new_morning()
  pending = numbered([proposal(10, "ann bo", "eli"), proposal(10, "bo cy", "dee", after: [1])])
  expect dispatch(edit morning, pending, [])
    == [Booking { topic: 2, start: 10, essential: names("bo cy"), guests: [] }]
  expect everyone.map(name => morning.status_of(name))
    == [:talking(1), :talking(1), :waiting, :finished, :talking(1), :finished]
}

test "a topic that waits on a running one is planned for its end, and dropped if that isn't settled" {
  var morning = new_morning()
  expect morning.try_start(1, proposal(10, "ann"), [])
  pending = numbered([proposal(5, "bo", after: [1])], from: 2)
  expect dispatch(edit morning, pending, []).map(it => it.start) == [10]
  morning.end(1, :unsettled)
  expect dispatch(edit morning, pending, []).is_empty() and morning.is_over()
}

test "nobody waits for a topic that needs someone who isn't there" {
  var morning = new_morning()
  morning.release("cy")
  pending = numbered([proposal(5, each("ann zed", "ann cy")), proposal(5, "bo", after: [1])])
  expect dispatch(edit morning, pending, []).is_empty() and morning.is_over()
}
