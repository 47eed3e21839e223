// A carried-over topic outranks new ones. Most of these compare plans with and without those.
import ./board { Board, Opening }
import ./board_model { Short, Wish, World }
import ./helpers/boards {
  at, board_with, carry_over, end_on_time, morning_of, open, open_with, replanned, run_to_time,
  second_morning, starts,
}
import ./helpers/examples { everyone, proposal }
import ./helpers/samples { Sample, Scale, today }
import ./topics { Urgency }

// ## Examples

test "carried-over topics may trade places to suit a new one, but keep their bookings" {
  leftovers = [proposal(10, "cy bo fay"), proposal(3, "dee cy"), proposal(5, "fay cy")]
  expect starts(second_morning(leftovers, [], 15)) == Map.of_pairs([(2, 0), (1, 3)])
  expect starts(second_morning(leftovers, [proposal(10, "dee eli")], 15))
    == Map.of_pairs([(1, 0), (4, 0), (2, 10)])
}

test "a new topic takes a carried-over one's booking if something of higher rank waits on it" {
  (leftovers, new) = ([proposal(10, "ann")], proposal(10, "ann"))
  for (urgency, booked) in [(Urgency.high, [2, 3]), (:normal, [1, 4])] {
    waiting = proposal(5, "bo", urgency: urgency, after: [2])
    board = second_morning(leftovers, [new, waiting, proposal(15, "bo")], 15)
    expect starts(board).keys().sorted() == booked
  }
}

test "a new topic that overruns keeps its people, even from a carried-over one" {
  leftovers = [proposal(10, "ann"), proposal(10, "ann bo", after: [1])]
  var board = second_morning(leftovers, [proposal(10, "bo")], 20)
  board.end_conversation(1, :settled, at(10, day: 1))
  expect starts(board).get(2) == 10
  board.advance(at(11, day: 1))
  expect not starts(board).has(2)
}

test "a carried-over topic keeps its time from a new one, however its prerequisites are listed" {
  earlier: List<Proposal> = [
    proposal(5, "ann", urgency: :low),
    proposal(5, "ann bo", urgency: :low),
  ]
  var board = board_with(earlier + [proposal(5, "ann", after: each([1, 2], [2, 1]))])
  carry_over(edit board, everyone, 0)
  _ = board.submit(proposal(15, "ann"), "ann", everyone, at(0, day: 1))
  open_with(edit board, Opening { minutes: 15, free_for: Map.of_pairs([("bo", 5)]) }, everyone, 1)
  expect starts(board) == Map.of_pairs([(2, 0), (1, 5), (3, 10)])
}

// Once 5 has begun, 3 and 4 would also fit as they're listed, but 4 would then have Bo in 7's time.
test "prerequisites that were reordered keep their times while the morning goes to plan" {
  var board = board_with([proposal(3, "bo", urgency: :high), proposal(5, "dee", urgency: :high)])
  carry_over(edit board, everyone, 0)
  for wanted in [
    proposal(4, "ann", urgency: :low),
    proposal(2, "ann bo", urgency: :low),
    proposal(3, "ann cy", urgency: :low),
    proposal(1, "ann", urgency: :high, after: [3, 4, 5]),
    proposal(4, "bo dee"),
  ] {
    _ = board.submit(wanted, "ann", everyone, at(0, day: 1))
  }

  carry_over(edit board, everyone, 1)
  open_with(edit board, Opening { minutes: 10, free_for: Map.of_pairs([("cy", 3)]) }, everyone, 2)
  expect starts(board).get(7) == 5 and starts(run_to_time(board)) == starts(board)
}

// Five prerequisites are packed in the order that they're listed, and Bo can't stay for the second.
test "a topic with many prerequisites may fit only once one has begun, and then takes its place by rank" {
  has_many = each(false, true)
  var board = board_with([proposal(5, "ann"), proposal(5, "ann bo"), proposal(5, "ann")])
  for name in ["cy", "dee", "eli"] { _ = board.submit(proposal(5, name), "ann", everyone, at(0)) }

  urgent =
    proposal(5, "ann", urgency: :high, after: [1, 2, 4, 5, 6][..if has_many { 5 } else { 4 }])
  _ = board.submit(urgent, "ann", everyone, at(0))
  carry_over(edit board, everyone, 0)
  open_with(edit board, Opening { minutes: 15, free_for: Map.of_pairs([("bo", 5)]) }, everyone, 1)
  of_ann = [1, 2, 3, 7]
  expect of_ann.map(id => starts(board).get(id) else -1)
    == if has_many { [5, 0, 10, -1] } else { [5, 0, -1, 10] }
  expect of_ann.map(id => starts(run_to_time(board)).get(id) else -1) == [5, 0, -1, 10]
}

test "a carried-over topic that's shortened, or whose prerequisite is, takes its place from a younger one" {
  var board = second_morning(
    [proposal(5, "ann bo", urgency: :high), proposal(11, "ann"), proposal(10, "ann")],
    [proposal(20, "bo")],
    15,
  )
  expect starts(board).keys().sorted() == [1, 3]
  if each(false, true) {
    board.revise(2, proposal(5, "ann", after: [4]), everyone, at(0, day: 1))
    expect starts(board).keys().sorted() == [1, 3]
    board.revise(4, proposal(5, "bo"), everyone, at(0, day: 1))
  } else {
    board.revise(2, proposal(10, "ann"), everyone, at(0, day: 1))
  }

  expect starts(board).has(2) and not starts(board).has(3)
}

test "when time runs short, the oldest carried-over topic keeps its place, even if it was to go last" {
  leftovers = [
    proposal(5, "ann", urgency: :high),
    proposal(10, "ann bo"),
    proposal(5, "ann cy dee"),
  ]
  var board = second_morning(leftovers, [proposal(5, "ann")], 20)
  expect starts(board) == Map.of_pairs([(1, 0), (3, 5), (2, 10)])
  if each(false, true) {
    board.revise(4, proposal(5, "ann", urgency: :high), everyone, at(0, day: 1))
  } else {
    // This gets there before the timer has dealt with the overrun.
    board.withdraw(4, at(6, day: 1))
  }

  expect starts(board).has(2) and not starts(board).has(3)
}

test "leftovers outrank tomorrow's topics of the same urgency, but not more urgent ones" {
  var board = board_with([proposal(10, "ann bo"), proposal(10, "ann bo", after: [1])])
  open(edit board, 10)
  board.end_conversation(1, :settled, at(10))
  expect board.topic(2).carried == 1 and board.topic(2).proposal.after.is_empty()

  // The short new one would mean less waiting if it went first.
  _ = board.submit(proposal(2, "ann cy dee eli"), "ann", everyone, at(2))
  _ = board.submit(proposal(5, "ann fay", urgency: :high), "ann", everyone, at(2))
  open(edit board, 30, day: 1)
  expect morning_of(board).running() == [4]
  expect board.bookings.map(it => (it.topic, it.start)) == [(2, 5), (3, 15)]
}

test "an unsettled topic is carried over, and so is one that waits on it" {
  var board = board_with([proposal(5, "ann"), proposal(5, "bo", after: [1])])
  for day in 0..2 {
    open(edit board, 30, day)
    board.end_conversation(1, :unsettled, at(5, day))
    board.advance(at(6, day))
    expect board.topics.values().map(topic => topic.carried) == [day + 1, day + 1]
  }

  expect board.topic(2).proposal.after == [1]
}

// ## Generated teams

// The topics that outrank a new one of normal urgency.
fn ahead_of_new(board: Board) -> List<TopicId> {
  board.topics.keys().filter(id => {
    topic = board.topics[id]
    topic.proposal.urgency is :high or (topic.proposal.urgency is :normal and topic.carried > 0)
  })
}

// The rest of the topics, apart from any that those wait on, with the latest first.
fn dispensable(board: Board) -> List<TopicId> {
  var needed = Set.of(ahead_of_new(board)), rest = List<TopicId>()
  for id in board.topics.keys().sorted().reversed() {
    if needed.has(id) { needed.extend(board.topics[id].proposal.after) } else { rest.push(id) }
  }

  rest
}

fn without_new(take board: Board) -> Board {
  for id in dispensable(board) { board.withdraw(id, at(0, day: today)) }
  board
}

fn booked_among(ids: [TopicId], board: Board) -> List<TopicId> {
  booked = starts(board)
  ids.filter(id => booked.has(id))
}

test "a morning opens with the same carried-over topics booked, with or without the new ones" {
  set_time_limit(120s)
  scale = each(Scale.all)
  for seed in 0..scale.samples {
    sample = Sample(scale, seed)
    ahead = ahead_of_new(sample.board)
    if ahead.is_empty() { continue }
    expect booked_among(ahead, sample.opened(sample.board))
      == booked_among(ahead, sample.opened(without_new(sample.board)))
  }
}

test "after an early end, an overrun or a change of free time, a replan books the same ones too" {
  set_time_limit(120s)
  scale = each(Scale.all)
  for seed in 0..scale.samples {
    var sample = Sample(scale, seed), board = sample.opened(sample.board)
    for _ in 0..3 {
      var changed = copy morning_of(board)
      id = sample.rng.choice(changed.running()) else break
      now = changed.time_of(changed.minute + sample.rng.below(6))
      changed.set_clock(now)
      changed.set_free_for(changed.people_in(id)[0], sample.rng.below(scale.minutes))
      changed.end(id, :settled)
      (with_new, without) =
        (replanned(board, changed), replanned(board, changed, dispensable(board)))
      expect ahead_of_new(board).all(it => with_new.has(it) == without.has(it))
      board.end_conversation(id, :settled, now)
    }
  }
}

// Whether the same carried-over topics among `ahead` are booked. That may only change from the rank
// at which a topic with over four prerequisites gains a booking, as in the example above.
fn books_the_same(ahead: [TopicId], before: Board, after: Board) -> Bool {
  (was, now) = (booked_among(ahead, before), booked_among(ahead, after))
  changed = before.ranked_ids().filter(id => was.has(id) != now.has(id))
  first = changed.find_where(id => before.topics[id].carried > 0) else return true
  changed[..=first].any(id => now.has(id) and prerequisites_of(before, id).size > 4)
}

fn prerequisites_of(board: Board, id: TopicId) -> List<TopicId> {
  Set.of(board.topics[id].proposal.after.flat_map(it => prerequisites_of(board, it) + [it])).keys()
}

test "a morning that runs to time holds the same carried-over topics, with or without new ones" {
  set_time_limit(120s)
  scale = each(Scale.all)
  for seed in 0..scale.samples {
    sample = Sample(scale, seed)
    ahead = ahead_of_new(sample.board)
    if ahead.is_empty() { continue }
    before = sample.opened(sample.board)
    for board in [sample.board, without_new(sample.board)] {
      expect books_the_same(ahead, before, run_to_time(sample.opened(board)))
    }
  }
}

test "submitting, revising or withdrawing a new topic during a morning leaves the carried-over ones booked" {
  set_time_limit(120s)
  scale = each(Scale.all)
  for seed in 0..scale.samples {
    var sample = Sample(scale, seed), board = sample.opened(sample.board)
    for _ in 0..sample.rng.below(3) { end_on_time(edit board) }
    if not board.is_under_way() { continue }
    now = morning_of(board).time_of(morning_of(board).minute)
    ahead = ahead_of_new(board)
    before = copy board

    id = board.submit(sample.draw(:normal), "person 0", sample.members, now)
    expect books_the_same(ahead, before, board)
    if board.progress_of(id) is not :open { continue }
    board.revise(id, sample.draw(:normal), sample.members, now)
    expect books_the_same(ahead, before, board)
    if board.progress_of(id) is not :open { continue }
    board.withdraw(id, now)
    expect books_the_same(ahead, before, board)
  }
}

// The topics wait on nothing, since one that does may bring a new topic forward with it.
test "new topics never make a carried-over one of the same urgency miss its turn" (
  leftovers: List<Wish>,
  new: List<Wish>,
  length: Short,
) {
  var world = World {}
  for wish in leftovers.first_items(6) {
    world.play(:submit(Wish { ..wish, urgency: :normal, after: none }))
  }

  if world.board.topics.is_empty() { return }
  carry_over(edit world.board, everyone, 0)
  world.now = at(0, day: 1)
  carried = world.board.topics.keys()
  for wish in new.first_items(6) {
    world.play(:submit(Wish { ..wish, urgency: :normal, after: none }))
  }

  world.open(length * 2)

  // At each minute that a carried-over topic isn't booked to start, though it could have been,
  // another carried-over one has its people.
  slots = starts(world.board)
  for id in carried {
    wanted = world.owed[id]
    for minute in 0..(slots.get(id) else length * 2 - wanted.minutes + 1) {
      expect carried.any(other => {
        other != id
          and slots.get(other) is some(start)
          and start < minute + wanted.minutes
          and minute < start + world.owed[other].minutes
          and world.owed[other].essential.any(name => wanted.essential.has(name))
      })
    }
  }

  // Later plans may reorder them, but only give one up for an older one.
  held = starts(run_to_time(world.board))
  expect carried.map(id => held.has(id)) >= carried.map(id => slots.has(id))
}
