// Compares plans, to see who loses a booking: with and without the new topics, before and after
// time is freed, and with and without guests.
import random { Rng }
import zone { Zone }
import ./board { Board, FreeMinutes, Opening }
import ./helpers/boards {
  at, board_with, carry_over, end_on_time, morning_of, open, open_with, replanned, run_to_time,
  starts,
}
import ./helpers/examples { busy_time, everyone, proposal }
import ./topics { Minutes, Urgency }

// ## Examples

fn second_morning(leftovers: [Proposal], new: [Proposal], minutes: Minutes) -> Board {
  var board = board_with(leftovers)
  carry_over(edit board, everyone, 0)
  for wanted in new { _ = board.submit(wanted, "ann", everyone, at(0, day: 1)) }
  open(edit board, minutes, day: 1)
  board
}

test "carried-over topics may trade places to suit a new one, but keep their bookings" {
  leftovers = [proposal(10, "cy bo fay"), proposal(3, "dee cy"), proposal(5, "fay cy")]
  expect starts(second_morning(leftovers, [], 15)) == Map.of_pairs([(2, 0), (1, 3)])
  expect starts(second_morning(leftovers, [proposal(10, "dee eli")], 15))
    == Map.of_pairs([(1, 0), (4, 0), (2, 10)])
}

test "a new topic takes a carried-over one's booking if something of higher rank waits on it" {
  (leftovers, new) = ([proposal(10, "ann")], proposal(10, "ann"))
  for (urgency, booked) in [(Urgency.high, [2, 3]), (:normal, [1, 4])] {
    waiting = proposal(5, "bo", urgency: urgency, after: [2])
    board = second_morning(leftovers, [new, waiting, proposal(15, "bo")], 15)
    expect starts(board).keys().sorted() == booked
  }
}

test "a new topic that overruns keeps its people, even from a carried-over one" {
  leftovers = [proposal(10, "ann"), proposal(10, "ann bo", after: [1])]
  var board = second_morning(leftovers, [proposal(10, "bo")], 20)
  board.end_conversation(1, :settled, at(10, day: 1))
  expect starts(board).get(2) == 10
  board.advance(at(11, day: 1))
  expect not starts(board).has(2)
}

test "a carried-over topic keeps its time from a new one, however its prerequisites are listed" {
  earlier: List<Proposal> = [
    proposal(5, "ann", urgency: :low),
    proposal(5, "ann bo", urgency: :low),
  ]
  var board = board_with(earlier + [proposal(5, "ann", after: each([1, 2], [2, 1]))])
  carry_over(edit board, everyone, 0)
  _ = board.submit(proposal(15, "ann"), "ann", everyone, at(0, day: 1))
  open_with(edit board, Opening { minutes: 15, free_for: Map.of_pairs([("bo", 5)]) }, everyone, 1)
  expect starts(board) == Map.of_pairs([(2, 0), (1, 5), (3, 10)])
}

// Once 5 has begun, 3 and 4 would also fit as they're listed, but 4 would then have Bo in 7's time.
test "prerequisites that were reordered keep their times while the morning goes to plan" {
  var board = board_with([proposal(3, "bo", urgency: :high), proposal(5, "dee", urgency: :high)])
  carry_over(edit board, everyone, 0)
  for wanted in [
    proposal(4, "ann", urgency: :low),
    proposal(2, "ann bo", urgency: :low),
    proposal(3, "ann cy", urgency: :low),
    proposal(1, "ann", urgency: :high, after: [3, 4, 5]),
    proposal(4, "bo dee"),
  ] {
    _ = board.submit(wanted, "ann", everyone, at(0, day: 1))
  }

  carry_over(edit board, everyone, 1)
  open_with(edit board, Opening { minutes: 10, free_for: Map.of_pairs([("cy", 3)]) }, everyone, 2)
  expect starts(board).get(7) == 5 and starts(run_to_time(board)) == starts(board)
}

// Five prerequisites are packed in the order that they're listed, and Bo can't stay for the second.
test "a topic with many prerequisites may fit only once one has begun, and then takes its place by rank" {
  has_many = each(false, true)
  var board = board_with([proposal(5, "ann"), proposal(5, "ann bo"), proposal(5, "ann")])
  for name in ["cy", "dee", "eli"] { _ = board.submit(proposal(5, name), "ann", everyone, at(0)) }

  urgent =
    proposal(5, "ann", urgency: :high, after: [1, 2, 4, 5, 6][..if has_many { 5 } else { 4 }])
  _ = board.submit(urgent, "ann", everyone, at(0))
  carry_over(edit board, everyone, 0)
  open_with(edit board, Opening { minutes: 15, free_for: Map.of_pairs([("bo", 5)]) }, everyone, 1)
  of_ann = [1, 2, 3, 7]
  expect of_ann.map(id => starts(board).get(id) else -1)
    == if has_many { [5, 0, 10, -1] } else { [5, 0, -1, 10] }
  expect of_ann.map(id => starts(run_to_time(board)).get(id) else -1) == [5, 0, -1, 10]
}

test "a carried-over topic that's shortened, or whose prerequisite is, takes its place from a younger one" {
  var board = second_morning(
    [proposal(5, "ann bo", urgency: :high), proposal(11, "ann"), proposal(10, "ann")],
    [proposal(20, "bo")],
    15,
  )
  expect starts(board).keys().sorted() == [1, 3]
  if each(false, true) {
    board.revise(2, proposal(5, "ann", after: [4]), everyone, at(0, day: 1))
    expect starts(board).keys().sorted() == [1, 3]
    board.revise(4, proposal(5, "bo"), everyone, at(0, day: 1))
  } else {
    board.revise(2, proposal(10, "ann"), everyone, at(0, day: 1))
  }

  expect starts(board).has(2) and not starts(board).has(3)
}

test "a carried-over topic that an early end makes room for takes its place from a younger one" {
  var board = second_morning(
    [proposal(5, "ann", urgency: :high), proposal(11, "ann"), proposal(10, "ann")],
    [],
    15,
  )
  board.end_conversation(1, :settled, at(4, day: 1))
  expect starts(board) == Map.of_pairs([(1, 0), (2, 4)])
}

test "an early end brings an urgent topic forward, even if that costs a carried-over one its booking" {
  urgent = [proposal(10, "ann", urgency: :high), proposal(5, "ann bo", urgency: :high, after: [1])]
  leftovers = [proposal(5, "cy"), proposal(5, "bo cy", after: [3]), proposal(5, "cy", after: [4])]
  var board = second_morning(urgent[..] + leftovers, [], 15)
  expect starts(board).get(2) == 10 and starts(board).get(5) == 10
  board.end_conversation(1, :settled, at(3, day: 1))
  expect starts(board).get(2) == 3 and not starts(board).has(5)
}

test "when an urgent topic drops out, its time goes to the oldest carried-over one that fits" {
  urgent = [proposal(5, "ann", urgency: :high), proposal(4, "ann", urgency: :high, after: [1])]
  var board = second_morning(urgent + [proposal(11, "ann"), proposal(7, "ann")], [], 16)
  expect starts(board).keys().sorted() == [1, 2, 4]
  now = at(5, day: 1)
  match each(0..3) {
    0 => board.end_conversation(1, :unsettled, now)
    1 => board.revise(2, proposal(4, "ann", urgency: :low), everyone, now)
    else => board.withdraw(2, now)
  }

  expect starts(board).keys().sorted() == [1, 3]
}

test "when time runs short, the oldest carried-over topic keeps its place, even if it was to go last" {
  leftovers = [
    proposal(5, "ann", urgency: :high),
    proposal(10, "ann bo"),
    proposal(5, "ann cy dee"),
  ]
  var board = second_morning(leftovers, [proposal(5, "ann")], 20)
  expect starts(board) == Map.of_pairs([(1, 0), (3, 5), (2, 10)])
  if each(false, true) {
    board.revise(4, proposal(5, "ann", urgency: :high), everyone, at(0, day: 1))
  } else {
    // This gets there before the timer has dealt with the overrun.
    board.withdraw(4, at(6, day: 1))
  }

  expect starts(board).has(2) and not starts(board).has(3)
}

// ## Generated teams

// There's far too little time for the topics. A large team uses up the search's budget before or
// during its new topics, and the largest does so on its carried-over ones.
table Scale | people: Int | leftovers: Int | new: Int | minutes: Minutes | busy: Int
    | samples: Int {
  everyday    | 6  | 8   | 4  | 20 | 0 | 1000
  interrupted | 6  | 8   | 4  | 25 | 6 | 1000
  mostly_new  | 6  | 4   | 10 | 40 | 2 | 500
  large       | 16 | 40  | 40 | 30 | 0 | 6
  largest     | 64 | 100 | 90 | 30 | 0 | 2
}

// A team whose morning is about to open.
type Sample {
  rng: Rng,
  members: List<Text>,
  has_prerequisites: Bool,
  board: Board = Board(),
  opening: Opening,
}

const today = 2

fn Sample.new(scale: Scale, seed: Int) -> Sample {
  has_urgencies = seed % 3 == 2
  var sample = Sample {
    rng: random.new(seed),
    members: List.filled_by(scale.people, i => "person {i}"),
    has_prerequisites: seed % 2 == 1,
    opening: Opening { minutes: scale.minutes },
  }

  // A few of the leftovers are carried over twice.
  older = 1 + sample.rng.below(scale.leftovers / 4)
  for day, count in [older, scale.leftovers - older, scale.new] {
    for _ in 0..count {
      wanted = sample.draw(if has_urgencies { Urgency.all[sample.rng.below(3)] } else { :normal })
      _ = sample.board.submit(wanted, "person 0", sample.members, at(0, day))
    }

    if day < today { carry_over(edit sample.board, sample.members, day) }
  }

  for name in sample.members {
    if sample.rng.below(4) == 0 {
      sample.opening.free_for[name] = sample.rng.below(scale.minutes)
    }
  }

  for _ in 0..scale.busy {
    from = 9 * 60 - 5 + sample.rng.below(scale.minutes)
    busy = busy_time(
      sample.members[sample.rng.below(scale.people)],
      from,
      from + 1 + sample.rng.below(15),
    )
    _ = sample.board.add_busy_time(busy, sample.members, Zone.new_utc(), at(0, day: today))
  }

  sample
}

fn Sample.draw(edit self, urgency: Urgency) -> Proposal {
  var people = copy @members, earlier = @board.topics.keys()
  @rng.shuffle(edit people)
  @rng.shuffle(edit earlier)
  Proposal {
    title: "A topic",
    minutes: 1 + @rng.below(10),
    urgency,
    essential: people[..1 + @rng.below(3)],
    optional: people.last_items(@rng.below(3)),
    after: earlier.first_items(if @has_prerequisites { [0, 0, 0, 1, 2][@rng.below(5)] } else { 0 }),
  }
}

fn Sample.opened(self, take board: Board) -> Board {
  open_with(edit board, @opening, @members, today)
  board
}

// The topics that outrank a new one of normal urgency.
fn ahead_of_new(board: Board) -> List<TopicId> {
  board.topics.keys().filter(id => {
    topic = board.topics[id]
    topic.proposal.urgency is :high or (topic.proposal.urgency is :normal and topic.carried > 0)
  })
}

// The rest of the topics, apart from any that those wait on, with the latest first.
fn dispensable(board: Board) -> List<TopicId> {
  var needed = Set.of(ahead_of_new(board)), rest = List<TopicId>()
  for id in board.topics.keys().sorted().reversed() {
    if needed.has(id) { needed.extend(board.topics[id].proposal.after) } else { rest.push(id) }
  }

  rest
}

fn without_new(take board: Board) -> Board {
  for id in dispensable(board) { board.withdraw(id, at(0, day: today)) }
  board
}

fn booked_among(ids: [TopicId], board: Board) -> List<TopicId> {
  booked = starts(board)
  ids.filter(id => booked.has(id))
}

test "a morning opens with the same carried-over topics booked, with or without the new ones" {
  set_time_limit(120s)
  scale = each(Scale.all)
  for seed in 0..scale.samples {
    sample = Sample(scale, seed)
    ahead = ahead_of_new(sample.board)
    if ahead.is_empty() { continue }
    expect booked_among(ahead, sample.opened(sample.board))
      == booked_among(ahead, sample.opened(without_new(sample.board)))
  }
}

test "after an early end, an overrun or a change of free time, a replan books the same ones too" {
  set_time_limit(120s)
  scale = each(Scale.all)
  for seed in 0..scale.samples {
    var sample = Sample(scale, seed), board = sample.opened(sample.board)
    for _ in 0..3 {
      var changed = copy morning_of(board)
      id = sample.rng.choice(changed.running()) else break
      now = changed.time_of(changed.minute + sample.rng.below(6))
      changed.set_clock(now)
      changed.set_free_for(changed.people_in(id)[0], sample.rng.below(scale.minutes))
      changed.end(id, :settled)
      (with_new, without) =
        (replanned(board, changed), replanned(board, changed, dispensable(board)))
      expect ahead_of_new(board).all(it => with_new.has(it) == without.has(it))
      board.end_conversation(id, :settled, now)
    }
  }
}

// Whether the same carried-over topics among `ahead` are booked. That may only change from the rank
// at which a topic with over four prerequisites gains a booking, as in the example above.
fn books_the_same(ahead: [TopicId], before: Board, after: Board) -> Bool {
  (was, now) = (booked_among(ahead, before), booked_among(ahead, after))
  changed = before.ranked_ids().filter(id => was.has(id) != now.has(id))
  first = changed.find_where(id => before.topics[id].carried > 0) else return true
  changed[..=first].any(id => now.has(id) and prerequisites_of(before, id).size > 4)
}

fn prerequisites_of(board: Board, id: TopicId) -> List<TopicId> {
  Set.of(board.topics[id].proposal.after.flat_map(it => prerequisites_of(board, it) + [it])).keys()
}

test "a morning that runs to time holds the same carried-over topics, with or without new ones" {
  set_time_limit(120s)
  scale = each(Scale.all)
  for seed in 0..scale.samples {
    sample = Sample(scale, seed)
    ahead = ahead_of_new(sample.board)
    if ahead.is_empty() { continue }
    before = sample.opened(sample.board)
    for board in [sample.board, without_new(sample.board)] {
      expect books_the_same(ahead, before, run_to_time(sample.opened(board)))
    }
  }
}

test "when someone comes back on time, nothing moves, and no booking is ever left to run late" {
  var returns = 0
  for seed in 0..Scale.interrupted.samples {
    var sample = Sample(:interrupted, seed), board = sample.opened(sample.board)
    while board.is_under_way() {
      before = copy board
      end_on_time(edit board)
      expect before.bookings.all(it => it.start >= morning_of(board).minute)
      if morning_of(before).running().all(id => morning_of(board).is_running(id)) {
        expect starts(board) == starts(before)

        // The timer never goes off for nothing. If nobody has come back, a guest has left.
        (was, latest) = (morning_of(before), morning_of(board))
        if latest.running().size > was.running().size {
          returns += 1
        } else {
          expect was.running().any(id => latest.people_in(id).size < was.people_in(id).size)
        }
      }
    }
  }

  expect returns >= 500
}

test "submitting, revising or withdrawing a new topic during a morning leaves the carried-over ones booked" {
  set_time_limit(120s)
  scale = each(Scale.all)
  for seed in 0..scale.samples {
    var sample = Sample(scale, seed), board = sample.opened(sample.board)
    for _ in 0..sample.rng.below(3) { end_on_time(edit board) }
    if not board.is_under_way() { continue }
    now = morning_of(board).time_of(morning_of(board).minute)
    ahead = ahead_of_new(board)
    before = copy board

    id = board.submit(sample.draw(:normal), "person 0", sample.members, now)
    expect books_the_same(ahead, before, board)
    if board.progress_of(id) is not :open { continue }
    board.revise(id, sample.draw(:normal), sample.members, now)
    expect books_the_same(ahead, before, board)
    if board.progress_of(id) is not :open { continue }
    board.withdraw(id, now)
    expect books_the_same(ahead, before, board)
  }
}

// ## Freeing time

// Frees some time before anything is next due. Returns false if that's refused.
fn Sample.free_time(edit self, edit board: Board) -> Bool {
  latest = copy morning_of(board)
  due = (
    latest.running().map(id => latest.conversations[id].end) + board.bookings.map(it => it.start)
  )
  var now = latest.time_of(latest.minute + @rng.below((due.min() else 0) - latest.minute + 1))
  if board.next_review() is some(review) and review <= now { now = review - 1s }
  name = @members[@rng.below(@members.size)]
  {
    match @rng.below(8) {
      0 => board.withdraw(@rng.choice(board.topics.keys()) else return false, now)
      1 => board.step_out(name, now)
      2 => board.set_free_for(name, 240, now)
      3 => {
        id = @rng.choice(board.diary.ids(latest.date)) else return false
        board.remove_busy_time(id, Zone.new_utc(), now)
      }
      else => board.end_conversation(@rng.choice(latest.running()) else return false, :settled, now)
    }
  } catch _ {
    return false
  }

  true
}

// The topics that are now in the way of this one's old booking: those that have some of its people
// in its minutes, and those that it waits on and that wouldn't be over in time.
fn in_the_way_of(id: TopicId, before: Board, now: Map<TopicId, Int>) -> List<TopicId> {
  start = before.bookings.first_where(it => it.topic == id)?.start else return []
  wanted = before.topics[id].proposal
  before.topics.keys().filter(other => {
    rival = before.topics[other].proposal
    if other == id or morning_of(before).conversations.has(other) { return false }
    begins = now.get(other) else return wanted.after.has(other)
    shares_someone = rival.essential.any(name => wanted.essential.has(name))
    start < begins + rival.minutes
      and (wanted.after.has(other) or (shares_someone and begins < start + wanted.minutes))
  })
}

// Whether a topic's time went to one of higher rank or to an older equal that had no booking, or to
// what those wait on. That may be at one remove or more, if the topic that has it was moved in
// turn.
fn gave_way(lost: TopicId, before: Board, after: Board) -> Bool {
  (was, now, rank) = (starts(before), starts(after), before.topics[lost].rank())
  var found = in_the_way_of(lost, before, now), visited = 0
  while found.get(visited) is some(id) {
    other = before.topics[id].rank()
    if other < rank or (other == rank and id < lost and now.has(id) and not was.has(id)) {
      return true
    }

    waiting =
      after.bookings.map(it => it.topic).filter(it => after.topics[it].proposal.after.has(id))
    for next in in_the_way_of(id, before, now) + waiting { _ = found.push_unique(next) }
    visited += 1
  }

  false
}

test "freeing time never costs a topic its booking, except to one that's ahead of it" {
  set_time_limit(120s)
  scale = each(Scale.all)
  for seed in 0..scale.samples {
    var sample = Sample(scale, seed), board = sample.opened(sample.board)
    for _ in 0..8 {
      if not board.is_under_way() { break }
      before = copy board
      if not sample.free_time(edit board) {
        board = copy before
        end_on_time(edit board)
      }

      now = starts(board)
      lost =
        before.bookings.map(it => it.topic).filter(id => board.topics.has(id) and not now.has(id))
      expect lost.all(id => gave_way(id, before, board))
    }
  }
}

// ## Guests

test "a morning opens with the same topics at the same times as it would if nobody were optional" {
  set_time_limit(120s)
  scale = each(Scale.all)
  for seed in 0..scale.samples {
    sample = Sample(scale, seed)
    var without_guests = copy sample.board
    for id, topic in sample.board.topics {
      plain = Proposal { ..topic.proposal, optional: [] }
      without_guests.revise(id, plain, sample.members, at(0, day: today))
    }

    expect starts(sample.opened(sample.board)) == starts(sample.opened(without_guests))
  }
}

test "however a conversation is extended, a seat costs others no more than a meeting of its own length" {
  scale = each(Scale.everyday, :interrupted)
  for seed in 0..scale.samples {
    var sample = Sample(scale, seed), board = sample.opened(sample.board)
    var seated = copy morning_of(board), diary = copy board.diary
    id = sample.rng.choice(seated.running()) else continue
    held = copy seated.conversations[id]
    expect seated.try_extend(id, 1 + sample.rng.below(15))
    var elsewhere = copy seated
    for name in held.guests {
      expect elsewhere.try_step_out(name)
      _ = diary.add(busy_time(name, 9 * 60, 9 * 60 + held.end), sample.members, seated.date)
    }

    elsewhere.set_busy_times(diary, Zone.new_utc())
    expect replanned(board, seated) == replanned(board, elsewhere)
  }
}
