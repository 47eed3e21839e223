// Compares mornings with and without their new topics, to see what those cost the carried-over
// ones.
import random { Rng }
import time
import ./board { Board, FreeMinutes, Opening }
import ./dispatch
import ./examples { everyone, proposal }
import ./morning { Morning }
import ./topics { Minutes, Proposal, TopicId, Urgency }

fn opening_time(day: Int) -> Moment { Moment.epoch() + 24h * day + 9h }

fn open(edit board: Board, opening: Opening, members: [Text], day: Int) {
  board.open_morning(opening, members, time.date(opening_time(day)), opening_time(day))
}

// Holds a morning that nobody comes to.
fn carry_over(edit board: Board, members: [Text], day: Int) {
  open(
    edit board,
    Opening { minutes: 1, free_for: Map.of(members, name => (name, 0)) },
    members,
    day,
  )
}

fn morning_of(board: Board) -> Morning { board.latest else panic("no morning has opened") }

// The minute that each conversation began, or is planned to.
fn starts(board: Board) -> Map<TopicId, Int> {
  var found = Map<TopicId, Int>.of(board.plan, it => (it.topic, it.start))
  for id, held in morning_of(board).conversations { found[id] = held.start }
  found
}

// ## Examples

fn second_morning(leftovers: [Proposal], new: [Proposal], minutes: Minutes) -> Board {
  var board = Board()
  for wanted in leftovers { _ = board.submit(wanted, "ann", everyone, opening_time(0)) }
  carry_over(edit board, everyone, 0)
  for wanted in new { _ = board.submit(wanted, "ann", everyone, opening_time(1)) }
  open(edit board, Opening { minutes }, everyone, 1)
  board
}

test "carried-over topics may trade places to suit a new one, but keep their bookings" {
  leftovers = [proposal(10, "cy bo fay"), proposal(3, "dee cy"), proposal(5, "fay cy")]
  expect starts(second_morning(leftovers, [], 15)) == Map.of_pairs([(2, 0), (1, 3)])
  expect starts(second_morning(leftovers, [proposal(10, "dee eli")], 15))
    == Map.of_pairs([(1, 0), (4, 0), (2, 10)])
}

test "a new topic takes a carried-over one's booking if something of higher rank waits on it" {
  (leftovers, new) = ([proposal(10, "ann")], proposal(10, "ann"))
  for (urgency, booked) in [(Urgency.high, [2, 3]), (:normal, [1, 4])] {
    waiting = proposal(5, "bo", urgency: urgency, after: [2])
    board = second_morning(leftovers, [new, waiting, proposal(15, "bo")], 15)
    expect starts(board).keys().sorted() == booked
  }
}

// ## Generated teams

// There's far too little time for the topics. A large team uses up the search's budget before or
// during its new topics, and the largest does so on its carried-over ones.
table Scale | people: Int | leftovers: Int | new: Int | minutes: Minutes | samples: Int {
  everyday  | 6           | 8              | 4        | 20               | 1000
  large     | 16          | 40             | 40       | 30               | 6
  largest   | 64          | 100            | 90       | 30               | 2
}

// A team whose morning is about to open.
type Sample {
  rng: Rng,
  members: List<Text>,
  has_urgencies: Bool,
  has_prerequisites: Bool,
  board: Board = Board(),
  opening: Opening,
}

const today = 2

fn Sample.new(scale: Scale, seed: Int) -> Sample {
  var sample = Sample {
    rng: random.new(seed),
    members: List.filled_by(scale.people, i => "person {i}"),
    has_urgencies: seed % 3 == 2,
    has_prerequisites: seed % 2 == 1,
    opening: Opening { minutes: scale.minutes },
  }

  // A few of the leftovers are carried over twice.
  older = 1 + sample.rng.below(scale.leftovers / 4)
  for day, count in [older, scale.leftovers - older, scale.new] {
    for _ in 0..count { _ = sample.submit(opening_time(day)) }
    if day < today { carry_over(edit sample.board, sample.members, day) }
  }

  for name in sample.members {
    if sample.rng.below(4) == 0 {
      sample.opening.free_for[name] = sample.rng.below(scale.minutes)
    }
  }

  sample
}

fn Sample.submit(edit self, now: Moment) -> TopicId {
  var people = copy @members, earlier = @board.topics.keys()
  @rng.shuffle(edit people)
  @rng.shuffle(edit earlier)
  wanted = Proposal {
    title: "A topic",
    minutes: 1 + @rng.below(10),
    urgency: if @has_urgencies { Urgency.all[@rng.below(3)] } else { :normal },
    essential: people[..1 + @rng.below(3)],
    optional: people.last_items(@rng.below(3)),
    after: earlier.first_items(if @has_prerequisites { [0, 0, 0, 1, 2][@rng.below(5)] } else { 0 }),
  }

  @board.submit(wanted, "person 0", @members, now)
}

fn Sample.opened(self, take board: Board) -> Board {
  open(edit board, @opening, @members, today)
  board
}

// The topics that outrank a new one of normal urgency.
fn ahead_of_new(board: Board) -> List<TopicId> {
  board.topics.keys().filter(id => {
    topic = board.topics[id]
    topic.proposal.urgency is :high or (topic.proposal.urgency is :normal and topic.carried > 0)
  })
}

// The rest of the topics, apart from any that those wait on, with the latest first.
fn dispensable(board: Board) -> List<TopicId> {
  var needed = Set.of(ahead_of_new(board)), rest = List<TopicId>()
  for id in board.topics.keys().sorted().reversed() {
    if needed.has(id) { needed.extend(board.topics[id].proposal.after) } else { rest.push(id) }
  }

  rest
}

fn without_new(take board: Board) -> Board {
  for id in dispensable(board) { board.withdraw(id, opening_time(today)) }
  board
}

fn booked_among(ids: [TopicId], board: Board) -> List<TopicId> {
  booked = starts(board)
  ids.filter(id => booked.has(id))
}

test "a morning opens with the same carried-over topics booked, with or without the new ones" {
  set_time_limit(120s)
  scale = each(Scale.all)
  for seed in 0..scale.samples {
    sample = Sample(scale, seed)
    ahead = ahead_of_new(sample.board)
    expect (seed, booked_among(ahead, sample.opened(sample.board)))
      == (seed, booked_among(ahead, sample.opened(without_new(sample.board))))
  }
}

// Which of the topics ahead of new ones are booked if `changed` is replanned without some others.
fn booked_by_replan(board: Board, take changed: Morning, omitted: [TopicId]) -> List<TopicId> {
  pending = board.ranked_ids()
    .filter(id => not changed.conversations.has(id) and not omitted.has(id))
    .map(id => (id, board.topics[id]))
  plan = dispatch.dispatch(edit changed, pending, board.plan)
  ahead_of_new(board).filter(id => changed.conversations.has(id) or plan.any(it => it.topic == id))
}

test "after an early end, an overrun or a change of free time, a replan books the same ones too" {
  set_time_limit(120s)
  scale = each(Scale.all)
  for seed in 0..scale.samples {
    var sample = Sample(scale, seed), board = sample.opened(sample.board)
    for _ in 0..3 {
      var changed = copy morning_of(board)
      id = sample.rng.choice(changed.running()) else break
      now = changed.time_of(changed.minute + sample.rng.below(6))
      changed.set_clock(now)
      changed.set_free_for(changed.people_in(id)[0], sample.rng.below(scale.minutes))
      changed.end(id, :settled)
      expect (seed, booked_by_replan(board, changed, []))
        == (seed, booked_by_replan(board, changed, dispensable(board)))
      board.end_conversation(id, :settled, now)
    }
  }
}
