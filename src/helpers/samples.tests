// Generated teams, with carried-over topics and new ones.
import random { Rng }
import zone { Zone }
import ../board { Board, Opening }
import ../topics { Minutes, Proposal, Urgency }
import ./boards { at, carry_over, open_with }
import ./examples { busy_time }

// There's far too little time for the topics. A large team uses up the search's budget before or
// during its new topics, and the largest does so on its carried-over ones.
pub table Scale | people: Int | leftovers: Int | new: Int | minutes: Minutes | busy: Int
    | samples: Int {
  everyday    | 6  | 8   | 4  | 20 | 0 | 1000
  interrupted | 6  | 8   | 4  | 25 | 6 | 1000
  mostly_new  | 6  | 4   | 10 | 40 | 2 | 500
  large       | 16 | 40  | 40 | 30 | 0 | 6
  largest     | 64 | 100 | 90 | 30 | 0 | 2
}

// A team whose morning is about to open.
pub data Sample {
  rng: Rng,
  members: List<Text>,
  has_prerequisites: Bool,
  board: Board = Board(),
  opening: Opening,
}

pub const today = 2

pub fn Sample.new(scale: Scale, seed: Int) -> Sample {
  has_urgencies = seed % 3 == 2
  var sample = Sample {
    rng: random.new(seed),
    members: List.filled_by(scale.people, i => "person {i}"),
    has_prerequisites: seed % 2 == 1,
    opening: Opening { minutes: scale.minutes },
  }

  // A few of the leftovers are carried over twice.
  older = 1 + sample.rng.below(scale.leftovers / 4)
  for day, count in [older, scale.leftovers - older, scale.new] {
    for _ in 0..count {
      wanted = sample.draw(if has_urgencies { Urgency.all[sample.rng.below(3)] } else { :normal })
      _ = sample.board.submit(wanted, "person 0", sample.members, at(0, day))
    }

    if day < today { carry_over(edit sample.board, sample.members, day) }
  }

  for name in sample.members {
    if sample.rng.below(4) == 0 {
      sample.opening.free_for[name] = sample.rng.below(scale.minutes)
    }
  }

  for _ in 0..scale.busy {
    from = 9 * 60 - 5 + sample.rng.below(scale.minutes)
    busy = busy_time(
      sample.members[sample.rng.below(scale.people)],
      from,
      from + 1 + sample.rng.below(15),
    )
    _ = sample.board.add_busy_time(busy, sample.members, Zone.new_utc(), at(0, day: today))
  }

  sample
}

pub fn Sample.draw(edit self, urgency: Urgency) -> Proposal {
  var people = copy @members, earlier = @board.topics.keys()
  @rng.shuffle(edit people)
  @rng.shuffle(edit earlier)
  Proposal {
    title: "A topic",
    minutes: 1 + @rng.below(10),
    urgency,
    essential: people[..1 + @rng.below(3)],
    optional: people.last_items(@rng.below(3)),
    after: earlier.first_items(if @has_prerequisites { [0, 0, 0, 1, 2][@rng.below(5)] } else { 0 }),
  }
}

pub fn Sample.opened(self, take board: Board) -> Board {
  open_with(edit board, @opening, @members, today)
  board
}
