import ./examples { everyone, proposal }
import ./topics { Urgency }

fn board_with(proposals: [Proposal]) -> Board {
  var board = Board()
  for each_one in proposals { _ = board.submit(each_one, "ann", everyone) }
  board
}

// ## Topics

// Returns the field that a board with one topic objects to.
fn refused_field(wanted: Proposal) -> Text? {
  _ = board_with([proposal(5, "ann"), wanted]) catch e { return error.field_of(e) }
  none
}

test "a topic names each person once, from the team, and waits only on topics that exist" {
  expect refused_field(proposal(5, "ann bo", "cy", after: [1])) is none
  expect refused_field(proposal(5, "", "cy")) == "essential"
  expect refused_field(proposal(5, each("ann zed", "ann ann"))) == "essential"
  expect refused_field(proposal(5, "ann", each("zed", "ann", "bo bo"))) == "optional"
  expect refused_field(proposal(5, "ann", after: [1, each(0, 1, 2)])) == "after"
}

test "topics are listed by urgency, and then oldest first" {
  urgencies: List<Urgency> = [:low, :normal, :high, :normal]
  expect board_with(urgencies.map(urgency => proposal(5, "ann", urgency: urgency))).ranked_ids()
    == [3, 2, 4, 1]
}

test "a team has at most 200 topics" {
  expect board_with(List.filled(200, proposal(5, "ann"))).topics.size == 200
  expect board_with(List.filled(201, proposal(5, "ann"))) fails error.Error { status: 409, .. }
}

test "a topic may be revised to wait on a later one, but never on itself" {
  var board = board_with([proposal(5, "ann"), proposal(5, "bo"), proposal(5, "cy", after: [2])])
  board.revise(1, proposal(5, "ann", after: [3]), everyone)
  expect board.topic(1).proposal.after == [3]
  expect board.revise(2, proposal(5, "bo", after: [each(1, 2, 3)]), everyone) fails error.Error {
    status: 400,
    ..,
  }
}

test "a topic can't be withdrawn while another waits on it, and its number isn't used again" {
  var board = board_with([proposal(5, "ann"), proposal(5, "bo", after: [1])])
  expect board.withdraw(1) fails error.Error { status: 409, .. }
  board.withdraw(2)
  board.withdraw(1)
  expect board.submit(proposal(5, "ann"), "ann", everyone) == 3
}
