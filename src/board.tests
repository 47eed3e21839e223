import ./examples { everyone, proposal }
import ./topics { Urgency }

fn board_with(proposals: [Proposal]) -> Board {
  var board = Board()
  for each_one in proposals { _ = board.submit(each_one, "ann", everyone) }
  board
}

// ## Topics

// Returns the field that a board with one topic objects to.
fn refused_field(wanted: Proposal) -> Text? {
  _ = board_with([proposal(5, "ann"), wanted]) catch e { return error.field_of(e) }
  none
}

test "a topic names each person once, from the team, and waits only on topics that exist" {
  expect refused_field(proposal(5, "ann bo", "cy", after: [1])) is none
  expect refused_field(proposal(5, "", "cy")) == "essential"
  expect refused_field(proposal(5, each("ann zed", "ann ann"))) == "essential"
  expect refused_field(proposal(5, "ann", each("zed", "ann", "bo bo"))) == "optional"
  expect refused_field(proposal(5, "ann", after: [1, each(0, 1, 2)])) == "after"
}

test "topics are listed by urgency, and then oldest first" {
  urgencies: List<Urgency> = [:low, :normal, :high, :normal]
  expect board_with(urgencies.map(urgency => proposal(5, "ann", urgency: urgency))).ranked_ids()
    == [3, 2, 4, 1]
}

test "a team has at most 200 topics" {
  expect board_with(List.filled(200, proposal(5, "ann"))).topics.size == 200
  expect board_with(List.filled(201, proposal(5, "ann"))) fails error.Error { status: 409, .. }
}
