// These tests break each rule in `State.rules` on purpose. The routes never do, so nothing else
// would notice if a rule were weakened or removed.
import ./board { Opening }
import ./examples { proposal }

const opened: Moment = Moment.epoch()

fn member(name: Str) -> Member { Member { id: name, name } }

// Ann has a five-minute topic, which Bo may be needed for.
fn team_in_morning(essential: Str = "ann", now: Moment = opened) -> Team {
  var team = Team("Core", "UTC", member("ann"), "code")
  team.add_member(member("bo"))
  _ = team.board.submit(proposal(5, essential), "ann", team.names(), now)
  team.open_morning(Opening { minutes: 30 }, now)
  team
}

// Whether the rules let `user_id` make this change to a team in which Bo is finished.
fn is_allowed(user_id: Str, now: Moment, change: fn(edit Team) fails error.Error) -> Bool {
  var before = State {}, team = team_in_morning()
  before.teams.put("core", team)
  change(edit team)
  var after = copy before, tx = saved_state.fake_tx(user_id, now)
  after.teams.put("core", team)
  saved_state.run_rules(before, after, edit tx)
  tx.broken_rule is none
}

test "an outsider can join a team, and do nothing else to it" {
  expect is_allowed("bo", opened, team => team.board.end_conversation(1, :settled, opened))
  expect is_allowed("zed", opened, team => team.add_member(member("zed")))
  expect not is_allowed("zed", opened, team => team.add_member(member("cy")))
  expect not is_allowed("zed", opened, team => {
    team.add_member(member("zed"))
    team.board.end_conversation(1, :settled, opened)
  })
}

test "the clock only changes a board, and only when it's due" {
  expect is_allowed("", opened + 6m, team => team.board.advance(opened + 6m))
  expect not is_allowed("", opened + 5m, team => team.board.advance(opened + 5m))
  expect not is_allowed("", opened + 6m, team => team.add_member(member("zed")))
}

test "nobody who is finished is called back that day" {
  expect not is_allowed("ann", opened, team => team.board = team_in_morning("ann bo").board)
  expect not is_allowed("ann", opened, team => team.board = Board())
  expect is_allowed(
    "ann",
    opened,
    team => team.board = team_in_morning("ann bo", opened + 24h).board,
  )
}
