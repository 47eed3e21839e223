// These tests break each rule in `State.rules` on purpose. The routes never do, so nothing else
// would notice if a rule were weakened or removed.
import ./board { Opening }
import ./helpers/examples { proposal }
import ./topics { Minutes }

const opened: Moment = Moment.epoch()

fn member(name: Str) -> Member { Member { id: name, name } }

// Ann has a five-minute topic, which Bo may be needed for.
fn team_in_morning(essential: Str = "ann", now: Moment = opened) -> Team {
  var team = Team("Core", "UTC", member("ann"), "code")
  team.add_member(member("bo"))
  _ = team.board.submit(proposal(5, essential), "ann", team.names(), now)
  team.open_morning(Opening { minutes: 30 }, now)
  team
}

// Whether the rules let `user_id` make this change to a team in which Bo is finished.
fn is_allowed(user_id: Str, now: Moment, change: fn(edit Team) fails error.Error) -> Bool {
  var team = team_in_morning()
  change(edit team)
  may_save(user_id, team_in_morning(), team, now)
}

// Whether the rules let `user_id` save this in place of a team, or delete the team.
fn may_save(user_id: Str, was: Team, changed: Team?, now: Moment = opened) -> Bool {
  var before = State {}
  before.teams.put("core", was)
  var after = copy before, tx = saved_state.fake_tx(user_id, now)
  if changed is some(team) { after.teams.put("core", team) } else { after.teams.remove("core") }
  saved_state.run_rules(before, after, edit tx)
  tx.broken_rule is none
}

test "an outsider can join a team, and do nothing else to it" {
  expect is_allowed("bo", opened, team => team.board.end_conversation(1, :settled, opened))
  expect is_allowed("zed", opened, team => team.add_member(member("zed")))
  expect not is_allowed("zed", opened, team => team.add_member(member("cy")))
  expect not is_allowed("zed", opened, team => {
    team.add_member(member("zed"))
    team.board.end_conversation(1, :settled, opened)
  })
}

test "a newcomer can't push anyone out, take the lead or change the team's code" {
  var was = Team("Core", "UTC", member("ann"), "code")
  was.add_member(member("bo"))
  (members, code) = each(
    (["ann", "bo", "zed"], "mine"),
    (["zed", "ann", "bo"], "code"),
    (["ann", "zed", "zed"], "code"),
  )
  var team = Team("Core", "UTC", member(members[0]), code)
  for name in members { team.add_member(member(name)) }
  expect not may_save("zed", was, team)
}

test "the clock only changes a board, and only when it's due" {
  expect is_allowed("", opened + 6m, team => team.board.advance(opened + 6m))
  expect not is_allowed("", opened + 5m, team => team.board.advance(opened + 5m))
  expect not is_allowed("", opened + 6m, team => team.add_member(member("zed")))
}

test "nobody who is finished is called back that day" {
  expect not is_allowed("ann", opened, team => team.board = team_in_morning("ann bo").board)
  expect not is_allowed("ann", opened, team => team.board = Board())
  expect is_allowed(
    "ann",
    opened,
    team => team.board = team_in_morning("ann bo", opened + 24h).board,
  )
}

test "nor is someone who joined during the morning, and so is finished without being in it" {
  var was = team_in_morning(), team = Team("Core", "UTC", member("ann"), "code")
  was.add_member(member("cy"))
  for name in ["bo", "cy"] { team.add_member(member(name)) }
  _ = team.board.submit(proposal(5, "ann"), "ann", team.names(), opened)
  _ = team.board.submit(proposal(5, "cy"), "ann", team.names(), opened)
  team.open_morning(Opening { minutes: 30 }, opened)
  expect not may_save("ann", was, team)
}

// Ann leads it, it has had no morning, and its topics are Bo's.
fn team_with_topics(count: Size, minutes: Minutes = 5) -> Team {
  var team = Team("Core", "UTC", member("ann"), "code")
  for name in ["bo", "cy"] { team.add_member(member(name)) }
  for _ in 0..count {
    _ = team.board.submit(proposal(minutes, "bo"), "bo", team.names(), opened)
  }

  team
}

test "a board can't be replaced, even before its first morning" {
  expect may_save("ann", team_with_topics(1), team_with_topics(2))
  expect not may_save("ann", team_with_topics(each(1, 2)), team_with_topics(0))
  expect not may_save("ann", team_with_topics(2), team_with_topics(2, minutes: 6))
}

test "a change withdraws or revises one topic at most, for its author or the lead" {
  var team = team_with_topics(2)
  if each(false, true) {
    team.board.withdraw(1, opened)
  } else {
    team.board.revise(1, proposal(6, "cy"), team.names(), opened)
  }

  expect ["ann", "bo", "cy"].map(name => may_save(name, team_with_topics(2), team))
    == [true, true, false]
  team.board.withdraw(2, opened)
  expect not may_save("ann", team_with_topics(2), team)
}

test "only its last member deletes a team" {
  var team = team_with_topics(1)
  team.remove_member(member("bo"), "code", opened)
  expect not may_save("ann", team, none)
  team.remove_member(member("cy"), "code", opened)
  expect may_save("ann", team, none) and not may_save("cy", team, none)
}

test "a change is to one team at most" {
  var before = State {}
  for id in ["core", "web"] { before.teams.put(id, team_with_topics(1)) }
  var after = copy before
  for count, id in ["core", "web"] {
    after.teams.put(id, team_with_topics(2))
    var tx = saved_state.fake_tx("ann", opened)
    saved_state.run_rules(before, after, edit tx)
    expect (tx.broken_rule is none) == (count == 0)
  }
}
