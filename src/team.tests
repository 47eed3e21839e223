import ./helpers/examples { proposal }

fn numbered(number: Int) -> Member { Member { id: "{number}", name: "p{number}" } }

// A morning has one bit for each person, so a 65th would keep it from opening.
test "a team has at most 64 members, and the last of them can be booked" {
  var team = Team("Core", "UTC", numbered(1), "code")
  for number in 2..=64 { team.add_member(numbered(number)) }
  expect team.add_member(numbered(65)) fails error.Error { status: 409, .. }
  team.add_member(numbered(64))

  _ = team.board.submit(proposal(5, "p1", "p64"), "p1", team.names(), Moment.epoch())
  team.open_morning(Opening { minutes: 5 }, Moment.epoch())
  expect (team.board.latest else panic("it has opened")).people_in(1) == ["p1", "p64"]
}

// A deleted account's name is free at once, but it takes a moment to leave its teams.
test "someone can't join while another member has their name" {
  var team = Team("Core", "UTC", numbered(1), "code")
  team.add_member(numbered(2))
  namesake = Member { id: "3", name: "p2" }
  expect team.add_member(namesake) fails error.Error { status: 409, .. }
  team.remove_member(numbered(2), "new code", Moment.epoch())
  team.add_member(namesake)
  expect team.names() == ["p1", "p2"]
}
