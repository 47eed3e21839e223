// Who may see and do what. Handlers get a team only from these functions, and don't test the caller
// themselves.
part of state

// A member of the team that's being read or changed.
pub check Viewer { pub readonly name: Text, is_lead: Bool }

// Someone else's team gets 404, as if it didn't exist.
fn State.admit(self, user_id: Str, team_id: Str) -> (Viewer, Team) {
  claim succeeds == (@teams.row(team_id) is some(stored) and stored.has_member(user_id))
  claim if succeeds { result.1.has_member(user_id) }
  claim if succeeds { result.0.is_lead == (result.1.members[0].id == user_id) }

  team = error.found(@teams.get(team_id))
  member = error.found(team.member(user_id))
  (Viewer { name: member.name, is_lead: team.is_led_by(user_id) }, team)
}

// ## Reading

pub fn State.read_team(self, caller: SignedIn<Text>, team_id: Str) -> (Viewer, Team) {
  claim succeeds == (@teams.row(team_id) is some(stored) and stored.has_member(caller.id))
  claim if succeeds { result.1.has_member(caller.id) }

  @admit(caller.id, team_id)
}

pub fn State.team_ids_of(self, caller: SignedIn<Text>) -> List<Text> {
  @teams.all_with_key(it => it.member, caller.id).keys()
}

pub fn Viewer.join_code(self, team: Team) -> Text? {
  if @is_lead { team.join_code } else { none }
}

type Lookup = found((Viewer, Team)) | refused(error.Error)

fn State.look_up(self, caller: SignedIn<Text>, team_id: Str) -> Lookup {
  :found(@read_team(caller, team_id) catch refusal { return :refused(refusal) })
}

// Founding, changing or deleting a team that the caller isn't in makes no difference to what
// `read_team` gives them, or to how it refuses. Nothing calls this, since it's only here to be
// proved.
pub fn State.hides_other_teams(
  edit self,
  caller: SignedIn<Text>,
  asked_id: Str,
  hidden_id: Str,
  other: Team?,
) -> ProofOnly<Bool> fails nothing {
  claim result

  if @teams.get(hidden_id) is some(team) and team.has_member(caller.id) { return proof_only(true) }
  if other is some(team) and team.has_member(caller.id) { return proof_only(true) }
  before = @look_up(caller, asked_id)
  if other is some(team) { @teams.put(hidden_id, team) } else { @teams.remove(hidden_id) }
  after = @look_up(caller, asked_id)
  proof_only(identical(before, after))
}

// ## Changing

// Lets `change` edit a team, if the caller is one of its members.
pub fn State.change_team(
  edit self,
  tx: Tx,
  team_id: Str,
  change: fn(Viewer, edit Team) -> http.Response fails error.Error,
) -> http.Response {
  (viewer, stored) = @admit(tx.user_id, team_id)
  var team = stored
  response = change(viewer, edit team)
  @teams.put(team_id, team)
  response
}

pub fn Viewer.permit_changing(self, topic: Topic) {
  if topic.author != @name and not @is_lead {
    fail error.forbidden("Only its author or the lead can change a topic.", code: "not_allowed")
  }
}

// A running conversation is steered by those who are in it, or by the lead.
pub fn Viewer.permit_steering(self, board: Board, id: TopicId) {
  if board.latest is some(latest)
      and latest.is_running(id)
      and latest.status_of(@name) != :talking(id)
      and not @is_lead {
    fail error.forbidden("You aren't in that conversation.", code: "not_allowed")
  }
}

pub fn Viewer.permit_acting_for(self, name: Str) {
  if name != @name and not @is_lead {
    fail error.forbidden("Only the lead can do that for someone else.", code: "not_allowed")
  }
}

// ## Joining and leaving

// Returns the new team's id.
pub fn State.found_team(edit self, edit tx: Tx, name: Label, time_zone: ZoneName) -> Text {
  id = tx.new_id()
  @teams.insert(id, Team(name, time_zone, author_of(tx), new_join_code()))
  id
}

pub fn State.join_team(edit self, tx: Tx, team_id: Str, join_code: Str) {
  var team = error.found(@teams.get(team_id))

  // Comparing hashes keeps the time that it takes from giving the code away.
  if sha256.sha256(join_code) != sha256.sha256(team.join_code) { fail error.not_found() }
  team.add_member(author_of(tx))
  @teams.put(team_id, team)
}

// Anyone may leave, and the lead may remove anyone.
pub fn State.remove_from_team(edit self, edit tx: Tx, team_id: Str, name: Str) {
  (viewer, team) = @admit(tx.user_id, team_id)
  member = error.found(team.member_named(name))
  viewer.permit_acting_for(name)
  @drop_member(team_id, team, member, tx.now)
  tx.withhold_stored_responses(member.id)
}

// The library calls this for a member whose account has been deleted, as that member, until it
// returns false. Each call is a change of its own.
pub fn State.leave_next_team(edit self, edit tx: Tx, _member_id: Str) -> Bool {
  claim every id: Text {
    identical(@teams.row(id), (old @teams).row(id))
      or ((old @teams).row(id) is some(was) and was.has_member(tx.user_id))
  }

  team_id = @teams.all_with_key(it => it.member, tx.user_id).keys().first() else return false
  team = @teams.get(team_id) else panic("the index has just found it")
  member = team.member(tx.user_id) else panic("the index is of its members")
  @drop_member(team_id, team, member, tx.now)
  true
}

fn State.drop_member(edit self, team_id: Str, take team: Team, member: Member, now: Moment) {
  team.remove_member(member, new_join_code(), now)
  if team.members.is_empty() { @teams.remove(team_id) } else { @teams.put(team_id, team) }
}

fn new_join_code() -> Text { "{uuid.v4(Random.bytes(16))}" }

// The member that a change is made for.
fn author_of(tx: Tx) -> Member {
  account = tx.members.get(tx.user_id) else panic("a signed-in caller has an account")
  Member { id: tx.user_id, name: account.name }
}
