// Who may see and do what. Handlers get a team only from these functions, and don't test the caller
// themselves.
part of state

// Returns the new team and its id.
pub fn State.found_team(edit self, edit tx: Tx, name: Label, time_zone: ZoneName) -> (Text, Team) {
  id = tx.new_id()
  team = Team(name, time_zone, author_of(tx))
  @teams.insert(id, team)
  (id, team)
}

// The member that a change is made for.
fn author_of(tx: Tx) -> Member {
  account = tx.members.get(tx.user_id) else panic("a signed-in caller has an account")
  Member { id: tx.user_id, name: account.name }
}
