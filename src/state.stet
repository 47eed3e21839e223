// The stored data, and the rules that every change has to follow. access.stet says who may see and
// do what.
part access

import error
import sha256
import uuid
import server/http { SignedIn }
import server/saved_state { Tx }
import server/store
import ./board { Board }
import ./team { Member, Team, ZoneName }
import ./topics { Label, Topic, TopicId }

pub data TeamIndexes { member: store.Index<Text> }

pub TeamIndexes is store.Indexes<Text, Team> {
  fn add_keys(edit self, _id: Text, team: Team) {
    for member in team.members { @member.add(member.id) }
  }
}

// The table is private, so a handler can only reach a team through access.stet.
pub type State { teams: store.Table<Text, Team, store.InMemory, TeamIndexes> = store.Table() }
pub State is store.Tables

pub const database = saved_state.Database<State>.new()

const max_teams_per_member = 100

pub State is saved_state.Stored {
  keeps_members = true

  fn rules(before: State, after: State, edit tx: Tx) {
    State { teams } = after  // A new table won't compile until it's listed here.

    by_members = teams.all_changes(before.teams, (_, old_team, new_team) => {
      (old_team is some(was) and was.has_member(tx.user_id))
        or (new_team is some(team) and team.has_member(tx.user_id))
    })

    tx.guard_rule("only its members change a team", by_members)

    team_count = teams.count_by(it => it.member, tx.user_id)
    tx.guard_rule(
      "a member is in at most 100 teams",
      team_count <= max_teams_per_member,
      message: "You're in too many teams.",
    )
  }
}
