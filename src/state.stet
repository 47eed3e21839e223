// The stored data, and the rules that every change has to follow. access.stet says who may see and
// do what.
part access

import error
import sha256
import uuid
import server/http { SignedIn }
import server/jobs
import server/saved_state { Tx }
import server/store
import ./board { Board, accounts_for }
import ./team { Member, Team, ZoneName }
import ./topics { Label, Topic, TopicId }

pub data TeamIndexes { member: store.Index<Text>, review: store.Due }

pub TeamIndexes is store.Indexes<Text, Team> {
  fn add_keys(edit self, _id: Text, team: Team) {
    for member in team.members { @member.add(member.id) }
    @review.add(team.board.next_review())
  }
}

// The table is private, so a handler can only reach a team through access.stet.
pub type State { teams: store.Table<Text, Team, store.InMemory, TeamIndexes> = store.Table() }
pub State is store.Tables

pub const database = saved_state.Database<State>.new()

// Keeps each morning moving even if nobody sends a request: while a conversation overruns, when a
// booking that awaited someone's return is due, and when a guest's seat is up.
pub fn review_mornings_when_due() {
  jobs.when_due(database, state => state.teams.times(it => it.review), review_morning)
}

fn review_morning(edit state: State, edit tx: Tx, team_id: Str) {
  _ = state.teams.update(team_id, team => team.board.advance(tx.now))
}

// A member may change anything. A newcomer may only add themselves, and the clock, which has no
// caller, may only change the board.
fn may_change(user_id: Str, before: Team?, after: Team?) -> Bool {
  was = before else return after is some(founded) and founded.has_member(user_id)
  if was.has_member(user_id) { return true }
  team = after else return false
  if team.name != was.name or team.time_zone != was.time_zone or team.join_code != was.join_code {
    return false
  }

  if user_id == "" and team.members == was.members { return true }
  newcomer = team.members.last() else return false
  newcomer.id == user_id and team.members == was.members + [newcomer] and team.board == was.board
}

// Every topic is kept or settled, apart from one that its author or the lead may revise or
// withdraw. The numbering can't go back, as it would on a fresh board. Only the last member takes a
// team's topics with them.
fn loses_no_topic(user_id: Str, was: Team, after: Team?) -> Bool {
  team = after else return was.members.all(member => member.id == user_id)
  team.board.last_id >= was.board.last_id and was.board.topics.all((id, topic) => {
    if accounts_for(team.board, id, topic) { return true }
    is_theirs = was.is_led_by(user_id) or was.member(user_id)?.name == topic.author
    is_theirs
      and was.board.topics.all((other, it) => other == id or accounts_for(team.board, other, it))
  })
}

const max_teams_per_member = 100

pub State is saved_state.Stored {
  keeps_members = true

  fn rules(before: State, after: State, edit tx: Tx) {
    State { teams } = after  // A new table won't compile until it's listed here.

    allowed = teams.all_changes(before.teams, (_, was, team) => may_change(tx.user_id, was, team))
    kept_allowed = tx.keeps_rule("only its members and the clock change a team", allowed)
    proved require kept_allowed

    is_due = tx.user_id != "" or teams.all_old_rows(before.teams, was => {
      was.board.next_review() is some(due) and due <= tx.now
    })

    tx.guard_rule("the clock only changes a board that's due", is_due)

    final = teams.all_changes(before.teams, (_, was, team) => {
      board.calls_nobody_back((was else return true).board, (team else return true).board)
    })

    kept_final = tx.keeps_rule("nobody who is finished is called back that day", final)
    proved require kept_final

    none_lost = teams.all_changes(before.teams, (_, was, team) => {
      loses_no_topic(tx.user_id, was else return true, team)
    })

    kept_topics = tx.keeps_rule("no topic is lost", none_lost)
    proved require kept_topics

    // A team can take megabytes, and the store refuses a change that writes too many.
    var changed_count = 0
    _ = teams.all_changes(before.teams, (_, _, _) => {
      changed_count += 1
      true
    })

    tx.guard_rule("a change is to one team at most", changed_count <= 1)

    team_count = teams.count_by(it => it.member, tx.user_id)
    tx.guard_rule(
      "a member is in at most 100 teams",
      team_count <= max_teams_per_member,
      message: "You're in too many teams.",
    )
  }
}
