// A team and its members.
import error
import time
import tzdata
import zone { Zone }
import server/store
import ./board { Board, Opening }
import ./topics { Label }

pub const max_members = 64

pub type ZoneName = Text
  where tzdata.tzif(it) is not none, "must be a time zone, such as Europe/Berlin"

// `id` is their account's. Within a team, people go by the name that they signed up with.
pub data Member { id: Text, name: Text }

pub type Team {
  pub readonly name: Label,
  pub readonly time_zone: Text,
  pub readonly members: List<Member>,  // in the order that they joined
  pub readonly join_code: Text,
  pub board: Board = Board(),
}
  // Nobody joins under a name that's listed already. This isn't claimed of every team, since an
  // older release may have saved one that has a name twice.
  claim every method {
    if has_distinct_names(old @members) { has_distinct_names(@members) }
  }

pub Team is store.Row

spec fn has_distinct_names(members: [Member]) -> Bool {
  every later in 0..members.size {
    every earlier in 0..later { members[earlier].name != members[later].name }
  }
}

pub fn Team.new(name: Label, time_zone: ZoneName, take founder: Member, join_code: Str) -> Team {
  Team { name, time_zone, members: [founder], join_code }
}

pub fn Team.has_member(self, id: Str) -> Bool {
  claim result == any member in @members { member.id == id }

  @members.any(member => member.id == id)
}

pub fn Team.names(self) -> List<Text> { @members.map(member => member.name) }

pub fn Team.member(self, id: Str) -> Member? { @members.first_where(member => member.id == id) }

// The member of longest standing leads the team.
pub fn Team.is_led_by(self, id: Str) -> Bool { @members.first() is some(lead) and lead.id == id }

pub fn Team.member_named(self, name: Str) -> Member? {
  @members.first_where(member => member.name == name)
}

pub fn Team.add_member(edit self, take member: Member) {
  if @has_member(member.id) { return }
  if @members.size >= max_members { fail error.conflict("The team is full.", code: "team_full") }

  // A deleted account's name is free before it has left all of its teams.
  if @member_named(member.name) is not none {
    fail error.conflict(
      "A deleted account of that name is still leaving the team.",
      code: "name_taken",
    )
  }

  @members.push(member)
}

// The code is replaced, since whoever leaves knows the old one.
pub fn Team.remove_member(edit self, member: Member, new_code: Str, now: Moment) {
  @members.retain(other => other.id != member.id)
  @join_code = new_code
  @board.dismiss(member.name, now)
}

pub fn Team.zone(self) -> Zone {
  tzdata.load(@time_zone) else panic("the name was checked when the team was founded")
}

pub fn Team.date_at(self, now: Moment) -> time.Date { @zone().to_local(now).date }

pub fn Team.open_morning(edit self, opening: Opening, now: Moment) {
  @board.open_morning(opening, @names(), @zone(), now)
}
