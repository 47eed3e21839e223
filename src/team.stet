// A team and its members.
import tzdata
import server/store

pub type Label = Text
  where not it.is_blank() and it.char_count() <= 200, "must have 1 to 200 characters"

pub type ZoneName = Text
  where tzdata.tzif(it) is not none, "must be a time zone, such as Europe/Berlin"

// `id` is their account's. Within a team, people go by the name that they signed up with.
pub data Member { id: Text, name: Text }

pub type Team {
  pub readonly name: Label,
  pub readonly time_zone: Text,
  pub readonly members: List<Member>,  // in the order that they joined
}

pub Team is store.Row

pub fn Team.new(name: Label, time_zone: ZoneName, take founder: Member) -> Team {
  Team { name, time_zone, members: [founder] }
}

pub fn Team.has_member(self, id: Str) -> Bool {
  claim result == any member in @members { member.id == id }

  @members.any(member => member.id == id)
}
