// Refusals that several kinds of request share.
import error

// The 400 for a request with this field at fault.
pub fn invalid(field: Str, take reason: error.Sentence) -> error.Error {
  error.with_field(error.bad_request(reason), field)
}

// `members` is the names of everyone in the team, and `field` is where the request gave the name.
pub fn check_in_team(name: Str, members: [Text], field: Str) {
  claim succeeds == members.has(name)

  if not members.has(name) { fail invalid(field, "Someone named isn't in the team.") }
}
