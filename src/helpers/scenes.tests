// Steps that the scenes share.
import json
import server/scenarios { Reply, TestClient, anonymous, as_user }
import ../main
import ../topics { Proposal }
import ./examples { proposal }

pub fn with_server(scene: fn()) { scenarios.run(main.main, scene) }

pub fn sign_up(name: Str) -> TestClient {
  as_user(name).with_login(anonymous().post("/join", "name={name}&password={name}+password", :form))
}

// Returns the new team's path.
pub fn found_team(lead: TestClient, name: Str = "Core", time_zone: Str = "UTC") -> Text {
  created =
    lead.post("/teams", json.object().put("name", name).put("time_zone", time_zone).finish())
  expect created.status() == 201
  "/teams/{created.text_at("id")}"
}

pub fn join(newcomer: TestClient, team: Str, lead: TestClient) -> Reply {
  code = lead.get(team).text_at("join_code")
  newcomer.post("{team}/members", json.object().put("join_code", code).finish())
}

pub fn submit(author: TestClient, team: Str, proposal: Proposal) {
  expect author.post("{team}/topics", json.encode(proposal)).status() == 201
}

// Each `i` is another topic, with an idempotency key of its own.
pub fn submit_once(author: TestClient, team: Str, i: Int) -> Reply {
  author.with_header("idempotency-key", "key-{i}")
    .post("{team}/topics", json.encode(proposal(i + 1, "ann")))
}

// Returns the team's path, and then Ann, who leads it, Bo and Cy.
pub fn team_of_three(time_zone: Str = "UTC") -> (Text, TestClient, TestClient, TestClient) {
  (ann, bo, cy) = (sign_up("ann"), sign_up("bo"), sign_up("cy"))
  team = found_team(ann, time_zone: time_zone)
  for member in [bo, cy] { expect join(member, team, ann).status() == 200 }
  (team, ann, bo, cy)
}

pub fn open_morning(member: TestClient, team: Str, minutes: Int) -> Reply {
  member.post("{team}/morning", json.object().put("minutes", minutes).finish())
}

pub fn settle(member: TestClient, team: Str, id: Int) -> Reply {
  member.post("{team}/topics/{id}/end", `{"settled":true}`)
}

pub fn bring(member: TestClient, team: Str, id: Int, name: Str) -> Reply {
  member.post("{team}/topics/{id}/bring-in", json.object().put("name", name).finish())
}

// What each of these people is told to do, as in "go wait finished".
pub fn statuses(people: [TestClient], team: Str) -> Text {
  people.map(person => person.get("{team}/morning/me").text_at("status")).join(" ")
}
