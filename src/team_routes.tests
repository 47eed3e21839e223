// Scenes about founding, joining and leaving teams, on the real server.
import json
import server/scenarios { anonymous, becomes_true, stored_rows }
import ./helpers/scenes { found_team, sign_up, with_server }

with scenarios

test "a team needs a founder, a name and a real time zone" {
  with_server(() => {
    ann = sign_up("ann")
    body = `{"name":"Core","time_zone":"Europe/Berlin"}`
    expect anonymous().post("/teams", body).status() == 401
    expect ann.post("/teams", body.replace("Core", " ")).text_at("field") == "name"
    expect ann.post("/teams", body.replace("Berlin", "Narnia")).text_at("field") == "time_zone"
    expect ann.post("/teams", body).json_at("members") == `["ann"]`
  })
}

test "a member is in at most 100 teams" {
  with_server(() => {
    ann = sign_up("ann")
    for _ in 0..100 { _ = found_team(ann) }
    expect ann.post("/teams", `{"name":"One more","time_zone":"UTC"}`).status() == 409
  })
}

test "someone joins with the team's code, and until then can't tell that the team exists" {
  with_server(() => {
    (ann, bo) = (sign_up("ann"), sign_up("bo"))
    team = found_team(ann)
    expect bo.get(team).status() == 404
    expect bo.post("{team}/members", `{"join_code":"a guess"}`).status() == 404
    for _ in 0..2 {
      expect scenes.join(bo, team, ann).json_at("members") == `["ann","bo"]`
    }

    expect bo.get("/teams").text_at("teams.0.name") == "Core"
    expect bo.get(team).text_at("lead") == "ann" and not bo.get(team).contains("join_code")
  })
}

test "only the lead removes someone else, who can't come back with the old code" {
  with_server(() => {
    (ann, bo, cy) = (sign_up("ann"), sign_up("bo"), sign_up("cy"))
    team = found_team(ann)
    old_code = json.object().put("join_code", ann.get(team).text_at("join_code")).finish()
    for member in [bo, cy] {
      expect member.post("{team}/members", old_code).status() == 200
    }

    expect bo.delete("{team}/members/cy").status() == 403
    expect ann.delete("{team}/members/cy").status() == 204
    expect cy.get(team).status() == 404 and cy.post("{team}/members", old_code).status() == 404
    expect bo.delete("{team}/members/bo").status() == 204
  })
}

test "the lead passes to the next member, and the last to leave takes the team with them" {
  with_server(() => {
    (ann, bo) = (sign_up("ann"), sign_up("bo"))
    team = found_team(ann)
    _ = scenes.join(bo, team, ann)
    expect ann.delete("/me").status() == 204
    expect becomes_true(1m, () => bo.get(team).text_at("lead") == "bo")
    expect bo.delete("{team}/members/bo").status() == 204
    expect stored_rows("teams").is_empty()
  })
}
