// Scenes about submitting, revising and withdrawing topics, on the real server.
import json
import tasks
import server/scenarios
import ./helpers/berlin { on_monday, open_at, outline, wait_until }
import ./helpers/examples { proposal }
import ./helpers/scenes {
  found_team, join, settle, sign_up, submit_once, team_of_three, with_server,
}

with scenarios

test "a topic is numbered, filled in with defaults and listed by rank" {
  with_server(() => {
    ann = sign_up("ann")
    team = found_team(ann)
    body = `{"title":"Flaky test","minutes":10,"essential":["ann"]}`
    created = ann.post("{team}/topics", body)
    expect created.status() == 201
    expect created.body
      == `{"id":1,"title":"Flaky test","minutes":10,"urgency":"normal","essential":["ann"],`
        + `"optional":[],"after":[],"author":"ann","carried":0,"progress":"open"}`
    expect ann.get("{team}/topics/1").body == created.body
    expect ann.get("{team}/topics/2").status() == 404
    expect ann.post("{team}/topics", body.replace("10", "0")).text_at("field") == "minutes"
    expect ann.post("{team}/topics", body.replace("ann", "zed")).text_at("field") == "essential"

    scenes.submit(ann, team, proposal(5, "ann", urgency: :high))
    expect ann.get("{team}/topics").int_at("topics.0.id") == 2
  })
}

test "only its author or the lead revises or withdraws a topic" {
  with_server(() => {
    (team, ann, bo, cy) = team_of_three()
    for _ in 0..2 { scenes.submit(bo, team, proposal(5, "bo")) }
    longer = json.encode(proposal(15, "bo cy"))
    expect cy.put("{team}/topics/1", longer).status() == 403
    expect cy.delete("{team}/topics/1").status() == 403
    expect bo.put("{team}/topics/1", longer).int_at("minutes") == 15
    expect ann.put("{team}/topics/2", longer).text_at("author") == "bo"
    expect bo.delete("{team}/topics/1").status() == 204
    expect ann.delete("{team}/topics/2").status() == 204
    expect cy.get("{team}/topics").int_at("topics.size") == 0
  })
}

test "a topic may wait on a settled one, until the morning is over" {
  on_monday((team, ann, _, _) => {
    for wanted in [proposal(5, "ann"), proposal(10, "bo")] { scenes.submit(ann, team, wanted) }
    open_at("09:30:00", ann, team)
    wait_until("09:35:01")
    expect settle(ann, team, 1).status() == 200
    follow_up = proposal(5, "bo", after: [1])
    scenes.submit(ann, team, follow_up)
    expect outline(ann, team) == "2 at 09:30:00 | 3 at 09:40:00 | []"

    wait_until("09:40:01")
    expect settle(ann, team, 2).status() == 200
    wait_until("09:45:01")
    expect settle(ann, team, 3).json_at("is_over") == "true"
    refused = ann.post("{team}/topics", json.encode(follow_up))
    expect refused.status() == 400 and refused.text_at("field") == "after"
    expect ann.get("{team}/topics/1").status() == 404
  })
}

// ## Repeated writes

test "whatever fails, an acknowledged topic is kept and a retry doesn't save it twice" {
  with_server(() => {
    ann = sign_up("ann")
    team = found_team(ann)
    replies = simulate(() => tasks.map_index(3, i => submit_once(ann, team, i)))
    for i, reply in replies {
      if reply.end is :status(201) {
        expect ann.get("{team}/topics/{reply.int_at("id")}").int_at("minutes") == i + 1
      }
    }

    expect tasks.map_index(3, i => submit_once(ann, team, i)).all(reply => reply.status() == 201)
    expect ann.get("{team}/topics").int_at("topics.size") == 3
  })
}

test "a repeated write gets the first reply until its sender is removed from any team, and is done once" {
  on_monday((team, ann, bo, cy) => {
    other_team = found_team(cy)
    expect join(bo, other_team, cy).status() == 200
    (with_key, body) = (bo.with_header("idempotency-key", "key-1"), json.encode(proposal(5, "bo")))
    (first, repeat) = (with_key.post("{team}/topics", body), with_key.post("{team}/topics", body))
    expect first.status() == 201 and repeat.status() == 201 and repeat.body == first.body

    expect cy.delete("{other_team}/members/bo").status() == 204
    withheld = with_key.post("{team}/topics", body)
    expect withheld.status() == 409 and withheld.text_at("error") == "already_done"
    expect ann.get("{team}/topics").int_at("topics.size") == 1
  })
}
