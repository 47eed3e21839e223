// Scenes about submitting, revising and withdrawing topics, on the real server.
import json
import server/scenarios
import ./helpers/berlin { on_monday, open_at, outline, wait_until }
import ./helpers/examples { proposal }
import ./helpers/scenes { found_team, join, settle }

with scenarios

test "a topic may wait on a settled one, until the morning is over" {
  on_monday((team, ann, _, _) => {
    for wanted in [proposal(5, "ann"), proposal(10, "bo")] { scenes.submit(ann, team, wanted) }
    open_at("09:30:00", ann, team)
    wait_until("09:35:01")
    expect settle(ann, team, 1).status() == 200
    follow_up = proposal(5, "bo", after: [1])
    scenes.submit(ann, team, follow_up)
    expect outline(ann, team) == "2 at 09:30:00 | 3 at 09:40:00 | []"

    wait_until("09:40:01")
    expect settle(ann, team, 2).status() == 200
    wait_until("09:45:01")
    expect settle(ann, team, 3).json_at("is_over") == "true"
    refused = ann.post("{team}/topics", json.encode(follow_up))
    expect refused.status() == 400 and refused.text_at("field") == "after"
    expect ann.get("{team}/topics/1").status() == 404
  })
}

test "a repeated write gets the first reply until its sender is removed from any team, and is done once" {
  on_monday((team, ann, bo, cy) => {
    other_team = found_team(cy)
    expect join(bo, other_team, cy).status() == 200
    (with_key, body) = (bo.with_header("idempotency-key", "key-1"), json.encode(proposal(5, "bo")))
    (first, repeat) = (with_key.post("{team}/topics", body), with_key.post("{team}/topics", body))
    expect first.status() == 201 and repeat.status() == 201 and repeat.body == first.body

    expect cy.delete("{other_team}/members/bo").status() == 204
    withheld = with_key.post("{team}/topics", body)
    expect withheld.status() == 409 and withheld.text_at("error") == "already_done"
    expect ann.get("{team}/topics").int_at("topics.size") == 1
  })
}
