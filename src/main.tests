// These tests run the real server on a simulated network, disk and clock.
import json
import tasks
import server/access_test { Customer }
import server/request_search
import server/scenarios {
  Reply, TestClient, anonymous, kill, start, becomes_true, day, stored_rows, wait,
}
import server/two_worlds
import ./helpers/scenes {
  bring, found_team, join, open_morning, settle, sign_up, statuses, submit, team_of_three,
}
import ./helpers/examples { proposal }

with scenarios

fn with_server(scene: fn()) { scenarios.run(main, scene) }

// ## Accounts and teams

test "an old session needs the password to delete the account" {
  with_server(() => {
    ann = sign_up("ann")
    wait(day)
    expect ann.delete("/me").status() == 403
    expect ann.call("DELETE", "/me", `{"password":"ann password"}`).status() == 204
  })
}

test "a team needs a founder, a name and a real time zone" {
  with_server(() => {
    ann = sign_up("ann")
    body = `{"name":"Core","time_zone":"Europe/Berlin"}`
    expect anonymous().post("/teams", body).status() == 401
    expect ann.post("/teams", body.replace("Core", " ")).text_at("field") == "name"
    expect ann.post("/teams", body.replace("Berlin", "Narnia")).text_at("field") == "time_zone"
    expect ann.post("/teams", body).json_at("members") == `["ann"]`
  })
}

test "a member is in at most 100 teams" {
  with_server(() => {
    ann = sign_up("ann")
    for _ in 0..100 { _ = found_team(ann) }
    expect ann.post("/teams", `{"name":"One more","time_zone":"UTC"}`).status() == 409
  })
}

test "someone joins with the team's code, and until then can't tell that the team exists" {
  with_server(() => {
    (ann, bo) = (sign_up("ann"), sign_up("bo"))
    team = found_team(ann)
    expect bo.get(team).status() == 404
    expect bo.post("{team}/members", `{"join_code":"a guess"}`).status() == 404
    for _ in 0..2 {
      expect join(bo, team, ann).json_at("members") == `["ann","bo"]`
    }

    expect bo.get("/teams").text_at("teams.0.name") == "Core"
    expect bo.get(team).text_at("lead") == "ann" and not bo.get(team).contains("join_code")
  })
}

test "only the lead removes someone else, who can't come back with the old code" {
  with_server(() => {
    (ann, bo, cy) = (sign_up("ann"), sign_up("bo"), sign_up("cy"))
    team = found_team(ann)
    old_code = json.object().put("join_code", ann.get(team).text_at("join_code")).finish()
    for member in [bo, cy] {
      expect member.post("{team}/members", old_code).status() == 200
    }

    expect bo.delete("{team}/members/cy").status() == 403
    expect ann.delete("{team}/members/cy").status() == 204
    expect cy.get(team).status() == 404 and cy.post("{team}/members", old_code).status() == 404
    expect bo.delete("{team}/members/bo").status() == 204
  })
}

test "the lead passes to the next member, and the last to leave takes the team with them" {
  with_server(() => {
    (ann, bo) = (sign_up("ann"), sign_up("bo"))
    team = found_team(ann)
    _ = join(bo, team, ann)
    expect ann.delete("/me").status() == 204
    expect becomes_true(1m, () => bo.get(team).text_at("lead") == "bo")
    expect bo.delete("{team}/members/bo").status() == 204
    expect stored_rows("teams").is_empty()
  })
}

test "whatever fails, a deleted account leaves all of its teams, and their mornings go on" {
  with_server(() => {
    (ann, bo) = (sign_up("ann"), sign_up("bo"))
    teams = List.filled_by(3, _ => found_team(ann))
    for team in teams {
      expect join(bo, team, ann).status() == 200
      submit(bo, team, proposal(5, "bo", "ann"))
      expect open_morning(bo, team, 30).status() == 201
    }

    simulate(() => {
      _ = ann.delete("/me")
      wait(1s)
    })

    expect ann.delete("/me").status() is 204 | 401
    expect becomes_true(1m, () => teams.all(team => bo.get(team).json_at("members") == `["bo"]`))

    // They all fall due at once, and the timer has to take them one at a time too.
    kill()
    wait(day)
    start([])
    expect becomes_true(
      1m,
      () => teams.all(team => bo.get("{team}/topics/1").int_at("carried") == 1),
    )
  })
}

test "someone who takes a deleted account's name can't join a team until that has left it" {
  with_server(() => {
    (ann, bo) = (sign_up("ann"), sign_up("bo"))
    teams = List.filled_by(30, _ => found_team(bo))
    for team in teams { expect join(ann, team, bo).status() == 200 }
    codes = teams.map(team => `{"join_code":"` + bo.get(team).text_at("join_code") + `"}`)
    expect ann.delete("/me").status() == 204
    namesake = sign_up("ann")
    replies = simulate(only: [], () => {
      tasks.map_index(teams.size, i => namesake.post("{teams[i]}/members", codes[i]))
    })

    // Where it has left already, the code has changed.
    refusals = replies.map(it => it.text_at("error"))
    expect refusals.has("name_taken") and refusals.all(it => it is "name_taken" | "not_found")
    wait(1m)
    for team in teams {
      expect join(namesake, team, bo).json_at("members") == `["bo","ann"]`
    }
  })
}

// ## Topics

test "a topic is numbered, filled in with defaults and listed by rank" {
  with_server(() => {
    ann = sign_up("ann")
    team = found_team(ann)
    body = `{"title":"Flaky test","minutes":10,"essential":["ann"]}`
    created = ann.post("{team}/topics", body)
    expect created.status() == 201
    expect created.body
      == `{"id":1,"title":"Flaky test","minutes":10,"urgency":"normal","essential":["ann"],`
        + `"optional":[],"after":[],"author":"ann","carried":0,"progress":"open"}`
    expect ann.get("{team}/topics/1").body == created.body
    expect ann.get("{team}/topics/2").status() == 404
    expect ann.post("{team}/topics", body.replace("10", "0")).text_at("field") == "minutes"
    expect ann.post("{team}/topics", body.replace("ann", "zed")).text_at("field") == "essential"

    submit(ann, team, proposal(5, "ann", urgency: :high))
    expect ann.get("{team}/topics").int_at("topics.0.id") == 2
  })
}

test "only its author or the lead revises or withdraws a topic" {
  with_server(() => {
    (team, ann, bo, cy) = team_of_three()
    for _ in 0..2 { submit(bo, team, proposal(5, "bo")) }
    longer = json.encode(proposal(15, "bo cy"))
    expect cy.put("{team}/topics/1", longer).status() == 403
    expect cy.delete("{team}/topics/1").status() == 403
    expect bo.put("{team}/topics/1", longer).int_at("minutes") == 15
    expect ann.put("{team}/topics/2", longer).text_at("author") == "bo"
    expect bo.delete("{team}/topics/1").status() == 204
    expect ann.delete("{team}/topics/2").status() == 204
    expect cy.get("{team}/topics").int_at("topics.size") == 0
  })
}

test "whatever fails, an acknowledged topic is kept and a retry doesn't save it twice" {
  with_server(() => {
    ann = sign_up("ann")
    team = found_team(ann)
    replies = simulate(() => tasks.map_index(3, i => submit_once(ann, team, i)))
    for i, reply in replies {
      if reply.end is :status(201) {
        expect ann.get("{team}/topics/{reply.int_at("id")}").int_at("minutes") == i + 1
      }
    }

    expect tasks.map_index(3, i => submit_once(ann, team, i)).all(reply => reply.status() == 201)
    expect ann.get("{team}/topics").int_at("topics.size") == 3
  })
}

fn submit_once(author: TestClient, team: Str, i: Int) -> Reply {
  author.with_header("idempotency-key", "key-{i}")
    .post("{team}/topics", json.encode(proposal(i + 1, "ann")))
}

// ## Mornings

test "a morning runs from its opening, through a crash, to tomorrow's leftovers" {
  with_server(() => {
    (team, ann, bo, cy) = team_of_three("Europe/Berlin")
    expect open_morning(bo, team, 20).text_at("error") == "no_topics"
    expect bo.get("{team}/morning").status() == 404
    submit(ann, team, proposal(10, "ann bo"))
    submit(ann, team, proposal(10, "bo cy", after: [1]))
    submit(ann, team, proposal(15, "ann bo"))
    opened = bo.post("{team}/morning", `{"minutes":20,"places":["Kitchen"]}`)
    expect opened.status() == 201 and opened.json_at("for_tomorrow") == "[3]"
    expect ann.get("{team}/morning/me").text_at("message") == "Go to Kitchen for: A topic"
    expect cy.get("{team}/morning/me").text_at("message") == "Wait until about 10:10 for: A topic"

    wait(6m)
    expect settle(cy, team, 1).status() == 403
    expect settle(bo, team, 1).text_at("conversations.0.stage") == "settled"
    kill()
    start([])
    expect statuses([ann, bo, cy], team) == "finished go go"

    // There's time for this one, but Ann has been told that she's finished.
    submit(cy, team, proposal(1, "ann cy", urgency: :high))
    expect settle(ann, team, 2).json_at("is_over") == "true"
    expect open_morning(ann, team, 20).text_at("error") == "already_held"

    wait(day)
    submit(cy, team, proposal(1, "ann bo cy"))
    tomorrow = open_morning(ann, team, 16)
    expect tomorrow.int_at("conversations.0.topic") == 4
      and tomorrow.int_at("upcoming.0.topic") == 3
    expect tomorrow.json_at("for_tomorrow") == "[5]"
  })
}

test "the clock alone deals with an overrun, even across a restart" {
  with_server(() => {
    (team, ann, bo, cy) = team_of_three()
    submit(ann, team, proposal(10, "ann bo"))
    submit(ann, team, proposal(10, "bo cy", after: [1]))
    expect open_morning(ann, team, 25).status() == 201
    expect cy.post("{team}/topics/1/extend", `{"minutes":2}`).status() == 403
    expect bo.post("{team}/topics/1/extend", `{"minutes":2}`).status() == 200
    wait(13m + 5s)
    expect bo.get("{team}/morning/me").text_at("now.stage") == "overrunning"
    expect statuses([ann, bo, cy], team) == "go go wait"
    wait(3m)
    expect statuses([ann, bo, cy], team) == "go go finished"

    kill()
    wait(day)
    start([])
    expect becomes_true(1m, () => ann.get("{team}/topics/1").int_at("carried") == 1)
    expect open_morning(ann, team, 25).status() == 201
  })
}

test "people step out, run short of time and leave the team during a morning" {
  with_server(() => {
    (team, ann, bo, cy) = team_of_three()
    submit(ann, team, proposal(10, "ann", "cy"))
    submit(ann, team, proposal(10, "bo cy", after: [1]))
    expect open_morning(ann, team, 30).status() == 201
    expect cy.post("{team}/morning/me/step-out", "").status() == 200
    expect statuses([ann, bo, cy], team) == "go wait wait"

    expect cy.put("{team}/morning/people/bo", `{"free_for":0}`).status() == 403
    expect ann.put("{team}/morning/people/zed", `{"free_for":0}`).status() == 404
    expect bo.put("{team}/morning/people/bo", `{"free_for":20}`).status() == 200
    expect statuses([ann, bo, cy], team) == "go wait wait"

    // Joining again is no way back into the morning.
    expect bo.delete("{team}/members/bo").status() == 204 and join(bo, team, ann).status() == 200
    expect statuses([ann, bo, cy], team) == "go finished finished"
  })
}

test "a stream tells someone when their directions change, until they leave the team" {
  with_server(() => {
    (team, ann, _, cy) = team_of_three()
    submit(ann, team, proposal(10, "ann bo"))
    submit(ann, team, proposal(10, "bo cy", after: [1]))
    expect sign_up("dee").get("{team}/morning/events").status() == 404
    events = cy.stream("{team}/morning/events")
    expect events.next(5s).contains("changed")
    expect open_morning(ann, team, 30).status() == 201
    expect events.next(5s).contains("changed") and statuses([cy], team) == "wait"
    expect settle(ann, team, 1).status() == 200
    expect events.next(5s).contains("changed") and statuses([cy], team) == "go"
    expect settle(cy, team, 2).status() == 200
    expect events.next(5s).contains("changed") and statuses([cy], team) == "finished"
    expect ann.delete("{team}/members/cy").status() == 204
    expect events.next(1m).is_closed()
  })
}

test "a stream tells someone when tomorrow's topics change after the morning is over" {
  with_server(() => {
    (team, ann, bo, _) = team_of_three()
    submit(ann, team, proposal(10, "ann"))
    expect open_morning(ann, team, 5).json_at("is_over") == "true"
    events = bo.stream("{team}/morning/events")
    expect events.next(5s).contains("changed")
    submit(ann, team, proposal(5, "bo"))
    expect bo.get("{team}/morning").json_at("for_tomorrow") == "[1,2]"
    expect events.next(5s).contains("changed")
  })
}

test "a stream tells someone when yesterday's directions lapse" {
  with_server(() => {
    (team, ann, bo, _) = team_of_three("Pacific/Honolulu")  // where it's 23:00
    submit(ann, team, proposal(5, "ann"))
    expect open_morning(ann, team, 5).status() == 201 and settle(ann, team, 1).status() == 200
    wait(64m)
    events = bo.stream("{team}/morning/events")
    expect events.next(5s).contains("changed") and statuses([bo], team) == "finished"
    wait(1m)
    expect events.next(5s).contains("changed") and bo.get("{team}/morning/me").status() == 404
  })
}

test "a day is the team's own, and someone who's away is finished from the start" {
  with_server(() => {
    (team, ann, bo, cy) = team_of_three("Pacific/Honolulu")  // where it's 23:00
    submit(ann, team, proposal(5, "ann bo"))
    expect ann.post("{team}/morning", `{"minutes":9,"free_for":{"zed":0}}`).status() == 400
    opened = ann.post("{team}/morning", `{"minutes":9,"free_for":{"bo":0}}`)
    expect opened.text_at("date") == "2027-02-28" and opened.json_at("is_over") == "true"
    wait(2h)
    expect open_morning(ann, team, 9).text_at("date") == "2027-03-01"
    expect statuses([ann, bo, cy], team) == "go go finished"
  })
}

test "nobody is told that they're finished before the day's morning has opened" {
  with_server(() => {
    (team, ann, bo, _) = team_of_three()
    submit(ann, team, proposal(5, "ann bo"))
    expect open_morning(ann, team, 30).status() == 201 and settle(ann, team, 1).status() == 200
    wait(14h)
    expect statuses([bo], team) == "finished"

    wait(10h)
    submit(ann, team, proposal(5, "ann bo"))
    expect bo.get("{team}/morning/me").status() == 404
    expect bo.get("{team}/morning").json_at("people") == "[]"
    expect open_morning(ann, team, 30).status() == 201 and statuses([bo], team) == "go"
  })
}

test "midnight is no way to call back someone who has just been released" {
  with_server(() => {
    (team, ann, bo, _) = team_of_three("Pacific/Honolulu")  // where it's 23:00
    wait(55m)
    submit(ann, team, proposal(10, "ann bo"))
    expect open_morning(ann, team, 30).status() == 201
    wait(10m)
    expect settle(ann, team, 1).status() == 200 and statuses([bo], team) == "finished"
    submit(ann, team, proposal(5, "ann bo"))
    expect open_morning(ann, team, 30).status() == 409

    // The next standup is on the date that this one ended on.
    wait(day - 10m)
    expect open_morning(ann, team, 30).status() == 201
  })
}

test "when several people act at once, a morning opens once and a conversation ends once" {
  with_server(() => {
    (team, ann, bo, cy) = team_of_three()
    for people in ["ann bo", "cy"] { submit(ann, team, proposal(5, people)) }
    submit(ann, team, proposal(5, "bo cy", after: [1, 2]))
    endings = [(ann, 1), (bo, 1), (cy, 2)]
    (opened, ended) = simulate(only: [], () => {
      openings = tasks.map_index(2, i => open_morning([ann, bo][i], team, 30).status())
      (openings, tasks.map_index(3, i => settle(endings[i].0, team, endings[i].1).status()))
    })

    expect opened.sorted() == [201, 409] and ended.sorted() == [200, 200, 409]
    expect statuses([ann, bo, cy], team) == "finished go go"
  })
}

test "whatever fails, someone who has been told that they're finished stays finished" {
  with_server(() => {
    (team, ann, bo, cy) = team_of_three()
    submit(ann, team, proposal(10, "ann bo"))
    submit(ann, team, proposal(10, "bo cy", after: [1]))
    expect open_morning(ann, team, 60).status() == 201
    (ended, told) = simulate(() => (settle(bo, team, 1), ann.get("{team}/morning/me")))
    was_released = ended.end is :status(200)
      or (told.end is :status(200) and told.text_at("status") == "finished")

    // Ending one conversation and starting the next are saved together or not at all.
    submit(cy, team, proposal(1, "ann", urgency: :high))
    after = statuses([ann, bo, cy], team)
    expect after == "finished go go" or (after == "go go wait" and not was_released)
  })
}

// ## What's hidden

const weekly_call = `{"from":"09:20","until":"09:30","days":["mon","tue"]}`

test "neither a stranger nor a former member can tell what a team has done" {
  set_time_limit(5m)
  (route, body) = each(
    ("topics", json.encode(proposal(5, "bo"))),
    ("morning", copy `{"minutes":30}`),
    ("busy", copy weekly_call),
  )
  two_worlds.run(with_server, worlds => {
    (team, ann, _, cy) = team_of_three()
    zed = sign_up("zed")
    submit(zed, found_team(zed), proposal(5, "zed"))
    submit(cy, team, proposal(5, "ann bo"))
    expect ann.delete("{team}/members/cy").status() == 204
    _ = worlds.secretly(
      owner: ann,
      outsiders: [zed, cy, anonymous()],
      () => ann.post("{team}/{route}", body),
    )
    for outsider in [zed, cy] {
      _ = outsider.post("{team}/members", `{"join_code":"a guess"}`)
      _ = outsider.put("{team}/morning/people/bo", `{"free_for":0}`)
      _ = outsider.post("{team}/morning/me/step-out", "")
      _ = outsider.post("{team}/topics/1/extend", `{"minutes":1}`)
      _ = bring(outsider, team, 1, "bo")
      _ = settle(outsider, team, 1)
      _ = outsider.post("{team}/busy", weekly_call)
    }
  })
}

// Joining is only tried in the scene, since `two_worlds` would hand the stranger the right code.
test "a stranger can't tell that a team exists, or learn its code" {
  set_time_limit(5m)
  two_worlds.run(
    with_server,
    worlds => {
      (ann, zed) = (sign_up("ann"), sign_up("zed"))
      founded = worlds.secretly(
        owner: ann,
        outsiders: [zed, anonymous()],
        () => ann.post("/teams", `{"name":"Core","time_zone":"UTC"}`),
      )
      team = "/teams/{founded.text_at("id")}"
      _ = zed.post("{team}/members", `{"join_code":"a guess"}`)
      _ = zed.post("{team}/morning/me/step-out", "")
      _ = bring(zed, team, 1, "ann")
      _ = zed.post("{team}/busy", weekly_call)
    },
    except: ["POST /teams/:team_id/members"],
  )
}

test "someone who has been removed can't read an old reply by repeating its request" {
  with_server(() => {
    (team, ann, bo, _) = team_of_three()
    for _ in 0..2 { expect submit_once(bo, team, 0).contains("A topic") }
    expect ann.delete("{team}/members/bo").status() == 204
    expect not submit_once(bo, team, 0).contains("A topic")
  })
}

// ## Every route

fn set_up_customer(name: Str) -> Customer {
  lead = sign_up(name)
  (member, spare) = (sign_up("{name}2"), sign_up("{name}3"))
  team = found_team(lead, name)
  for person in [member, spare] { _ = join(person, team, lead) }
  submit(member, team, proposal(10, "{name} {name}3", "{name}2"))
  submit(lead, team, proposal(5, "{name} {name}3", "{name}2", after: [1]))
  submit(lead, team, proposal(5, name, "{name}2 {name}3", after: [1, 2]))
  submit(member, team, proposal(5, "{name}2", after: [3]))  // So stepping out doesn't finish them.
  dated = `{"from":"09:20","until":"09:30","date":"2027-03-01"}`
  expect lead.post("{team}/busy", dated).status() == 201
  expect member.post("{team}/busy", weekly_call).status() == 201
  places: List<Text> = ["{name}'s desk", "Hall"]
  opening = json.object().put("minutes", 60).put("places", places)
  expect lead.post("{team}/morning", opening.finish()).status() == 201
  expect member.post("{team}/morning/me/step-out", "").status() == 200
  expect bring(lead, team, 1, "{name}2").status() == 200
  expect settle(lead, team, 1).status() == 200
  Customer {
    people: [lead, member],
    leavers: [(spare, lead.new_request("DELETE", "{team}/members/{name}3", ""))],
  }
}

test "each route keeps teams apart" {
  set_time_limit(5m)
  access_test.run(with_server, set_up_customer, [
    :shared_input("POST /teams/:team_id/members", "join_code"),
  ])
}

test "no sequence of requests breaks a rule" (seed: request_search.Seed) {
  set_time_limit(5m)
  request_search.run(with_server, seed, set_up_customer)
}
