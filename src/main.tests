// Scenes that try every route at once, for what outsiders can see and for any broken rule. They run
// the real server on a simulated network, disk and clock, as those in *_routes.tests do.
import json
import server/access_test { Customer }
import server/request_search
import server/scenarios { anonymous }
import server/two_worlds
import ./helpers/examples { proposal }
import ./helpers/scenes {
  bring, found_team, join, settle, sign_up, submit, submit_once, team_of_three, with_server,
}

with scenarios

// ## What's hidden

const weekly_call = `{"from":"09:20","until":"09:30","days":["mon","tue"]}`

test "neither a stranger nor a former member can tell what a team has done" {
  set_time_limit(5m)
  (route, body) = each(
    ("topics", json.encode(proposal(5, "bo"))),
    ("morning", copy `{"minutes":30}`),
    ("busy", copy weekly_call),
  )
  two_worlds.run(with_server, worlds => {
    (team, ann, _, cy) = team_of_three()
    zed = sign_up("zed")
    submit(zed, found_team(zed), proposal(5, "zed"))
    submit(cy, team, proposal(5, "ann bo"))
    expect ann.delete("{team}/members/cy").status() == 204
    _ = worlds.secretly(
      owner: ann,
      outsiders: [zed, cy, anonymous()],
      () => ann.post("{team}/{route}", body),
    )
    for outsider in [zed, cy] {
      _ = outsider.post("{team}/members", `{"join_code":"a guess"}`)
      _ = outsider.put("{team}/morning/people/bo", `{"free_for":0}`)
      _ = outsider.post("{team}/morning/me/step-out", "")
      _ = outsider.post("{team}/topics/1/extend", `{"minutes":1}`)
      _ = bring(outsider, team, 1, "bo")
      _ = settle(outsider, team, 1)
      _ = outsider.post("{team}/busy", weekly_call)
    }
  })
}

// Joining is only tried in the scene, since `two_worlds` would hand the stranger the right code.
test "a stranger can't tell that a team exists, or learn its code" {
  set_time_limit(5m)
  two_worlds.run(
    with_server,
    worlds => {
      (ann, zed) = (sign_up("ann"), sign_up("zed"))
      founded = worlds.secretly(
        owner: ann,
        outsiders: [zed, anonymous()],
        () => ann.post("/teams", `{"name":"Core","time_zone":"UTC"}`),
      )
      team = "/teams/{founded.text_at("id")}"
      _ = zed.post("{team}/members", `{"join_code":"a guess"}`)
      _ = zed.post("{team}/morning/me/step-out", "")
      _ = bring(zed, team, 1, "ann")
      _ = zed.post("{team}/busy", weekly_call)
    },
    except: ["POST /teams/:team_id/members"],
  )
}

test "someone who has been removed can't read an old reply by repeating its request" {
  with_server(() => {
    (team, ann, bo, _) = team_of_three()
    for _ in 0..2 { expect submit_once(bo, team, 0).contains("A topic") }
    expect ann.delete("{team}/members/bo").status() == 204
    expect not submit_once(bo, team, 0).contains("A topic")
  })
}

// ## Every route

fn set_up_customer(name: Str) -> Customer {
  lead = sign_up(name)
  (member, spare) = (sign_up("{name}2"), sign_up("{name}3"))
  team = found_team(lead, name)
  for person in [member, spare] { _ = join(person, team, lead) }
  submit(member, team, proposal(10, "{name} {name}3", "{name}2"))
  submit(lead, team, proposal(5, "{name} {name}3", "{name}2", after: [1]))
  submit(lead, team, proposal(5, name, "{name}2 {name}3", after: [1, 2]))
  submit(member, team, proposal(5, "{name}2", after: [3]))  // So stepping out doesn't finish them.
  dated = `{"from":"09:20","until":"09:30","date":"2027-03-01"}`
  expect lead.post("{team}/busy", dated).status() == 201
  expect member.post("{team}/busy", weekly_call).status() == 201
  places: List<Text> = ["{name}'s desk", "Hall"]
  opening = json.object().put("minutes", 60).put("places", places)
  expect lead.post("{team}/morning", opening.finish()).status() == 201
  expect member.post("{team}/morning/me/step-out", "").status() == 200
  expect bring(lead, team, 1, "{name}2").status() == 200
  expect settle(lead, team, 1).status() == 200
  Customer {
    people: [lead, member],
    leavers: [(spare, lead.new_request("DELETE", "{team}/members/{name}3", ""))],
  }
}

test "each route keeps teams apart" {
  set_time_limit(5m)
  access_test.run(with_server, set_up_customer, [
    :shared_input("POST /teams/:team_id/members", "join_code"),
  ])
}

test "no sequence of requests breaks a rule" (seed: request_search.Seed) {
  set_time_limit(5m)
  request_search.run(with_server, seed, set_up_customer)
}
