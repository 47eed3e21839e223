// These tests run the real server on a simulated network, disk and clock.
import server/access_test { Customer }
import server/request_search
import server/scenarios { anonymous, day, wait }
import ./scenes { found_team, sign_up }

with scenarios

fn with_server(scene: fn()) { scenarios.run(main, scene) }

// ## Accounts and teams

test "an old session needs the password to delete the account" {
  with_server(() => {
    ann = sign_up("ann")
    wait(day)
    expect ann.delete("/me").status() == 403
    expect ann.call("DELETE", "/me", `{"password":"ann password"}`).status() == 204
  })
}

test "a team needs a founder, a name and a real time zone" {
  with_server(() => {
    ann = sign_up("ann")
    body = `{"name":"Core","time_zone":"Europe/Berlin"}`
    expect anonymous().post("/teams", body).status() == 401
    expect ann.post("/teams", body.replace("Core", " ")).text_at("field") == "name"
    expect ann.post("/teams", body.replace("Berlin", "Narnia")).text_at("field") == "time_zone"
    expect ann.post("/teams", body).json_at("members") == `["ann"]`
  })
}

test "a member is in at most 100 teams" {
  with_server(() => {
    ann = sign_up("ann")
    for _ in 0..100 { _ = found_team(ann) }
    expect ann.post("/teams", `{"name":"One more","time_zone":"UTC"}`).status() == 409
  })
}

// ## Every route

fn set_up_customer(name: Str) -> Customer {
  lead = sign_up(name)
  _ = found_team(lead, name)
  Customer { people: [lead] }
}

test "each route keeps teams apart" {
  set_time_limit(5m)
  access_test.run(with_server, set_up_customer)
}

test "no sequence of requests breaks a rule" (seed: request_search.Seed) {
  request_search.run(with_server, seed, set_up_customer)
}
