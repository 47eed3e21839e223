// Scenes about logging in and out and deleting an account, on the real server.
import tasks
import server/scenarios { anonymous, as_user, becomes_true, day, kill, start, wait }
import ./helpers/berlin { on_monday }
import ./helpers/examples { proposal }
import ./helpers/scenes { found_team, open_morning, sign_up, submit, with_server }

with scenarios

test "logging out ends that session and no other" {
  on_monday((team, ann, _, _) => {
    login = anonymous().post("/login", "name=ann&password=ann+password", :form)
    second_session = as_user("ann").with_login(login)
    expect ann.post("/logout", "").status() == 204
    expect ann.get(team).status() == 401 and second_session.get(team).status() == 200
  })
}

test "an old session needs the password to delete the account" {
  with_server(() => {
    ann = sign_up("ann")
    wait(day)
    expect ann.delete("/me").status() == 403
    expect ann.call("DELETE", "/me", `{"password":"ann password"}`).status() == 204
  })
}

test "whatever fails, a deleted account leaves all of its teams, and their mornings go on" {
  with_server(() => {
    (ann, bo) = (sign_up("ann"), sign_up("bo"))
    teams = List.filled_by(3, _ => found_team(ann))
    for team in teams {
      expect scenes.join(bo, team, ann).status() == 200
      submit(bo, team, proposal(5, "bo", "ann"))
      expect open_morning(bo, team, 30).status() == 201
    }

    simulate(() => {
      _ = ann.delete("/me")
      wait(1s)
    })

    expect ann.delete("/me").status() is 204 | 401
    expect becomes_true(1m, () => teams.all(team => bo.get(team).json_at("members") == `["bo"]`))

    // They all fall due at once, and the timer has to take them one at a time too.
    kill()
    wait(day)
    start([])
    expect becomes_true(
      1m,
      () => teams.all(team => bo.get("{team}/topics/1").int_at("carried") == 1),
    )
  })
}

test "someone who takes a deleted account's name can't join a team until that has left it" {
  with_server(() => {
    (ann, bo) = (sign_up("ann"), sign_up("bo"))
    teams = List.filled_by(30, _ => found_team(bo))
    for team in teams { expect scenes.join(ann, team, bo).status() == 200 }
    codes = teams.map(team => `{"join_code":"` + bo.get(team).text_at("join_code") + `"}`)
    expect ann.delete("/me").status() == 204
    namesake = sign_up("ann")
    replies = simulate(only: [], () => {
      tasks.map_index(teams.size, i => namesake.post("{teams[i]}/members", codes[i]))
    })

    // Where it has left already, the code has changed.
    refusals = replies.map(it => it.text_at("error"))
    expect refusals.has("name_taken") and refusals.all(it => it is "name_taken" | "not_found")
    wait(1m)
    for team in teams {
      expect scenes.join(namesake, team, bo).json_at("members") == `["bo","ann"]`
    }
  })
}
