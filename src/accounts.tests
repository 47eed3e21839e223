// Scenes about logging in and out and deleting an account, on the real server.
import server/scenarios { anonymous, as_user }
import ./helpers/berlin { on_monday }

with scenarios

test "logging out ends that session and no other" {
  on_monday((team, ann, _, _) => {
    login = anonymous().post("/login", "name=ann&password=ann+password", :form)
    second_session = as_user("ann").with_login(login)
    expect ann.post("/logout", "").status() == 204
    expect ann.get(team).status() == 401 and second_session.get(team).status() == 200
  })
}
