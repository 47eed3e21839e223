// The routes for teams and their members.
import json { Json }
import server/http { Created, Reply, Request, Response, SignedIn }
import server/verbs { Verbs }
import ./state { database }
import ./team { Label, Team, ZoneName }

pub fn add_routes(edit router: http.Router<Text>) { router.write("POST /teams", create) }

data TeamView is Json { id: Text, name: Text, time_zone: Text, members: List<Text> }

fn view_of(id: Str, team: Team) -> TeamView {
  members = team.members.map(member => member.name)
  TeamView { id, name: team.name, time_zone: team.time_zone, members }
}

data NewTeam is Json { name: Label, time_zone: ZoneName }

fn create(caller: SignedIn<Text>, request: Request, new: NewTeam) -> Response {
  database.write(request, caller, (state, tx) => {
    (id, team) = state.found_team(edit tx, new.name, new.time_zone)
    Created(view_of(id, team)).respond()
  })
}
