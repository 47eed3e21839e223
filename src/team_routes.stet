// The routes for teams and their members.
import json { Json }
import server/http { Created, Reply, Request, Response, SignedIn }
import server/verbs { Verbs }
import ./state { database, State }
import ./team { ZoneName }
import ./topics { Label }

pub fn add_routes(edit router: http.Router<Text>) {
  router.read("GET /teams", list)
  router.write("POST /teams", create)
  router.read("GET /teams/:team_id", show)
  router.write("POST /teams/:team_id/members", join)
  router.write("DELETE /teams/:team_id/members/:name", remove_member)
}

data TeamView is Json {
  id: Text,
  name: Text,
  time_zone: Text,
  lead: Text,
  members: List<Text>,
  join_code: Text?,
}

fn team_view(state: State, caller: SignedIn<Text>, id: Str) -> TeamView {
  (viewer, team) = state.read_team(caller, id)
  TeamView {
    id,
    name: team.name,
    time_zone: team.time_zone,
    lead: team.members[0].name,
    members: team.names(),
    join_code: viewer.join_code(team),
  }
}

data TeamList is Json { teams: List<TeamView> }

fn list(caller: SignedIn<Text>, request: Request) -> TeamList {
  database.read(request, state => TeamList {
    teams: state.team_ids_of(caller).map(id => team_view(state, caller, id)),
  })
}

fn show(caller: SignedIn<Text>, request: Request, team_id: Str) -> TeamView {
  database.read(request, state => team_view(state, caller, team_id))
}

data NewTeam is Json { name: Label, time_zone: ZoneName }

fn create(caller: SignedIn<Text>, request: Request, new: NewTeam) -> Response {
  database.write(request, caller, (state, tx) => {
    id = state.found_team(edit tx, new.name, new.time_zone)
    Created(team_view(state, caller, id)).respond()
  })
}

data Joining is Json { join_code: Text }

fn join(caller: SignedIn<Text>, request: Request, team_id: Str, joining: Joining) -> Response {
  database.write(request, caller, (state, tx) => {
    state.join_team(tx, team_id, joining.join_code)
    http.json_of(200, team_view(state, caller, team_id))
  })
}

fn remove_member(caller: SignedIn<Text>, request: Request, team_id: Str, name: Str) -> Response {
  database.write(request, caller, (state, tx) => {
    state.remove_from_team(edit tx, team_id, name)
    http.empty(204)
  })
}
