// The routes for running a morning.
import json { Json }
import server/http { Created, Reply, Request, Response, SignedIn }
import server/verbs { Verbs }
import ./board { Opening }
import ./directions { Directions, MorningView }
import ./state { database, review_mornings_when_due }
import ./team { Team }
import ./topics { Minutes, TopicId }

pub fn add_routes(edit router: http.Router<Text>) {
  router.write("POST /teams/:team/morning", open)
  router.read("GET /teams/:team/morning", show)
  router.read("GET /teams/:team/morning/me", show_own)
  router.write("POST /teams/:team/topics/:id/end", end)
  router.write("POST /teams/:team/topics/:id/extend", extend)
  router.background(() => review_mornings_when_due())
}

fn overview(team: Team) -> MorningView { directions.overview(team.board, team.zone()) }

fn open(caller: SignedIn<Text>, request: Request, team: Str, opening: Opening) -> Response {
  database.write(request, caller, (state, tx) => {
    state.change_team(tx, team, (_, edit found) => {
      found.open_morning(opening, tx.now)
      Created(overview(found)).respond()
    })
  })
}

fn show(caller: SignedIn<Text>, request: Request, team: Str) -> MorningView {
  database.read(request, state => overview(state.read_team(caller, team).1))
}

fn show_own(caller: SignedIn<Text>, request: Request, team: Str) -> Directions {
  database.read(request, state => {
    (viewer, found) = state.read_team(caller, team)
    directions.for_person(found.board, found.zone(), viewer.name)
  })
}

data Ending is Json { settled: Bool }

fn end(
  caller: SignedIn<Text>,
  request: Request,
  team: Str,
  id: TopicId,
  ending: Ending,
) -> Response {
  database.write(request, caller, (state, tx) => {
    state.change_team(tx, team, (viewer, edit found) => {
      viewer.permit_steering(found.board, id)
      found.board.end_conversation(id, if ending.settled { :settled } else { :unsettled }, tx.now)
      http.json_of(200, overview(found))
    })
  })
}

data Extension is Json { minutes: Minutes }

fn extend(
  caller: SignedIn<Text>,
  request: Request,
  team: Str,
  id: TopicId,
  extension: Extension,
) -> Response {
  database.write(request, caller, (state, tx) => {
    state.change_team(tx, team, (viewer, edit found) => {
      viewer.permit_steering(found.board, id)
      found.board.extend_conversation(id, extension.minutes, tx.now)
      http.json_of(200, overview(found))
    })
  })
}
