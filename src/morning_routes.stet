// The routes for running a morning.
import error
import json { Json }
import server/http { Created, Reply, Request, Response, SignedIn }
import server/updates
import server/verbs { Verbs }
import ./board { FreeMinutes, Opening }
import ./directions { Directions, MorningView }
import ./state { database, review_mornings_when_due }
import ./team { Team }
import ./topics { Minutes, TopicId }

pub fn add_routes(edit router: http.Router<Text>) {
  router.write("POST /teams/:team_id/morning", open)
  router.read("GET /teams/:team_id/morning", show)
  router.read("GET /teams/:team_id/morning/me", show_own)
  router.stream("GET /teams/:team_id/morning/events", follow)
  router.write("POST /teams/:team_id/morning/me/step-out", step_out)
  router.write("PUT /teams/:team_id/morning/people/:name", set_free_time)
  router.write("POST /teams/:team_id/topics/:id/end", end)
  router.write("POST /teams/:team_id/topics/:id/extend", extend)
  router.write("POST /teams/:team_id/topics/:id/bring-in", bring_in)
  router.background(() => review_mornings_when_due())
}

fn overview(team: Team, now: Moment) -> MorningView {
  directions.overview(team.board, team.zone(), now)
}

fn open(caller: SignedIn<Text>, request: Request, team_id: Str, opening: Opening) -> Response {
  database.write(request, caller, (state, tx) => {
    state.change_team(tx, team_id, (_, edit team) => {
      team.open_morning(opening, tx.now)
      Created(overview(team, tx.now)).respond()
    })
  })
}

fn show(caller: SignedIn<Text>, request: Request, team_id: Str) -> MorningView {
  now = Clock.now()
  database.read(request, state => overview(state.read_team(caller, team_id).1, now))
}

fn show_own(caller: SignedIn<Text>, request: Request, team_id: Str) -> Directions {
  now = Clock.now()
  database.read(request, state => {
    (viewer, team) = state.read_team(caller, team_id)
    directions.for_person(team.board, team.zone(), viewer.name, now)
  })
}

// Tells the caller when to read the morning, their directions or the busy times again. All but the
// count of changes can move with the clock alone.
fn follow(caller: SignedIn<Text>, edit out: http.Stream, request: Request, team_id: Str) {
  updates.notify_on_change(request, caller.id, edit out, () => {
    (_, team) = database.state().read_team(caller, team_id)
    (board, time_zone, now) = (team.board, team.zone(), Clock.now())
    (
      board.changes,
      directions.has_directions(board, time_zone, now),
      directions.busy_people(board, now),
      board.diary.ids(time_zone.to_local(now).date).size,
    )
  })
}

fn step_out(caller: SignedIn<Text>, request: Request, team_id: Str) -> Response {
  database.write(request, caller, (state, tx) => {
    state.change_team(tx, team_id, (viewer, edit team) => {
      team.board.step_out(viewer.name, tx.now)
      http.json_of(200, overview(team, tx.now))
    })
  })
}

data FreeTime is Json { free_for: FreeMinutes }

fn set_free_time(
  caller: SignedIn<Text>,
  request: Request,
  team_id: Str,
  name: Str,
  wanted: FreeTime,
) -> Response {
  database.write(request, caller, (state, tx) => {
    state.change_team(tx, team_id, (viewer, edit team) => {
      _ = error.found(team.member_named(name))
      viewer.permit_acting_for(name)
      team.board.set_free_for(name, wanted.free_for, tx.now)
      http.json_of(200, overview(team, tx.now))
    })
  })
}

data Ending is Json { settled: Bool }

fn end(
  caller: SignedIn<Text>,
  request: Request,
  team_id: Str,
  id: TopicId,
  ending: Ending,
) -> Response {
  database.write(request, caller, (state, tx) => {
    state.change_team(tx, team_id, (viewer, edit team) => {
      viewer.permit_steering(team.board, id)
      team.board.end_conversation(id, if ending.settled { :settled } else { :unsettled }, tx.now)
      http.json_of(200, overview(team, tx.now))
    })
  })
}

data Extension is Json { minutes: Minutes }

fn extend(
  caller: SignedIn<Text>,
  request: Request,
  team_id: Str,
  id: TopicId,
  extension: Extension,
) -> Response {
  database.write(request, caller, (state, tx) => {
    state.change_team(tx, team_id, (viewer, edit team) => {
      viewer.permit_steering(team.board, id)
      team.board.extend_conversation(id, extension.minutes, tx.now)
      http.json_of(200, overview(team, tx.now))
    })
  })
}

data Guest is Json { name: Text }

fn bring_in(
  caller: SignedIn<Text>,
  request: Request,
  team_id: Str,
  id: TopicId,
  guest: Guest,
) -> Response {
  database.write(request, caller, (state, tx) => {
    state.change_team(tx, team_id, (viewer, edit team) => {
      viewer.permit_steering(team.board, id)
      team.board.bring_in(id, guest.name, team.names(), tx.now)
      http.json_of(200, overview(team, tx.now))
    })
  })
}
