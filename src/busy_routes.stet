// The routes for the times when a team's members are busy elsewhere.
import format
import json { Json }
import time
import server/http { Created, Reply, Request, Response, SignedIn }
import server/verbs { Verbs }
import ./busy { BusyId, BusyTime, ClockTime, Diary, Weekday }
import ./state { database }

pub fn add_routes(edit router: http.Router<Text>) {
  router.read("GET /teams/:team_id/busy", list)
  router.write("POST /teams/:team_id/busy", add)
  router.write("DELETE /teams/:team_id/busy/:id", remove)
}

data BusyView is Json { id: BusyId, busy: format.Flat<BusyTime> }

fn busy_view(diary: Diary, id: BusyId, today: time.Date) -> BusyView {
  BusyView { id, busy: format.Flat(diary.get(id, today)) }
}

data BusyList is Json { busy: List<BusyView> }

fn list(caller: SignedIn<Text>, request: Request, team_id: Str) -> BusyList {
  now = Clock.now()
  database.read(request, state => {
    (_, team) = state.read_team(caller, team_id)
    (diary, today) = (team.board.diary, team.date_at(now))
    BusyList { busy: diary.ids(today).map(id => busy_view(diary, id, today)) }
  })
}

data NewBusyTime is Json {
  name: Text?,
  from: ClockTime,
  until: ClockTime,
  date: time.Date?,
  days: List<Weekday>?,
}

fn add(caller: SignedIn<Text>, request: Request, team_id: Str, new: NewBusyTime) -> Response {
  database.write(request, caller, (state, tx) => {
    state.change_team(tx, team_id, (viewer, edit team) => {
      name = new.name else viewer.name
      viewer.permit_acting_for(name)
      wanted = BusyTime { name, from: new.from, until: new.until, date: new.date, days: new.days }
      id = team.board.add_busy_time(wanted, team.names(), team.zone(), tx.now)
      Created(busy_view(team.board.diary, id, team.date_at(tx.now))).respond()
    })
  })
}

fn remove(caller: SignedIn<Text>, request: Request, team_id: Str, id: BusyId) -> Response {
  database.write(request, caller, (state, tx) => {
    state.change_team(tx, team_id, (viewer, edit team) => {
      viewer.permit_acting_for(team.board.diary.get(id, team.date_at(tx.now)).name)
      team.board.remove_busy_time(id, team.zone(), tx.now)
      http.empty(204)
    })
  })
}
