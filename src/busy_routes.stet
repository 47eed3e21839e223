// The routes for the times when a team's members are busy elsewhere.
import format
import json { Json }
import time
import server/http { Created, Reply, Request, Response, SignedIn }
import server/verbs { Verbs }
import ./busy { BusyId, BusyTime, ClockTime, Diary, Weekday }
import ./state { database }

pub fn add_routes(edit router: http.Router<Text>) {
  router.read("GET /teams/:team/busy", list)
  router.write("POST /teams/:team/busy", add)
  router.write("DELETE /teams/:team/busy/:id", remove)
}

data BusyView is Json { id: BusyId, busy: format.Flat<BusyTime> }

fn busy_view(diary: Diary, id: BusyId, today: time.Date) -> BusyView {
  BusyView { id, busy: format.Flat(diary.get(id, today)) }
}

data BusyList is Json { busy: List<BusyView> }

fn list(caller: SignedIn<Text>, request: Request, team: Str) -> BusyList {
  now = Clock.now()
  database.read(request, state => {
    (_, found) = state.read_team(caller, team)
    (diary, today) = (found.board.diary, found.date_at(now))
    BusyList { busy: diary.ids(today).map(id => busy_view(diary, id, today)) }
  })
}

data NewBusyTime is Json {
  name: Text?,
  from: ClockTime,
  until: ClockTime,
  date: time.Date?,
  days: List<Weekday>?,
}

fn add(caller: SignedIn<Text>, request: Request, team: Str, new: NewBusyTime) -> Response {
  database.write(request, caller, (state, tx) => {
    state.change_team(tx, team, (viewer, edit found) => {
      name = new.name else viewer.name
      viewer.permit_acting_for(name)
      wanted = BusyTime { name, from: new.from, until: new.until, date: new.date, days: new.days }
      id = found.board.add_busy_time(wanted, found.names(), found.zone(), tx.now)
      Created(busy_view(found.board.diary, id, found.date_at(tx.now))).respond()
    })
  })
}

fn remove(caller: SignedIn<Text>, request: Request, team: Str, id: BusyId) -> Response {
  database.write(request, caller, (state, tx) => {
    state.change_team(tx, team, (viewer, edit found) => {
      viewer.permit_acting_for(found.board.diary.get(id, found.date_at(tx.now)).name)
      found.board.remove_busy_time(id, found.zone(), tx.now)
      http.empty(204)
    })
  })
}
