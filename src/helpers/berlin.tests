// Steps for the scenes that have a team in Berlin, on Monday 2027-01-11.
import json
import time
import tzdata
import server/scenarios { Reply, TestClient, checkpoint, move_clock, start, wait }
import ../directions { MorningView }
import ../main
import ./scenes { open_morning, team_of_three }

// How long it is until Berlin's clocks show this time on that Monday.
pub fn time_until(clock: Str) -> Duration {
  (time.parse("2027-01-11T{clock}+01:00") else panic("it's a time"))
    - Moment.from_ms(checkpoint().at)
}

// The scene is given the team's path, and then Ann, who leads it, Bo and Cy.
pub fn on_monday(scene: fn(Text, TestClient, TestClient, TestClient)) {
  scenarios.run(main.main, autostart: false, () => {
    move_clock(time_until("09:29:00"))
    start([])
    (team, ann, bo, cy) = team_of_three("Europe/Berlin")
    scene(team, ann, bo, cy)
  })
}

pub fn wait_until(clock: Str) { wait(time_until(clock)) }

pub fn open_at(clock: Str, lead: TestClient, team: Str) {
  wait_until(clock)
  expect open_morning(lead, team, 30).status() == 201
}

pub const monday = `"date":"2027-01-11"`

// `rest` is the other fields, as JSON.
pub fn add_busy(member: TestClient, team: Str, from: Str, until: Str, rest: Str = monday) -> Reply {
  member.post("{team}/busy", "\{\"from\":\"{from}\",\"until\":\"{until}\",{rest}}")
}

// What's running, what's booked and what's left, as in "2 at 09:30:00 | 1 at 09:50:00 | [3]".
pub fn outline(member: TestClient, team: Str) -> Text {
  berlin = tzdata.load("Europe/Berlin") else panic("it's a zone")
  view = json.decode<MorningView>(member.get("{team}/morning").body)
  running =
    view.conversations.filter(it => it.stage is :running).map(it => (it.topic, it.starts_at))
  lists = [running, view.upcoming.map(it => (it.topic, it.starts_at))].map(listed => {
    listed.map(((id, starts_at)) => "{id} at {berlin.format("%T", starts_at)}").join(", ")
  })

  "{lists.join(" | ")} | {view.for_tomorrow}"
}
