// Scenes about busy times, on the real server. Each has a team in Berlin, on Monday 2027-01-11.
import tasks
import server/scenarios { TestClient, becomes_true, checkpoint, day, kill, move_clock, start, wait }
import ./main
import ./scenes { join, sign_up, team_of_three }

with scenarios

// How long it is until Berlin's clocks show this time on that Monday.
fn time_until(clock: Str) -> Duration {
  (time.parse("2027-01-11T{clock}+01:00") else panic("it's a time"))
    - Moment.from_ms(checkpoint().at)
}

// The scene is given the team's path, and then Ann, who leads it, Bo and Cy.
fn on_monday(scene: fn(Text, TestClient, TestClient, TestClient)) {
  scenarios.run(main.main, autostart: false, () => {
    move_clock(time_until("09:29:00"))
    start([])
    (team, ann, bo, cy) = team_of_three("Europe/Berlin")
    scene(team, ann, bo, cy)
  })
}

const monday = `"date":"2027-01-11"`

// `rest` is the other fields, as JSON.
fn add_busy(
  member: TestClient,
  team: Str,
  from: Str,
  until: Str,
  rest: Str = monday,
) -> scenarios.Reply {
  member.post("{team}/busy", "\{\"from\":\"{from}\",\"until\":\"{until}\",{rest}}")
}

// ## Recording them

test "busy times are numbered, stored and listed, and a number isn't used again" {
  on_monday((team, ann, bo, cy) => {
    dated = add_busy(bo, team, "09:00", "09:40")
    weekly = add_busy(ann, team, "00:00", "24:00", `"days":["thu","mon"],"name":"bo"`)
    expect dated.status() == 201 and weekly.status() == 201
    expect dated.body == `{"id":1,"name":"bo","from":"09:00","until":"09:40","date":"2027-01-11"}`
    expect weekly.body == `{"id":2,"name":"bo","from":"00:00","until":"24:00","days":["thu","mon"]}`
    kill()
    start([])
    expect cy.get("{team}/busy").body == "\{\"busy\":[{dated.body},{weekly.body}]}"
    expect [0, 1].map(_ => bo.delete("{team}/busy/2").status()) == [204, 404]
    expect add_busy(cy, team, "09:00", "09:40").int_at("id") == 3
  })
}

test "only that person or the lead adds or removes a busy time" {
  on_monday((team, ann, bo, cy) => {
    for_bo = `"date":"2027-01-11","name":"bo"`
    expect [cy, ann, bo].map(it => add_busy(it, team, "09:00", "09:40", for_bo).status())
      == [403, 201, 201]
    expect cy.delete("{team}/busy/1").status() == 403
    expect bo.delete("{team}/busy/1").status() == 204
      and ann.delete("{team}/busy/2").status() == 204
  })
}

test "a busy time that makes no sense is refused, naming a field" {
  on_monday((team, ann, _, _) => {
    refusals: List<(Str, Str, Str, Str)> = [
      ("09:45", "09:45", monday, "until"),
      ("09:45", "09:00", monday, "until"),
      ("24:00", "24:00", monday, "until"),
      ("09:45", "24:01", monday, "until"),
      ("9:5", "09:45", monday, "from"),
      ("09:00", "09:45", `"date":"2027-01-11","days":["mon"]`, "date"),
      ("09:00", "09:45", `"name":"ann"`, "date"),
      ("09:00", "09:45", `"date":"2027-01-10"`, "date"),
      ("09:00", "09:45", `"date":"2027-02-30"`, "date"),
      ("09:00", "09:45", `"days":["mon","mon"]`, "days"),
      ("09:00", "09:45", `"days":[]`, "days"),
      ("09:00", "09:45", `"days":["monday"]`, "days[0]"),
      ("09:00", "09:45", `"date":"2027-01-11","name":"zed"`, "name"),
    ]

    for (from, until, rest, field) in refusals {
      refused = add_busy(ann, team, from, until, rest)
      expect refused.status() == 400 and refused.text_at("field") == field
    }

    expect ann.get("{team}/busy").int_at("busy.size") == 0
  })
}

test "a person has 20 busy times at most, even if they're added at once" {
  on_monday((team, ann, bo, _) => {
    for _ in 0..19 { expect add_busy(bo, team, "09:00", "09:40").status() == 201 }
    last = simulate(only: [], () => tasks.map_index(2, i => {
      add_busy([ann, bo][i], team, "09:00", "09:40", `"days":["mon"],"name":"bo"`).status()
    }))

    expect last.sorted() == [201, 409] and add_busy(ann, team, "09:00", "09:40").status() == 201
  })
}

test "a dated busy time goes at the team's midnight, and all of a person's when they leave" {
  on_monday((team, ann, bo, cy) => {
    expect add_busy(bo, team, "09:00", "09:40", `"days":["mon"]`).status() == 201
    for _ in 0..19 { expect add_busy(bo, team, "09:00", "09:40").status() == 201 }
    move_clock(time_until("23:59:50"))
    expect ann.get("{team}/busy").int_at("busy.size") == 20
    events = ann.stream("{team}/morning/events")
    expect events.next(5s).contains("changed") and events.next(15s).contains("changed")
    expect ann.get("{team}/busy").int_at("busy.size") == 1
    expect bo.delete("{team}/busy/2").status() == 404
    for member in [bo, cy] {
      expect add_busy(member, team, "09:00", "09:40", `"date":"2027-01-12"`).status() == 201
    }

    expect bo.delete("{team}/members/bo").status() == 204 and join(bo, team, ann).status() == 200
    listed = bo.get("{team}/busy")
    expect listed.int_at("busy.size") == 1 and listed.text_at("busy.0.name") == "cy"
    expect cy.call("DELETE", "/me", `{"password":"cy password"}`).status() == 204
    expect becomes_true(1m, () => bo.get("{team}/busy").int_at("busy.size") == 0)
  })
}

test "an outsider gets the same replies about busy times as for a team that doesn't exist" {
  on_monday((team, _, bo, _) => {
    expect add_busy(bo, team, "09:00", "09:40").status() == 201
    zed = sign_up("zed")
    seen = [team, "/teams/none"].map(path => {
      [
        zed.get("{path}/busy"),
        add_busy(zed, path, "09:00", "09:40"),
        zed.delete("{path}/busy/1"),
      ].map(reply => (reply.status(), reply.body))
    })

    expect seen[0] == seen[1] and seen[0].all(it => it.0 == 404)
  })
}

test "the stream announces each busy time that's added or removed, even between mornings" {
  on_monday((team, ann, bo, _) => {
    events = ann.stream("{team}/morning/events")
    expect events.next(5s).contains("changed")
    for _ in 0..2 {
      expect add_busy(bo, team, "09:00", "09:40").status() == 201
      expect events.next(5s).contains("changed")
    }

    for path in ["busy/1", "members/bo"] {
      expect bo.delete("{team}/{path}").status() == 204 and events.next(5s).contains("changed")
    }
  })
}
