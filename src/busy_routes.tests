// Scenes about busy times, on the real server. Each has a team in Berlin, on Monday 2027-01-11.
import tasks
import server/scenarios { becomes_true, checkpoint, day, kill, move_clock, power_loss, start, wait }
import ./helpers/berlin { add_busy, monday, on_monday, open_at, outline, time_until, wait_until }
import ./helpers/examples { proposal }
import ./helpers/scenes { join, open_morning, settle, sign_up, statuses, submit }
import ./topics { Proposal }

with scenarios

// ## Recording them

test "busy times are numbered, stored and listed, and a number isn't used again" {
  on_monday((team, ann, bo, cy) => {
    dated = add_busy(bo, team, "09:00", "09:40")
    weekly = add_busy(ann, team, "00:00", "24:00", `"days":["thu","mon"],"name":"bo"`)
    expect dated.status() == 201 and weekly.status() == 201
    expect dated.body == `{"id":1,"name":"bo","from":"09:00","until":"09:40","date":"2027-01-11"}`
    expect weekly.body == `{"id":2,"name":"bo","from":"00:00","until":"24:00","days":["thu","mon"]}`
    kill()
    start([])
    expect cy.get("{team}/busy").body == "\{\"busy\":[{dated.body},{weekly.body}]}"
    expect [0, 1].map(_ => bo.delete("{team}/busy/2").status()) == [204, 404]
    expect add_busy(cy, team, "09:00", "09:40").int_at("id") == 3
  })
}

test "only that person or the lead adds or removes a busy time" {
  on_monday((team, ann, bo, cy) => {
    for_bo = `"date":"2027-01-11","name":"bo"`
    expect [cy, ann, bo].map(it => add_busy(it, team, "09:00", "09:40", for_bo).status())
      == [403, 201, 201]
    expect cy.delete("{team}/busy/1").status() == 403
    expect bo.delete("{team}/busy/1").status() == 204
      and ann.delete("{team}/busy/2").status() == 204
  })
}

test "a busy time that makes no sense is refused, naming a field" {
  on_monday((team, ann, _, _) => {
    refusals: List<(Str, Str, Str, Str)> = [
      ("09:45", "09:45", monday, "until"),
      ("09:45", "09:00", monday, "until"),
      ("24:00", "24:00", monday, "until"),
      ("09:45", "24:01", monday, "until"),
      ("9:5", "09:45", monday, "from"),
      ("09:00", "09:45", `"date":"2027-01-11","days":["mon"]`, "date"),
      ("09:00", "09:45", `"name":"ann"`, "date"),
      ("09:00", "09:45", `"date":"2027-01-10"`, "date"),
      ("09:00", "09:45", `"date":"2027-02-30"`, "date"),
      ("09:00", "09:45", `"days":["mon","mon"]`, "days"),
      ("09:00", "09:45", `"days":[]`, "days"),
      ("09:00", "09:45", `"days":["monday"]`, "days[0]"),
      ("09:00", "09:45", `"date":"2027-01-11","name":"zed"`, "name"),
    ]

    for (from, until, rest, field) in refusals {
      refused = add_busy(ann, team, from, until, rest)
      expect refused.status() == 400 and refused.text_at("field") == field
    }

    expect ann.get("{team}/busy").int_at("busy.size") == 0
  })
}

test "a person has 20 busy times at most, even if they're added at once" {
  on_monday((team, ann, bo, _) => {
    for _ in 0..19 { expect add_busy(bo, team, "09:00", "09:40").status() == 201 }
    last = simulate(only: [], () => tasks.map_index(2, i => {
      add_busy([ann, bo][i], team, "09:00", "09:40", `"days":["mon"],"name":"bo"`).status()
    }))

    expect last.sorted() == [201, 409] and add_busy(ann, team, "09:00", "09:40").status() == 201
  })
}

test "a dated busy time goes at the team's midnight, and all of a person's when they leave" {
  on_monday((team, ann, bo, cy) => {
    expect add_busy(bo, team, "09:00", "09:40", `"days":["mon"]`).status() == 201
    for _ in 0..19 { expect add_busy(bo, team, "09:00", "09:40").status() == 201 }
    move_clock(time_until("23:59:50"))
    expect ann.get("{team}/busy").int_at("busy.size") == 20
    events = ann.stream("{team}/morning/events")
    expect events.next(5s).contains("changed") and events.next(15s).contains("changed")
    expect ann.get("{team}/busy").int_at("busy.size") == 1
    expect bo.delete("{team}/busy/2").status() == 404
    for member in [bo, cy] {
      expect add_busy(member, team, "09:00", "09:40", `"date":"2027-01-12"`).status() == 201
    }

    expect bo.delete("{team}/members/bo").status() == 204 and join(bo, team, ann).status() == 200
    listed = bo.get("{team}/busy")
    expect listed.int_at("busy.size") == 1 and listed.text_at("busy.0.name") == "cy"
    expect cy.call("DELETE", "/me", `{"password":"cy password"}`).status() == 204
    expect becomes_true(1m, () => bo.get("{team}/busy").int_at("busy.size") == 0)
  })
}

test "an outsider gets the same replies about busy times as for a team that doesn't exist" {
  on_monday((team, _, bo, _) => {
    expect add_busy(bo, team, "09:00", "09:40").status() == 201
    zed = sign_up("zed")
    seen = [team, "/teams/none"].map(path => {
      [
        zed.get("{path}/busy"),
        add_busy(zed, path, "09:00", "09:40"),
        zed.delete("{path}/busy/1"),
      ].map(reply => (reply.status(), reply.body))
    })

    expect seen[0] == seen[1] and seen[0].all(it => it.0 == 404)
  })
}

test "the stream announces each busy time that's added or removed, even between mornings" {
  on_monday((team, ann, bo, _) => {
    events = ann.stream("{team}/morning/events")
    expect events.next(5s).contains("changed")
    for _ in 0..2 {
      expect add_busy(bo, team, "09:00", "09:40").status() == 201
      expect events.next(5s).contains("changed")
    }

    for path in ["busy/1", "members/bo"] {
      expect bo.delete("{team}/{path}").status() == 204 and events.next(5s).contains("changed")
    }
  })
}

// ## Mornings

test "a morning waits for a late arrival, and goes on by itself after a restart" {
  on_monday((team, ann, bo, cy) => {
    expect add_busy(bo, team, "09:00", "09:40").status() == 201
    submit(ann, team, Proposal { ..proposal(5, "ann bo"), title: "Release date" })
    open_at("09:30:00", ann, team)
    expect outline(ann, team) == " | 1 at 09:40:00 | []"
    expect ann.get("{team}/morning").json_at("is_over") == "false"
    expect statuses([ann, bo, cy], team) == "wait busy finished"
    (to_ann, to_bo) = (ann.get("{team}/morning/me"), bo.get("{team}/morning/me"))
    expect to_ann.text_at("message") == "Wait until about 09:40 for: Release date"
    expect to_bo.text_at("message") == "Come back at about 09:40 for: Release date"
    expect to_bo.json_at("next") == to_ann.json_at("next") and to_bo.json_at("now") == "null"

    wait_until("09:35:00")
    if each(false, true) { power_loss() } else { kill() }
    start([])
    events = cy.stream("{team}/morning/events")
    expect events.next(5s).contains("changed")
    expect not events.read_for(time_until("09:39:59")).any(it => it.contains("changed"))
    expect events.read_for(2s).any(it => it.contains("changed"))
    expect outline(ann, team) == "1 at 09:40:00 |  | []"
    expect statuses([ann, bo, cy], team) == "go go finished"
  })
}

test "whatever fails as someone comes back, their conversation starts" {
  on_monday((team, ann, bo, cy) => {
    expect add_busy(bo, team, "09:00", "09:31").status() == 201
    submit(ann, team, proposal(5, "ann bo"))
    open_at("09:30:00", ann, team)
    wait_until("09:30:59")
    simulate(() => wait(2s))
    expect becomes_true(2m, () => statuses([ann, bo, cy], team) == "go go finished")
  })
}

test "a weekly call is planned around on its day, and no other" {
  on_monday((team, ann, bo, _) => {
    expect add_busy(bo, team, "09:35", "09:50", `"days":["mon"]`).status() == 201
    for wanted in [
      proposal(10, "ann bo", urgency: :high),
      proposal(5, "bo cy"),
      proposal(6, "bo"),
    ] {
      submit(ann, team, wanted)
    }

    wait_until("09:30:00")
    (later, expected) = each(
      (0s, "2 at 09:30:00 | 1 at 09:50:00 | [3]"),
      (day, "1 at 09:30:00 | 2 at 09:40:00, 3 at 09:45:00 | []"),
    )
    move_clock(later)
    expect open_morning(ann, team, 30).status() == 201 and outline(ann, team) == expected
  })
}

test "busy minutes count from the second that the morning opened" {
  on_monday((team, ann, bo, _) => {
    expect add_busy(bo, team, "09:35", "09:50").status() == 201
    minutes = each(5, 6)
    submit(ann, team, proposal(minutes, "bo"))
    open_at("09:30:40", ann, team)
    if minutes == 5 {
      expect outline(ann, team) == "1 at 09:30:40 |  | []"
      return
    }

    expect outline(ann, team) == " | 1 at 09:50:40 | []"
    wait_until("09:35:30")
    events = bo.stream("{team}/morning/events")
    expect events.next(5s).contains("changed") and statuses([bo], team) == "wait"
    expect not events.read_for(time_until("09:35:39")).any(it => it.contains("changed"))
    expect statuses([bo], team) == "wait"
    expect events.next(3s).contains("changed") and statuses([bo], team) == "busy"
    for (clock, status) in [("09:50:39", "busy"), ("09:50:41", "go")] {
      wait_until(clock)
      expect statuses([bo], team) == status
    }
  })
}

test "the stream announces that someone is no longer busy, even if nothing starts" {
  on_monday((team, ann, bo, _) => {
    expect add_busy(bo, team, "09:00", "09:32").status() == 201
    for people in ["ann", "ann bo"] { submit(ann, team, proposal(4, people)) }
    open_at("09:30:00", ann, team)
    wait_until("09:31:58")
    events = ann.stream("{team}/morning/events")
    expect events.next(1s).contains("changed") and statuses([bo], team) == "busy"
    expect events.next(4s).contains("changed") and statuses([bo], team) == "wait"
  })
}

test "a carried-over topic that awaits a return outranks new ones, which only get the gap" {
  on_monday((team, ann, bo, _) => {
    submit(ann, team, proposal(10, "ann bo"))
    expect open_morning(ann, team, 1).json_at("is_over") == "true"
    move_clock(day)
    expect add_busy(bo, team, "09:30", "09:45", `"date":"2027-01-12"`).status() == 201
    for minutes in [25, 10] { submit(ann, team, proposal(minutes, "ann")) }
    wait(time_until("09:30:00") + day)
    expect open_morning(ann, team, 30).status() == 201
    expect outline(ann, team) == "3 at 09:30:00 | 1 at 09:45:00 | [2]"
  })
}

test "coming back early starts a conversation at once, but calls back nobody who is finished" {
  on_monday((team, ann, bo, cy) => {
    (until, before, after, expected) = each(
      ("09:40", "wait busy go", "go go go", "2 at 09:30:00, 1 at 09:33:00 |  | []"),
      ("10:00", "finished finished go", "finished finished go", "2 at 09:30:00 |  | [1]"),
    )
    expect add_busy(bo, team, "09:00", until).status() == 201
    for wanted in [proposal(5, "ann bo"), proposal(20, "cy")] { submit(ann, team, wanted) }
    open_at("09:30:00", ann, team)
    expect statuses([ann, bo, cy], team) == before
    wait_until("09:33:01")
    expect bo.delete("{team}/busy/1").status() == 204
    expect statuses([ann, bo, cy], team) == after and outline(ann, team) == expected
  })
}

test "someone who is called away stays in their conversation, and their next one moves" {
  on_monday((team, ann, bo, cy) => {
    for wanted in [proposal(10, "ann bo", urgency: :high), proposal(5, "bo cy")] {
      submit(ann, team, wanted)
    }

    open_at("09:30:00", ann, team)
    expect outline(ann, team) == "1 at 09:30:00 | 2 at 09:40:00 | []"
    wait_until("09:32:01")
    expect add_busy(bo, team, "09:35", "09:45").status() == 201
    expect outline(ann, team) == "1 at 09:30:00 | 2 at 09:45:00 | []"
    wait_until("09:36:01")
    expect statuses([bo], team) == "go"
    wait_until("09:40:01")
    expect settle(ann, team, 1).status() == 200
    expect statuses([ann, bo, cy], team) == "finished busy wait"
    wait_until("09:45:01")
    expect outline(ann, team) == "2 at 09:45:00 |  | []"
  })
}

test "a guest's busy minutes don't count as waiting, and delay nobody" {
  on_monday((team, ann, bo, cy) => {
    (until, guests, expected) =
      each(("09:40", `["bo"]`, "go busy finished"), ("09:43", "[]", "go finished finished"))
    expect add_busy(bo, team, "09:30", until).status() == 201
    for wanted in [proposal(12, "ann"), proposal(5, "ann", "bo cy", after: [1])] {
      submit(ann, team, wanted)
    }

    open_at("09:30:00", ann, team)
    expect outline(ann, team) == "1 at 09:30:00 | 2 at 09:42:00 | []"
    expect ann.get("{team}/morning").json_at("upcoming.0.guests") == guests
    expect statuses([ann, bo, cy], team) == expected
  })
}
