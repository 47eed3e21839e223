// Scenes of a morning, on the real server.
import tasks
import server/scenarios { TestClient, becomes_true, day, kill, move_clock, power_loss, start, wait }
import ./helpers/berlin { add_busy, on_monday, open_at, outline, time_until, wait_until }
import ./helpers/examples { proposal }
import ./helpers/scenes {
  bring, join, open_morning, settle, sign_up, statuses, submit, team_of_three, with_server,
}
import ./topics { Proposal }

with scenarios

// It's 09:33. Ann and Bo are discussing topic 1 until 09:40, and Cy is waiting for topic 2.
fn with_cy_waiting(scene: fn(Text, TestClient, TestClient, TestClient)) {
  on_monday((team, ann, bo, cy) => {
    submit(ann, team, Proposal { ..proposal(10, "ann bo", urgency: :high), title: "Flaky test" })
    submit(ann, team, Proposal { ..proposal(5, "bo cy"), title: "Release date" })
    open_at("09:30:00", ann, team)
    wait_until("09:33:01")
    scene(team, ann, bo, cy)
  })
}

// ## A whole morning

test "a morning runs from its opening, through a crash, to tomorrow's leftovers" {
  with_server(() => {
    (team, ann, bo, cy) = team_of_three("Europe/Berlin")
    expect open_morning(bo, team, 20).text_at("error") == "no_topics"
    expect bo.get("{team}/morning").status() == 404
    submit(ann, team, proposal(10, "ann bo"))
    submit(ann, team, proposal(10, "bo cy", after: [1]))
    submit(ann, team, proposal(15, "ann bo"))
    opened = bo.post("{team}/morning", `{"minutes":20,"places":["Kitchen"]}`)
    expect opened.status() == 201 and opened.json_at("for_tomorrow") == "[3]"
    expect ann.get("{team}/morning/me").text_at("message") == "Go to Kitchen for: A topic"
    expect cy.get("{team}/morning/me").text_at("message") == "Wait until about 10:10 for: A topic"

    wait(6m)
    expect settle(cy, team, 1).status() == 403
    expect settle(bo, team, 1).text_at("conversations.0.stage") == "settled"
    kill()
    start([])
    expect statuses([ann, bo, cy], team) == "finished go go"

    // There's time for this one, but Ann has been told that she's finished.
    submit(cy, team, proposal(1, "ann cy", urgency: :high))
    expect settle(ann, team, 2).json_at("is_over") == "true"
    expect open_morning(ann, team, 20).text_at("error") == "already_held"

    wait(day)
    submit(cy, team, proposal(1, "ann bo cy"))
    tomorrow = open_morning(ann, team, 16)
    expect tomorrow.int_at("conversations.0.topic") == 4
      and tomorrow.int_at("upcoming.0.topic") == 3
    expect tomorrow.json_at("for_tomorrow") == "[5]"
  })
}

test "when several people act at once, a morning opens once and a conversation ends once" {
  with_server(() => {
    (team, ann, bo, cy) = team_of_three()
    for people in ["ann bo", "cy"] { submit(ann, team, proposal(5, people)) }
    submit(ann, team, proposal(5, "bo cy", after: [1, 2]))
    endings = [(ann, 1), (bo, 1), (cy, 2)]
    (opened, ended) = simulate(only: [], () => {
      openings = tasks.map_index(2, i => open_morning([ann, bo][i], team, 30).status())
      (openings, tasks.map_index(3, i => settle(endings[i].0, team, endings[i].1).status()))
    })

    expect opened.sorted() == [201, 409] and ended.sorted() == [200, 200, 409]
    expect statuses([ann, bo, cy], team) == "finished go go"
  })
}

test "whatever fails, someone who has been told that they're finished stays finished" {
  with_server(() => {
    (team, ann, bo, cy) = team_of_three()
    submit(ann, team, proposal(10, "ann bo"))
    submit(ann, team, proposal(10, "bo cy", after: [1]))
    expect open_morning(ann, team, 60).status() == 201
    (ended, told) = simulate(() => (settle(bo, team, 1), ann.get("{team}/morning/me")))
    was_released = ended.end is :status(200)
      or (told.end is :status(200) and told.text_at("status") == "finished")

    // Ending one conversation and starting the next are saved together or not at all.
    submit(cy, team, proposal(1, "ann", urgency: :high))
    after = statuses([ann, bo, cy], team)
    expect after == "finished go go" or (after == "go go wait" and not was_released)
  })
}

test "a numbered place passes over the name of one that the morning was given" {
  on_monday((team, ann, bo, cy) => {
    for name in ["ann", "bo", "cy"] { submit(ann, team, proposal(5, name)) }
    wait_until("09:30:00")
    expect ann.post("{team}/morning", `{"minutes":30,"places":["Huddle 2"]}`).status() == 201
    expect [ann, bo, cy].map(it => it.get("{team}/morning/me").text_at("now.place"))
      == ["Huddle 2", "Huddle 1", "Huddle 3"]
  })
}

// ## Overruns

test "the clock alone deals with an overrun, even across a restart" {
  with_server(() => {
    (team, ann, bo, cy) = team_of_three()
    submit(ann, team, proposal(10, "ann bo"))
    submit(ann, team, proposal(10, "bo cy", after: [1]))
    expect open_morning(ann, team, 25).status() == 201
    expect cy.post("{team}/topics/1/extend", `{"minutes":2}`).status() == 403
    expect bo.post("{team}/topics/1/extend", `{"minutes":2}`).status() == 200
    wait(13m + 5s)
    expect bo.get("{team}/morning/me").text_at("now.stage") == "overrunning"
    expect statuses([ann, bo, cy], team) == "go go wait"
    wait(3m)
    expect statuses([ann, bo, cy], team) == "go go finished"

    kill()
    wait(day)
    start([])
    expect becomes_true(1m, () => ann.get("{team}/topics/1").int_at("carried") == 1)
    expect open_morning(ann, team, 25).status() == 201
  })
}

test "an overrun is extended from the current minute, and is then no longer one" {
  with_cy_waiting((team, ann, _, _) => {
    wait_until("09:43:01")
    expect ann.get("{team}/morning").text_at("conversations.0.stage") == "overrunning"
    extended = ann.post("{team}/topics/1/extend", `{"minutes":5}`)
    expect extended.text_at("conversations.0.stage") == "running"
    expect extended.text_at("conversations.0.ends_at").starts_with("2027-01-11T08:48:00")
    expect outline(ann, team) == "1 at 09:30:00 | 2 at 09:48:00 | []"
  })
}

// ## Coming and going

test "people step out, run short of time and leave the team during a morning" {
  with_server(() => {
    (team, ann, bo, cy) = team_of_three()
    submit(ann, team, proposal(10, "ann", "cy"))
    submit(ann, team, proposal(10, "bo cy", after: [1]))
    expect open_morning(ann, team, 30).status() == 201
    expect cy.post("{team}/morning/me/step-out", "").status() == 200
    expect statuses([ann, bo, cy], team) == "go wait wait"

    expect cy.put("{team}/morning/people/bo", `{"free_for":0}`).status() == 403
    expect ann.put("{team}/morning/people/zed", `{"free_for":0}`).status() == 404
    expect bo.put("{team}/morning/people/bo", `{"free_for":20}`).status() == 200
    expect statuses([ann, bo, cy], team) == "go wait wait"

    // Joining again is no way back into the morning.
    expect bo.delete("{team}/members/bo").status() == 204 and join(bo, team, ann).status() == 200
    expect statuses([ann, bo, cy], team) == "go finished finished"
  })
}

test "someone who has no time left stays in their conversation, and loses their next one" {
  on_monday((team, ann, bo, cy) => {
    submit(ann, team, proposal(10, "ann bo", urgency: :high))
    submit(ann, team, proposal(5, "bo cy"))
    open_at("09:30:00", ann, team)
    wait_until("09:32:01")
    expect bo.put("{team}/morning/people/bo", `{"free_for":0}`).json_at("for_tomorrow") == "[2]"
    told = bo.get("{team}/morning/me")
    expect told.int_at("now.topic") == 1
    expect told.text_at("now.ends_at").starts_with("2027-01-11T08:40:00")
    expect statuses([bo, cy], team) == "go finished"
  })
}

test "a topic that needs someone who has left the team waits until they join again" {
  on_monday((team, ann, _, cy) => {
    submit(ann, team, proposal(5, "ann cy"))
    expect cy.delete("{team}/members/cy").status() == 204
    wait_until("09:30:00")
    opened = open_morning(ann, team, 30)
    expect opened.json_at("is_over") == "true" and opened.json_at("for_tomorrow") == "[1]"
    expect join(cy, team, ann).status() == 200
    move_clock(day)
    expect open_morning(ann, team, 30).json_at("conversations.0.people") == `["ann","cy"]`
    expect outline(ann, team) == "1 at 09:30:00 |  | []"
  })
}

// ## The event stream

test "a stream tells someone when their directions change, until they leave the team" {
  with_server(() => {
    (team, ann, _, cy) = team_of_three()
    submit(ann, team, proposal(10, "ann bo"))
    submit(ann, team, proposal(10, "bo cy", after: [1]))
    expect sign_up("dee").get("{team}/morning/events").status() == 404
    events = cy.stream("{team}/morning/events")
    expect events.next(5s).contains("changed")
    expect open_morning(ann, team, 30).status() == 201
    expect events.next(5s).contains("changed") and statuses([cy], team) == "wait"
    expect settle(ann, team, 1).status() == 200
    expect events.next(5s).contains("changed") and statuses([cy], team) == "go"
    expect settle(cy, team, 2).status() == 200
    expect events.next(5s).contains("changed") and statuses([cy], team) == "finished"
    expect ann.delete("{team}/members/cy").status() == 204
    expect events.next(1m).is_closed()
  })
}

test "a stream tells someone when tomorrow's topics change after the morning is over" {
  with_server(() => {
    (team, ann, bo, _) = team_of_three()
    submit(ann, team, proposal(10, "ann"))
    expect open_morning(ann, team, 5).json_at("is_over") == "true"
    events = bo.stream("{team}/morning/events")
    expect events.next(5s).contains("changed")
    submit(ann, team, proposal(5, "bo"))
    expect bo.get("{team}/morning").json_at("for_tomorrow") == "[1,2]"
    expect events.next(5s).contains("changed")
  })
}

test "a stream tells someone when yesterday's directions lapse" {
  with_server(() => {
    (team, ann, bo, _) = team_of_three("Pacific/Honolulu")  // where it's 23:00
    submit(ann, team, proposal(5, "ann"))
    expect open_morning(ann, team, 5).status() == 201 and settle(ann, team, 1).status() == 200
    wait(64m)
    events = bo.stream("{team}/morning/events")
    expect events.next(5s).contains("changed") and statuses([bo], team) == "finished"
    wait(1m)
    expect events.next(5s).contains("changed") and bo.get("{team}/morning/me").status() == 404
  })
}

// ## From one day to the next

test "a day is the team's own, and someone who's away is finished from the start" {
  with_server(() => {
    (team, ann, bo, cy) = team_of_three("Pacific/Honolulu")  // where it's 23:00
    submit(ann, team, proposal(5, "ann bo"))
    expect ann.post("{team}/morning", `{"minutes":9,"free_for":{"zed":0}}`).status() == 400
    opened = ann.post("{team}/morning", `{"minutes":9,"free_for":{"bo":0}}`)
    expect opened.text_at("date") == "2027-02-28" and opened.json_at("is_over") == "true"
    wait(2h)
    expect open_morning(ann, team, 9).text_at("date") == "2027-03-01"
    expect statuses([ann, bo, cy], team) == "go go finished"
  })
}

test "nobody is told that they're finished before the day's morning has opened" {
  with_server(() => {
    (team, ann, bo, _) = team_of_three()
    submit(ann, team, proposal(5, "ann bo"))
    expect open_morning(ann, team, 30).status() == 201 and settle(ann, team, 1).status() == 200
    wait(14h)
    expect statuses([bo], team) == "finished"

    wait(10h)
    submit(ann, team, proposal(5, "ann bo"))
    expect bo.get("{team}/morning/me").status() == 404
    expect bo.get("{team}/morning").json_at("people") == "[]"
    expect open_morning(ann, team, 30).status() == 201 and statuses([bo], team) == "go"
  })
}

test "midnight is no way to call back someone who has just been released" {
  with_server(() => {
    (team, ann, bo, _) = team_of_three("Pacific/Honolulu")  // where it's 23:00
    wait(55m)
    submit(ann, team, proposal(10, "ann bo"))
    expect open_morning(ann, team, 30).status() == 201
    wait(10m)
    expect settle(ann, team, 1).status() == 200 and statuses([bo], team) == "finished"
    submit(ann, team, proposal(5, "ann bo"))
    expect open_morning(ann, team, 30).status() == 409

    // The next standup is on the date that this one ended on.
    wait(day - 10m)
    expect open_morning(ann, team, 30).status() == 201
  })
}

test "a topic that's submitted during a morning is carried once, and days with no morning don't count" {
  on_monday((team, ann, bo, _) => {
    submit(ann, team, proposal(5, "ann"))
    open_at("09:30:00", ann, team)
    wait_until("09:31:01")
    expect statuses([bo], team) == "finished"
    submit(ann, team, proposal(5, "bo"))
    wait_until("09:35:01")
    expect settle(ann, team, 1).status() == 200
    expect ann.get("{team}/topics/2").int_at("carried") == 1
    move_clock(time_until("09:30:00") + day * 3)
    expect ann.get("{team}/topics/2").int_at("carried") == 1
    expect open_morning(ann, team, 30).status() == 201
    expect outline(ann, team) == "2 at 09:30:00 |  | []"
  })
}

// ## Seats

// Ann is discussing topic 1 until 09:40, when Bo is back from another meeting.
fn open_without_bo(ann: TestClient, team: Str, optional: Str, others: [Proposal]) {
  expect add_busy(ann, team, "09:30", "09:40", `"days":["mon"],"name":"bo"`).status() == 201
  for wanted in [proposal(10, "ann", optional)] + others { submit(ann, team, wanted) }
  open_at("09:30:00", ann, team)
}

fn extend_at(clock: Str, member: TestClient, team: Str) {
  wait_until(clock)
  expect member.post("{team}/topics/1/extend", `{"minutes":6}`).status() == 200
}

fn topic_of(member: TestClient, team: Str) -> Int {
  member.get("{team}/morning/me").int_at("now.topic")
}

test "a guest leaves for their own booking when the topic's minutes are up, extended or not" {
  on_monday((team, ann, bo, cy) => {
    open_without_bo(ann, team, "cy", [proposal(15, "bo cy", urgency: :high)])
    if each(true, false) { extend_at("09:38:01", ann, team) }
    expect outline(ann, team) == "1 at 09:30:00 | 2 at 09:40:00 | []"
    if each(false, true) {
      kill()
      start([])
    }

    wait_until("09:39:59")
    expect topic_of(cy, team) == 1
    wait_until("09:40:01")
    expect outline(ann, team) == "1 at 09:30:00, 2 at 09:40:00 |  | []"
    wait_until("09:46:01")
    expect [ann, bo, cy].map(it => topic_of(it, team)) == [1, 2, 2]
    expect ann.get("{team}/morning").json_at("conversations.0.people") == `["ann"]`
    expect settle(ann, team, 1).json_at("conversations.0.people") == `["ann","cy"]`
  })
}

test "a guest who has no booking when the topic's minutes are up stays, even if they get one later" {
  on_monday((team, ann, _, cy) => {
    open_without_bo(ann, team, "cy", [])
    extend_at("09:38:01", ann, team)
    wait_until("09:40:01")
    if each(false, true) {
      submit(ann, team, proposal(5, "cy", urgency: :high))
      expect outline(ann, team) == "1 at 09:30:00 | 2 at 09:46:00 | []"
    }

    wait_until("09:45:01")
    expect topic_of(cy, team) == 1
  })
}

test "someone who was brought in stays, even if they had a seat before" {
  on_monday((team, ann, _, cy) => {
    optional = each("", "cy")
    open_without_bo(ann, team, optional, [proposal(15, "bo cy", urgency: :high)])
    wait_until("09:31:01")
    if optional == "cy" {
      expect cy.post("{team}/morning/me/step-out", "").status() == 200
    }

    expect bring(ann, team, 1, "cy").status() == 200
    extend_at("09:38:01", ann, team)
    expect outline(ann, team) == "1 at 09:30:00 |  | [2]"
    wait_until("09:45:01")
    expect topic_of(cy, team) == 1
  })
}

// ## Bringing someone in

const all_three = `["ann","bo","cy"]`

test "someone who is brought in is told to go, and the stream announces it" {
  with_cy_waiting((team, ann, bo, cy) => {
    ends_at = ann.get("{team}/morning").text_at("conversations.0.ends_at")
    expect ends_at.starts_with("2027-01-11T08:40:00")
    events = cy.stream("{team}/morning/events")
    expect events.next(5s).contains("changed")
    brought = bring(bo, team, 1, "cy")
    expect brought.status() == 200 and events.next(5s).contains("changed")
    expect brought.body == ann.get("{team}/morning").body
    expect brought.json_at("conversations.0.people") == all_three
    expect brought.text_at("conversations.0.ends_at") == ends_at

    told = cy.get("{team}/morning/me")
    expect told.text_at("status") == "go"
    expect told.text_at("message") == "Go to Huddle 1 for: Flaky test"
    expect told.int_at("next.topic") == 2 and told.text_at("next.starts_at") == ends_at
  })
}

test "someone who is brought in may end the conversation, and is still listed in it" {
  with_cy_waiting((team, ann, bo, cy) => {
    expect bring(bo, team, 1, "cy").status() == 200
    wait_until("09:38:01")
    ended = settle(cy, team, 1)
    expect ended.status() == 200 and ended.json_at("conversations.0.people") == all_three
    expect outline(ann, team) == "2 at 09:38:00 |  | []"
    expect statuses([ann, bo, cy], team) == "finished go go"
  })
}

test "someone who is brought in may extend the conversation, and bring in someone else" {
  on_monday((team, ann, bo, cy) => {
    for wanted in [proposal(10, "ann"), proposal(5, "bo cy", after: [1])] {
      submit(ann, team, wanted)
    }

    open_at("09:30:00", ann, team)
    expect bring(ann, team, 1, "cy").status() == 200
    expect cy.post("{team}/topics/1/extend", `{"minutes":2}`).status() == 200
    expect bring(cy, team, 1, "bo").status() == 200 and statuses([ann, bo, cy], team) == "go go go"
    expect outline(ann, team) == "1 at 09:30:00 | 2 at 09:42:00 | []"
  })
}

test "someone who steps out and is brought in again is listed once" {
  with_cy_waiting((team, ann, bo, cy) => {
    expect bring(bo, team, 1, "cy").status() == 200
    wait_until("09:35:01")
    expect cy.post("{team}/morning/me/step-out", "").status() == 200
    told = cy.get("{team}/morning/me")
    expect told.text_at("status") == "wait"
    expect told.text_at("message") == "Wait until about 09:40 for: Release date"
    wait_until("09:36:01")
    expect bring(ann, team, 1, "cy").status() == 200
    expect settle(ann, team, 1).json_at("conversations.0.people") == all_three
  })
}

test "the lead brings someone into a conversation from outside it, and their booking moves" {
  on_monday((team, ann, bo, cy) => {
    for wanted in [
      proposal(10, "bo", urgency: :high),
      proposal(4, "ann", urgency: :high),
      proposal(5, "ann cy", after: [2]),
    ] {
      submit(ann, team, wanted)
    }

    open_at("09:30:00", ann, team)
    expect outline(ann, team) == "1 at 09:30:00, 2 at 09:30:00 | 3 at 09:34:00 | []"
    wait_until("09:32:01")
    expect bring(ann, team, 1, "cy").status() == 200
    expect outline(ann, team) == "1 at 09:30:00, 2 at 09:30:00 | 3 at 09:40:00 | []"
    wait_until("09:34:01")
    expect settle(ann, team, 2).status() == 200 and statuses([ann, bo, cy], team) == "wait go go"
    wait_until("09:40:01")
    expect settle(bo, team, 1).status() == 200 and outline(ann, team) == "3 at 09:40:00 |  | []"
  })
}

test "someone may be brought into an overrun, which is still one" {
  with_cy_waiting((team, _, bo, cy) => {
    wait_until("09:43:01")
    expect statuses([cy], team) == "wait"
    brought = bring(bo, team, 1, "cy")
    expect brought.status() == 200 and statuses([cy], team) == "go"
    expect brought.text_at("conversations.0.stage") == "overrunning"
    expect brought.text_at("conversations.0.ends_at").starts_with("2027-01-11T08:40:00")
  })
}

test "someone who is back from another meeting may be brought in, but not ahead of one" {
  on_monday((team, ann, _, cy) => {
    (from, until, is_back) = each(("09:00", "09:33", true), ("09:39", "09:40", false))
    expect add_busy(cy, team, from, until).status() == 201
    submit(ann, team, proposal(10, "ann bo", urgency: :high))
    submit(ann, team, proposal(5, "bo cy"))
    open_at("09:30:00", ann, team)
    expect outline(ann, team) == "1 at 09:30:00 | 2 at 09:40:00 | []"
    wait_until(if is_back { "09:32:01" } else { "09:35:01" })
    refused = bring(ann, team, 1, "cy")
    expect refused.status() == 409 and refused.text_at("error") == "busy"
    if is_back {
      wait_until("09:33:01")
      expect bring(ann, team, 1, "cy").status() == 200 and topic_of(cy, team) == 1
      expect statuses([cy], team) == "go"
    }
  })
}

test "a guest outlasts a restart, but isn't carried over with the topic" {
  with_cy_waiting((team, ann, bo, cy) => {
    expect bring(bo, team, 1, "cy").status() == 200
    wait_until("09:35:01")
    if each(false, true) { power_loss() } else { kill() }
    start([])
    told = cy.get("{team}/morning/me")
    expect told.text_at("status") == "go" and told.int_at("now.topic") == 1
    wait_until("09:40:01")
    expect ann.post("{team}/topics/1/end", `{"settled":false}`).status() == 200
    wait_until("09:45:01")
    expect settle(cy, team, 2).status() == 200

    move_clock(day)
    topic = ann.get("{team}/topics/1")
    expect topic.int_at("carried") == 1
    expect topic.json_at("essential") == `["ann","bo"]` and topic.json_at("optional") == "[]"
  })
}

test "a refusal to bring someone in says why, and changes nothing" {
  with_cy_waiting((team, ann, _, cy) => {
    (dee, zed) = (sign_up("dee"), sign_up("zed"))
    expect join(dee, team, ann).status() == 200
    expect add_busy(cy, team, "09:38", "09:39", `"days":["mon"]`).status() == 201
    before = ann.get("{team}/morning").body
    events = ann.stream("{team}/morning/events")
    expect events.next(5s).contains("changed")

    expect bring(cy, team, 1, "cy").status() == 403
    unknown = bring(ann, team, 1, "zed")
    expect unknown.status() == 400 and unknown.text_at("field") == "name"
    conflicts: List<(Int, Str, Str)> = [
      (1, "bo", "They're already in that conversation."),
      (2, "cy", "That topic isn't being discussed."),
      (9, "cy", "That topic isn't being discussed."),
      (1, "cy", "They're busy during some of that conversation."),
      (1, "dee", "They're finished for this morning."),
    ]

    for (id, name, message) in conflicts {
      refused = bring(ann, team, id, name)
      expect refused.status() == 409 and refused.text_at("message") == message
    }

    (hidden, missing) = (bring(zed, team, 1, "cy"), bring(zed, "/teams/none", 1, "cy"))
    expect hidden.status() == 404 and missing.status() == 404 and hidden.body == missing.body
    expect not events.read_for(5s).any(it => it.contains("changed"))
    expect ann.get("{team}/morning").body == before
  })
}

test "when two conversations want someone at once, just one gets them" {
  on_monday((team, ann, bo, cy) => {
    for wanted in [proposal(10, "ann"), proposal(10, "bo"), proposal(5, "cy", after: [1, 2])] {
      submit(ann, team, wanted)
    }

    open_at("09:30:00", ann, team)
    asks = [(ann, 1), (bo, 2), (ann, 2)]
    replies = simulate(only: [], () => {
      tasks.map_index(3, i => bring(asks[i].0, team, asks[i].1, "cy").status())
    })

    expect replies.sorted() == [200, 409, 409]
    winner = asks[replies.find(200) else panic("one got her")].1
    expect cy.get("{team}/morning/me").int_at("now.topic") == winner
    for id in [1, 2] {
      listed = settle(ann, team, id).json_at("conversations.{id - 1}.people")
      expect listed.contains("cy") == (id == winner)
    }
  })
}
