# Huddles After the Standup

An HTTP service that books the follow-up conversations raised in a daily team meeting. Members submit topics, and when the meeting ends, someone opens the *morning*. The service books around people's other meetings, starts separate groups at once, replans whenever a conversation ends or overruns, tells each person to go, wait, come back or leave, and carries leftovers into the next morning.

## Running it

The service is for a trusted network. Anyone who can reach it may sign up, and one account can slow every team down, as the end of this page measures.

    stet build && tmp/main

It listens on 127.0.0.1:8080 and keeps its data in data/. Set `HOST`, `PORT` and `DATA` to change those, and `HOSTS` to the names that it's reached by. Data from earlier releases still loads, but they can't read what this one saves. This session uses curl and Python:

```sh
api() { curl -s -w '\n' -H "Authorization: Bearer $1" "127.0.0.1:8080$2" ${3:+--json "$3"}; }
field() { python3 -c 'import json, sys; print(json.load(sys.stdin)[sys.argv[1]])' "$1"; }
sign_up() { curl -s 127.0.0.1:8080/join --json "{\"name\": \"$1\", \"password\": \"a long password\"}" | field token; }

ann=$(sign_up ann); bo=$(sign_up bo); cy=$(sign_up cy)
team=/teams/$(api $ann /teams '{"name": "Core", "time_zone": "Europe/Berlin"}' | field id)
code=$(api $ann $team | field join_code)
for member in $bo $cy; do api $member $team/members "{\"join_code\": \"$code\"}"; done

api $ann $team/topics '{"title": "Flaky test", "minutes": 10, "essential": ["ann", "bo"]}'
api $cy $team/topics '{"title": "Release date", "minutes": 5, "essential": ["bo", "cy"], "after": [1]}'
api $ann $team/morning '{"minutes": 30, "places": ["Kitchen", "Booth"]}'
api $cy $team/morning/me | field message     # Wait until about 09:40 for: Release date
api $bo $team/topics/1/end '{"settled": true}'
api $cy $team/morning/me | field message     # Go to Kitchen for: Release date
api $ann $team/morning/me | field message    # You're finished for this morning.
```

## Routes

Bodies are JSON. A failure is `{"error", "message"}`, with `field` if one is at fault. A write that repeats an `idempotency-key` header gets the first reply. In the table, `…` is `/teams/:team_id`, and `?` marks what may be left out.

| Route | Body | What it does |
|-|-|-|
| `POST /join`, `POST /login` | `name`, `password` | Returns the bearer `token` that the other routes need |
| `POST /logout`, `DELETE /me` | `password?` to delete | Ends the session, or deletes the account |
| `POST /teams` | `name`, `time_zone` | Founds a team, which you lead |
| `GET /teams`, `GET …` | | Shows your teams. The lead also sees the `join_code` |
| `POST …/members` | `join_code` | Joins the team |
| `DELETE …/members/:name` | | Leaves it. The lead may remove anyone |
| `POST …/topics` | `title`, `minutes`, `essential`, `optional?`, `after?`, `urgency?` | Submits a topic. `after` lists the topics to settle first, and `urgency` is `low`, `normal` or `high` |
| `GET …/topics`, `GET …/topics/:id` | | Shows topics by rank, with how often each was `carried` |
| `PUT …/topics/:id`, `DELETE …/topics/:id` | As for submitting | Revises or withdraws one, for its author or the lead |
| `POST …/busy` | `from`, `until`, `date` or `days`, `name?` | Records when you're busy elsewhere, as from `"09:45"` until `"24:00"` on the team's clock, on `"2027-01-11"` or every `["mon", "thu"]`. The lead may name anyone |
| `GET …/busy`, `DELETE …/busy/:id` | | Shows everyone's busy times by `id`, or removes one, for that person or the lead |
| `POST …/morning` | `minutes`, `free_for?`, `places?` | Opens the morning now. `"free_for": {"bo": 20, "cy": 0}` says that Bo has 20 minutes and Cy is away |
| `GET …/morning` | | Shows the latest morning: `conversations`, `upcoming`, `for_tomorrow`, and the directions of its `people` until those lapse |
| `GET …/morning/me` | | Your directions: a `status` of `go`, `wait`, `busy` or `finished`, a `message`, `now` and `next`. `busy` is `wait` while you're busy elsewhere. It's 404 until the day's morning has opened |
| `GET …/morning/events` | | Sends a server-sent event named `changed` whenever those two, or the busy times, should be read again |
| `POST …/topics/:id/end` | `settled` | Ends a conversation, for those in it or the lead |
| `POST …/topics/:id/extend` | `minutes` | Asks for more time, likewise |
| `POST …/topics/:id/bring-in` | `name` | Brings someone who is waiting into it as a guest, likewise. It's 409 if they're finished, in a conversation, or busy now or in a planned minute that's still to come |
| `POST …/morning/me/step-out` | | Leaves a conversation in which you're a guest |
| `PUT …/morning/people/:name` | `free_for` | Says how many more minutes you have. The lead may say so for anyone |

NOTES.md has the finer rules and the limits.

## What's proved, and what's tested

Proved, for every input:
- **Starting.** A conversation starts only if all its essential people are waiting and have time for it, and what it waits on is settled. It keeps those people until it ends, its topic can't change meanwhile, and nobody is in two at once.
- **Busy times.** Nobody, essential or guest, is booked for or called into a conversation if they're busy in a planned minute of it that hasn't gone by. For bookings, that's because each one that the planner proposes is checked. The morning takes its busy minutes from the team's busy times when it opens, and whenever someone adds or removes one. Someone who is already in a conversation can still be kept into a busy time, by an extension, an overrun or a busy time that's added later.
- **Bringing someone in.** It works exactly when they're a member who is waiting, the conversation is running, it isn't yet an hour past the free time, and they aren't busy in that minute or a planned one that's still to come. They're then in it as a guest, it's due to end when it was, it has taken nobody out of any conversation, and no topic has changed. Who may ask, and that a guest is listed just once after the end, are only tested.
- **Seats.** The step that moves a morning's clock on takes out just those guests who weren't brought in, whose topic's own minutes have just run out, and who are essential in a booking. The timer is set for that minute or sooner. That every change takes that step, and that plans count on it, are only tested.
- **Going on by itself.** A morning that's under way always has a timer set. If nothing is running, it's set for the next booking or sooner, or for the next minute if that booking is already due. That the timer then runs, even after a restart, and starts the conversation is only tested.
- **Being finished.** No route or timer calls back someone who is finished, for as long as that morning gives directions. That it gives them until midnight, or an hour after its free time if that's later, is only tested.
- **Directions.** They say `finished` exactly when the person is. They say `go` exactly when the person is in a conversation, and name its topic and place. They say `busy` exactly when the person would otherwise wait, in a busy minute of theirs. Whoever is told `wait` or `busy` has a booking for a topic that hasn't begun, and `next` is the earliest of theirs. That you're sent your own directions, and the wording of the messages to wait and to come back, are only tested.
- **Rank.** A carried-over topic ranks above a new one of the same urgency. The planner gives topics their turns by rank, and its search for a slot finds the earliest free one. Its search for a better order never changes which topics of a higher rank are booked. That the final plan therefore favors the carried-over topic is only tested, as described below.
- **No topic is lost.** After any route or timer, each topic is as it was, carried over or recorded as settled, apart from one that its author or the lead is revising or withdrawing. Only a team's last member can delete the team with its topics. Nothing but ending a conversation settles a topic. That it takes someone sending `"settled": true` for that very topic, and that a withdrawn topic's number isn't used again, are only tested.
- **Withdrawing and carrying over.** A topic can be withdrawn exactly when it's open and nothing waits on it, and that removes no other. A topic that's carried over counts as carried once more, and loses nothing but its settled prerequisites.
- **Announcing changes.** Every change to a team's topics, busy times or morning raises a counter. That the event stream then announces it is only tested.
- **Names.** A team whose members have different names never comes to list one twice.
- **Outsiders.** No route lets someone who is signed in change a team that they aren't in, except by adding themselves to it. That this takes the join code is only tested. The lookup by which routes read a team succeeds exactly for its members, and neither its answer nor its refusal depends on a team that the caller isn't in.

These proofs go by what the morning has recorded, and take the store's word for what it saves. It's only tested that the record is right in three respects: which minute it is, how much free time each person said they have, and whether a busy time covers a given date and time on the team's clock.

Checked on every change: a change with no caller, such as the timer's, only touches a board that's due, no change is to more than one team, and nobody is in more than 100 teams.

Only tested:
- That freeing time costs a topic its booking only if that goes to one of higher rank, or to an older equal that had none, each with what it waits on. Time is freed by an early end, a withdrawal, stepping out, removing a busy time or giving more free time.
- That a morning opens with the same topics at the same times as it would if nobody were optional.
- That a new topic doesn't cost a carried-over one of the same urgency its booking, unless a topic of higher rank waits on it. Carried-over topics may trade places to suit a new one, so one of them can start later than it would have. But each plan books the same ones with or without the new topics, and they keep their bookings as new topics are submitted, revised or withdrawn, and as conversations end and people come back on time. The tests include prerequisites, short free time, busy times, replans, and teams that use up the search. Two things can still take a booking away:
  - The morning doesn't go to plan, as when a conversation overruns or is extended, someone is brought in, a busy time is added, or the service is down when someone comes back. The time that's left is then shared out again by rank, but a conversation that has begun keeps its essential people, even if its topic is new. Freed time can do it too, but only for a topic that's ahead, as above.
  - A topic of higher rank that waits on more than four others, directly or not, turns out to fit after all, since the planner doesn't try that many in every order.
- That a topic that waits on up to four others is left out only if no times would fit them all, around busy minutes, the conversations that have begun and what's booked for topics of its own rank and above.
- The rest of the planner, including that a booking can be kept, and that busy minutes don't count as waiting. Its order comes from a bounded search, and may not be the best possible. On generated mornings of a dozen topics, it has about half the waiting of first come, first served.
- That a morning never stalls, that its leftovers are carried just once, and what happens in an overrun.
- That no reply to a stranger or a former member depends on a team's topics, busy times or mornings. How long a reply takes isn't compared.
- That a deleted account leaves all of its teams within a minute, even across a restart. slow/deleted_founder.py tries that with 100 of the largest teams.
- Which busy times are accepted, who may add and remove them, and when they go.
- The rest about guests, and places, the other roles, join codes, time zones, the event stream, and surviving crashes and power failures.

At the largest size, of 64 people, 200 topics and 20 busy times each, a replan takes up to about a tenth of a second, and other teams' changes wait for it. One account that replanned 40 such mornings at once held them up for 0.8 s. A deleted account leaves its teams one at a time, which took about 2.5 s for 100 of the largest, with mornings under way. Accounts that are deleted together wait for one another.
