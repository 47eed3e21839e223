# Huddles After the Standup

A team's daily meeting often raises a dozen topics, each of which needs a different few people. This HTTP service books those conversations into the free time after the meeting. It runs separate groups at once, plans around people's other meetings, and lets each person go as soon as nothing needs them.

## How a morning goes

1. Members submit *topics*. Each has a length and the *essential* people that it can't do without. It may also name *optional* people, and other topics that have to be settled first.
2. When the meeting ends, any member opens the *morning*, and says how many minutes are free. The service starts the conversations that it can, and gives each other topic that fits a *booking* for later. An optional person who is free gets a *seat* as a guest.
3. Each person reads their *directions*, which tell them to go to a conversation, to wait for one, or that they're finished. Someone who is finished isn't called back that morning.
4. A conversation lasts until someone ends it, and says whether its topic is settled. The service plans again whenever one ends, overruns or is extended, and the next ones start by themselves.
5. The morning is over when everyone is finished. What it hasn't settled is *carried over* to the next one, where it goes ahead of new topics of the same urgency.

## Running it

    stet build && tmp/main

The service listens on 127.0.0.1:8080 and keeps its data in data/. Set `HOST`, `PORT` and `DATA` to change those, and `HOSTS` to the names that it's reached by. Data from earlier releases still loads, but they may not be able to read what this one saves.

Run it only on a trusted network. Anyone who can reach it may sign up, and nothing limits how often a member makes changes, so one account can slow every team down.

## An example

Start the service with no data, and paste this into another terminal. It needs Python and curl 7.82 or later.

```sh
url=http://127.0.0.1:8080
get() { curl -fsS -H "Authorization: Bearer $1" "$url$2"; }
post() { curl -fsS -H "Authorization: Bearer $1" "$url$2" --json "$3"; }
field() { python3 -c 'import json, sys; print(json.load(sys.stdin)[sys.argv[1]])' "$1"; }
sign_up() { curl -fsS $url/join --json "{\"name\": \"$1\", \"password\": \"a long password\"}" | field token; }

ann=$(sign_up ann); bo=$(sign_up bo); cy=$(sign_up cy)
team=/teams/$(post $ann /teams '{"name": "Core", "time_zone": "Europe/Berlin"}' | field id)
code=$(get $ann $team | field join_code)
for member in $bo $cy; do post $member $team/members "{\"join_code\": \"$code\"}" > /dev/null; done

post $ann $team/topics '{"title": "Flaky test", "minutes": 10, "essential": ["ann", "bo"]}' > /dev/null
post $cy $team/topics '{"title": "Release date", "minutes": 5, "essential": ["bo", "cy"], "after": [1]}' > /dev/null
post $ann $team/morning '{"minutes": 30, "places": ["Kitchen", "Booth"]}' > /dev/null
echo "Cy:  $(get $cy $team/morning/me | field message)"

post $bo $team/topics/1/end '{"settled": true}' > /dev/null
echo "Cy:  $(get $cy $team/morning/me | field message)"
echo "Ann: $(get $ann $team/morning/me | field message)"
```

Ann founds a team, Bo and Cy join it, and they open a morning with two topics. Cy waits while Ann and Bo discuss the first. Bo ends that early, so the second starts at once, and Ann can leave. It prints these three lines, where HH:MM is the time in Berlin ten minutes from now.

```text
Cy:  Wait until about HH:MM for: Release date
Cy:  Go to Kitchen for: Release date
Ann: You're finished for this morning.
```

## Routes

Bodies are JSON. A failure is `{"error", "message"}`, with `field` if one is at fault. In the table, `…` is `/teams/:team_id`, and `?` marks what may be left out.

| Route | Body | What it does |
|-|-|-|
| `POST /join`, `POST /login` | `name`, `password` | Returns the bearer `token` that the other routes need |
| `POST /logout`, `DELETE /me` | `password?` to delete | Ends the session, or deletes the account |
| `POST /teams` | `name`, `time_zone` | Founds a team, which you lead |
| `GET /teams`, `GET …` | | Shows your teams. The lead also sees the `join_code` |
| `POST …/members` | `join_code` | Joins the team |
| `DELETE …/members/:name` | | Leaves it. The lead may remove anyone |
| `POST …/topics` | `title`, `minutes`, `essential`, `optional?`, `after?`, `urgency?` | Submits a topic. `after` lists the topics to settle first, and `urgency` is `low`, `normal` or `high` |
| `GET …/topics`, `GET …/topics/:id` | | Shows topics by rank, with how often each was `carried` |
| `PUT …/topics/:id`, `DELETE …/topics/:id` | As for submitting | Revises or withdraws one, for its author or the lead |
| `POST …/busy` | `from`, `until`, `date` or `days`, `name?` | Records when you're busy elsewhere, as from `"09:45"` until `"24:00"` on the team's clock, on `"2027-01-11"` or every `["mon", "thu"]`. The lead may name anyone |
| `GET …/busy`, `DELETE …/busy/:id` | | Shows everyone's busy times by `id`, or removes one, for that person or the lead |
| `POST …/morning` | `minutes`, `free_for?`, `places?` | Opens the morning now. `"free_for": {"bo": 20, "cy": 0}` says that Bo has 20 minutes and Cy is away |
| `GET …/morning` | | Shows the latest morning: `conversations`, `upcoming`, `for_tomorrow`, and the directions of its `people` until those lapse |
| `GET …/morning/me` | | Your directions: a `status` of `go`, `wait`, `busy` or `finished`, a `message`, `now` and `next`. `busy` is `wait` while you're busy elsewhere. It's 404 until the day's morning has opened |
| `GET …/morning/events` | | Sends a server-sent event named `changed` whenever those two, or the busy times, should be read again |
| `POST …/topics/:id/end` | `settled` | Ends a conversation, for those in it or the lead |
| `POST …/topics/:id/extend` | `minutes` | Asks for more time, likewise |
| `POST …/topics/:id/bring-in` | `name` | Brings someone who is waiting into it as a guest, likewise. It's 409 if they're finished, in a conversation, or busy now or in a planned minute that's still to come |
| `POST …/morning/me/step-out` | | Leaves a conversation in which you're a guest |
| `PUT …/morning/people/:name` | `free_for` | Says how many more minutes you have. The lead may say so for anyone |
| `GET /healthz` | | Answers `ok` while the service is up, and needs no token |

A write that repeats an `idempotency-key` header isn't done twice, and usually gets the first reply again. It gets 409 `already_done` instead if that reply was very large, or if the caller has since left or been removed from a team, even another one.

NOTES.md has the finer rules and the limits.

## What's proved, and what's tested

Each rule below says how it's kept. What's **proved** holds for every input. What's **checked** is looked at in every change, and a change that breaks it is refused. What's **tested** has only been tried on examples and on generated mornings.

The proofs go by what a morning has recorded, and take the store's word for what it saves. So it's only tested that the record has the right minute, the free time that each person gave, and the right answer to whether a busy time covers a given date and time on the team's clock.

### A conversation starts only when its people are free
- **Proved:** It starts only if all its essential people are waiting and have time for it, and what it waits on is settled.
- **Proved:** It keeps those people until it ends, its topic can't change meanwhile, and nobody is in two at once.

### Someone who is finished isn't called back
- **Proved:** No route or timer calls them back, for as long as that morning gives directions.
- **Tested:** It gives directions until midnight, or an hour after its free time if that's later.

### A carried-over topic outranks new ones of the same urgency
- **Proved:** It has the higher rank, and the planner gives topics their turns by rank. Its search for a slot finds the earliest free one, and its search for a better order never changes which topics of a higher rank are booked.
- **Tested:** The final plan books the same carried-over topics with or without the new ones, unless a topic of higher rank waits on a new one. They may start later, since they can trade places to suit a new one.
- **Tested:** They keep their bookings as new topics are submitted, revised or withdrawn, and as conversations end and people come back on time.

A carried-over topic can still lose its booking in three ways:
1. The morning doesn't go to plan. A conversation may overrun or be extended, someone may be brought in, a busy time may be added, or the service may be down when someone comes back. The time that's left is then shared out again by rank, but a conversation that has begun keeps its essential people, even if its topic is new.
2. Time is freed, and a topic that's ahead of it moves into its place.
3. A topic of higher rank turns out to fit after all. That can happen if it waits on more than four others, directly or not, since the planner doesn't try that many in every order.

### No topic is lost
- **Proved:** After any route or timer, each topic is as it was, carried over or recorded as settled, apart from one that its author or the lead is revising or withdrawing. Only a team's last member can delete the team with its topics.
- **Proved:** Nothing but ending a conversation settles a topic.
- **Proved:** A topic can be withdrawn exactly when it's neither being discussed nor settled, and nothing waits on it. That removes no other.
- **Proved:** A topic that's carried over counts as carried once more, and loses nothing but its settled prerequisites.
- **Tested:** Settling a topic takes someone sending `"settled": true` for that very topic. A morning's leftovers are carried just once, and a withdrawn topic's number isn't used again.

### Outsiders can't see or change a team
- **Proved:** No route lets someone who is signed in change a team that they aren't in, except by adding themselves to it.
- **Proved:** The lookup by which routes read a team succeeds exactly for its members. Neither its answer nor its refusal depends on a team that the caller isn't in.
- **Checked:** A change with no caller, such as the timer's, only touches a team whose timer is due. No change is to more than one team.
- **Tested:** Joining takes the join code. No reply to a stranger or a former member depends on a team's topics, busy times or mornings, though how long a reply takes isn't compared.

### Directions are true
- **Proved:** They say `finished` exactly when the person is. They say `go` exactly when the person is in a conversation, and name its topic and place. They say `busy` exactly when the person would otherwise wait, in a busy minute of theirs.
- **Proved:** Whoever is told `wait` or `busy` has a booking for a topic that hasn't begun, and `next` is the earliest of theirs.
- **Proved:** Every change to a team's topics, busy times or morning raises a counter.
- **Tested:** The event stream then announces the change. You're sent your own directions, and the messages to wait and to come back are worded properly.

### Nobody is booked over a busy time
- **Proved:** Nobody, essential or guest, is booked for or called into a conversation if they're busy in a planned minute of it that hasn't gone by. For bookings, that's because each one that the planner proposes is checked.
- **Proved:** A morning takes its busy minutes from the team's busy times when it opens, and whenever someone adds or removes one.
- **Tested:** The right busy times are accepted, the right people may add and remove them, and they go when they should.

Someone who is already in a conversation can still be kept into a busy time, by an extension, an overrun or a busy time that's added later.

### A morning goes on by itself
- **Proved:** A morning that's under way always has a timer set. If nothing is running, it's set for the next booking or sooner, or for the next minute if that booking is already due.
- **Tested:** The timer then runs, even after a restart, and starts the conversation. A morning never stalls.

### Bringing someone in adds a guest
- **Proved:** It works exactly when they're a member who is waiting, the conversation is running, it isn't yet an hour past the free time, and they aren't busy in that minute or a planned one that's still to come.
- **Proved:** They're then in it as a guest, it's due to end when it was, it has taken nobody out of any conversation, and no topic has changed.
- **Tested:** Only those in the conversation or the lead may ask, and a guest is listed just once after the end.

### Freed time costs a topic nothing, except to one that's ahead of it
- **Tested:** A topic loses its booking only if that goes to one of higher rank, or to an older equal that had none, each with what it waits on.

### Optional people don't change the plan, and guests leave for their own bookings
- **Proved:** The step that moves a morning's clock on takes out just those guests who weren't brought in, whose topic's own minutes have just run out, and who are essential in a booking. The timer is set for that minute or sooner.
- **Tested:** Every change takes that step, and plans count on it.
- **Tested:** A morning opens with the same topics at the same times as it would if nobody were optional.

### A team's list of members stays right
- **Proved:** A team whose members have different names never comes to list one twice.
- **Checked:** Nobody is in more than 100 teams.
- **Tested:** A deleted account leaves all of its teams within a minute, even across a restart. That minute was measured for one account at a time.

### Everything else is only tested
- **Tested:** Each booking in a plan can be kept, and busy minutes don't count as waiting. The order comes from a bounded search, and may not be the best possible. On generated mornings of a dozen topics, it has about half the waiting of first come, first served.
- **Tested:** A topic that waits on up to four others is left out only if no times would fit them all, around busy minutes, the conversations that have begun and what's booked for topics of its own rank and above.
- **Tested:** Overruns, places, roles, join codes, time zones and the rest about guests work as described, and the data survives crashes and power failures.

## Speed

The largest team has 64 people, 200 topics and 20 busy times for each person. Planning its morning takes up to about a tenth of a second, and other teams' changes wait for that. One account that replanned 40 such mornings at once held them up for 0.8 s.

A deleted account took about 2.5 s to leave 100 of the largest teams, with mornings under way, as slow/deleted_founder.py measures. Accounts that are deleted together wait for one another, so many at once may take over a minute.
