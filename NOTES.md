# Notes

## Open questions
None.

## Rules that must always hold
1. A conversation starts only when all its essential people are free, and nobody is in two at once.
2. Once I've been told that I'm finished, I'm not called back that morning. A topic that needs me waits for the next one, even if it's urgent, time turns up or a busy time is removed.
3. A topic carried over outranks new topics of the same urgency, even if it has to wait for someone's return. No plan leaves it out for a new one, unless something of higher rank waits on that.
4. A topic isn't discussed until those that it waits on are settled.
5. No topic is lost. One that isn't settled or withdrawn is there tomorrow, and withdrawing one removes no other.
6. Nobody outside my team can see or change its topics, its mornings or its busy times.
7. If I'm told to go, it's to the conversation that I'm in. If I'm told to wait or to come back, I have a booking to wait for.
8. I'm never booked for, called into or brought into a conversation if I'm recorded as busy in any planned minute of it that hasn't gone by.
9. A morning that's waiting for someone to come back goes on by itself, even after a restart.
10. Bringing someone in takes nobody out of that conversation, and doesn't change the topic. If that's carried over, it names the same people as before.
11. Freeing time never costs my topic its booking, though its time may move. Time is freed by an early end, a withdrawal, stepping out, removing a busy time or giving more free time. Only a topic that's ahead of mine, with what it waits on, may take my slot or push another into it. That's one of higher rank, which moves forward or gains a booking as soon as it's able, or an older equal that had no booking.
12. Optional people have no say in which topics a plan books, or when, so a morning opens with the same topics at the same times as it would if nobody were optional.
13. A deleted account leaves all of its teams within a minute, one at a time, even across a restart. No team lists a name twice, so someone new who has taken its name gets 409 (`name_taken`) for joining a team that it's still in.

## Other rules
Ranking and packing
- Topics rank by urgency, and then by how many mornings they've been carried. Equals may go in whichever order means least waiting, but when time is short, the older one keeps its place.
- Rank decides the order as well as what fits. A lower topic only gets the time that's left around higher ones, even where another order would mean less waiting. That includes the gap while a higher one awaits someone's return.
- A topic is booked together with those that must be settled first, at its own rank, but only if all of them fit. If more than four of those are still to be booked, they go in the order that `after` lists them.
- A topic is booked only if all of it fits in the free time of the morning and of each essential person. That time is one stretch from the opening, less the person's busy minutes. A topic is never split.
- Outside an overrun, the choice of which carried-over topics to book isn't made again when a conversation is settled on time, or a topic of lower rank that nothing waits on is submitted, revised or withdrawn.
- Any number of groups can meet at once. Each gets the first of the `places` that's vacant, or else the first of "Huddle 1", "Huddle 2" and so on that isn't in use.

During a morning
- It can open once in each of the team's calendar days, if there's a topic, and not before the last one's directions have lapsed.
- Someone is finished as soon as they're in no conversation and no booking has them, busy or not.
- Time counts in whole minutes from the opening, so ending less than a minute late costs the next topic nothing.
- A conversation that overruns is expected to go on for as long again, unless that guess would cost a topic its place. Extending it counts from the current minute. An hour after the free time, it's ended as unsettled.
- Changing your free time doesn't take you out of the conversation that you're in.
- A topic gets one conversation in a morning. If that ends unsettled, it's carried over with all that waits on it.
- Whatever is open when a morning ends counts as carried, even if it was submitted during it. A day with no morning doesn't count.

Guests
- An optional person gets a seat if they're free for all of the topic. If they have nothing else to stay for, they wait at most five minutes for it by the current plan, not counting busy ones.
- A guest isn't free for another conversation unless they step out, or leave for a booking when the topic's own minutes are up. They leave then even if that booking is later, or the conversation is extended.
- A guest who has no such booking at that moment stays until the conversation ends or they step out, even if they get one later, and isn't promised another seat in that time. So does anyone who was brought in, even if they had a seat before.
- Someone may be brought in whether or not the topic names them. They needn't have free time for all that's left of it, since they can step out.
- The 409 for bringing someone in is `finished`, `in_another` (even for a guest), `busy` or, from an hour after the free time, `too_long`. For `busy`, an extension's minutes count as planned, and so does the current minute of an overrun.
- Bringing someone in may move or drop the booking of a topic that needs them, even a carried-over one, and release whoever waited only for that.

Busy times
- A minute of a morning is busy for someone if, as it begins, the team's clock is within one of their busy times for that day. `from` is within it, and `until` isn't. So after midnight the new day's apply, and an hour that the clocks repeat is busy both times.
- Adding or removing one during a morning replans at once, but takes nobody out of a conversation.
- A booking that waits for someone's return starts at its planned minute, unless the service is down then.
- Times are written with two digits each, as in `09:05`. Busy times may overlap, and one for today may be added even if its hours have gone by.
- A dated one goes once its date is past on the team's clock: it isn't listed, doesn't count toward the limit and can't be removed (404). The store drops it when the next morning opens, at the latest. All of a person's go when they leave the team.

Topics
- A topic can't be revised while it's being discussed or once it's settled. Revising it keeps its count of carries.
- A topic that has had its conversation counts toward the team's 200 until the morning is over, even if it's withdrawn.
- Only the latest morning is kept. Settled topics leave the list when it's over, and can't be named in `after` from then on.

Teams
- People are named exactly as the team lists them. Whoever has been in the team longest leads it, and it's deleted when the last member leaves.
- The join code changes whenever someone leaves, as a deleted account does.
- Someone who joins during a morning is finished for that morning.
- If someone leaves the team, a conversation in which they're essential ends unsettled. Their name stays on topics, and those that need them wait until they're revised or someone of that name joins.
- Limits: 64 members and 200 topics in a team, 100 teams for a person, 20 busy times for a person in a team, 240 minutes for a topic or a morning, 64 places, and 200 characters in a title or a team's or place's name.
