# Notes

## Open questions
None.

## Rules that must always hold
1. A conversation starts only when all its essential people are free, and nobody is in two at once.
2. Once I've been told that I'm finished, I'm not called back that morning.
3. A topic carried over outranks new topics of the same urgency, even if it has to wait for someone's return. No plan leaves it out for a new one, unless something of higher rank waits on that.
4. A topic isn't discussed until those that it waits on are settled.
5. No topic is lost. One that isn't settled or withdrawn is there tomorrow, and withdrawing one removes no other.
6. Nobody outside my team can see or change its topics, its mornings or its busy times.
7. If I'm told to go, it's to the conversation that I'm in. If I'm told to wait or to come back, I have a booking to wait for.
8. I'm never booked for, or called into, a conversation if I'm recorded as busy in any planned minute of it that hasn't gone by.
9. A morning that's waiting for someone to come back goes on by itself, even after a restart.
10. Bringing someone in takes nobody out of that conversation.
11. Bringing someone in doesn't change the topic. If that's carried over, it names the same people as before.
12. Freeing time never costs my topic its booking, except to one that's ahead of it.
13. A morning opens with the same topics at the same times as it would if nobody were optional.
14. A deleted account leaves all of its teams within a minute, even across a restart, and no team lists a name twice.

## Other rules
Ranking and packing
- Topics rank by urgency, and then by how many mornings they've been carried. Equals may go in whichever order means least waiting, but when time is short, the older one keeps its place.
- Rank decides the order as well as what fits. A carried-over topic is booked first, and a new one of the same urgency only gets the time that's left around it, even where another order would mean less waiting. Carried-over topics of one rank may trade places to suit a new one.
- A topic is booked together with those that must be settled first, at its own rank, but only if all of them fit. So a new topic may go ahead of a carried-over one because something more urgent waits on it.
- Outside an overrun, the search for which carried-over topics to book isn't run again when a conversation is settled on time, or a topic of lower rank that nothing waits on is submitted, revised or withdrawn.
- A topic is booked only if all of it fits in the free time of the morning and of each essential person. That time is one stretch from the opening, less the person's busy minutes. A topic goes before or after those, and is never split. A lower topic may use the gap while a higher one awaits someone's return.
- A topic's prerequisites are tried in every order if up to four are still to be booked. More than that go in the order that `after` lists them.
- Optional people have no say in which topics are booked, or when, and their waiting doesn't count in choosing an order. They get a seat if they're free for all of it, and wait at most five minutes, by the current plan, if they have nothing else to stay for.
- Busy minutes don't count as waiting, in choosing an order or toward a guest's five minutes.
- Any number of groups can meet at once. Each gets the first of the `places` that's vacant, or else "Huddle 1", "Huddle 2" and so on.

During a morning
- Any member can open it, once in each of the team's calendar days, if there's a topic. It's over when everyone is finished, so it stays open while there are bookings, even if nothing is running.
- Its directions lapse at midnight, or an hour after its free time if that's later. The next morning can't open before then.
- Time counts in whole minutes from the opening, so ending less than a minute late costs the next topic nothing.
- Conversations start by themselves, but last until someone ends them. One that overruns is expected to go on for as long again, unless that guess would cost a topic its place. An hour after the free time, it's ended as unsettled.
- A new topic may start in a gap that it fits. If it overruns, it doesn't give way, even if that costs a carried-over topic its booking.
- Time is freed by an early end, a withdrawal, stepping out, removing a busy time or giving more free time. The bookings that remain are all kept, though their times may move, with two exceptions. A topic of higher rank moves forward or gains a booking as soon as it's able, and an older equal that had no booking may gain one, each with what it waits on. That may take the only slot of another topic, or of one that it pushes along, whose people are then released.
- A guest's seat is good for the topic's own minutes, and they aren't free for another conversation meanwhile unless they step out. When those are up, they leave if they're essential in a booking, even a later one. Until then, plans count on that, even if the conversation is extended.
- A guest who has no such booking at that moment stays until the conversation ends or they step out, even if they get one later, and isn't promised another seat in that time. So does anyone who was brought in, even if they had a seat before.
- Someone is finished as soon as they're in no conversation and no booking has them, busy or not. A topic that needs them then waits for the next morning, even if it's urgent, time turns up or a busy time is removed.
- Changing your free time doesn't take you out of the conversation that you're in.
- A topic gets one conversation in a morning. If that ends unsettled, it's carried over with all that waits on it.
- Whatever is open when a morning ends counts as carried, even if it was submitted during it. A day with no morning doesn't count.

Bringing someone in
- They join at once as a guest, whether or not the topic names them, and are listed once in its `people` after it has ended. It's still due to end when it was.
- It's 409 if they're finished (`finished`) or in another conversation, even as a guest (`in_another`). A guest can step out of that one first.
- It's 409 (`busy`) if they're busy in the current minute, even in an overrun, or in one that's still to come before the conversation's end as extended.
- They needn't have free time for all that's left of it, since they can step out.
- The morning is replanned as after an extension. So a topic that needs them may move or lose its booking, even a carried-over one, and whoever waited only for that is released.
- It's 409 (`too_long`) from an hour after the free time, even if the timer has yet to end the conversation.

Busy times
- A minute of a morning is busy for someone if, as it begins, the team's clock is within one of their busy times for that day. `from` is within it, and `until` isn't. So after midnight the new day's apply, and an hour that the clocks repeat is busy both times.
- Adding or removing one during a morning replans at once. It never takes anyone out of a conversation, nor stops one from overrunning or being extended.
- A booking that waits for someone's return starts on time, as it was planned. If the service was down at that minute, the time that's left is shared out again by rank.
- In a busy minute, someone who has a booking and isn't in a conversation has the status `busy`.
- Times are written with two digits each, as in `09:05`. Busy times may overlap, and one for today may be added even if its hours have gone by.
- A dated one goes once its date is past on the team's clock: it isn't listed, doesn't count toward the limit and can't be removed (404). The store drops it when the next morning opens, at the latest. All of a person's go when they leave the team.
- The stream announces each one that's added or goes, and whenever someone's status becomes or stops being `busy`.

Topics
- A topic can't be revised or withdrawn while it's being discussed or once it's settled, nor withdrawn while another waits on it. Revising it keeps its count of carries.
- A topic that has had its conversation counts toward the team's 200 until the morning is over, even if it's withdrawn.
- Only the latest morning is kept. Settled topics leave the list when it's over, and can't be named in `after` from then on.

Teams
- The service is for a trusted network. Anyone who can reach it may sign up, and nothing limits how often a member makes changes.
- People are named exactly as the team lists them. Whoever has been in the team longest leads it, and it's deleted when the last member leaves.
- The join code changes whenever someone leaves.
- A deleted account leaves its teams one at a time. Someone new who has taken its name gets 409 (`name_taken`) for joining one that it's still in, and needs the new code afterward.
- Someone who joins during a morning is finished for that morning.
- If someone leaves the team, a conversation in which they're essential ends unsettled. Their name stays on topics, and those that need them wait until they're revised or someone of that name joins.
- Limits: 64 members and 200 topics in a team, 100 teams for a person, 20 busy times for a person in a team, 240 minutes for a topic or a morning, 64 places, and 200 characters in a title or a team's or place's name.
