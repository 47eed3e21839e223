# Notes

## Open questions
- **Does "outranks" decide the order, or only what fits?** Here it decides both. A carried-over topic is booked first, and a new one of the same urgency only gets the time that's left around it, even where another order would mean less waiting. Carried-over topics of one rank may trade places to suit a new one.
- **Should a new topic that overruns give way to a carried-over one?** Here it doesn't. It may start in a gap that it fits, and then lasts until someone ends it, even if that costs the carried-over topic its booking.
- **Should an early end ever cost a topic its booking?** Here it can. A topic of higher rank moves forward as soon as it's able, and may take the only slot of a lower one, whose people are then released. The alternative is to move it only if all that's booked still fits.
- **May a new topic go ahead of a carried-over one because something more urgent waits on it?** Here it may. A topic is booked together with those that must be settled first, at its own rank, but only if all of them fit.
- **Is an optional guest in a conversation "free" for another that needs them?** Here they aren't, until it ends or they step out.
- **Will strangers be able to reach the service?** Here anyone may sign up, and nothing limits how often a member makes changes, which all teams take turns at. So one account can slow everyone down, as README.md measures. The alternative is sign-up by invitation, or a rate limit.

## Rules that must always hold
1. A conversation starts only when all its essential people are free, and nobody is in two at once.
2. Once I've been told that I'm finished, I'm not called back that morning.
3. A topic carried over outranks new topics of the same urgency. No plan leaves it out for a new one, unless something of higher rank waits on that.
4. A topic isn't discussed until those that it waits on are settled.
5. No topic is lost. One that isn't settled or withdrawn is there tomorrow, and withdrawing one removes no other.
6. Nobody outside my team can see or change its topics or its mornings.
7. If I'm told to go, it's to the conversation that I'm in. If I'm told to wait, I have a booking to wait for.

## Other rules
Ranking and packing
- Topics rank by urgency, and then by how many mornings they've been carried. Equals may go in whichever order means least waiting, but when time is short, the older one keeps its place.
- Outside an overrun, the search for which carried-over topics to book isn't run again when a conversation is settled on time, or a topic of lower rank that nothing waits on is submitted, revised or withdrawn.
- A topic is booked only if all of it fits in the free time of the morning and of each essential person. That time is one stretch from the opening, so there's no arriving late or leaving and returning.
- A topic's prerequisites are tried in every order if up to four are still to be booked. More than that go in the order that `after` lists them.
- Optional people never delay a booking. They get a seat if they're free for all of it, and wait at most five minutes, by the current plan, if they have nothing else to stay for.
- Any number of groups can meet at once. Each gets the first of the `places` that's vacant, or else "Huddle 1", "Huddle 2" and so on.

During a morning
- Any member can open it, once in each of the team's calendar days, if there's a topic. It's over when everyone is finished.
- Its directions lapse at midnight, or an hour after its free time if that's later. The next morning can't open before then.
- Time counts in whole minutes from the opening, so ending less than a minute late costs the next topic nothing.
- Conversations start by themselves, but last until someone ends them. One that overruns is expected to go on for as long again, unless that guess would cost a topic its place. An hour after the free time, it's ended as unsettled.
- Someone is finished as soon as they're in no conversation and no booking has them. A topic that needs them then waits for the next morning, even if it's urgent or time turns up.
- Changing your free time doesn't take you out of the conversation that you're in.
- A topic gets one conversation in a morning. If that ends unsettled, it's carried over with all that waits on it.
- Whatever is open when a morning ends counts as carried, even if it was submitted during it. A day with no morning doesn't count.

Topics
- A topic can't be revised or withdrawn while it's being discussed or once it's settled, nor withdrawn while another waits on it. Revising it keeps its count of carries.
- A topic that has had its conversation counts toward the team's 200 until the morning is over, even if it's withdrawn.
- Only the latest morning is kept. Settled topics leave the list when it's over, and can't be named in `after` from then on.

Teams
- People are named exactly as the team lists them. Whoever has been in the team longest leads it, and it's deleted when the last member leaves.
- The join code changes whenever someone leaves.
- Someone who joins during a morning is finished for that morning.
- If someone leaves the team, a conversation in which they're essential ends unsettled. Their name stays on topics, and those that need them wait until they're revised or someone of that name joins.
- Limits: 64 members and 200 topics in a team, 100 teams for a person, 240 minutes for a topic or a morning, 64 places, and 200 characters in a title or a team's or place's name.
