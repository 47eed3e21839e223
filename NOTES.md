# Notes

## Open questions
- **Does "outranks" decide the order, or only what fits?** Here it decides both. A carried-over topic is booked first, and a new one of the same urgency only gets the time that's left around it, even where another order would mean less waiting.
- **May a new topic go ahead of a carried-over one because something more urgent waits on it?** Here it may. A topic is booked together with those that must be settled first, at its own rank, but only if all of them fit.
- **Is an optional guest in a conversation "free" for another that needs them?** Here they aren't, until it ends or they step out.

## Rules that must always hold
1. A conversation starts only when all its essential people are free, and nobody is in two at once.
2. Once I've been told that I'm finished, I'm not called back that morning.
3. A topic carried over outranks new topics of the same urgency.
4. A topic isn't discussed until those that it waits on are settled.
5. No topic is lost. One that isn't settled or withdrawn is there tomorrow.
6. Nobody outside my team can see or change its topics or its mornings.
