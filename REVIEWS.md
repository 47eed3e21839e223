# Reviews

## 2027-01-09, at 8ee0250

I read the code and its claims, and tried the built server: odd names, titles, times and dates, every time zone, a stranger and a former member on 17 routes, repeated and simultaneous writes, a kill while a booking awaited someone's return, and the largest teams. On the simulated clock I tried overruns, a morning over midnight, three days of downtime, and the gaps that README.md and NOTES.md name. I saw nobody called back or put in two conversations, no lost topic, and no reply that gave a team away.

### Bugs

**1. A deleted account stays in all of its teams, still as their lead, if the teams are large.** This takes input near the limits.
- Input: 64 people with names of 64 characters are all in 50 teams, which the first of them founded. Each team has 200 topics of one minute, with a title of 200 emoji, the founder optional and the other 63 essential. Each has opened a morning of 240 minutes, and extended topic 1 by 30. The founder sends `DELETE /me`.
- Right answer: they leave all 50, and the next member leads each. NOTES.md allows a person 100 such teams, and README.md says that deleting an account takes 2.8 s with 100 of the largest mornings under way.
- What it did: 204, and the login is gone. But 80 s later, and again after a restart, all 50 teams still have the founder as `lead`. In the one that I looked into, the next member doesn't see the join code and gets 403 for removing the founder, whose status is still `go`. The log repeats "members.clean_up_removed is stuck … a change can write at most 67108864 bytes". Another, small account could still be deleted.

**2. An optional person delays a booking, and an essential person waits for it.**
- Input: a team of ann, bo and cy. Topic 1 is 6 minutes, with ann and bo essential. Topic 2 is 6 minutes, with ann essential and cy optional. Both are new and normal. Open the morning for 30 minutes.
- Right answer: topic 1 starts at once and topic 2 follows, as they do if cy isn't named, so that nobody waits. NOTES.md says "Optional people never delay a booking", and that equals may go "in whichever order means least waiting".
- What it did: topic 2 starts at once with cy in it, topic 1 is booked for 6 minutes later, and Bo is told to wait. With topics of 10 minutes and two optional people, Bo waits 10 minutes. If he then says that he has 15, topic 1 is left for tomorrow, which doesn't happen without the optional people.

**3. A repeated write doesn't get the first reply if that was large.** This is minor, since the write isn't done twice.
- Input: a team of 64, nearly all with names of 64 characters, has 200 topics of one minute that need everyone. Send `POST …/morning` for 240 minutes twice, with one `idempotency-key`.
- Right answer: the same 201 both times. README.md says that a repeat "gets the first reply".
- What it did: 201 with 1.4 MB, and then 409 `already_done`. An extension did the same. A reply of 0.6 MB was repeated properly.

### For the owner to decide

The program does each of these as NOTES.md or README.md says, but each could hurt someone. I've left out the six questions that you've already settled.

1. **Most people can't be brought in.** Whoever has no booking is finished, and gets 409. So does someone whose busy time ended after the conversation began, though they're waiting and free. These are NOTES.md's two open questions.
2. **Bringing someone in can cost a carried-over topic its day, with no warning and no way back.** A carried-over topic (15 minutes, bo and cy) is booked for 09:40, when Bo is back, in a morning that ends at 10:00. Ann brings Cy into a new topic that runs until 09:50. Bo is finished at once, so it doesn't help that Cy steps out in the same minute.
3. **A high topic that waits on five others can be left out although it fits.** Topics 1 to 4 are 2 minutes for ann, 5 is 5 minutes for ann and bo, and 6 is high, 5 minutes for ann and cy, `after` `[1,2,3,4,5]`. In a morning of 30 minutes with `"free_for": {"bo": 5}`, topics 1 to 5 are booked and take 13 minutes, yet 6 is left for tomorrow and Cy is finished. With `[5,1,2,3,4]` it's booked.
4. **A slip in opening the morning costs the day.** Any member who sends `"minutes": 3` for 30, so that nothing fits, ends the morning at once. Everyone is finished, every topic is carried over, and a second try gets 409.
5. **A topic belongs to a name.** Eve deletes her account. Someone else signs up as eve and is given the join code, and can then withdraw the first Eve's topic.
6. **An extension runs into a busy time without a word.** Bo is busy from 09:40, his conversation is extended from 09:40 to 09:50, and at 09:45 he's still told `go`.
