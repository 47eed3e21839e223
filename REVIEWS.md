# Reviews

## 2027-01-09, at 8ee0250

I read the code and its claims, and tried the built server: odd names, titles, times and dates, every time zone, a stranger and a former member on 17 routes, repeated and simultaneous writes, a kill while a booking awaited someone's return, and the largest teams. On the simulated clock I tried overruns, a morning over midnight, three days of downtime, and the gaps that README.md and NOTES.md name. I saw nobody called back or put in two conversations, no lost topic, and no reply that gave a team away.

### Bugs

**1. A deleted account stays in all of its teams, still as their lead, if the teams are large.** This takes input near the limits.
- Input: 64 people with names of 64 characters are all in 50 teams, which the first of them founded. Each team has 200 topics of one minute, with a title of 200 emoji, the founder optional and the other 63 essential. Each has opened a morning of 240 minutes, and extended topic 1 by 30. The founder sends `DELETE /me`.
- Right answer: they leave all 50, and the next member leads each. NOTES.md allows a person 100 such teams, and README.md says that deleting an account takes 2.8 s with 100 of the largest mornings under way.
- What it did: 204, and the login is gone. But 80 s later, and again after a restart, all 50 teams still have the founder as `lead`. In the one that I looked into, the next member doesn't see the join code and gets 403 for removing the founder, whose status is still `go`. The log repeats "members.clean_up_removed is stuck … a change can write at most 67108864 bytes". Another, small account could still be deleted.

**2. An optional person delays a booking, and an essential person waits for it.**
- Input: a team of ann, bo and cy. Topic 1 is 6 minutes, with ann and bo essential. Topic 2 is 6 minutes, with ann essential and cy optional. Both are new and normal. Open the morning for 30 minutes.
- Right answer: topic 1 starts at once and topic 2 follows, as they do if cy isn't named, so that nobody waits. NOTES.md says "Optional people never delay a booking", and that equals may go "in whichever order means least waiting".
- What it did: topic 2 starts at once with cy in it, topic 1 is booked for 6 minutes later, and Bo is told to wait. With topics of 10 minutes and two optional people, Bo waits 10 minutes. If he then says that he has 15, topic 1 is left for tomorrow, which doesn't happen without the optional people.

**3. A repeated write doesn't get the first reply if that was large.** This is minor, since the write isn't done twice.
- Input: a team of 64, nearly all with names of 64 characters, has 200 topics of one minute that need everyone. Send `POST …/morning` for 240 minutes twice, with one `idempotency-key`.
- Right answer: the same 201 both times. README.md says that a repeat "gets the first reply".
- What it did: 201 with 1.4 MB, and then 409 `already_done`. An extension did the same. A reply of 0.6 MB was repeated properly.

### For the owner to decide

The program does each of these as NOTES.md or README.md says, but each could hurt someone. I've left out the six questions that you've already settled.

1. **Most people can't be brought in.** Whoever has no booking is finished, and gets 409. So does someone whose busy time ended after the conversation began, though they're waiting and free. These are NOTES.md's two open questions.
2. **Bringing someone in can cost a carried-over topic its day, with no warning and no way back.** A carried-over topic (15 minutes, bo and cy) is booked for 09:40, when Bo is back, in a morning that ends at 10:00. Ann brings Cy into a new topic that runs until 09:50. Bo is finished at once, so it doesn't help that Cy steps out in the same minute.
3. **A high topic that waits on five others can be left out although it fits.** Topics 1 to 4 are 2 minutes for ann, 5 is 5 minutes for ann and bo, and 6 is high, 5 minutes for ann and cy, `after` `[1,2,3,4,5]`. In a morning of 30 minutes with `"free_for": {"bo": 5}`, topics 1 to 5 are booked and take 13 minutes, yet 6 is left for tomorrow and Cy is finished. With `[5,1,2,3,4]` it's booked.
4. **A slip in opening the morning costs the day.** Any member who sends `"minutes": 3` for 30, so that nothing fits, ends the morning at once. Everyone is finished, every topic is carried over, and a second try gets 409.
5. **A topic belongs to a name.** Eve deletes her account. Someone else signs up as eve and is given the join code, and can then withdraw the first Eve's topic.
6. **An extension runs into a busy time without a word.** Bo is busy from 09:40, his conversation is extended from 09:40 to 09:50, and at 09:45 he's still told `go`.

## 2027-01-09, a second review, at 54d1f33

The code hasn't changed since the review above, so I didn't try its findings again. I played about eight million generated mornings through the board, looking for a booking that's lost when nothing got worse: on time, with early ends, and with withdrawals, step-outs and removed busy times. Those that ran to time lost none, except to a topic ahead of it. I also compared opening plans with a search of every order.

In the built server I tried data from two older releases with a morning under way, data files that were cut short or missing, a second process on the same data, misspelled and repeated fields, names that look like URL syntax, reused idempotency keys, 192 event streams on one team, a removed member's stream, and six shapes of 200 topics meant to slow the planner. The slowest of those replans took 0.09 s. I saw no panic, and no data lost without a warning.

### Bugs

In both inputs for bug 1, the team is ann, bo, cy, dee, eli and fay, the topics are new and normal, the people named are essential, and the morning opens for 30 minutes at 09:30.

**1. Freeing up time can push a booked topic to tomorrow, and a younger or new topic then gets its time.** It's rare: early ends did it in 13 of 10,000 generated mornings of a dozen equal topics. Removing a busy time did it too.
- Input A, an early end: the topics are 1 (3 minutes, bo and cy), 2 (5, bo and dee), 3 (10, ann, cy and eli), 4 (5, bo and dee), 5 (10, dee and eli), 6 (10, ann, eli and fay) and 7 (15, bo and fay). All seven fit, and Fay is told to wait for 7 at 09:35. Topic 2 is settled at 09:33, two minutes early.
- Right answer: all seven are still held, as they are if 2 ends on time. Every booking could stay where it was, and Bo and Fay could even start 7 at once. NOTES.md lets an early end take a topic's slot for one of higher rank, and there's none here.
- What it did: topic 4 starts, and 7 is in `for_tomorrow`, with nothing booked in its place. If all seven are carried over and there's a new topic 8 (15 minutes, bo), 7 is dropped in the same way and 8 is booked for 09:43. So a new topic has Bo's time while a carried-over one that fitted waits another day. (I saw this last case in the server on the simulated clock.)
- Input B, a withdrawal: the topics are 1 (10 minutes, ann, dee and eli), 2 (10, bo and fay), 3 (10, cy and fay), 4 (10, cy and dee), 5 (10, ann, bo and cy), 6 (5, dee, eli and fay) and 7 (10, ann, cy and dee). Open with `"free_for": {"eli": 20}`. Topics 1 and 3 start, 6 is booked for 09:40, and only 7 is left out. At 09:31, withdraw topic 5, which shares nobody with 6.
- Right answer: 6 keeps its booking, since nothing that it needs has changed. NOTES.md says of equals that "when time is short, the older one keeps its place".
- What it did: 6 is in `for_tomorrow`, and the younger 7 is booked for 09:40, with Dee.

**2. Being removed from one team spoils a repeated write in another.** This is minor, since the write isn't done twice.
- Input: Bo is in Ann's team and in Cy's. He submits a topic to Ann's with an `idempotency-key`, and gets 201. Cy removes him from hers. He repeats the request.
- Right answer: the same 201, since he's still in Ann's team. README.md says that a repeat "gets the first reply".
- What it did: 409 `already_done`, without the topic's number.

### For the owner to decide

1. **Extending a conversation can cost a more urgent topic its day, because of a guest.** Topic 1 is 10 minutes for ann, with cy optional. Topic 2 is high, 15 minutes for bo and cy, and is booked for 09:40, when Bo is back, in a morning that ends at 10:00. At 09:38 Ann extends topic 1 by 6 minutes. Topic 2 is dropped and Bo is finished at once, so it doesn't help that Cy steps out in the same minute. NOTES.md says that a guest isn't free for another conversation, but also that optional people never delay a booking. Unlike case 2 above, nobody chose to bring Cy in.
2. **A guest's seat depends on who reports an on-time end first.** Topics 1 (ann) and 2 (bo) are both due to end at 09:40, and Bo has a seat in topic 3 (ann, after 1), booked for then. If 2 is ended first, he joins it. If 1 is ended five seconds before 2, topic 3 starts without him, he's finished, and bringing him in gets 409.
3. **The search can leave one of just five topics for tomorrow when all of them fit.** README.md says that its order may not be the best, and this is what that can cost. The topics are 1 (5 minutes, ann and fay), 2 (10, cy, dee and eli), 3 (5, dee and eli), 4 (5, ann, bo and dee) and 5 (15, ann, bo and cy), in a morning of 30 minutes. Topic 5 is left out, though starts at minutes 0, 0, 10, 25 and 10 would hold them all. Of generated mornings in which everything fits, that happened to 0.04% with five topics and 2% with eight.
4. **For a moment, a team can have two members of one name.** A deleted account leaves its teams about 10 ms after the 204. A script that signed up again and rejoined in that time got `["ann", "eve0", "eve0"]`, which then put itself right. The clean-up in the first review's bug 1 never finishes, so this is worth trying when that's fixed.
