// One morning's record of who is where, and what has been discussed. The planner only proposes.
// Nothing happens unless a method here allows it, so the claims below hold whatever it proposes.
import time
import zone { Zone }
import server/store
import ./busy { Diary }
import ./topics { Label, Minutes, Proposal, TopicId }

// A conversation that nobody has ended is ended this long after the free time.
pub const overtime = 60

// Whole minutes since the morning opened.
pub type Minute = Int where 0 <= it <= topics.max_minutes + overtime

pub type Status = waiting | talking(TopicId) | finished
pub data Person { free_until: Minute, status: Status = :waiting }

pub type Outcome = settled | unsettled

// It's running until it has an outcome. After that, `end` is when it really ended.
pub data Conversation {
  proposal: Proposal,
  guests: List<Text>,  // those who were there when it began or were brought in, even if they left
  place: Text,
  start: Minute,
  end: Minute,
  outcome: Outcome? = none,
}

pub type Morning {
  pub readonly date: time.Date,
  pub readonly opened_at: Moment,
  pub readonly length: Minutes,
  pub readonly people: Map<Text, Person>,
  pub readonly conversations: Map<TopicId, Conversation> = Map(),
  pub readonly minute: Minute = 0,
  places: List<Label>,

  // The minutes in which each person is busy elsewhere, worked out from the team's diary.
  pub readonly busy: Map<Text, Set<Int>> = Map(),

  // Who has been brought into which conversation.
  pub readonly brought_in: Set<(TopicId, Text)> = Set(),
}
  // A running conversation has all of its essential people. Each person has one status, so nobody
  // is in two.
  claim every id, held in @conversations {
    held.outcome is not none
      or every name in held.proposal.essential { @people.get(name)?.status == :talking(id) }
  }

  // Nobody is left in a conversation that has ended.
  claim every _, person in @people {
    if person.status is :talking(id) {
      @conversations.get(id) is some(held) and held.outcome is none
    }
  }

  // All that a conversation waited on has been settled.
  claim every _, held in @conversations {
    every earlier in held.proposal.after { @conversations.get(earlier)?.outcome == :settled }
  }

  // Nobody is called into a conversation if they're busy in a planned minute that hasn't gone by.
  claim every method {
    every name, person in @people {
      if person.status is :talking(id) and (old self).status_of(name) != :talking(id) {
        @conversations.get(id) is some(held)
          and every minute in @minute..held.end { not @is_busy(name, minute) }
      }
    }
  }

  // Nobody who is finished is called back.
  claim every method { keeps_finished(old self, self) }

pub Morning is store.Row

// Nobody is added either, since anyone who isn't in a morning is told that they're finished.
pub fn keeps_finished(before: Morning, after: Morning) -> Bool {
  before.date == after.date
    and (every name, _ in after.people { before.people.has(name) })
    and every name, person in before.people {
      person.status is not :finished or after.people.get(name)?.status == :finished
    }
}

pub spec fn takes_nobody_out(before: Morning, after: Morning) -> Bool {
  every name, person in before.people {
    if person.status is :talking(_) { after.people.get(name)?.status == person.status }
  }
}

// `free_until` has everyone in the team.
pub fn Morning.new(
  date: time.Date,
  opened_at: Moment,
  length: Minutes,
  free_until: Map<Text, Minute>,
  places: [Label],
) -> Morning {
  var people = Map<Text, Person>()
  for name, minute in free_until { people[name] = Person { free_until: minute } }
  Morning { date, opened_at, length, people, places }
}

// ## Time

pub fn Morning.time_of(self, minute: Int) -> Moment { @opened_at + 1m * minute }

pub fn Morning.last_minute(self) -> Minute { @length + overtime }

// Whether it has stopped being "this morning", so that its directions lapse and another may open.
// That takes both a later date and its last minute, since a morning may run over midnight.
pub fn Morning.is_past(self, today: time.Date, now: Moment) -> Bool {
  today > @date and now >= @time_of(@last_minute())
}

// The morning's clock never goes back, even if the machine's does, and stops at its last minute.
pub fn Morning.minute_at(self, now: Moment) -> Minute {
  max(min((now - @opened_at).seconds() / 60, @last_minute()), @minute)
}

pub fn Morning.set_clock(edit self, now: Moment) {
  claim @minute >= old @minute

  @minute = @minute_at(now)
}

// When the clock alone next changes anything: at the first of `awaited`, or as a conversation
// begins to overrun, and then each minute.
pub fn Morning.next_review(self, awaited: [Int]) -> Moment? {
  first = try (@running().map(id => @conversations[id].end + 1) + awaited).min()
  @time_of(min(max(first, @minute + 1), @last_minute()))
}

// ## Busy minutes

// A minute is busy if the team's clock is within a busy time as it begins.
pub fn Morning.set_busy_times(edit self, diary: Diary, time_zone: Zone) {
  claim @follows(diary, time_zone)

  clock = List.filled_by(@last_minute() + 1, minute => time_zone.to_local(@time_of(minute)))
  @busy = diary.busy_at(clock)
}

pub spec fn Morning.is_busy(self, name: Str, minute: Int) -> Bool {
  @busy.get(name) is some(minutes) and minutes.has(minute)
}

pub spec fn keeps_busy_minutes(before: Morning, after: Morning) -> Bool {
  identical(before.busy, after.busy)
    and before.opened_at == after.opened_at
    and before.length == after.length
}

// Whether its busy minutes are exactly those that the diary gives.
pub spec fn Morning.follows(self, diary: Diary, time_zone: Zone) -> Bool {
  every name: Text {
    every minute in 0..=@last_minute() {
      @is_busy(name, minute) == diary.has_busy(name, time_zone.to_local(@time_of(minute)))
    }
  }
}

pub fn Morning.is_busy_during(self, name: Str, start: Minute, minutes: Minutes) -> Bool {
  claim result == any minute in start..start + minutes { @is_busy(name, minute) }

  @busy.get(name) is some(busy) and any minute in start..start + minutes { busy.has(minute) }
}

// Whether someone has a booking to come back for, and is busy elsewhere just now.
pub fn Morning.is_elsewhere(self, name: Str, now: Moment) -> Bool {
  @status_of(name) is :waiting and @is_busy_during(name, @minute_at(now), 1)
}

// ## People

// Someone who joined the team after the morning opened has no part in it.
pub fn Morning.status_of(self, name: Str) -> Status {
  claim if @people.get(name) is some(person) {
    result == person.status
  } else {
    result is :finished
  }

  @people.get(name)?.status else :finished
}

pub fn Morning.is_over(self) -> Bool { @people.all((_, person) => person.status is :finished) }

pub fn Morning.people_in(self, id: TopicId) -> List<Text> {
  @people.keys().filter(name => @people[name].status == :talking(id))
}

fn Morning.is_free(self, name: Str, minutes: Minutes) -> Bool {
  @people.get(name) is some(person)
    and person.status is :waiting
    and @minute + minutes <= person.free_until
    and not @is_busy_during(name, @minute, minutes)
}

// Tells someone who is waiting that they're finished.
pub fn Morning.release(edit self, name: Str) {
  require @status_of(name) is :waiting
  claim @status_of(name) is :finished
  claim every other: Text {
    other == name or @status_of(other) == (old self).status_of(other)
  }

  @people[name].status = :finished
}

// Says how much longer someone can stay. It doesn't take them out of a conversation.
pub fn Morning.set_free_for(edit self, name: Str, minutes: Size) {
  require @status_of(name) is not :finished

  @people[name].free_until = min(@minute + minutes, @length)
}

// Makes someone who is waiting a guest in a conversation. Returns false if they're busy in this
// minute, even in an overrun, or in a planned one that's still to come.
pub fn Morning.try_bring_in(edit self, id: TopicId, name: Str) -> Bool {
  require @is_running(id), @status_of(name) is :waiting

  held = @conversations[id]
  if @is_busy_during(name, @minute, 1)
      or any minute in @minute..held.end { @is_busy_during(name, minute, 1) } {
    return false
  }

  @people[name].status = :talking(id)
  _ = @conversations[id].guests.push_unique(name)
  _ = @brought_in.add((id, name))
  true
}

// Takes a guest out of their conversation. Returns false for anyone who isn't a guest in one.
pub fn Morning.try_step_out(edit self, name: Str) -> Bool {
  :talking(id) = @status_of(name) else return false
  if @conversations[id].proposal.essential.has(name) { return false }
  @people[name].status = :waiting
  true
}

// ## Conversations

pub fn Morning.is_running(self, id: TopicId) -> Bool {
  @conversations.get(id) is some(held) and held.outcome is none
}

pub fn Morning.running(self) -> List<TopicId> {
  claim every id: TopicId { result.has(id) == @is_running(id) }

  @conversations.keys().filter(id => @is_running(id))
}

pub fn Morning.is_overrunning(self, id: TopicId) -> Bool {
  @is_running(id) and @minute > @conversations[id].end
}

pub fn Morning.is_settled(self, id: TopicId) -> Bool {
  claim result == (@conversations.get(id) is some(held) and held.outcome is some(:settled))

  @conversations.get(id)?.outcome == :settled
}

// Starts a conversation now, if it can be, with those of the invited guests who are free.
pub fn Morning.try_start(edit self, id: TopicId, proposal: Proposal, invited: [Text]) -> Bool {
  claim result == may_start(old self, id, proposal)
  claim if result {
    @conversations.get(id) is some(held) and held.outcome is none and held.proposal == proposal
  } else {
    identical(self, old self)
  }

  claim every other: TopicId {
    other == id or @conversations.get(other) == (old @conversations).get(other)
  }

  if @conversations.has(id)
      or not proposal.after.all(earlier => @is_settled(earlier))
      or not proposal.essential.all(name => @is_free(name, proposal.minutes))
      or @minute + proposal.minutes > @length {
    return false
  }

  guests = invited.filter(name => @is_free(name, proposal.minutes))
  place = @vacant_place()
  for name, edit person in @people {
    if proposal.essential.has(name) or guests.has(name) { person.status = :talking(id) }
  }

  @conversations[id] = Conversation {
    proposal,
    guests,
    place,
    start: @minute,
    end: @minute + proposal.minutes,
  }

  true
}

// A topic gets one conversation in a morning. It needs what it waits on to be settled, and each
// essential person to be waiting, with time for all of it and no busy minute in it.
spec fn may_start(morning: Morning, id: TopicId, proposal: Proposal) -> Bool {
  end = morning.minute + proposal.minutes
  not morning.conversations.has(id)
    and end <= morning.length
    and (every earlier in proposal.after {
      morning.conversations.get(earlier) is some(held) and held.outcome == :settled
    })
    and every name in proposal.essential {
      morning.people.get(name) is some(person)
        and person.status is :waiting
        and end <= person.free_until
        and every minute in morning.minute..end { not morning.is_busy(name, minute) }
    }
}

// The first of the morning's places that isn't in use, or else a numbered one.
fn Morning.vacant_place(self) -> Text {
  in_use = @running().map(id => @conversations[id].place)
  if @places.first_where(place => not in_use.has(place)) is some(place) { return place }
  var number = 1
  while in_use.has("Huddle {number}") { number += 1 }
  "Huddle {number}"
}

pub fn Morning.end(edit self, id: TopicId, outcome: Outcome) {
  require @is_running(id)
  claim @conversations.get(id)?.outcome == outcome
  claim every other: TopicId {
    other == id or @conversations.get(other) == (old @conversations).get(other)
  }

  for _, edit person in @people {
    if person.status == :talking(id) { person.status = :waiting }
  }

  @conversations[id].outcome = outcome
  @conversations[id].end = @minute
}

pub fn Morning.end_all_unsettled(edit self) {
  claim every _, held in @conversations { held.outcome is not none }
  claim every id: TopicId {
    @conversations.has(id) == (old @conversations).has(id)
      and @is_settled(id) == (old self).is_settled(id)
  }

  running = @running()
  for done, id in running {
    invariant every other: TopicId {
      if @is_running(other) { running[done..].has(other) }
    }

    @end(id, :unsettled)
  }
}

// Expects a conversation to take this much longer. Returns false if that's past the last minute.
pub fn Morning.try_extend(edit self, id: TopicId, minutes: Minutes) -> Bool {
  require @is_running(id)

  end = max(@conversations[id].end, @minute) + minutes
  if end > @last_minute() { return false }
  @conversations[id].end = end
  true
}
