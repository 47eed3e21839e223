// A team's topics, busy times and latest morning, and how leftovers pass from one morning to the
// next.
import error
import json { Json }
import time
import zone { Zone }
import server/store
import ./bookings { Booking, has_bookings_for_all_waiting }
import ./busy { BusyId, BusyTime, Diary }
import ./carrying { is_carried, leftovers }
import ./dispatch { Cause }
import ./morning { Conversation, Minute, Morning, Outcome }
import ./refusals { check_in_team, invalid }
import ./seats { status_at }
import ./topics { Label, Minutes, Proposal, Topic, TopicId }

pub const max_topics = 200

pub type Board {
  // A settled one stays until its morning is over.
  pub readonly topics: Map<TopicId, Topic> = Map(),
  pub readonly latest: Morning? = none,
  pub readonly bookings: List<Booking> = [],
  pub readonly changes: Int = 0,
  pub readonly last_id: TopicId = 0,
  pub readonly diary: Diary = Diary(),
}
  claim every method { calls_nobody_back(old self, self) }

  // Whoever follows the board hears of every change. One that fails isn't saved.
  claim every method {
    fails or identical(self, old self) or @changes > old @changes
  }

  // A number is never used again, so a new topic can't overwrite another or pass for a settled one.
  claim every id, _ in @topics { id <= @last_id }
  claim if @latest is some(latest) {
    every id, _ in latest.conversations { id <= @last_id }
  }
  claim every method { @last_id >= old @last_id }

  // A topic only leaves the board when it's withdrawn or settled, and only changes when it's
  // revised or carried over. Those two methods claim the same of every topic but their own.
  claim every method except [revise, withdraw] {
    every id, topic in old @topics { accounts_for(self, id, topic) }
  }

  // Only ending its conversation settles a topic.
  claim every method except [end_conversation, change_morning] {
    every id: TopicId {
      if @progress_of(id) is :settled { (old self).progress_of(id) is :settled }
    }
  }

  // Whoever waits has a booking to wait for.
  claim if @latest is some(latest) { has_bookings_for_all_waiting(latest, @bookings) }

  // Each booking is for one of the topics, which hasn't had its conversation yet.
  claim every booked in @bookings {
    @topics.has(booked.topic)
      and @latest is some(latest)
      and not latest.conversations.has(booked.topic)
  }

  // Nobody is booked over a busy minute of theirs.
  claim if @latest is some(latest) {
    latest.is_over() or avoids_busy_minutes(latest, @topics, @bookings)
  }

  // A running conversation is of its topic as that stands, so the morning's claims about essential
  // people and prerequisites are about the ones that the topic names.
  claim if @latest is some(latest) { discusses(latest, @topics) }
  claim each_needs_someone(@topics)

// Saved data has these two fields under the names that they had at first, when `changes` only
// counted replans.
pub Board is store.Row {
  changes as "replans"
  bookings as "plan"
}

spec fn discusses(latest: Morning, all: Map<TopicId, Topic>) -> Bool {
  every id, held in latest.conversations {
    if held.outcome is none { all.get(id)?.proposal == held.proposal }
  }
}

spec fn avoids_busy_minutes(
  latest: Morning,
  all: Map<TopicId, Topic>,
  bookings: [Booking],
) -> Bool {
  every booked in bookings {
    all.get(booked.topic) is some(topic) and booked.avoids(latest.busy, topic.proposal.minutes)
  }
}

spec fn each_needs_someone(all: Map<TopicId, Topic>) -> Bool {
  every _, topic in all { not topic.proposal.essential.is_empty() }
}

// Whoever was finished still is, unless their morning was past when a new one opened.
pub fn calls_nobody_back(before: Board, after: Board) -> Bool {
  earlier = before.latest else return true
  later = after.latest else return false
  earlier.is_past(later.date, later.opened_at) or morning.keeps_finished(earlier, later)
}

// Whether the topic has been settled, or is still there and changed only by being carried over.
pub fn accounts_for(board: Board, id: TopicId, topic: Topic) -> Bool {
  if board.topics.get(id) == topic { return true }
  latest = board.latest else return false
  kept = board.topics.get(id) else return latest.is_settled(id)
  latest.is_over() and is_carried(topic, kept, latest)
}

pub fn Board.new() -> Board { Board {} }

// ## Topics

// `members` is the names of everyone in the team.
pub fn Board.submit(
  edit self,
  take proposal: Proposal,
  author: Str,
  members: [Text],
  now: Moment,
) -> TopicId {
  claim if succeeds {
    not (old @topics).has(result)
      and @topics.has(result)
      and accounts_for(self, result, Topic { proposal: old proposal, author })
  }

  check_people(proposal, members)
  @check_prerequisites(proposal.after)
  if @topics.size + @withdrawn_on_record() >= max_topics {
    fail error.conflict("The team has too many topics.", code: "too_many_topics")
  }

  @last_id += 1
  @topics[@last_id] = Topic { proposal, author }
  @changes += 1
  @advance(now, :topic_changed(@topics[@last_id].rank()))
  @last_id
}

// How many withdrawn topics have had a conversation in the morning that's under way. It keeps
// those, so they count toward the limit.
fn Board.withdrawn_on_record(self) -> Size {
  latest = @latest else return 0
  if latest.is_over() { 0 } else { latest.conversations.count((id, _) => not @topics.has(id)) }
}

pub fn Board.topic(self, id: TopicId) -> Topic { error.found(@topics.get(id)) }

// The topic keeps its author, and the standing that it has gained by being carried over.
pub fn Board.revise(edit self, id: TopicId, take proposal: Proposal, members: [Text], now: Moment) {
  claim every other, was in old @topics { other == id or accounts_for(self, other, was) }
  claim if succeeds {
    (old @topics).get(id) is some(was)
      and @topics.has(id)
      and accounts_for(self, id, Topic { ..was, proposal: old proposal })
  }

  topic = @topic(id)
  @check_is_open(id)
  check_people(proposal, members)
  @check_prerequisites(proposal.after)
  if @with_prerequisites(proposal.after).has(id) {
    fail invalid("after", "The topic would wait on itself.")
  }

  is_waited_on = @is_waited_on(id)
  @topics[id] = Topic { ..topic, proposal }
  @changes += 1
  rank = min(topic.rank(), @topics[id].rank())
  cause = if is_waited_on { Cause.other } else { :topic_changed(rank) }
  update_morning(edit @latest, edit @topics, edit @bookings, now, _ => cause)
}

// A withdrawn topic is never settled, so those that wait on it have to be revised first.
pub fn Board.withdraw(edit self, id: TopicId, now: Moment) {
  claim succeeds
    == ((old @topics).has(id)
      and (old self).progress_of(id) is :open
      and every _, topic in old @topics { not topic.proposal.after.has(id) })

  // It removes that topic and no other.
  claim if succeeds { not @topics.has(id) } else { identical(self, old self) }
  claim every other, topic in old @topics { other == id or accounts_for(self, other, topic) }

  rank = @topic(id).rank()
  @check_is_open(id)
  if @is_waited_on(id) {
    fail error.conflict("Another topic waits on this one.", code: "waited_on")
  }

  @topics.retain((other, _) => other != id)
  @bookings.retain(booked => booked.topic != id)
  @changes += 1
  update_morning(edit @latest, edit @topics, edit @bookings, now, _ => :topic_changed(rank))
}

fn Board.is_waited_on(self, id: TopicId) -> Bool {
  @topics.any((_, topic) => topic.proposal.after.has(id))
}

pub type Progress = open | in_conversation | settled
pub Progress is Json

pub fn Board.progress_of(self, id: TopicId) -> Progress {
  latest = @latest else return :open
  if latest.is_running(id) {
    :in_conversation
  } else if latest.is_settled(id) {
    :settled
  } else {
    :open
  }
}

fn Board.check_is_open(self, id: TopicId) {
  if @progress_of(id) is not :open {
    fail error.conflict("The topic is being discussed, or has been settled.", code: "not_open")
  }
}

// These topics and all that they wait on, however indirectly.
fn Board.with_prerequisites(self, ids: [TopicId]) -> Set<TopicId> {
  var found = Set.of(ids), to_visit: List<TopicId> = ids
  while to_visit.pop() is some(id) {
    for earlier in @topics[id].proposal.after {
      if found.add(earlier) { to_visit.push(earlier) }
    }
  }

  found
}

// The topics, from the highest rank down, and the oldest first within a rank.
pub fn Board.ranked_ids(self) -> List<TopicId> { ranked(@topics) }

fn ranked(all: Map<TopicId, Topic>) -> List<TopicId> {
  all.keys().sorted_by(id => (all[id].rank(), id))
}

fn check_people(proposal: Proposal, members: [Text]) {
  if proposal.essential.is_empty() { fail invalid("essential", "A topic needs someone.") }
  var named = Set<Text>()
  for (field, names) in [("essential", proposal.essential), ("optional", proposal.optional)] {
    for name in names {
      check_in_team(name, members, field)
      if not named.add(name) { fail invalid(field, "Someone is named twice.") }
    }
  }
}

fn Board.check_prerequisites(self, after: [TopicId]) {
  if Set.of(after).size < after.size { fail invalid("after", "A topic is named twice.") }
  if not after.all(id => @topics.has(id)) { fail invalid("after", "There's no such open topic.") }
}

// ## Busy times

pub fn Board.add_busy_time(
  edit self,
  take wanted: BusyTime,
  members: [Text],
  time_zone: Zone,
  now: Moment,
) -> BusyId {
  claim if succeeds { @follows_diary(time_zone) }

  today = time_zone.to_local(now).date

  // A morning that has run over midnight may be in a minute that began yesterday.
  if not @is_under_way() { @diary.remove_past(today) }
  id = @diary.add(wanted, members, today)
  @changes += 1
  @replan_around_busy_times(time_zone, now)
  id
}

pub fn Board.remove_busy_time(edit self, id: BusyId, time_zone: Zone, now: Moment) {
  claim if succeeds { @follows_diary(time_zone) }

  _ = @diary.get(id, time_zone.to_local(now).date)
  @diary.remove(id)
  @changes += 1
  @replan_around_busy_times(time_zone, now)
}

// Whether a morning that's under way has just the busy minutes that the diary gives.
spec fn Board.follows_diary(self, time_zone: Zone) -> Bool {
  if @latest is some(latest) { latest.is_over() or latest.follows(@diary, time_zone) }
}

fn Board.replan_around_busy_times(edit self, time_zone: Zone, now: Moment) {
  claim if succeeds { @follows_diary(time_zone) }

  if not @is_under_way() { return }
  diary = copy @diary
  @change_morning(now, (edit latest) => {
    latest.set_busy_times(diary, time_zone)
    :other
  })
}

// ## Mornings

// Minutes from now. 0 is for someone who isn't there.
pub type FreeMinutes = Int where 0 <= it <= topics.max_minutes

pub type Places = List<Label>
  where it.size <= 64 and Set.of(it).size == it.size, "must be up to 64 different places"

// `free_for` lists those who have less time than the rest.
pub data Opening { minutes: Minutes, free_for: Map<Text, FreeMinutes> = Map(), places: Places = [] }
pub Opening is Json

// A team has one morning a day, or a second could call back those that the first had released.
pub fn Board.open_morning(
  edit self,
  opening: Opening,
  members: [Text],
  time_zone: Zone,
  now: Moment,
) {
  claim if succeeds { @follows_diary(time_zone) }

  today = time_zone.to_local(now).date
  for name, _ in opening.free_for { check_in_team(name, members, "free_for") }
  if @latest is some(latest) {
    if not latest.is_over() {
      fail error.conflict("A morning is under way.", code: "under_way")
    }

    if not latest.is_past(today, now) {
      fail error.conflict("This morning is over.", code: "already_held")
    }
  }

  if @topics.is_empty() {
    fail error.conflict("There are no topics.", code: "no_topics")
  }

  free_until = Map<Text, Minute>.of(members, name => {
    (name, min(opening.free_for.get(name) else opening.minutes, opening.minutes))
  })

  @diary.remove_past(today)
  var opened = Morning(today, now, opening.minutes, free_until, opening.places)
  opened.set_busy_times(@diary, time_zone)
  replan_and_carry_over(edit opened, edit @topics, edit @bookings, :other)
  @latest = opened
  @changes += 1
}

pub fn Board.end_conversation(edit self, id: TopicId, outcome: Outcome, now: Moment) {
  @change_morning(now, (edit latest) => {
    check_is_running(latest, id)
    is_as_planned = outcome is :settled and latest.minute == latest.conversations[id].end
    latest.end(id, outcome)
    if is_as_planned { :ended_on_time } else { :other }
  })
}

pub fn Board.extend_conversation(edit self, id: TopicId, minutes: Minutes, now: Moment) {
  @change_morning(now, (edit latest) => {
    check_is_running(latest, id)
    if not latest.try_extend(id, minutes) {
      fail error.conflict("That's over an hour past the free time.", code: "too_long")
    }

    :other
  })
}

pub fn Board.bring_in(edit self, id: TopicId, name: Str, members: [Text], now: Moment) {
  claim succeeds
    == (members.has(name)
      and old @latest is some(was)
      and status_at(was, old @bookings, name, now) is :waiting
      and may_bring_in(was, id, name, was.minute_at(now)))
  claim if succeeds {
    old @latest is some(was) and @latest is some(latest) and has_brought_in(was, latest, id, name)
  }

  // It takes nobody out of any conversation. Only the clock can have, if the timer is late.
  claim if succeeds and old @latest is some(was) and @latest is some(latest) {
    every other: Text {
      if status_at(was, old @bookings, other, now) is :talking(theirs) {
        latest.status_of(other) == :talking(theirs)
      }
    }
  }

  claim identical(@topics, old @topics)

  check_in_team(name, members, "name")
  @change_morning(now, (edit latest) => {
    add_guest(edit latest, id, name)
    :other
  })
}

// The conversation is running and the morning has time left. The person isn't busy in this minute,
// or in a planned one that's still to come.
spec fn may_bring_in(latest: Morning, id: TopicId, name: Str, minute: Int) -> Bool {
  latest.conversations.get(id) is some(held)
    and held.outcome is none
    and minute != latest.last_minute()
    and not latest.is_busy(name, minute)
    and every planned in minute..held.end { not latest.is_busy(name, planned) }
}

// They're in the conversation and on its record, and it's otherwise the same.
spec fn has_brought_in(before: Morning, after: Morning, id: TopicId, name: Str) -> Bool {
  after.people.get(name)?.status == :talking(id)
    and before.conversations.get(id) is some(was)
    and after.conversations.get(id) is some(held)
    and held.guests.has(name)
    and Conversation { ..held, guests: was.guests } == was
}

fn add_guest(edit latest: Morning, id: TopicId, name: Str) {
  claim succeeds
    == ((old latest).status_of(name) is :waiting
      and may_bring_in(old latest, id, name, (old latest).minute))
  claim if succeeds {
    has_brought_in(old latest, latest, id, name)
  } else {
    identical(latest, old latest)
  }

  claim morning.takes_nobody_out(old latest, latest), morning.keeps_finished(old latest, latest)

  check_is_running(latest, id)

  // The timer is late, and this change would end the conversation.
  if latest.minute == latest.last_minute() {
    fail error.conflict("It's an hour past the free time.", code: "too_long")
  }

  match latest.status_of(name) {
    :waiting => {}
    :talking(other) if other == id =>
      fail error.conflict("They're already in that conversation.", code: "already_in")
    :talking(_) => fail error.conflict("They're in another conversation.", code: "in_another")
    :finished => fail error.conflict("They're finished for this morning.", code: "finished")
  }

  if not latest.try_bring_in(id, name) {
    fail error.conflict("They're busy during some of that conversation.", code: "busy")
  }
}

fn check_is_running(latest: Morning, id: TopicId) {
  if not latest.is_running(id) {
    fail error.conflict("That topic isn't being discussed.", code: "not_running")
  }
}

pub fn Board.set_free_for(edit self, name: Str, minutes: FreeMinutes, now: Moment) {
  @change_morning(now, (edit latest) => {
    if latest.status_of(name) is :finished {
      fail error.conflict("They're finished for this morning.", code: "finished")
    }

    latest.set_free_for(name, minutes)
    :other
  })
}

pub fn Board.step_out(edit self, name: Str, now: Moment) {
  @change_morning(now, (edit latest) => {
    if not latest.try_step_out(name) {
      fail error.conflict("Only a guest can step out of a conversation.", code: "not_a_guest")
    }

    :other
  })
}

// For someone who has left the team. Their busy times go, and a conversation that needed them ends
// unsettled.
pub fn Board.dismiss(edit self, name: Str, now: Moment) {
  if @diary.has_any_of(name) {
    @diary.remove_all_of(name)
    @changes += 1
  }

  if not @is_under_way() { return }
  @change_morning(now, (edit latest) => {
    _ = latest.try_step_out(name)
    if latest.status_of(name) is :talking(id) { latest.end(id, :unsettled) }
    if latest.status_of(name) is :waiting { latest.release(name) }
    :other
  })
}

// Brings a morning that's under way up to date with the time and the topics.
pub fn Board.advance(edit self, now: Moment, cause: Cause = :time_passed) {
  if @is_under_way() { @change_morning(now, _ => cause) }
}

// When `advance` should next be called, if nothing else happens first.
pub fn Board.next_review(self) -> Moment? {
  // A morning that's under way is never left to itself.
  claim if @is_under_way() { result is not none }

  // It's reviewed by the time that any guest is due to leave.
  claim if @latest is some(latest) {
    every name: Text {
      if seats.leaves_at(latest, @bookings, name) is some(minute) {
        result is some(due) and due <= latest.time_of(minute)
      }
    }
  }

  // If nothing is running, it's reviewed in time for every booking that's still ahead.
  claim if @latest is some(latest) and latest.running().is_empty() {
    every booked in @bookings {
      result is some(due) and due <= latest.time_of(max(booked.start, latest.minute + 1))
    }
  }

  latest = try @latest
  starts = @bookings.filter(it => not @awaits_a_conversation(latest, it)).map(it => it.start)
  latest.next_review(
    latest.people.keys().filter_map(name => seats.leaves_at(latest, @bookings, name)) + starts
  )
}

// Whether a booking needs someone who is in a conversation, or waits on one that's running. Its
// start needs no timer, since the morning is replanned when that conversation ends or overruns, and
// when a guest leaves it, by stepping out or by the clock.
fn Board.awaits_a_conversation(self, latest: Morning, booked: Booking) -> Bool {
  booked.essential.any(name => latest.status_of(name) is :talking(_))
    or @topics[booked.topic].proposal.after.any(id => latest.is_running(id))
}

pub fn Board.is_under_way(self) -> Bool { @latest is some(latest) and not latest.is_over() }

// Makes a change to the morning, and then tells everyone what follows from it. `change` returns
// what kind it was.
inline fn Board.change_morning(
  edit self,
  now: Moment,
  change: fn(edit Morning) -> Cause fails error.Error,
) {
  if not @is_under_way() {
    fail error.conflict("No morning is under way.", code: "no_morning")
  }

  update_morning(edit @latest, edit @topics, edit @bookings, now, change)
  @changes += 1
}

// Every change to a morning that's under way takes these steps. It does nothing to any other.
//
// It takes the board's fields, since the board's claims may not hold again until it's done. A topic
// that has been revised may be booked over a busy minute, and one that has been withdrawn may leave
// someone waiting for nothing.
inline fn update_morning(
  edit under_way: Morning?,
  edit all: Map<TopicId, Topic>,
  edit bookings: List<Booking>,
  now: Moment,
  change: fn(edit Morning) -> Cause fails error.Error,
) {
  if edit under_way is some(latest) and not latest.is_over() {
    seats.catch_up(edit latest, bookings, now)
    cause = change(edit latest)
    end_overdue(edit latest)
    replan_and_carry_over(edit latest, edit all, edit bookings, cause)
  }
}

// In the morning's last minute, ends the conversations that nobody has ended.
fn end_overdue(edit latest: Morning) {
  claim morning.keeps_finished(old latest, latest), morning.keeps_busy_minutes(old latest, latest)
  claim every id: TopicId {
    latest.conversations.has(id) == (old latest).conversations.has(id)
      and latest.is_settled(id) == (old latest).is_settled(id)
  }

  claim if (old latest).minute == (old latest).last_minute() {
    every _, held in latest.conversations { held.outcome is not none }
  } else {
    identical(latest, old latest)
  }

  if latest.minute == latest.last_minute() { latest.end_all_unsettled() }
}

// Plans the rest of the morning, starts what's due and releases whoever isn't needed. If that's
// everyone, the morning is over, and what it hasn't settled is carried over.
fn replan_and_carry_over(
  edit latest: Morning,
  edit all: Map<TopicId, Topic>,
  edit bookings: List<Booking>,
  cause: Cause,
) {
  proved require each_needs_someone(all), discusses(latest, all)
  claim each_needs_someone(all), discusses(latest, all)
  claim morning.keeps_finished(old latest, latest)
  claim every id, _ in latest.conversations {
    (old latest).conversations.has(id) or (old all).has(id)
  }

  claim every id: TopicId { latest.is_settled(id) == (old latest).is_settled(id) }
  claim if latest.is_over() {
    identical(all, leftovers(old all, latest))
  } else {
    identical(all, old all)
  }

  claim every booked in bookings {
    all.has(booked.topic) and not latest.conversations.has(booked.topic)
  }

  claim has_bookings_for_all_waiting(latest, bookings)
  claim latest.is_over() or avoids_busy_minutes(latest, all, bookings)
  claim morning.keeps_busy_minutes(old latest, latest)

  // It leaves the conversations that have begun alone.
  claim morning.takes_nobody_out(old latest, latest)
  claim every id, held in (old latest).conversations { latest.conversations.get(id) == held }

  bookings = dispatch.dispatch(edit latest, pending(all, latest), bookings, cause)
  if latest.is_over() {
    // Nothing is running, since its first essential person would be in it.
    prove every id, held in latest.conversations { held.outcome is not none } by {
      prove if held.outcome is none {
        held.proposal.essential.size > 0
          and latest.status_of(held.proposal.essential[0]) == :talking(id)
      }
    }

    all = leftovers(all, latest)
  }
}

fn pending(all: Map<TopicId, Topic>, latest: Morning) -> List<(TopicId, Topic)> {
  claim every wanted in result { all.get(wanted.0) == wanted.1 }
  claim every id, topic in all { latest.conversations.has(id) or result.has((id, topic)) }

  ranked(all).filter(id => not latest.conversations.has(id)).map(id => (id, all[id]))
}
