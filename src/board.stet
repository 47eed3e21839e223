// A team's topics, busy times and latest morning, and the rules that every change to them keeps.
// The changes themselves are in board/.
part board/bringing_in, board/busy_times, board/mornings, board/timer, board/topics

import error
import json { Json }
import zone { Zone }
import server/store
import ./bookings { Booking, has_bookings_for_all_waiting }
import ./busy { BusyId, BusyTime, Diary }
import ./carrying { is_carried, leftovers }
import ./dispatch { Cause }
import ./morning { Conversation, Minute, Morning, Outcome }
import ./refusals { check_in_team, invalid }
import ./seats { status_at }
import ./topics { Label, Minutes, Proposal, Topic, TopicId }

pub type Board {
  // A settled one stays until its morning is over.
  pub readonly topics: Map<TopicId, Topic> = Map(),
  pub readonly latest: Morning? = none,
  pub readonly bookings: List<Booking> = [],
  pub readonly changes: Int = 0,
  pub readonly last_id: TopicId = 0,
  pub readonly diary: Diary = Diary(),
}
  claim every method { calls_nobody_back(old self, self) }

  // Whoever follows the board hears of every change. One that fails isn't saved.
  claim every method {
    fails or identical(self, old self) or @changes > old @changes
  }

  // A number is never used again, so a new topic can't overwrite another or pass for a settled one.
  claim every id, _ in @topics { id <= @last_id }
  claim if @latest is some(latest) {
    every id, _ in latest.conversations { id <= @last_id }
  }
  claim every method { @last_id >= old @last_id }

  // A topic only leaves the board when it's withdrawn or settled, and only changes when it's
  // revised or carried over. Those two methods claim the same of every topic but their own.
  claim every method except [revise, withdraw] {
    every id, topic in old @topics { accounts_for(self, id, topic) }
  }

  // Only ending its conversation settles a topic.
  claim every method except [end_conversation, change_morning] {
    every id: TopicId {
      if @progress_of(id) is :settled { (old self).progress_of(id) is :settled }
    }
  }

  // Whoever waits has a booking to wait for.
  claim if @latest is some(latest) { has_bookings_for_all_waiting(latest, @bookings) }

  // Each booking is for one of the topics, which hasn't had its conversation yet.
  claim every booked in @bookings {
    @topics.has(booked.topic)
      and @latest is some(latest)
      and not latest.conversations.has(booked.topic)
  }

  // Nobody is booked over a busy minute of theirs.
  claim if @latest is some(latest) {
    latest.is_over() or avoids_busy_minutes(latest, @topics, @bookings)
  }

  // A running conversation is of its topic as that stands, so the morning's claims about essential
  // people and prerequisites are about the ones that the topic names.
  claim if @latest is some(latest) { discusses(latest, @topics) }
  claim each_needs_someone(@topics)

// Saved data has these two fields under the names that they had at first, when `changes` only
// counted replans.
pub Board is store.Row {
  changes as "replans"
  bookings as "plan"
}

spec fn discusses(latest: Morning, all: Map<TopicId, Topic>) -> Bool {
  every id, held in latest.conversations {
    if held.outcome is none { all.get(id)?.proposal == held.proposal }
  }
}

spec fn avoids_busy_minutes(
  latest: Morning,
  all: Map<TopicId, Topic>,
  bookings: [Booking],
) -> Bool {
  every booked in bookings {
    all.get(booked.topic) is some(topic) and booked.avoids(latest.busy, topic.proposal.minutes)
  }
}

spec fn each_needs_someone(all: Map<TopicId, Topic>) -> Bool {
  every _, topic in all { not topic.proposal.essential.is_empty() }
}

// Whoever was finished still is, unless their morning was past when a new one opened.
pub fn calls_nobody_back(before: Board, after: Board) -> Bool {
  earlier = before.latest else return true
  later = after.latest else return false
  earlier.is_past(later.date, later.opened_at) or morning.keeps_finished(earlier, later)
}

// Whether the topic has been settled, or is still there and changed only by being carried over.
pub fn accounts_for(board: Board, id: TopicId, topic: Topic) -> Bool {
  if board.topics.get(id) == topic { return true }
  latest = board.latest else return false
  kept = board.topics.get(id) else return latest.is_settled(id)
  latest.is_over() and is_carried(topic, kept, latest)
}

pub fn Board.new() -> Board { Board {} }

pub fn Board.is_under_way(self) -> Bool { @latest is some(latest) and not latest.is_over() }

// ## Changing a morning

// Makes a change to the morning, and then tells everyone what follows from it. `change` returns
// what kind it was.
inline fn Board.change_morning(
  edit self,
  now: Moment,
  change: fn(edit Morning) -> Cause fails error.Error,
) {
  if not @is_under_way() {
    fail error.conflict("No morning is under way.", code: "no_morning")
  }

  update_morning(edit @latest, edit @topics, edit @bookings, now, change)
  @changes += 1
}

// Every change to a morning takes these steps, if one is under way.
//
// It takes the board's fields, since the board's claims may not hold again until it's done. A topic
// that has been revised may be booked over a busy minute, and one that has been withdrawn may leave
// someone waiting for nothing.
inline fn update_morning(
  edit under_way: Morning?,
  edit all: Map<TopicId, Topic>,
  edit bookings: List<Booking>,
  now: Moment,
  change: fn(edit Morning) -> Cause fails error.Error,
) {
  if edit under_way is some(latest) and not latest.is_over() {
    seats.catch_up(edit latest, bookings, now)
    cause = change(edit latest)
    end_overdue(edit latest)
    replan_and_carry_over(edit latest, edit all, edit bookings, cause)
  }
}

// In the morning's last minute, ends the conversations that nobody has ended.
fn end_overdue(edit latest: Morning) {
  claim morning.keeps_finished(old latest, latest), morning.keeps_busy_minutes(old latest, latest)
  claim every id: TopicId {
    latest.conversations.has(id) == (old latest).conversations.has(id)
      and latest.is_settled(id) == (old latest).is_settled(id)
  }

  claim if (old latest).minute == (old latest).last_minute() {
    every _, held in latest.conversations { held.outcome is not none }
  } else {
    identical(latest, old latest)
  }

  if latest.minute == latest.last_minute() { latest.end_all_unsettled() }
}

// Plans the rest of the morning, starts what's due and releases whoever isn't needed. If that's
// everyone, the morning is over, and what it hasn't settled is carried over.
fn replan_and_carry_over(
  edit latest: Morning,
  edit all: Map<TopicId, Topic>,
  edit bookings: List<Booking>,
  cause: Cause,
) {
  proved require each_needs_someone(all), discusses(latest, all)
  claim each_needs_someone(all), discusses(latest, all)
  claim morning.keeps_finished(old latest, latest)
  claim every id, _ in latest.conversations {
    (old latest).conversations.has(id) or (old all).has(id)
  }

  claim every id: TopicId { latest.is_settled(id) == (old latest).is_settled(id) }
  claim if latest.is_over() {
    identical(all, leftovers(old all, latest))
  } else {
    identical(all, old all)
  }

  claim every booked in bookings {
    all.has(booked.topic) and not latest.conversations.has(booked.topic)
  }

  claim has_bookings_for_all_waiting(latest, bookings)
  claim latest.is_over() or avoids_busy_minutes(latest, all, bookings)
  claim morning.keeps_busy_minutes(old latest, latest)

  // It leaves the conversations that have begun alone.
  claim morning.takes_nobody_out(old latest, latest)
  claim every id, held in (old latest).conversations { latest.conversations.get(id) == held }

  bookings = dispatch.dispatch(edit latest, pending(all, latest), bookings, cause)
  if latest.is_over() {
    // Nothing is running, since its first essential person would be in it.
    prove every id, held in latest.conversations { held.outcome is not none } by {
      prove if held.outcome is none {
        held.proposal.essential.size > 0
          and latest.status_of(held.proposal.essential[0]) == :talking(id)
      }
    }

    all = leftovers(all, latest)
  }
}

fn pending(all: Map<TopicId, Topic>, latest: Morning) -> List<(TopicId, Topic)> {
  claim every wanted in result { all.get(wanted.0) == wanted.1 }
  claim every id, topic in all { latest.conversations.has(id) or result.has((id, topic)) }

  ranked(all).filter(id => not latest.conversations.has(id)).map(id => (id, all[id]))
}
