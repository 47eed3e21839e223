// Plans the rest of a morning, starts what's due, and releases whoever isn't needed any more.
import ./bookings { Booking, has_bookings_for_all_waiting, is_booked }
import ./keeping { LastPlan, LastSlot }
import ./morning { Minute, Morning, keeps_busy_minutes, keeps_finished, takes_nobody_out }
import ./packing { Request }
import ./planner { Plan }
import ./seats
import ./timetable { Group, Timetable }
import ./topics { Rank, Topic, TopicId }

// What has happened since the last plan.
pub type Cause = time_passed | ended_on_time | topic_changed(Rank) | other

// `pending` is the topics that haven't had a conversation this morning, in order of rank. Returns
// the bookings that are still to come.
pub fn dispatch(
  edit morning: Morning,
  pending: [(TopicId, Topic)],
  previous: [Booking],
  cause: Cause = :other,
) -> List<Booking> {
  claim keeps_finished(old morning, morning), keeps_busy_minutes(old morning, morning)
  claim takes_nobody_out(old morning, morning)

  // It only starts pending topics, each with the people and the prerequisites that it names.
  claim every id, held in morning.conversations {
    (old morning).conversations.get(id) == held
      or (held.outcome is none
        and any wanted in pending { wanted.0 == id and wanted.1.proposal == held.proposal })
  }

  claim every id, held in (old morning).conversations { morning.conversations.get(id) == held }

  // Each booking is for a pending topic that hasn't started, and has all of its essential
  // people. Nobody is busy during it.
  claim every booked in result {
    not morning.conversations.has(booked.topic) and is_for_one_of(pending, booked, morning.busy)
  }

  claim has_bookings_for_all_waiting(morning, result)

  var upcoming = List<Booking>()
  roster = Roster { names: morning.people.keys() }
  for slot in best_plan(morning, roster, pending, previous, cause).slots {
    invariant keeps_busy_minutes(old morning, morning), takes_nobody_out(old morning, morning)
    invariant every booked in upcoming { is_for_one_of(pending, booked, (old morning).busy) }

    (id, topic) = pending[slot.request]
    guests = roster.names_in(slot.guests)
    if slot.start == 0 and morning.try_start(id, topic.proposal, guests) { continue }
    start = morning.minute + slot.start
    booked = Booking { topic: id, start, essential: topic.proposal.essential, guests }

    // The planner books around busy minutes, but nothing here rests on that.
    if booked.suits_everyone(morning, topic.proposal.minutes) { upcoming.push(booked) }
  }

  // Nor does anything rest on its booking a topic only once.
  upcoming.retain(booked => not morning.conversations.has(booked.topic))
  release_unneeded(edit morning, upcoming)
  upcoming
}

spec fn is_for_one_of(
  pending: [(TopicId, Topic)],
  booked: Booking,
  busy: Map<Text, Set<Int>>,
) -> Bool {
  any wanted in pending {
    wanted.0 == booked.topic
      and wanted.1.proposal.essential == booked.essential
      and booked.avoids(busy, wanted.1.proposal.minutes)
  }
}

fn release_unneeded(edit morning: Morning, upcoming: [Booking]) {
  claim keeps_finished(old morning, morning), keeps_busy_minutes(old morning, morning)
  claim identical(morning.conversations, (old morning).conversations)

  // It releases exactly those who are waiting with nothing to wait for.
  claim every name: Text {
    was = (old morning).status_of(name)
    morning.status_of(name)
      == if was is :waiting and not is_booked(upcoming, name) { :finished } else { was }
  }

  names = morning.people.keys()
  for done, name in names {
    invariant every other: Text {
      was = (old morning).status_of(other)
      is_released = names[..done].has(other) and was is :waiting and not is_booked(upcoming, other)
      morning.status_of(other) == if is_released { :finished } else { was }
    }

    if morning.status_of(name) is :waiting and not upcoming.any(it => it.includes(name)) {
      morning.release(name)
    }
  }
}

// How many of the pending topics keep what the last plan decided: those down to the last
// carried-over one that the cause doesn't touch. Searching again could swap one of them for
// another, for no better reason than that a new topic had set off a replan.
fn standing_count(
  morning: Morning,
  pending: [(TopicId, Topic)],
  previous: [Booking],
  cause: Cause,
) -> Size {
  if has_overrun(morning) or previous.any(it => it.start < morning.minute) { return 0 }

  // The whole plan stands, so that whoever comes back finds what they were told to come back for.
  if cause is :time_passed { return pending.size }
  last = pending.find_last_where(((_, topic)) => topic.carried > 0 and not cause.touches(topic))
  (last else return 0) + 1
}

fn Cause.touches(self, topic: Topic) -> Bool {
  match self {
    :time_passed | :ended_on_time => false
    :topic_changed(rank) => rank <= topic.rank()
    :other => true
  }
}

fn has_overrun(morning: Morning) -> Bool { morning.running().any(id => morning.is_overrunning(id)) }

// How long a conversation that's overrunning is expected to go on.
type Forecast = any_moment | as_long_again

// Expecting an overrun to go on lets those who were waiting for it get on with something else. But
// that's only a guess, so no topic is given up on the strength of it.
fn best_plan(
  morning: Morning,
  roster: Roster,
  pending: [(TopicId, Topic)],
  previous: [Booking],
  cause: Cause,
) -> Plan {
  positions = Map<TopicId, Size>.of_pairs(List.filled_by(pending.size, i => (pending[i].0, i)))
  last = LastPlan {
    slots: previous.filter_map(booked => LastSlot {
      request: try positions.get(booked.topic),
      start: booked.start - morning.minute,
    }),
    standing: standing_count(morning, pending, previous, cause),
  }

  cautious = plan_rest(morning, :as_long_again, roster, pending, positions, last)
  if not has_overrun(morning) { return cautious }
  hopeful = plan_rest(morning, :any_moment, roster, pending, positions, last)
  if hopeful.is_left_out < cautious.is_left_out { hopeful } else { cautious }
}

// `positions` says where each topic is in `pending`.
fn plan_rest(
  morning: Morning,
  forecast: Forecast,
  roster: Roster,
  pending: [(TopicId, Topic)],
  positions: Map<TopicId, Size>,
  last: LastPlan,
) -> Plan {
  requests = pending.map(((_, topic)) => request_for(topic, morning, forecast, roster, positions))
  planner.plan(requests, timetable_of(morning, forecast, roster), last)
}

fn timetable_of(morning: Morning, forecast: Forecast, roster: Roster) -> Timetable {
  var timetable = Timetable(minutes_until(morning, morning.length))
  for name, person in morning.people {
    leaves_in = if person.status is :finished {
      0
    } else {
      minutes_until(morning, person.free_until)
    }

    timetable.mark_away(roster.group_of([name]), leaves_in)
  }

  for name, minutes in morning.busy {
    person = roster.group_of([name])
    for minute in minutes {
      if morning.minute <= minute < morning.length {
        timetable.mark_busy(person, minute - morning.minute)
      }
    }
  }

  for id in morning.running() {
    minutes = min(minutes_left_in(morning, forecast, id), timetable.size())
    for name in morning.people_in(id) {
      seats.book_stay(edit timetable, morning, name, roster.group_of([name]), minutes)
    }
  }

  timetable
}

fn request_for(
  topic: Topic,
  morning: Morning,
  forecast: Forecast,
  roster: Roster,
  positions: Map<TopicId, Size>,
) -> Request {
  claim result.rank == topic.rank()

  proposal = topic.proposal
  not_today = minutes_until(morning, morning.length)
  var not_before: Size = 0, after = List<Size>()
  if not proposal.essential.all(name => roster.names.has(name)) { not_before = not_today }
  for earlier in proposal.after {
    if positions.get(earlier) is some(position) {
      after.push(position)
    } else if morning.is_running(earlier) {
      not_before = max(not_before, minutes_left_in(morning, forecast, earlier))
    } else if not morning.is_settled(earlier) {
      not_before = not_today
    }
  }

  Request {
    rank: topic.rank(),
    minutes: proposal.minutes,
    essential: roster.group_of(proposal.essential),
    optional: roster.group_of(proposal.optional),
    after,
    not_before,
  }
}

fn minutes_left_in(morning: Morning, forecast: Forecast, id: TopicId) -> Size {
  end = morning.conversations[id].end
  if end >= morning.minute { return end - morning.minute }
  match forecast {
    :any_moment => 0
    :as_long_again => morning.minute - end
  }
}

// Returns 0 if that minute has passed.
fn minutes_until(morning: Morning, minute: Minute) -> Size { max(minute - morning.minute, 0) }

// Gives each person in the morning their bit in a Group.
type Roster { names: List<Text> } where names.size <= 64

// Leaves out anyone who isn't in the morning.
fn Roster.group_of(self, wanted: [Text]) -> Group {
  var group: Group = 0
  for name in wanted {
    if @names.find(name) is some(bit) { group |= u64(1) << bit }
  }

  group
}

fn Roster.names_in(self, group: Group) -> List<Text> {
  var found = List<Text>()
  for bit, name in @names {
    if ((group >> bit) & 1) == 1 { found.push(name) }
  }

  found
}
