// Bringing someone who is waiting into a conversation, as a guest.
part of board

pub fn Board.bring_in(edit self, id: TopicId, name: Str, members: [Text], now: Moment) {
  claim succeeds
    == (members.has(name)
      and old @latest is some(was)
      and status_at(was, old @bookings, name, now) is :waiting
      and may_bring_in(was, id, name, was.minute_at(now)))
  claim if succeeds {
    old @latest is some(was) and @latest is some(latest) and has_brought_in(was, latest, id, name)
  }

  // It takes nobody out of any conversation. Only the clock can have, if the timer is late.
  claim if succeeds and old @latest is some(was) and @latest is some(latest) {
    every other: Text {
      if status_at(was, old @bookings, other, now) is :talking(theirs) {
        latest.status_of(other) == :talking(theirs)
      }
    }
  }

  claim identical(@topics, old @topics)

  check_in_team(name, members, "name")
  @change_morning(now, (edit latest) => {
    add_guest(edit latest, id, name)
    :other
  })
}

// The conversation is running and the morning has time left. The person isn't busy in this minute,
// or in a planned one that's still to come.
spec fn may_bring_in(latest: Morning, id: TopicId, name: Str, minute: Int) -> Bool {
  latest.conversations.get(id) is some(held)
    and held.outcome is none
    and minute != latest.last_minute()
    and not latest.is_busy(name, minute)
    and every planned in minute..held.end { not latest.is_busy(name, planned) }
}

// They're in the conversation and on its record, and it's otherwise the same.
spec fn has_brought_in(before: Morning, after: Morning, id: TopicId, name: Str) -> Bool {
  after.people.get(name)?.status == :talking(id)
    and before.conversations.get(id) is some(was)
    and after.conversations.get(id) is some(held)
    and held.guests.has(name)
    and Conversation { ..held, guests: was.guests } == was
}

fn add_guest(edit latest: Morning, id: TopicId, name: Str) {
  claim succeeds
    == ((old latest).status_of(name) is :waiting
      and may_bring_in(old latest, id, name, (old latest).minute))
  claim if succeeds {
    has_brought_in(old latest, latest, id, name)
  } else {
    identical(latest, old latest)
  }

  claim morning.takes_nobody_out(old latest, latest), morning.keeps_finished(old latest, latest)

  check_is_running(latest, id)

  // The timer is late, and this change would end the conversation.
  if latest.minute == latest.last_minute() {
    fail error.conflict("It's an hour past the free time.", code: "too_long")
  }

  match latest.status_of(name) {
    :waiting => {}
    :talking(other) if other == id =>
      fail error.conflict("They're already in that conversation.", code: "already_in")
    :talking(_) => fail error.conflict("They're in another conversation.", code: "in_another")
    :finished => fail error.conflict("They're finished for this morning.", code: "finished")
  }

  if not latest.try_bring_in(id, name) {
    fail error.conflict("They're busy during some of that conversation.", code: "busy")
  }
}
