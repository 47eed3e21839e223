// Keeping a morning moving when only the time has changed.
part of board

// Brings a morning that's under way up to date with the time and the topics.
pub fn Board.advance(edit self, now: Moment, cause: Cause = :time_passed) {
  if @is_under_way() { @change_morning(now, _ => cause) }
}

// When `advance` should next be called, if nothing else happens first.
pub fn Board.next_review(self) -> Moment? {
  // A morning that's under way is never left to itself.
  claim if @is_under_way() { result is not none }

  // It's reviewed by the time that any guest is due to leave.
  claim if @latest is some(latest) {
    every name: Text {
      if seats.leaves_at(latest, @bookings, name) is some(minute) {
        result is some(due) and due <= latest.time_of(minute)
      }
    }
  }

  // If nothing is running, it's reviewed in time for every booking that's still ahead.
  claim if @latest is some(latest) and latest.running().is_empty() {
    every booked in @bookings {
      result is some(due) and due <= latest.time_of(max(booked.start, latest.minute + 1))
    }
  }

  latest = try @latest
  starts = @bookings.filter(it => not @awaits_a_conversation(latest, it)).map(it => it.start)
  latest.next_review(
    latest.people.keys().filter_map(name => seats.leaves_at(latest, @bookings, name)) + starts
  )
}

// Whether a booking needs someone who is in a conversation, or waits on one that's running. Its
// start needs no timer, since the morning is replanned when that conversation ends or overruns, and
// when a guest leaves it, by stepping out or by the clock.
fn Board.awaits_a_conversation(self, latest: Morning, booked: Booking) -> Bool {
  booked.essential.any(name => latest.status_of(name) is :talking(_))
    or @topics[booked.topic].proposal.after.any(id => latest.is_running(id))
}
