// When a guest leaves a conversation by the clock, and how plans count on that.
//
// A seat is good for the topic's own minutes, however long the conversation goes on. When those are
// up, the guest leaves if they're essential in a booking. If they aren't at that moment, they stay
// until it ends or they step out. So does anyone who was brought in, since it asked for them.
import ./bookings { Booking, has_bookings_for_all_waiting }
import ./morning { Morning, Status, keeps_busy_minutes, keeps_finished }
import ./timetable { Group, Timetable }

// When someone's seat is up, if they have one and that's still to come.
fn seat_end(latest: Morning, name: Str) -> Int? {
  :talking(id) = latest.status_of(name) else return none
  held = latest.conversations[id]
  end = held.start + held.proposal.minutes
  has_seat = held.proposal.optional.has(name) and not latest.brought_in.has((id, name))
  if has_seat and latest.minute < end { end } else { none }
}

// When someone is due to leave their seat. The board's timer is set for then.
pub fn leaves_at(latest: Morning, bookings: [Booking], name: Str) -> Int? {
  end = try seat_end(latest, name)
  if bookings.any(it => it.essential.has(name)) { end } else { none }
}

// Moves the morning's clock on, and has the guests who were due to leave by then step out.
pub fn catch_up(edit latest: Morning, bookings: [Booking], now: Moment) {
  claim every name: Text {
    latest.status_of(name) == status_at(old latest, bookings, name, now)
  }

  claim latest.minute == (old latest).minute_at(now)
  claim identical(latest.conversations, (old latest).conversations)
  claim keeps_finished(old latest, latest), keeps_busy_minutes(old latest, latest)
  claim if has_bookings_for_all_waiting(old latest, bookings) {
    has_bookings_for_all_waiting(latest, bookings)
  }

  minute = latest.minute_at(now)
  leaving = latest.people.keys()
    .filter(name => leaves_at(latest, bookings, name) is some(due) and due <= minute)
  for done, name in leaving {
    invariant every other: Text {
      latest.status_of(other)
        == if leaving[..done].has(other) {
          status_at(old latest, bookings, other, now)
        } else {
          (old latest).status_of(other)
        }
    }

    _ = latest.try_step_out(name)
  }

  latest.set_clock(now)
}

// Where someone is once the clock has moved on to `now`. They've left their conversation exactly
// if they had only a seat, its topic's own minutes have just run out, and a booking needs them.
pub spec fn status_at(latest: Morning, bookings: [Booking], name: Str, now: Moment) -> Status {
  has_left = latest.status_of(name) is :talking(id)
    and latest.conversations.get(id) is some(held)
    and held.proposal.optional.has(name)
    and not held.proposal.essential.has(name)
    and not latest.brought_in.has((id, name))
    and latest.minute < held.start + held.proposal.minutes <= latest.minute_at(now)
    and any booked in bookings { booked.essential.has(name) }
  if has_left { :waiting } else { latest.status_of(name) }
}

// Tells the planner how long someone will be in a conversation that has `minutes` left. `person` is
// their bit in the timetable. A guest is free to be booked once their seat is up. But if the plan
// has no booking for them they'll stay, so it mustn't give them another seat in that time.
pub fn book_stay(
  edit timetable: Timetable,
  latest: Morning,
  name: Str,
  person: Group,
  minutes: Size,
) {
  if seat_end(latest, name) is some(end) {
    timetable.book(person, 0, end - latest.minute)
    timetable.book_tentatively(person, minutes)
  } else {
    timetable.book(person, 0, minutes)
  }
}
