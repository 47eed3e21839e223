// The conversations that are still to come in a morning.
import ./morning { Minute, Morning }
import ./topics { Minutes, TopicId }

// A conversation that's planned. Until it starts, it may be moved or dropped.
pub data Booking { topic: TopicId, start: Minute, essential: List<Text>, guests: List<Text> }

pub fn Booking.includes(self, name: Str) -> Bool {
  claim result == (@essential + @guests).has(name)

  @essential.has(name) or @guests.has(name)
}

// Whether none of its people is busy in any of its minutes.
pub spec fn Booking.avoids(self, busy: Map<Text, Set<Int>>, minutes: Int) -> Bool {
  every name, taken in busy {
    if @includes(name) {
      every minute in @start..@start + minutes { not taken.has(minute) }
    }
  }
}

pub fn Booking.suits_everyone(self, morning: Morning, minutes: Minutes) -> Bool {
  claim result == @avoids(morning.busy, minutes)

  @essential.all(name => not morning.is_busy_during(name, @start, minutes))
    and @guests.all(name => not morning.is_busy_during(name, @start, minutes))
}

pub spec fn has_bookings_for_all_waiting(morning: Morning, bookings: [Booking]) -> Bool {
  every name, person in morning.people {
    if person.status is :waiting { is_booked(bookings, name) }
  }
}

pub spec fn is_booked(bookings: [Booking], name: Str) -> Bool {
  any booked in bookings { booked.includes(name) }
}
