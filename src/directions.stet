// What people are told about the latest morning. It's only ever read from what has been saved, so
// nobody hears that they're finished before that's final.
import error
import json { Json }
import time
import zone { Zone }
import ./board { Board }
import ./bookings { Booking }
import ./morning { Morning }
import ./topics { TopicId }

pub type Stage = running | overrunning | settled | unsettled

pub data ConversationView {
  topic: TopicId,
  title: Text,
  stage: Stage,
  place: Text,
  people: List<Text>,
  starts_at: Moment,
  ends_at: Moment,
}

pub data BookingView {
  topic: TopicId,
  title: Text,
  essential: List<Text>,
  guests: List<Text>,
  starts_at: Moment,
  ends_at: Moment,
}

pub type Instruction = go | wait | busy | finished

pub data Directions {
  name: Text,
  date: time.Date,
  status: Instruction,
  message: Text,
  current: ConversationView?,
  next: BookingView?,
}

pub Directions is Json {
  writes_null = true
  current as "now"
}

pub data MorningView {
  date: time.Date,
  opened_at: Moment,
  free_until: Moment,
  is_over: Bool,
  conversations: List<ConversationView>,
  upcoming: List<BookingView>,
  for_tomorrow: List<TopicId>,
  people: List<Directions>,
}

pub MorningView is Json { writes_null = true }

// Once a morning is past, nobody has directions. "You're finished" would be taken for the one
// that's about to open.
pub fn has_directions(board: Board, time_zone: Zone, now: Moment) -> Bool {
  board.latest is some(latest) and not latest.is_past(time_zone.to_local(now).date, now)
}

// Those whose status is `busy`, which the clock alone can change.
pub fn busy_people(board: Board, now: Moment) -> List<Text> {
  latest = board.latest else return []
  latest.busy.keys().filter(name => latest.is_elsewhere(name, now))
}

pub fn overview(board: Board, time_zone: Zone, now: Moment) -> MorningView {
  latest = board.latest else fail error.not_found()
  names = if has_directions(board, time_zone, now) { latest.people.keys() } else { [] }
  MorningView {
    date: latest.date,
    opened_at: latest.opened_at,
    free_until: latest.time_of(latest.length),
    is_over: latest.is_over(),
    conversations: latest.conversations.keys().map(id => conversation_view(latest, id)),
    upcoming: board.bookings.sorted_by(it => it.start).map(it => booking_view(board, latest, it)),
    for_tomorrow: board.ranked_ids().filter(id => {
      board.progress_of(id) is :open and not board.bookings.any(it => it.topic == id)
    }),
    people: names.map(name => for_person(board, time_zone, name, now)),
  }
}

pub fn for_person(board: Board, time_zone: Zone, name: Str, now: Moment) -> Directions {
  claim succeeds
    == (board.latest is some(morning) and not morning.is_past(time_zone.to_local(now).date, now))
  claim if succeeds {
    board.latest is some(morning)
      and (result.status is :finished) == (morning.status_of(name) is :finished)
  }

  claim if succeeds and result.status is :finished {
    result.current is none and result.next is none
  }

  // They're told to go exactly when they're in a conversation, and that's the one that's named.
  claim if succeeds and board.latest is some(morning) {
    if morning.people.get(name)?.status is some(:talking(id)) {
      result.status is :go
        and result.current is some(current)
        and morning.conversations.get(id) is some(held)
        and board.topics.get(id) is some(topic)
        and current.topic == id
        and current.title == topic.proposal.title
        and current.place == held.place
        and current.stage is :running | :overrunning
        and current.people.has(name)
        and result.message == "Go to {current.place} for: {current.title}"
    } else {
      result.status is not :go and result.current is none
    }
  }

  // They're busy exactly when they'd otherwise wait, in a busy minute of theirs.
  claim if succeeds and board.latest is some(morning) {
    (result.status is :busy)
      == (morning.status_of(name) is :waiting and morning.is_busy(name, morning.minute_at(now)))
  }

  // Whoever waits or is busy has something next, which is the earliest of their own bookings.
  claim if succeeds and result.status is :wait | :busy { result.next is not none }
  claim if succeeds and result.next is some(next) {
    board.latest is some(morning) and any booked in board.bookings {
      booked.includes(name)
        and next.topic == booked.topic
        and board.topics.get(booked.topic)?.proposal.title == next.title
        and next.starts_at == morning.time_of(booked.start)
        and every other in board.bookings {
          if other.includes(name) { booked.start <= other.start }
        }
    }
  }

  if not has_directions(board, time_zone, now) { fail error.not_found() }
  latest = board.latest else panic("there are directions")
  next = board.bookings
    .filter(it => it.includes(name))
    .min_by(it => it.start)
    .map(it => booking_view(board, latest, it))
  match latest.status_of(name) {
    :talking(id) => {
      current = conversation_view(latest, id)
      Directions {
        name,
        date: latest.date,
        status: :go,
        message: "Go to {current.place} for: {current.title}",
        current,
        next,
      }
    }
    :waiting => {
      prove next is not none  // So this never panics.
      awaited = next else panic("someone with nothing to wait for is released")
      (status, lead_in) = if latest.is_elsewhere(name, now) {
        (Instruction.busy, "Come back at")
      } else {
        (Instruction.wait, "Wait until")
      }

      message =
        "{lead_in} about {time_zone.format("%H:%M", awaited.starts_at)} for: {awaited.title}"
      Directions { name, date: latest.date, status, message, current: none, next }
    }
    :finished => {
      message = "You're finished for this morning."
      Directions { name, date: latest.date, status: :finished, message, current: none, next: none }
    }
  }
}

fn conversation_view(latest: Morning, id: TopicId) -> ConversationView {
  held = latest.conversations[id]
  ConversationView {
    topic: id,
    title: held.proposal.title,
    stage: match held.outcome {
      some(:settled) => :settled
      some(:unsettled) => :unsettled
      none => if latest.is_overrunning(id) { :overrunning } else { :running }
    },
    place: held.place,
    people: if held.outcome is none {
      latest.people_in(id)
    } else {
      held.proposal.essential + held.guests
    },
    starts_at: latest.time_of(held.start),
    ends_at: latest.time_of(held.end),
  }
}

fn booking_view(board: Board, latest: Morning, booked: Booking) -> BookingView {
  proposal = board.topics[booked.topic].proposal
  BookingView {
    topic: booked.topic,
    title: proposal.title,
    essential: booked.essential,
    guests: booked.guests,
    starts_at: latest.time_of(booked.start),
    ends_at: latest.time_of(booked.start + proposal.minutes),
  }
}
