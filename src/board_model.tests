// A model of the whole board. It plays any sequence of events over several days, and checks every
// rule by what people are told.
import random
import time
import zone { Zone }
import ./board { Board, Opening }
import ./busy { BusyId, BusyTime }
import ./directions { busy_people, overview }
import ./helpers/boards { morning_of }
import ./helpers/examples { busy_time, everyone }
import ./morning { Outcome }
import ./topics { Proposal, TopicId, Urgency }

pub type Someone = Int where 0 <= it < 6
pub type Short = Int where 1 <= it <= 12
pub type Seconds = Int where -200 <= it <= 900  // The clock may be set back.

// Each number picks from whatever there is at the time.
pub data Wish {
  minutes: Short,
  urgency: Urgency,
  people: (Someone, Someone),
  guest: Someone,
  after: u8?,
}

// It's for today, and begins about now.
pub data Errand { who: Someone, delay: Short, minutes: Short }

pub type Event =
  | submit(Wish)
  | revise(u8, Wish)
  | withdraw(u8)
  | end(u8, Outcome)
  | extend(u8, Short)
  | bring_in(u8, Someone)
  | step_out(Someone)
  | run_short(Someone, Short)
  | dismiss(Someone)
  | add_busy(Errand)
  | remove_busy(u8)
  | pass(Seconds)
  | open_again

data Day {
  is_near_midnight: Bool,
  wishes: List<Wish>,
  errands: List<Errand>,
  length: Short,
  events: List<Event>,
}

fn pick(ids: [TopicId], number: u8) -> TopicId {
  if ids.is_empty() { 0 } else { ids[Int(number) % ids.size] }
}

fn Wish.proposal(self, board: Board) -> Proposal {
  essential = Set.of([everyone[@people.0], everyone[@people.1]]).keys()
  var proposal = Proposal { title: "A topic", minutes: @minutes, urgency: @urgency, essential }
  if not essential.has(everyone[@guest]) { proposal.optional.push(everyone[@guest]) }
  if @after is some(number) and not board.topics.is_empty() {
    proposal.after.push(pick(board.topics.keys(), number))
  }

  proposal
}

pub data World {
  board: Board = Board(),
  now: Moment = Moment.epoch(),
  owed: Map<TopicId, Proposal> = Map(),  // submitted, and neither settled nor withdrawn
  settled: Set<TopicId> = Set(),
  told_finished: Set<(time.Date, Text)> = Set(),
  busy: Map<BusyId, (Text, Moment, Moment)> = Map(),  // who, from and until
  begun: Set<(time.Date, TopicId)> = Set(),
  brought: Set<(time.Date, TopicId, Text)> = Set(),
}

fn World.running(self) -> List<TopicId> { @board.latest.map(latest => latest.running()) else [] }

// As in the server, an event that's refused changes nothing.
pub fn World.play(edit self, event: Event) {
  before = copy self
  @apply(event) catch e {
    expect 400 <= e.status < 500
    self = before
  }

  @check()
  if event is not :step_out(_) | :dismiss(_) { @check_who_left(before) }
}

// While a conversation goes on, someone leaves it unasked exactly when its own minutes are up, if
// they only have a seat in it and are essential in a booking.
fn World.check_who_left(self, before: World) {
  was = before.board.latest else return
  for id in was.running().filter(it => @running().has(it)) {
    held = was.conversations[id]
    is_up = was.minute < held.start + held.proposal.minutes <= was.minute_at(@now)
    staying = was.people_in(id).filter(name => {
      has_seat = held.proposal.optional.has(name) and not @brought.has((was.date, id, name))
      not (is_up and has_seat and before.board.bookings.any(it => it.essential.has(name)))
    })

    still_there = morning_of(@board).people_in(id)
    expect was.people_in(id).filter(name => still_there.has(name)) == staying
  }
}

fn World.apply(edit self, event: Event) {
  match event {
    :submit(wish) => {
      proposal = wish.proposal(@board)
      id = @board.submit(proposal, "ann", everyone, @now)
      @owed[id] = proposal
    }
    :revise(number, wish) => {
      (id, proposal) = (pick(@board.topics.keys(), number), wish.proposal(@board))
      @board.revise(id, proposal, everyone, @now)
      @owed[id] = proposal
    }
    :withdraw(number) => {
      id = pick(@board.topics.keys(), number)
      @board.withdraw(id, @now)
      _ = @owed.swap_remove(id)
    }
    :end(number, outcome) => {
      id = pick(@running(), number)
      @board.end_conversation(id, outcome, @now)
      if outcome is :settled {
        _ = @settled.add(id)
        _ = @owed.swap_remove(id)
      }
    }
    :extend(number, minutes) => @board.extend_conversation(pick(@running(), number), minutes, @now)
    :bring_in(number, who) => @bring_in(pick(@running(), number), everyone[who])
    :step_out(who) => @board.step_out(everyone[who], @now)
    :run_short(who, minutes) => @board.set_free_for(everyone[who], minutes, @now)
    :dismiss(who) => {
      @board.dismiss(everyone[who], @now)
      @busy.retain((_, it) => it.0 != everyone[who])
    }
    :add_busy(errand) => {
      (name, date) = (everyone[errand.who], time.date(@now))
      midnight = date.start_of_day()
      from = ((@now - midnight).seconds() / 60 + errand.delay - 3).clamp(0, 1440)
      until = min(from + errand.minutes, 1440)
      wanted = BusyTime { ..busy_time(name, from, until), days: none, date }
      id = @board.add_busy_time(wanted, everyone, Zone.new_utc(), @now)
      @busy[id] = (name, midnight + 1m * from, midnight + 1m * until)
    }
    :remove_busy(number) => {
      id = pick(@board.diary.ids(time.date(@now)), number)
      @board.remove_busy_time(id, Zone.new_utc(), @now)
      _ = @busy.swap_remove(id)
    }
    :pass(seconds) => {
      @now += 1s * seconds
      if @board.next_review() is some(due) and due <= @now { @board.advance(@now) }
    }
    :open_again => @open(30)
  }
}

fn World.bring_in(edit self, id: TopicId, name: Str) {
  (was, is_possible) = (copy @board, @may_bring_in(id, name))
  @board.bring_in(id, name, everyone, @now) catch e {
    expect not is_possible and e.status == 409
    fail e
  }

  expect is_possible and @board.topics == was.topics
  (before, after) = (overview(was, Zone.new_utc(), @now), overview(@board, Zone.new_utc(), @now))
  for i, held in before.conversations {
    joined = everyone.filter(it => held.people.has(it) or it == name)
    expect after.conversations[i].people == if held.topic == id { joined } else { held.people }
    expect after.conversations[i].ends_at == held.ends_at
  }

  _ = @brought.add((after.date, id, name))
}

fn World.may_bring_in(self, id: TopicId, name: Str) -> Bool {
  if not @running().has(id) { return false }
  view = overview(@board, Zone.new_utc(), @now)
  held = view.conversations.first_where(it => it.topic == id) else panic("it's running")
  @now < view.free_until + 1h
    and view.people.any(it => it.name == name and it.status is :wait)
    and not @is_any_busy([name], @this_minute(), held.ends_at)
}

// When the morning's current minute began. That doesn't go back with the clock.
fn World.this_minute(self) -> Moment {
  latest = morning_of(@board)
  latest.time_of(max((@now - latest.opened_at).seconds() / 60, latest.minute))
}

pub fn World.open(edit self, minutes: Int) {
  @board.open_morning(Opening { minutes }, everyone, Zone.new_utc(), @now)
}

// Whether someone could get this person into a conversation right now, even by opening a morning.
fn World.could_call(self, name: Str) -> Bool {
  var world = copy self
  wanted = Proposal { title: "Come back", minutes: 1, urgency: :high, essential: [name] }
  _ = world.board.submit(wanted, "ann", everyone, @now) catch _ { return false }
  world.open(30) catch _ {}
  world.board.latest is some(latest) and latest.status_of(name) is not :finished
}

// Whether any of these people is busy as one of the minutes from `from` to `until` begins.
fn World.is_any_busy(self, people: [Text], from: Moment, until: Moment) -> Bool {
  any minute in 0..(until - from).seconds() / 60 {
    @busy.any((_, it) => people.has(it.0) and it.1 <= from + 1m * minute < it.2)
  }
}

fn World.check(edit self) {
  expect @board.topics.keys().filter(id => not @settled.has(id)).sorted() == @owed.keys().sorted()
  if @board.latest is none { return }
  view = overview(@board, Zone.new_utc(), @now)
  going_on = view.conversations.filter(it => it.stage is :running | :overrunning)

  // A morning never stalls. If nothing is running, someone is busy, and it goes on when they're
  // back.
  if going_on.is_empty() and view.upcoming.first() is some(first) {
    expect @is_any_busy(first.essential, first.starts_at - 1m, first.starts_at)
    expect @board.next_review() == first.starts_at and not view.is_over
  } else {
    expect going_on.is_empty() == view.is_over
  }

  expect view.is_over or @board.next_review() is some(due) and due > @now
  expect Set.of(going_on.map(it => it.place)).size == going_on.size
  for held in going_on {
    if @begun.add((view.date, held.topic)) {
      expect not @is_any_busy(held.people, held.starts_at, held.ends_at)
    }

    expect @owed[held.topic].essential.all(name => held.people.has(name))
    expect @owed[held.topic].after.all(id => @settled.has(id))
    named = @owed[held.topic].essential + @owed[held.topic].optional
    expect held.people.all(name => named.has(name) or @brought.has((view.date, held.topic, name)))
  }

  // Once a conversation has ended, whoever was brought into it is listed once.
  for held in view.conversations.filter(it => it.stage is :settled | :unsettled) {
    for name in everyone.filter(it => @brought.has((view.date, held.topic, it))) {
      expect held.people.count(it => it == name) == 1
    }
  }

  for booked in view.upcoming {
    wanted = @owed[booked.topic]
    expect booked.essential == wanted.essential and booked.guests.all(it => wanted.optional.has(it))
    expect booked.ends_at == booked.starts_at + 1m * wanted.minutes
    expect not @is_any_busy(booked.essential + booked.guests, booked.starts_at, booked.ends_at)
  }

  // Each topic that's owed is shown in just one place.
  shown = going_on.map(it => it.topic) + view.upcoming.map(it => it.topic) + view.for_tomorrow
  expect shown.sorted() == @owed.keys().sorted()

  expect view.upcoming.all(it => it.ends_at <= view.free_until)
  expect view.people.size == everyone.size or (view.is_over and time.date(@now) > view.date)
  this_minute = @this_minute()
  expect busy_people(@board, @now).sorted()
    == view.people.filter(it => it.status is :busy).map(it => it.name)
  for person in view.people {
    groups = going_on.count(it => it.people.has(person.name))
    is_expected = view.upcoming.any(it => (it.essential + it.guests).has(person.name))
    expect groups == if person.status is :go { 1 } else { 0 }
    expect (person.status is :finished) == (groups == 0 and not is_expected)
    expect (person.status is :busy)
      == (groups == 0
        and is_expected
        and @is_any_busy([person.name], this_minute, this_minute + 1m))
    expect person.current == going_on.first_where(it => it.people.has(person.name))
    expect person.next
      == view.upcoming.first_where(it => (it.essential + it.guests).has(person.name))
    if person.status is :finished {
      _ = @told_finished.add((view.date, person.name))
      expect not @could_call(person.name)
    } else {
      expect not @told_finished.has((view.date, person.name))
    }
  }
}

test "whatever happens, nobody is double-booked, called back or kept for nothing, and no topic is lost" (
  days: [Day; 3],
) {
  var world = World {}
  has_busy_times = each(false, true)
  for number, day in days {
    world.now = Moment.epoch() + 48h * number + if day.is_near_midnight { 23h + 55m } else { 9h }
    world.play(:pass(0))
    for wish in day.wishes.first_items(12) { world.play(:submit(wish)) }
    if world.board.topics.is_empty() { continue }
    for errand in day.errands.first_items(if has_busy_times { 12 } else { 0 }) {
      world.play(:add_busy(errand))
    }

    world.open(day.length * 5)
    world.check()
    events = day.events.filter(it => has_busy_times or it is not :add_busy(_) | :remove_busy(_))
    for event in events.first_items(40) { world.play(event) }
  }
}

// Most people have a booking to wait for, so that many of the attempts succeed.
test "however people are brought in and step out, the same rules hold" {
  var world = World { now: Moment.epoch() + 9h }, rng = random.new(each(0..200))
  for _ in 0..10 {
    people = (rng.below(6), rng.below(6))
    world.play(:submit(Wish {
      minutes: 1 + rng.below(12),
      urgency: :normal,
      people,
      guest: rng.below(6),
      after: none,
    }))
  }

  world.open(60)
  world.check()
  for _ in 0..40 {
    (number, who) = (u8(rng.below(256)), rng.below(6))
    world.play(match rng.below(10) {
      0 => :end(number, if number < 128 { :settled } else { :unsettled })
      1 => :extend(number, 1 + rng.below(5))
      2 => :add_busy(Errand { who, delay: 1 + rng.below(12), minutes: 1 + rng.below(3) })
      3 | 4 => :pass(rng.below(300))
      5 | 6 => :step_out(who)
      else => :bring_in(number, who)
    })
  }
}

// Ann always has something more to discuss, for as long as the board accepts it.
test "however busy a morning is, it's about 200 topics at most, and has room for that many" {
  var rng = random.new(each(0..4)), world = World {}, most = 0
  wish = Wish { minutes: 1, urgency: :normal, people: (0, 0), guest: 1, after: none }
  world.play(:submit(wish))
  world.open(240)
  while world.board.is_under_way() {
    number = u8(rng.below(256))
    world.play(match if world.board.bookings.size < 2 and most < 200 { 0 } else { rng.below(9) } {
      0 => :submit(wish)
      1 => :revise(number, wish)
      2 => :end(number, if number < 64 { :settled } else { :unsettled })
      3 => :step_out(1)
      else => :withdraw(number)
    })

    view = overview(world.board, Zone.new_utc(), world.now)
    shown = view.conversations.map(it => it.topic) + view.upcoming.map(it => it.topic)
    most = max(most, Set.of(shown + view.for_tomorrow).size)
    expect most <= 200
  }

  expect most == 200
}
