// Opening a morning, and what people do during it.
part of board

// ## Opening

// Minutes from now. 0 is for someone who isn't there.
pub type FreeMinutes = Int where 0 <= it <= topics.max_minutes

pub type Places = List<Label>
  where it.size <= 64 and Set.of(it).size == it.size, "must be up to 64 different places"

// `free_for` lists those who have less time than the rest.
pub data Opening { minutes: Minutes, free_for: Map<Text, FreeMinutes> = Map(), places: Places = [] }
pub Opening is Json

// A team has one morning a day, or a second could call back those that the first had released.
pub fn Board.open_morning(
  edit self,
  opening: Opening,
  members: [Text],
  time_zone: Zone,
  now: Moment,
) {
  claim if succeeds { @follows_diary(time_zone) }

  today = time_zone.to_local(now).date
  for name, _ in opening.free_for { check_in_team(name, members, "free_for") }
  if @latest is some(latest) {
    if not latest.is_over() {
      fail error.conflict("A morning is under way.", code: "under_way")
    }

    if not latest.is_past(today, now) {
      fail error.conflict("This morning is over.", code: "already_held")
    }
  }

  if @topics.is_empty() {
    fail error.conflict("There are no topics.", code: "no_topics")
  }

  free_until = Map<Text, Minute>.of(members, name => {
    (name, min(opening.free_for.get(name) else opening.minutes, opening.minutes))
  })

  @diary.remove_past(today)
  var opened = Morning(today, now, opening.minutes, free_until, opening.places)
  opened.set_busy_times(@diary, time_zone)
  replan_and_carry_over(edit opened, edit @topics, edit @bookings, :other)
  @latest = opened
  @changes += 1
}

// ## Conversations

pub fn Board.end_conversation(edit self, id: TopicId, outcome: Outcome, now: Moment) {
  @change_morning(now, (edit latest) => {
    check_is_running(latest, id)
    is_as_planned = outcome is :settled and latest.minute == latest.conversations[id].end
    latest.end(id, outcome)
    if is_as_planned { :ended_on_time } else { :other }
  })
}

pub fn Board.extend_conversation(edit self, id: TopicId, minutes: Minutes, now: Moment) {
  @change_morning(now, (edit latest) => {
    check_is_running(latest, id)
    if not latest.try_extend(id, minutes) {
      fail error.conflict("That's over an hour past the free time.", code: "too_long")
    }

    :other
  })
}

fn check_is_running(latest: Morning, id: TopicId) {
  if not latest.is_running(id) {
    fail error.conflict("That topic isn't being discussed.", code: "not_running")
  }
}

// ## Coming and going

pub fn Board.set_free_for(edit self, name: Str, minutes: FreeMinutes, now: Moment) {
  @change_morning(now, (edit latest) => {
    if latest.status_of(name) is :finished {
      fail error.conflict("They're finished for this morning.", code: "finished")
    }

    latest.set_free_for(name, minutes)
    :other
  })
}

pub fn Board.step_out(edit self, name: Str, now: Moment) {
  @change_morning(now, (edit latest) => {
    if not latest.try_step_out(name) {
      fail error.conflict("Only a guest can step out of a conversation.", code: "not_a_guest")
    }

    :other
  })
}

// For someone who has left the team. Their busy times go, and a conversation that needed them ends
// unsettled.
pub fn Board.dismiss(edit self, name: Str, now: Moment) {
  if @diary.has_any_of(name) {
    @diary.remove_all_of(name)
    @changes += 1
  }

  if not @is_under_way() { return }
  @change_morning(now, (edit latest) => {
    _ = latest.try_step_out(name)
    if latest.status_of(name) is :talking(id) { latest.end(id, :unsettled) }
    if latest.status_of(name) is :waiting { latest.release(name) }
    :other
  })
}
