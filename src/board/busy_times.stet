// Adding and removing busy times, which replans a morning that's under way.
part of board

pub fn Board.add_busy_time(
  edit self,
  take wanted: BusyTime,
  members: [Text],
  time_zone: Zone,
  now: Moment,
) -> BusyId {
  claim if succeeds { @follows_diary(time_zone) }

  today = time_zone.to_local(now).date

  // A morning that has run over midnight may be in a minute that began yesterday.
  if not @is_under_way() { @diary.remove_past(today) }
  id = @diary.add(wanted, members, today)
  @changes += 1
  @replan_around_busy_times(time_zone, now)
  id
}

pub fn Board.remove_busy_time(edit self, id: BusyId, time_zone: Zone, now: Moment) {
  claim if succeeds { @follows_diary(time_zone) }

  _ = @diary.get(id, time_zone.to_local(now).date)
  @diary.remove(id)
  @changes += 1
  @replan_around_busy_times(time_zone, now)
}

// Whether a morning that's under way has just the busy minutes that the diary gives.
spec fn Board.follows_diary(self, time_zone: Zone) -> Bool {
  if @latest is some(latest) { latest.is_over() or latest.follows(@diary, time_zone) }
}

fn Board.replan_around_busy_times(edit self, time_zone: Zone, now: Moment) {
  claim if succeeds { @follows_diary(time_zone) }

  if not @is_under_way() { return }
  diary = copy @diary
  @change_morning(now, (edit latest) => {
    latest.set_busy_times(diary, time_zone)
    :other
  })
}
