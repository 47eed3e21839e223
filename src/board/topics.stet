// Submitting, revising and withdrawing topics.
part of board

pub const max_topics = 200

// `members` is the names of everyone in the team.
pub fn Board.submit(
  edit self,
  take proposal: Proposal,
  author: Str,
  members: [Text],
  now: Moment,
) -> TopicId {
  claim if succeeds {
    not (old @topics).has(result)
      and @topics.has(result)
      and accounts_for(self, result, Topic { proposal: old proposal, author })
  }

  check_people(proposal, members)
  @check_prerequisites(proposal.after)
  if @topics.size + @withdrawn_on_record() >= max_topics {
    fail error.conflict("The team has too many topics.", code: "too_many_topics")
  }

  @last_id += 1
  @topics[@last_id] = Topic { proposal, author }
  @changes += 1
  @advance(now, :topic_changed(@topics[@last_id].rank()))
  @last_id
}

// How many withdrawn topics have had a conversation in the morning that's under way. It keeps
// those, so they count toward the limit.
fn Board.withdrawn_on_record(self) -> Size {
  latest = @latest else return 0
  if latest.is_over() { 0 } else { latest.conversations.count((id, _) => not @topics.has(id)) }
}

pub fn Board.topic(self, id: TopicId) -> Topic { error.found(@topics.get(id)) }

// The topic keeps its author, and the standing that it has gained by being carried over.
pub fn Board.revise(edit self, id: TopicId, take proposal: Proposal, members: [Text], now: Moment) {
  claim every other, was in old @topics { other == id or accounts_for(self, other, was) }
  claim if succeeds {
    (old @topics).get(id) is some(was)
      and @topics.has(id)
      and accounts_for(self, id, Topic { ..was, proposal: old proposal })
  }

  topic = @topic(id)
  @check_is_open(id)
  check_people(proposal, members)
  @check_prerequisites(proposal.after)
  if @with_prerequisites(proposal.after).has(id) {
    fail invalid("after", "The topic would wait on itself.")
  }

  is_waited_on = @is_waited_on(id)
  @topics[id] = Topic { ..topic, proposal }
  @changes += 1
  rank = min(topic.rank(), @topics[id].rank())
  cause = if is_waited_on { Cause.other } else { :topic_changed(rank) }
  update_morning(edit @latest, edit @topics, edit @bookings, now, _ => cause)
}

// A withdrawn topic is never settled, so those that wait on it have to be revised first.
pub fn Board.withdraw(edit self, id: TopicId, now: Moment) {
  claim succeeds
    == ((old @topics).has(id)
      and (old self).progress_of(id) is :open
      and every _, topic in old @topics { not topic.proposal.after.has(id) })

  // It removes that topic and no other.
  claim if succeeds { not @topics.has(id) } else { identical(self, old self) }
  claim every other, topic in old @topics { other == id or accounts_for(self, other, topic) }

  rank = @topic(id).rank()
  @check_is_open(id)
  if @is_waited_on(id) {
    fail error.conflict("Another topic waits on this one.", code: "waited_on")
  }

  @topics.retain((other, _) => other != id)
  @bookings.retain(booked => booked.topic != id)
  @changes += 1
  update_morning(edit @latest, edit @topics, edit @bookings, now, _ => :topic_changed(rank))
}

fn Board.is_waited_on(self, id: TopicId) -> Bool {
  @topics.any((_, topic) => topic.proposal.after.has(id))
}

pub type Progress = open | in_conversation | settled
pub Progress is Json

pub fn Board.progress_of(self, id: TopicId) -> Progress {
  latest = @latest else return :open
  if latest.is_running(id) {
    :in_conversation
  } else if latest.is_settled(id) {
    :settled
  } else {
    :open
  }
}

fn Board.check_is_open(self, id: TopicId) {
  if @progress_of(id) is not :open {
    fail error.conflict("The topic is being discussed, or has been settled.", code: "not_open")
  }
}

// These topics and all that they wait on, however indirectly.
fn Board.with_prerequisites(self, ids: [TopicId]) -> Set<TopicId> {
  var found = Set.of(ids), to_visit: List<TopicId> = ids
  while to_visit.pop() is some(id) {
    for earlier in @topics[id].proposal.after {
      if found.add(earlier) { to_visit.push(earlier) }
    }
  }

  found
}

// The topics, from the highest rank down, and the oldest first within a rank.
pub fn Board.ranked_ids(self) -> List<TopicId> { ranked(@topics) }

fn ranked(all: Map<TopicId, Topic>) -> List<TopicId> {
  all.keys().sorted_by(id => (all[id].rank(), id))
}

fn check_people(proposal: Proposal, members: [Text]) {
  if proposal.essential.is_empty() { fail invalid("essential", "A topic needs someone.") }
  var named = Set<Text>()
  for (field, names) in [("essential", proposal.essential), ("optional", proposal.optional)] {
    for name in names {
      check_in_team(name, members, field)
      if not named.add(name) { fail invalid(field, "Someone is named twice.") }
    }
  }
}

fn Board.check_prerequisites(self, after: [TopicId]) {
  if Set.of(after).size < after.size { fail invalid("after", "A topic is named twice.") }
  if not after.all(id => @topics.has(id)) { fail invalid("after", "There's no such open topic.") }
}
