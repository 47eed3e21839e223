// A team's open topics.
import error
import server/store
import ./topics { Proposal, Topic, TopicId }

pub const max_topics = 200

pub type Board {
  pub readonly topics: Map<TopicId, Topic> = Map(),  // oldest first
  last_id: TopicId = 0,
}

pub Board is store.Row

pub fn Board.new() -> Board { Board {} }

// `members` is the names of everyone in the team.
pub fn Board.submit(edit self, take proposal: Proposal, author: Str, members: [Text]) -> TopicId {
  check_people(proposal, members)
  @check_prerequisites(proposal.after)
  if @topics.size >= max_topics {
    fail error.conflict("The team has too many topics.", code: "too_many_topics")
  }

  @last_id += 1
  @topics[@last_id] = Topic { proposal, author }
  @last_id
}

pub fn Board.topic(self, id: TopicId) -> Topic { error.found(@topics.get(id)) }

// The topic keeps its author, and the standing that it has gained by being carried over.
pub fn Board.revise(edit self, id: TopicId, take proposal: Proposal, members: [Text]) {
  topic = @topic(id)
  check_people(proposal, members)
  @check_prerequisites(proposal.after)
  if @with_prerequisites(proposal.after).has(id) {
    fail invalid("after", "The topic would wait on itself.")
  }

  @topics[id] = Topic { ..topic, proposal }
}

// A withdrawn topic is never settled, so those that wait on it have to be revised first.
pub fn Board.withdraw(edit self, id: TopicId) {
  if not @topics.has(id) { fail error.not_found() }
  if @topics.any((_, topic) => topic.proposal.after.has(id)) {
    fail error.conflict("Another topic waits on this one.", code: "waited_on")
  }

  @topics.retain((other, _) => other != id)
}

// These topics and all that they wait on, however indirectly.
fn Board.with_prerequisites(self, ids: [TopicId]) -> Set<TopicId> {
  var found = Set.of(ids), to_visit: List<TopicId> = ids
  while to_visit.pop() is some(id) {
    for earlier in @topics[id].proposal.after {
      if found.add(earlier) { to_visit.push(earlier) }
    }
  }

  found
}

// The open topics, from the highest rank down, and the oldest first within a rank.
pub fn Board.ranked_ids(self) -> List<TopicId> {
  @topics.keys().sorted_by(id => (@topics[id].rank(), id))
}

fn check_people(proposal: Proposal, members: [Text]) {
  if proposal.essential.is_empty() { fail invalid("essential", "A topic needs someone.") }
  var named = Set<Text>()
  for (field, names) in [("essential", proposal.essential), ("optional", proposal.optional)] {
    for name in names {
      if not members.has(name) { fail invalid(field, "Someone named isn't in the team.") }
      if not named.add(name) { fail invalid(field, "Someone is named twice.") }
    }
  }
}

fn Board.check_prerequisites(self, after: [TopicId]) {
  if Set.of(after).size < after.size { fail invalid("after", "A topic is named twice.") }
  if not after.all(id => @topics.has(id)) { fail invalid("after", "There's no such topic.") }
}

fn invalid(field: Str, take reason: error.Sentence) -> error.Error {
  error.with_field(error.bad_request(reason), field)
}
