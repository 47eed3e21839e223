// How topics pass from one morning to the next. topics.stet says how that raises their rank.
import ./morning { Morning }
import ./topics { Proposal, Topic, TopicId }

// The topics that go on to the next morning.
pub fn leftovers(all: Map<TopicId, Topic>, ended: Morning) -> Map<TopicId, Topic> {
  claim every id: TopicId { result.has(id) == (all.has(id) and not ended.is_settled(id)) }
  claim every id, kept in result {
    all.get(id) is some(topic) and is_carried(topic, kept, ended)
  }

  var kept = Map<TopicId, Topic>()
  for id, topic in all {
    if ended.is_settled(id) { continue }
    after = topic.proposal.after.filter(earlier => not ended.is_settled(earlier))
    kept[id] = Topic {
      ..topic,
      proposal: Proposal { ..topic.proposal, after },
      carried: topic.carried + 1,
    }
  }

  kept
}

// It has been carried once more, waits on just what wasn't settled, and is otherwise the same.
pub fn is_carried(topic: Topic, kept: Topic, ended: Morning) -> Bool {
  kept.carried == topic.carried + 1
    and kept.author == topic.author
    and Proposal { ..kept.proposal, after: topic.proposal.after } == topic.proposal
    and (topic.proposal.after.all(id => kept.proposal.after.has(id) or ended.is_settled(id)))
    and kept.proposal.after.all(id => topic.proposal.after.has(id) and not ended.is_settled(id))
}
