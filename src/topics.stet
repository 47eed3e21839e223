// What a topic is, and how topics rank.
import json { Json }

pub const max_minutes = 240

pub type Label = Text
  where not it.is_blank() and it.char_count() <= 200, "must have 1 to 200 characters"

pub type Minutes = Int where 1 <= it <= max_minutes

// Topics are numbered within their team, in the order that they're submitted.
pub type TopicId = Int

pub type Urgency = low | normal | high
pub Urgency is Json

// What its author says about a topic.
pub data Proposal {
  title: Label,
  minutes: Minutes,
  urgency: Urgency = :normal,
  essential: List<Text>,
  optional: List<Text> = [],
  after: List<TopicId> = [],  // the topics that must be settled first
}

pub Proposal is Json

// `carried` counts the mornings that have ended without settling it.
pub data Topic { proposal: Proposal, author: Text, carried: Size = 0 }

// Lower ranks are booked first.
pub type Rank = (Int, Int)

pub fn Topic.rank(self) -> Rank { (-Int(@proposal.urgency), -@carried) }

pub proof fn carried_over_outranks_new(carried: Topic, new: Topic) {
  require carried.proposal.urgency == new.proposal.urgency, carried.carried > new.carried
  claim carried.rank() < new.rank()
}

// No backlog, however old, holds up something more urgent.
pub proof fn urgency_comes_first(high: Topic, normal: Topic, low: Topic) {
  require high.proposal.urgency is :high
  require normal.proposal.urgency is :normal
  require low.proposal.urgency is :low
  claim high.rank() < normal.rank() and normal.rank() < low.rank()
}
