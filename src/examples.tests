// Values that the tests of several modules share.
import ./topics { Minutes, Proposal, Topic, TopicId, Urgency }

pub const everyone: List<Text> = ["ann", "bo", "cy", "dee", "eli", "fay"]

// People are listed with spaces between them, as in "ann bo".
pub fn proposal(
  minutes: Minutes,
  essential: Str,
  optional: Str = "",
  urgency: Urgency = :normal,
  after: [TopicId] = [],
) -> Proposal {
  Proposal {
    title: "A topic",
    minutes,
    urgency,
    essential: names(essential),
    optional: names(optional),
    after,
  }
}

pub fn names(listed: Str) -> List<Text> { listed.words().map(name => copy name) }
