// Values that the tests of several modules share.
import ../busy { BusyTime, ClockTime, Weekday }
import ../topics { Minutes, Proposal, Topic, TopicId, Urgency }

pub const everyone: List<Text> = ["ann", "bo", "cy", "dee", "eli", "fay"]

// People are listed with spaces between them, as in "ann bo".
pub fn proposal(
  minutes: Minutes,
  essential: Str,
  optional: Str = "",
  urgency: Urgency = :normal,
  after: [TopicId] = [],
) -> Proposal {
  Proposal {
    title: "A topic",
    minutes,
    urgency,
    essential: names(essential),
    optional: names(optional),
    after,
  }
}

pub fn names(listed: Str) -> List<Text> { listed.words().map(name => copy name) }

// It's for every day, and the times are minutes since midnight.
pub fn busy_time(name: Str, from: Int, until: Int) -> BusyTime {
  BusyTime {
    name,
    from: ClockTime { minute: from },
    until: ClockTime { minute: until },
    days: Weekday.all,
  }
}
