// One run's round of requests: when it's made, which feeds it asks and what they answer.
import time { Date }
import zone { Zone }
import ./fetching { Answer }
import ./stories { Days }

pub data Subscription { address: Text, topic: Text? = none, start_days: Days? = none }
pub data Reply { feed: Subscription, answer: Answer }

// What came of a run's requests. `left` has the feeds that weren't asked because their sites hung.
pub data Round { replies: List<Reply>, left: List<Subscription> = [] }

// The time of a run. `today` is in the reader's time zone, which is `local`.
pub data Morning { now: Moment, today: Date, local: Zone }
