// The line of feeds that were left because their sites hung, and haven't been asked since.
import ./rounds { Round }

// For each one's address, how many digests there were when it was first left. A run that leaves a
// feed is never skipped, so this orders those runs.
pub type Turns = distinct Map<Text, Int>

// A feed with a lower place is asked sooner. One that isn't in the line comes after all that are.
pub fn Turns.place_of(self, address: Str) -> Int { @value.get(address) else Int.max_value() }

// A feed that's left again keeps its place, until it's asked.
pub fn Turns.record(edit self, round: Round, digests_made: Size) {
  for reply in round.replies { _ = @value.swap_remove(reply.feed.address) }
  for feed in round.left { _ = @value.get_or_insert(feed.address, digests_made) }
}
