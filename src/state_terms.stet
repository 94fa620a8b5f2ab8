// The terms in which claims describe replies and commands. None of this is built.
part of state

// Whether nothing has changed but which of the unread stories are on the shelf.
pub spec fn only_moves_stories(before: State, after: State) -> Bool {
  identical(after, State { ..before, queue: after.queue })
    and backlog.has_same_stories(before.queue, after.queue)
}

// Each feed that replied is marked as failing or working by its last answer, and has the validators
// of the version that it sent. The others are left alone.
spec fn has_heard(
  before: Map<Text, FeedState>,
  after: Map<Text, FeedState>,
  replies: [Reply],
  today: Date,
) -> Bool {
  every address: Text {
    match last_answer(replies, address) {
      none => identical(after.get(address), before.get(address))
      some(answer) => after.get(address) is some(feed) and feed.has_heard(answer, today)
    }
  }
}

spec fn FeedState.has_heard(self, answer: Answer, today: Date) -> Bool {
  @schedule.last_asked == today
    and (@schedule.trouble is none) == answer.is_success()
    and if answer is :fetched(_, validators) { @validators == validators } else { true }
}

pub spec fn last_answer(replies: [Reply], address: Text) -> Answer? {
  last = try replies.last()
  if last.feed.address == address {
    last.answer
  } else {
    last_answer(replies[..replies.size - 1], address)
  }
}

// Whether each feed that replied is recorded as asked today, with what its answer showed.
pub spec fn has_asked(after: State, replies: [Reply], today: Date) -> Bool {
  every address: Text {
    if last_answer(replies, address) is some(answer) {
      after.feed_states.get(address) is some(feed) and feed.has_heard(answer, today)
    }
  }
}

// Whether the feed worked when it was last asked, which was less than a week ago.
pub spec fn State.is_resting(self, address: Text, today: Date) -> Bool {
  @feed_states.get(address) is some(feed)
    and feed.schedule.trouble is none
    and feed.schedule.last_asked is some(asked)
    and 0 <= today.day_number() - asked.day_number() < 7
}

pub spec fn State.is_worth_asking(self, address: Text, morning: Morning, retry: Bool) -> Bool {
  @feed_states.get(address) is some(feed)
    and (feed.schedule.is_due(morning.today) or (retry and feed.schedule.trouble is not none))
    and not @pauses.is_paused(address, morning.now)
}

// Whether a feed that wasn't failing gave a bad answer.
pub spec fn has_new_failure(before: State, replies: [Reply]) -> Bool {
  any reply in replies {
    not reply.answer.is_success()
      and before.feed_states.get(reply.feed.address)?.schedule.trouble is none
  }
}

// Whether this digest was made, and neither it nor a later one is known to have been printed.
pub spec fn may_be_lost(number: Int, state: State, archive: Archive) -> Bool {
  if number <= state.digests_made { return number > state.last_delivered }
  archive.first_undelivered is some(first) and first <= number <= archive.last
}

// Whether no digest that may have been lost has come to count as delivered.
pub spec fn owes_same_digests(before: State, archive: Archive, after: State) -> Bool {
  every number: Int {
    if may_be_lost(number, before, archive) { number > after.last_delivered }
  }
}

// Whether the feed has been in the settings at any run from the last digest on.
pub spec fn State.was_followed_lately(self, address: Text) -> Bool {
  @followed.has(address) or @unfollowed.has(address)
}

// Whether the next digest can still tell of each story that was shelved, and each feed that has
// left the settings, since the last one.
pub spec fn keeps_notices(before: State, after: State) -> Bool {
  after.last_shelving_counted == before.last_shelving_counted and every address: Text {
    if before.was_followed_lately(address) { after.was_followed_lately(address) }
  }
}

spec fn entries_of(reply: Reply) -> [Entry] {
  if reply.answer is :fetched(feed, _) { feed.entries } else { [] }
}

// This holds in every run, but isn't proved. A feed's second reply would be judged by a history
// that its first had changed.
spec fn are_from_different_feeds(replies: [Reply]) -> Bool {
  every later in 0..replies.size {
    every earlier in 0..later { replies[earlier].feed.address != replies[later].feed.address }
  }
}

spec fn past_of(feed_states: Map<Text, FeedState>, reply: Reply) -> History {
  if feed_states.get(reply.feed.address) is some(feed) { feed.past } else { History.new() }
}

spec fn tells_of(story: Story, entry: Entry) -> Bool {
  story.fingerprint == entry.fingerprint()
    and story.link == entry.link
    and story.title == entry.title
}

spec fn repost_key_of(entry: Entry) -> RepostKey? {
  history.repost_key(entry.link, entry.title, entry.published)
}

// Whether another feed has had a post with this link, title and date, or has just sent one.
spec fn is_in_another_feed(
  entry: Entry,
  address: Text,
  feed_states: Map<Text, FeedState>,
  replies: [Reply],
) -> Bool {
  repost_key = repost_key_of(entry) else return false
  (any other, feed in feed_states { other != address and feed.past.repost_keys().has(repost_key) })
    or any reply in replies {
      reply.feed.address != address
        and any sent in entries_of(reply) { repost_key_of(sent) == repost_key }
    }
}

spec fn is_touch_up(version: Fingerprint, feed_states: Map<Text, FeedState>) -> Bool {
  any _, feed in feed_states { feed.past.has_touch_up(version) }
}

spec fn is_sighting_of(sighting: Sighting, entry: Entry, reply: Reply) -> Bool {
  tells_of(sighting.story, entry)
    and sighting.address == reply.feed.address
    and sighting.repost_key == repost_key_of(entry)
}

// Whether the sighting is of one of the reply's entries, with a verdict that `past` bears out if
// it's given.
spec fn is_founded(sighting: Sighting, reply: Reply, past: History?) -> Bool {
  any entry in entries_of(reply) {
    is_sighting_of(sighting, entry, reply)
      and if past is some(records) { records.supports(sighting.verdict, entry) } else { true }
  }
}

spec fn is_from_a_reply(
  sighting: Sighting,
  replies: [Reply],
  feed_states: Map<Text, FeedState>,
) -> Bool {
  any reply in replies {
    past = if are_from_different_feeds(replies) { some(past_of(feed_states, reply)) } else { none }
    is_founded(sighting, reply, past)
  }
}

// Whether each story on the shelf was there before, or was too old for a feed's first answer.
pub spec fn shelves_only_at_start(
  before: State,
  after: State,
  replies: [Reply],
  morning: Morning,
) -> Bool {
  every number, _ in after.queue.shelf.bundles {
    before.queue.shelf.bundles.has(number) or any version: Fingerprint {
      after.queue.shelf.numbers.get(version) == number
        and is_before_start(version, replies, before.feed_states, morning)
    }
  }
}

// Whether the feed's `start_days` rules out an entry that it sent with this fingerprint.
spec fn has_old_entry(reply: Reply, version: Fingerprint, morning: Morning) -> Bool {
  reply.feed.start_days is some(days) and any entry in entries_of(reply) {
    entry.fingerprint() == version
      and entry.published is some(date)
      and morning.local.to_local(date).date.day_number() < morning.today.day_number() - days
  }
}

// Whether such an entry came from a feed that had never been read.
spec fn is_before_start(
  version: Fingerprint,
  replies: [Reply],
  feed_states: Map<Text, FeedState>,
  morning: Morning,
) -> Bool {
  any reply in replies {
    not has_worked(feed_states, reply.feed.address) and has_old_entry(reply, version, morning)
  }
}

spec fn has_worked(feed_states: Map<Text, FeedState>, address: Text) -> Bool {
  feed_states.get(address) is some(feed) and feed.schedule.has_worked()
}

spec fn has_each_new_entry(sightings: [Sighting], reply: Reply, past: History) -> Bool {
  every entry in entries_of(reply) {
    past.may_recognize(entry) or any sighting in sightings {
      is_sighting_of(sighting, entry, reply) and sighting.verdict is :new
    }
  }
}
