// All that's remembered from one morning to the next, and how the feeds' answers change it.
part state_terms

import json { Json }
import time { Date }
import ./backlog { Backlog }
import ./entry_stories { shortened, story_of }
import ./feeds { Entry }
import ./fetching { Answer, Validators }
import ./history { RepostKey, History }
import ./layout { Digest, FailingFeed }
import ./ledgers { Archive, Ledger }
import ./pauses { Pauses }
import ./rounds { Morning, Reply, Round, Subscription }
import ./schedules { Schedule }
import ./sightings { Familiar, Sighting, enqueue, is_news, keeps_places }
import ./stories { Days, Fingerprint, Story }
import ./topics { Topic }
import ./turns { Turns }

pub type State {
  // By address. A feed that leaves the settings stays here, so that its posts are recognized if it
  // comes back at another address.
  feed_states: Map<Text, FeedState> = Map(),
  pub readonly followed: List<Text> = [],  // the addresses that are in the settings
  unfollowed: List<Text> = [],  // those that have left the settings since the last digest
  pub readonly pauses: Pauses = Pauses(Map()),
  turns: Turns = Turns(Map()),
  pub readonly queue: Backlog = Backlog.new(),
  pub readonly digests_made: Size = 0,
  pub readonly last_delivered: Size = 0,  // the number of the last digest that was printed in full
  last_shelving_counted: Size = 0,        // the shelf's last number when the last digest was made
}
  claim @last_delivered <= @digests_made

// state.json keeps the names that earlier builds gave these fields.
pub State is Json {
  is_saved = true
  feed_states as "known"
  pauses as "paused_until"
  turns as "left_since"
  last_shelving_counted as "last_shelving_told"
}

pub type FeedState {
  pub readonly name: Text,
  pub readonly validators: Validators = Validators {},
  pub readonly schedule: Schedule = Schedule.new(),
  past: History = History.new(),
}

pub FeedState is Json

pub fn State.new() -> State { State {} }

pub fn State.feed(self, address: Str) -> read FeedState {
  claim @feed_states.get(address) is some(feed) and identical(result, feed)

  @feed_states.get(address) else panic("every subscription is followed before it's used")
}

pub fn State.follow(edit self, subscriptions: [Subscription]) {
  claim @followed == subscriptions.map(feed => feed.address)
  claim every feed in subscriptions { @feed_states.has(feed.address) }

  // A feed that's new is due at once, and nothing is forgotten about the others.
  claim every address: Text {
    if (old @feed_states).has(address) {
      identical(@feed_states.get(address), (old @feed_states).get(address))
    } else if @feed_states.get(address) is some(feed) {
      feed.schedule.last_asked is none and feed.schedule.trouble is none
    } else {
      true
    }
  }

  claim every address in old @followed { @followed.has(address) or @unfollowed.has(address) }
  claim every address in old @unfollowed { @followed.has(address) or @unfollowed.has(address) }
  claim every address in @unfollowed { not @followed.has(address) }
  claim identical(self, State {
    ..old self,
    feed_states: @feed_states,
    followed: @followed,
    unfollowed: @unfollowed,
  })

  for feed in subscriptions {
    _ = @feed_states.get_or_insert(feed.address, FeedState { name: feed.address })
  }

  addresses = subscriptions.map(feed => feed.address)
  @unfollowed = (@unfollowed + @followed).filter(address => not addresses.has(address))
  @followed = addresses
}

// Returns the feeds to ask. With `retry`, the reader has asked for those that are failing too.
// Those that were left go first, and otherwise those that have waited longest, so that neither a
// site's hanging feeds nor its rate limit can starve the same ones.
pub fn State.due(
  self,
  subscriptions: [Subscription],
  morning: Morning,
  retry: Bool,
) -> List<Subscription> {
  claim every feed: Subscription {
    result.has(feed) == (subscriptions.has(feed) and @is_worth_asking(feed.address, morning, retry))
  }

  var due = List<Subscription>()
  for feed in subscriptions {
    schedule = @feed(feed.address).schedule
    is_wanted = schedule.is_due(morning.today) or (retry and schedule.trouble is not none)
    if is_wanted and not @pauses.is_paused(feed.address, morning.now) { due.push(feed) }
  }

  due.sort_by(feed => {
    last_asked = @feed(feed.address).schedule.last_asked?.day_number() else Int.min_value()
    (@turns.place_of(feed.address), last_asked)
  })

  due
}

pub fn State.record_turns(edit self, round: Round) {
  claim identical(self, State { ..old self, turns: @turns })

  @turns.record(round, @digests_made)
}

pub fn State.ledger(self, archive: Archive) -> Ledger {
  Ledger { last_counted: @digests_made, last_delivered: @last_delivered, archive }
}

// Whether there's a story, or something that the reader has to be told now: a digest may have been
// lost, or the round left a feed or found that one has begun to fail.
pub fn State.has_news(self, round: Round, intake: Intake, archive: Archive) -> Bool {
  not @queue.waiting.is_empty()
    or not @ledger(archive).undelivered().is_empty()
    or not round.left.is_empty()
    or intake.has_new_failure
}

// What the replies showed that can't be told from the state once they've been taken in.
pub data Intake { has_new_failure: Bool }

// Updates each feed that was asked, and queues or shelves what's new or revised, oldest first.
pub fn State.take_in(edit self, replies: [Reply], keywords: [Topic], morning: Morning) -> Intake {
  claim has_heard(old @feed_states, @feed_states, replies, morning.today)
  claim result.has_new_failure == has_new_failure(old self, replies)
  claim identical(self, State {
    ..old self,
    feed_states: @feed_states,
    pauses: @pauses,
    queue: @queue,
  })

  // Whatever the feeds send, it can't make us forget what was shown.
  claim every version: Fingerprint {
    if (old @queue).was_shown(version) { @queue.was_shown(version) }
  }

  // The stories that carried over stay in their order, ahead of all that join.
  claim keeps_places(old @queue, @queue)

  // Each story is as it was or tells of an entry that was sent, which can only take the place of
  // one that it may be a version of.
  claim every at, story in @queue.waiting {
    (old @queue).waiting.get(at) == story or any reply in replies {
      any entry in entries_of(reply) {
        tells_of(story, entry)
          and (at >= (old @queue).waiting.size
            or not are_from_different_feeds(replies)
            or any earlier: Fingerprint {
              @queue.position(earlier) == at
                and past_of(old @feed_states, reply).links(entry, earlier)
            })
      }
    }
  }

  // An entry that its feed hasn't had is queued or shelved, unless the reader has it from
  // somewhere else.
  claim if are_from_different_feeds(replies) {
    every reply in replies {
      every entry in entries_of(reply) {
        @queue.has_story(entry.fingerprint())
          or past_of(old @feed_states, reply).may_recognize(entry)
          or is_in_another_feed(entry, reply.feed.address, old @feed_states, replies)
          or is_touch_up(entry.fingerprint(), @feed_states)
      }
    }
  }

  // No story is lost, and none is shelved but by the `start_days` of a feed that had never been
  // read.
  claim every version: Fingerprint {
    if (old @queue).has_story(version) { @queue.has_story(version) }
  }

  claim shelves_only_at_start(old self, self, replies, morning)

  intake = Intake { has_new_failure: replies.any(reply => @begins_to_fail(reply)) }
  @pauses.update(replies, morning.now)
  carriers = @carriers()
  var sightings = update_feeds(edit @feed_states, replies, @queue, keywords, morning)

  // What's for the shelf comes last, so that a post which another feed queues is queued. Ties
  // follow the settings, and not the order in which the feeds happened to be asked.
  ranks = Map.of_pairs(List.filled_by(@followed.size, at => (@followed[at], at)))
  sightings.sort_by(sighting => {
    rank = ranks.get(sighting.address) else panic("only a followed feed is asked")
    (sighting.is_too_old, sighting.published, rank)
  })

  familiar = Familiar { carriers, touch_ups: @touch_ups() }

  // Sorting leaves each sighting tied to its reply.
  prove every sighting in sightings {
    any reply in replies { is_founded(sighting, reply, none) }
  }

  // So the reasons that `enqueue` has to skip a new one are those that the last claim allows.
  prove every reply in replies {
    every entry in entries_of(reply) {
      every sighting in sightings {
        if is_sighting_of(sighting, entry, reply) and sighting.verdict is :new {
          is_news(sighting, sightings, familiar)
            or is_in_another_feed(entry, reply.feed.address, old @feed_states, replies)
            or is_touch_up(entry.fingerprint(), @feed_states)
        }
      }
    }
  }

  enqueue(edit @queue, sightings, familiar)
  intake
}

fn State.begins_to_fail(self, reply: Reply) -> Bool {
  reply.answer is :failed(_) | :timed_out(_) | :turned_away(_, _)
    and @feed(reply.feed.address).schedule.trouble is none
}

fn update_feeds(
  edit feed_states: Map<Text, FeedState>,
  replies: [Reply],
  queue: Backlog,
  keywords: [Topic],
  morning: Morning,
) -> List<Sighting> {
  claim has_heard(old feed_states, feed_states, replies, morning.today)
  claim every sighting in result { is_from_a_reply(sighting, replies, old feed_states) }
  claim every sighting in result {
    if sighting.is_too_old {
      is_before_start(sighting.story.fingerprint, replies, old feed_states, morning)
    }
  }

  claim if are_from_different_feeds(replies) {
    every reply in replies {
      has_each_new_entry(result, reply, past_of(old feed_states, reply))
    }
  }

  var sightings = List<Sighting>()
  for at, reply in replies {
    invariant has_heard(old feed_states, feed_states, replies[..at], morning.today)
    invariant if are_from_different_feeds(replies) {
      every later in at..replies.size {
        identical(past_of(feed_states, replies[later]), past_of(old feed_states, replies[later]))
      }
    }

    invariant every sighting in sightings { is_from_a_reply(sighting, replies, old feed_states) }
    invariant every address: Text {
      if has_worked(old feed_states, address) { has_worked(feed_states, address) }
    }

    invariant every sighting in sightings {
      if sighting.is_too_old {
        is_before_start(sighting.story.fingerprint, replies, old feed_states, morning)
      }
    }

    invariant if are_from_different_feeds(replies) {
      every done in replies[..at] {
        has_each_new_entry(sightings, done, past_of(old feed_states, done))
      }
    }

    edit feed = feed_states.get(reply.feed.address) else panic("only a followed feed is asked")
    sightings.append(feed.take_in(reply, queue, keywords, morning))
  }

  sightings
}

// `left` has the feeds that were left in this run.
pub fn State.next_digest(
  edit self,
  room: Int,
  morning: Morning,
  left: [Subscription],
  archive: Archive,
) -> Digest {
  require room >= 1
  claim result.stories.size == min(room, (old @queue).waiting.size)
  claim result.stories + @queue.waiting == (old @queue).waiting
  claim result.carried_over == @queue.waiting.size
  claim every story in result.stories {
    not (old @queue).was_shown(story.fingerprint) and @queue.was_shown(story.fingerprint)
  }

  // The reader is told of each feed that's failing, and of each that's no longer followed.
  claim every address in @followed {
    if @feed_states.get(address) is some(feed) and feed.schedule.trouble is not none {
      result.failing.any(failing => failing.address == address)
    }
  }

  // So they are of each that was due and wasn't asked.
  claim every address in @followed {
    if @feed_states.get(address) is some(feed) and feed.schedule.is_due(morning.today) {
      result.postponed.has(address) or left.any(other => other.address == address)
    }
  }

  claim every address in @followed {
    result.left.has(address) == left.any(feed => feed.address == address)
  }

  claim result.unfollowed == old @unfollowed
  claim backlog.has_called(old @queue, @queue, result.stories.size)

  // And of each earlier digest that may not have reached them.
  claim every number: Int {
    result.undelivered.has(number) == may_be_lost(number, old self, archive)
  }

  claim result.number == @digests_made and @digests_made == max(old @digests_made, archive.last) + 1
  claim result.restored_behind
    == if archive.last > old @digests_made { some(archive.last) } else { none }
  claim owes_same_digests(old self, archive, self) and @last_delivered < @digests_made

  ledger = @ledger(archive)
  undelivered = ledger.undelivered()
  @digests_made = ledger.highest() + 1
  @last_delivered = (undelivered.first() else @digests_made) - 1
  shown = @queue.next_digest(min(room, @queue.waiting.size))
  newly_shelved = @queue.shelf.count_after(@last_shelving_counted)
  @last_shelving_counted = @queue.shelf.last_number
  left_addresses = Set.of(left.map(feed => feed.address))
  Digest {
    number: @digests_made,
    date: morning.today,
    stories: shown,
    carried_over: @queue.waiting.size,
    failing: @failing(morning),
    postponed: @followed.filter(address => {
      @feed(address).schedule.is_due(morning.today) and not left_addresses.has(address)
    }),
    left: @followed.filter(address => left_addresses.has(address)),
    unfollowed: replace(edit @unfollowed, []),
    undelivered,
    restored_behind: ledger.restored_behind(),
    newly_shelved,
  }
}

// The latest digest was printed, along with its notices of those that weren't.
pub fn State.confirm_delivery(edit self) { @last_delivered = @digests_made }

// Returns how many stories were shelved.
pub fn State.catch_up(edit self, days: Days?, today: Date) -> Int {
  were_waiting = @queue.waiting.size
  @queue.catch_up(days, today)
  were_waiting - @queue.waiting.size
}

// Returns how many stories were put back.
pub fn State.unshelve(edit self, numbers: [Int]) -> Int {
  were_waiting = @queue.waiting.size
  @queue.unshelve(numbers)
  @queue.waiting.size - were_waiting
}

fn State.failing(self, morning: Morning) -> List<FailingFeed> {
  var failing = List<FailingFeed>()
  for address in @followed {
    feed = @feed(address)
    trouble = feed.schedule.trouble else continue
    days_left = feed.schedule.days_left(morning.today)
    pause_end = @pauses.end_for(address, morning.now)
    failing.push(FailingFeed { name: feed.name, address, trouble, days_left, pause_end })
  }

  failing
}

fn State.carriers(self) -> Map<RepostKey, Text> {
  claim every repost_key, address in result {
    @feed_states.get(address) is some(feed) and feed.past.repost_keys().has(repost_key)
  }

  var carriers = Map<RepostKey, Text>()
  for address, feed in @feed_states {
    for repost_key in feed.past.repost_keys() { carriers[repost_key] = address }
  }

  carriers
}

fn State.touch_ups(self) -> Set<Fingerprint> {
  claim every version in result { is_touch_up(version, @feed_states) }

  var touch_ups = Set<Fingerprint>()
  for _, feed in @feed_states { touch_ups.extend(feed.past.touch_ups()) }
  touch_ups
}

fn FeedState.take_in(
  edit self,
  reply: Reply,
  queue: Backlog,
  keywords: [Topic],
  morning: Morning,
) -> List<Sighting> {
  claim @has_heard(reply.answer, morning.today)
  claim reply.answer is :fetched(_, _) or @validators == old @validators
  claim every sighting in result { is_founded(sighting, reply, old @past) }
  claim has_each_new_entry(result, reply, old @past)
  claim @schedule.has_worked() == ((old @schedule).has_worked() or reply.answer.is_success())
  claim every sighting in result {
    if sighting.is_too_old {
      not (old @schedule).has_worked() and has_old_entry(reply, sighting.story.fingerprint, morning)
    }
  }

  var sightings = List<Sighting>()
  match reply.answer {
    :failed(reason) | :timed_out(reason) => @schedule.record_failure(morning.today, reason)
    :turned_away(reason, pause) => {
      days = (pause else 0s).round_up(24h) / 24h
      @schedule.record_failure(morning.today, reason, max(days, 1))
    }
    :unchanged => @schedule.record_success(morning.today, [])
    :fetched(feed, validators) => {
      if not feed.title.is_empty() { @name = shortened(feed.title) }
      @validators = validators
      verdicts = @past.observe(feed.entries, queue)
      start_days = if @schedule.has_worked() { none } else { reply.feed.start_days }

      // Feeds list their newest entry first, which is all that orders those with no date.
      for at, entry in reverse feed.entries {
        invariant every sighting in sightings { is_founded(sighting, reply, old @past) }
        invariant every sighting in sightings {
          if sighting.is_too_old {
            start_days is not none and has_old_entry(reply, sighting.story.fingerprint, morning)
          }
        }

        invariant every done in at..feed.entries.size {
          verdicts[done] is not :new or any sighting in sightings {
            is_sighting_of(sighting, feed.entries[done], reply) and sighting.verdict is :new
          }
        }

        if verdicts[at] is :unchanged { continue }
        topic = topics.choose(entry, keywords, reply.feed.topic)
        story = story_of(entry, verdicts[at], @name, topic, morning)
        is_too_old = start_days is some(days) and story.is_older_than(days, morning.today)
        sightings.push(Sighting {
          story,
          verdict: verdicts[at],
          published: min(entry.published else morning.now, morning.now),
          address: reply.feed.address,
          repost_key: history.repost_key(entry.link, entry.title, entry.published),
          is_too_old,
        })
      }

      posts = sightings.filter(sighting => sighting.verdict is :new)
      @schedule.record_success(morning.today, posts.map(post => time.date(post.published)))
    }
  }

  sightings
}
