// What each of `make_digest`'s claims says, in the order of its rules. None of this is built.
//
// These ask about the calls that the run has made so far. `was` is the state that it loaded.
part of main

// ## Nothing is shown twice

// Each story is saved as shown before it's printed, so no crash can make it new again.
spec fn has_saved_stories_as_shown() -> Bool {
  last Storage.load returned was
    and last State.next_digest returned digest
    and last Storage.save(_, saved) returned _
    and every story in digest.stories {
      not was.queue.was_shown(story.fingerprint) and saved.queue.was_shown(story.fingerprint)
    }
}

// Nothing that was shown is forgotten, and only what the digest has comes to count as shown.
spec fn counts_just_the_digest_as_shown(saved: State) -> Bool {
  last Storage.load returned was
    and if State.next_digest called {
      last State.next_digest returned digest and every version: Fingerprint {
        is_printed = any story in digest.stories { story.fingerprint == version }
        saved.queue.was_shown(version) == (was.queue.was_shown(version) or is_printed)
      }
    } else {
      every version: Fingerprint {
        saved.queue.was_shown(version) == was.queue.was_shown(version)
      }
    }
}

// ## No story is lost

// The digest takes the first places in the queue, and each other story that carried over moves up
// by that many. With no digest, none was waiting.
spec fn carries_over_in_order(saved: State) -> Bool {
  last Storage.load returned was
    and if State.next_digest called {
      last State.next_digest returned digest and every version: Fingerprint {
        match was.queue.position(version) {
          none => true
          some(at) if at < digest.stories.size => saved.queue.unread(version) is none
          some(at) => saved.queue.position(version) == at - digest.stories.size
        }
      }
    } else {
      was.queue.waiting.is_empty()
    }
}

// That goes for the shelf too. A story's earlier versions are only forgotten when it's shown.
spec fn keeps_every_story(saved: State) -> Bool {
  last Storage.load returned was and every version: Fingerprint {
    not was.queue.has_story(version)
      or saved.queue.has_story(version)
      or (last State.take_in(ready, _, _, _) returned _
        and last State.next_digest returned digest
        and ready.queue.is_among(version, digest.stories.size))
  }
}

// Nothing is shelved but what's older than the `start_days` of a feed that had never been read.
spec fn shelves_only_by_start_days(saved: State, morning: Morning) -> Bool {
  last Storage.load returned was
    and last polling.ask_all returned round
    and state.shelves_only_at_start(was, saved, round.replies, morning)
}

// ## Asking

// The feeds to ask are just those that `State.due` chose.
spec fn are_the_due_feeds(
  due: [Subscription],
  wanted: Config,
  morning: Morning,
  retry: Bool,
) -> Bool {
  last State.due(_, wanted.subscriptions, morning, retry) returned chosen and due == chosen
}

// All that they send is taken in.
spec fn are_all_the_replies(replies: [Reply]) -> Bool {
  last polling.ask_all returned round and replies == round.replies
}

// ## No feed is dropped without telling the reader

// The digest names each feed, unless it worked today, or wasn't asked and worked within a week.
spec fn names_feeds_in_trouble(digest: Digest, wanted: Config, morning: Morning) -> Bool {
  last Storage.load returned was
    and last polling.ask_all returned round
    and every feed in wanted.subscriptions {
      is_named_as_failing = digest.failing.any(failing => failing.address == feed.address)
      match state.last_answer(round.replies, feed.address) {
        some(answer) => answer.is_success() or is_named_as_failing
        none => was.is_resting(feed.address, morning.today)
          or is_named_as_failing
          or digest.postponed.has(feed.address)
          or digest.left.has(feed.address)
      }
    }
}

// It names each feed that was left because its site hung, even one that wasn't due.
spec fn names_left_feeds(digest: Digest, wanted: Config) -> Bool {
  last polling.ask_all returned round and every feed in wanted.subscriptions {
    if round.left.has(feed) { digest.left.has(feed.address) }
  }
}

// It names each feed that has been taken out of the settings since the last digest.
spec fn names_unfollowed_feeds(digest: Digest, wanted: Config) -> Bool {
  last Storage.load returned was and every address: Text {
    not was.was_followed_lately(address)
      or wanted.subscriptions.any(feed => feed.address == address)
      or digest.unfollowed.has(address)
  }
}

// ## Numbering

// A digest takes the number after the highest, so it replaces none.
spec fn is_next_number(number: Int) -> Bool {
  last Storage.load returned was
    and last Storage.archive returned kept
    and last State.next_digest returned digest
    and number == digest.number
    and number == max(was.digests_made, kept.last) + 1
}

// The digest has a notice just if the state was behind the kept digests.
spec fn tells_of_any_restore() -> Bool {
  last Storage.load returned was
    and last Storage.archive returned kept
    and last State.next_digest returned digest
    and digest.restored_behind == if kept.last > was.digests_made { some(kept.last) } else { none }
}

// No number is used up without a copy under it.
spec fn uses_no_number_without_copy(saved: State) -> Bool {
  last Storage.load returned was
    and (Storage.save_digest returned _ or saved.digests_made == was.digests_made)
}

// ## Delivery

// Nothing is recorded as shown until there's a copy to read if the printing fails.
spec fn has_copy_of_digest(saved: State) -> Bool {
  State.next_digest never called
    or (last Storage.save_digest(_, number, _) returned _ and number == saved.digests_made)
}

// This is the text of the digest that was made.
spec fn is_text_of_digest(text: Str) -> Bool {
  last State.next_digest returned digest and last Digest.text(digest) returned text
}

// Until the digest is printed, neither it nor one that may have been lost counts as delivered.
spec fn counts_nothing_as_delivered_early(saved: State) -> Bool {
  print returned _
    or (last Storage.load returned was
      and last Storage.archive returned kept
      and state.owes_same_digests(was, kept, saved)
      and (State.next_digest never called or saved.last_delivered < saved.digests_made))
}

// The digest names just the earlier ones that may have been lost.
spec fn names_lost_digests(digest: Digest) -> Bool {
  last Storage.load returned was and last Storage.archive returned kept and every number: Int {
    digest.undelivered.has(number) == state.may_be_lost(number, was, kept)
  }
}

// ## Skipping

// No digest was made, and no copy was kept.
spec fn made_no_digest() -> Bool {
  State.next_digest never called and Storage.save_digest never called
}

// No story is waiting, no digest may have been lost, and no feed has been left or begun to fail.
spec fn held_back_no_news() -> Bool {
  last Storage.load returned was
    and last polling.ask_all returned round
    and last Storage.save(_, saved) returned _
    and saved.queue.waiting.is_empty()
    and last Storage.archive returned kept
    and (every number: Int { not state.may_be_lost(number, was, kept) })
    and round.left.is_empty()
    and not state.has_new_failure(was, round.replies)
}

// The answers were saved, along with the notices that wait for the next digest.
spec fn saved_answers_and_notices(morning: Morning) -> Bool {
  last Storage.load returned was
    and last polling.ask_all returned round
    and last Storage.save(_, saved) returned _
    and state.has_asked(saved, round.replies, morning.today)
    and state.keeps_notices(was, saved)
}

// The digest has a story or names a lost digest, or a feed has been left or has begun to fail.
spec fn is_worth_printing(digest: Digest) -> Bool {
  not digest.stories.is_empty()
    or not digest.undelivered.is_empty()
    or (last Storage.load returned was
      and last polling.ask_all returned round
      and (not round.left.is_empty() or state.has_new_failure(was, round.replies)))
}
