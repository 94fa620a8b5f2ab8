// The entries that have changed since their feeds were last read, and what each does to the queue
// and the shelf.
import ./backlog { Backlog }
import ./history { RepostKey }
import ./history/judging { Quote, Verdict }
import ./stories { Fingerprint, Story }

pub data Sighting {
  story: Story,
  verdict: Verdict,
  published: Moment,
  address: Text,
  repost_key: RepostKey?,
  is_too_old: Bool,  // whether its feed's `start_days` sends it to the shelf
}

// What shows that an entry which is new to its feed isn't new to the reader.
pub data Familiar {
  // For each post that's remembered, the address of a feed that has carried it. A post may be in
  // two feeds, with all of its text in one and a summary in the other.
  carriers: Map<RepostKey, Text>,
  touch_ups: Set<Fingerprint>,  // versions that changed too little to be given stories
}

pub fn enqueue(edit queue: Backlog, sightings: [Sighting], take familiar: Familiar) {
  claim keeps_places(old queue, queue)
  claim every at in 0..queue.waiting.size { is_explained(old queue, queue, at, sightings) }
  claim shelves_only_too_old(old queue, queue, sightings)
  claim every version: Fingerprint {
    if (old queue).has_story(version) { queue.has_story(version) }
  }

  claim every sighting in sightings {
    if is_news(sighting, sightings, old familiar) { queue.has_story(sighting.story.fingerprint) }
  }

  for done, sighting in sightings {
    invariant keeps_places(old queue, queue)
    invariant every at in 0..queue.waiting.size { is_explained(old queue, queue, at, sightings) }
    invariant shelves_only_too_old(old queue, queue, sightings)

    // News that has joined keeps its story, whatever the later sightings replace.
    invariant every earlier in sightings[..done] {
      if is_news(earlier, sightings, old familiar) { queue.has_story(earlier.story.fingerprint) }
    }

    invariant every repost_key, address in familiar.carriers {
      (old familiar).carriers.get(repost_key) == address
        or any other in sightings { other.repost_key == repost_key and other.address == address }
    }

    is_repost = sighting.repost_key is some(repost_key)
      and familiar.carriers.get_or_insert(repost_key, sighting.address) != sighting.address
    match sighting.verdict {
      :new => if not is_repost and not familiar.touch_ups.has(sighting.story.fingerprint) {
        if sighting.is_too_old {
          queue.add_to_shelf(sighting.story)
        } else {
          queue.add(sighting.story)
        }
      }
      :revised(earlier, _) => revise(edit queue, earlier, sighting.story)
      :touched_up(earlier, quote) => touch_up(edit queue, earlier, sighting.story, quote)
      :parted(_) => queue.add(sighting.story)
      :unchanged | :reverted => {}
    }
  }
}

// A substantial edit updates a story that's waiting, and otherwise joins the queue.
fn revise(edit queue: Backlog, earlier: Fingerprint, story: Story) {
  claim keeps_places(old queue, queue) and shelves_nothing(old queue, queue)
  claim queue.has_story(story.fingerprint)
  claim every version: Fingerprint {
    if (old queue).has_story(version) { queue.has_story(version) }
  }

  claim every at, now in queue.waiting {
    (old queue).waiting.get(at) == now
      or (is_copy(now, story) and (at >= (old queue).waiting.size or queue.position(earlier) == at))
  }

  if queue.position(earlier) is some(at) {
    queue.replace(at, revised(queue.waiting[at], story))
  } else if queue.shelf.numbers.get(earlier) is some(number) {
    shelved = queue.shelf.bundles[number].story

    // A second feed may only be catching up with the version that was shelved.
    if shelved.fingerprint == story.fingerprint { return }
    revived = Story { ..revised(shelved, story), day: story.day }
    if queue.replace_shelved(number, revived) { queue.put_back(number) }
  } else {
    queue.add(story)
  }
}

// A touch-up updates a story where it is, unless it has been shown.
fn touch_up(edit queue: Backlog, earlier: Fingerprint, story: Story, quote: Quote) {
  claim keeps_places(old queue, queue) and shelves_nothing(old queue, queue)
  claim every version: Fingerprint {
    if (old queue).has_story(version) { queue.has_story(version) }
  }

  claim every at, now in queue.waiting {
    (old queue).waiting.get(at) == now or (is_copy(now, story) and queue.position(earlier) == at)
  }

  if queue.position(earlier) is some(at) {
    queue.replace(at, touched_up(queue.waiting[at], story, earlier, quote))
  } else if queue.shelf.numbers.get(earlier) is some(number) {
    shelved = queue.shelf.bundles[number].story
    _ = queue.replace_shelved(number, touched_up(shelved, story, earlier, quote))
  }
}

// A story that hasn't been shown is new to the reader, however much it has changed.
fn revised(unread: Story, latest: Story) -> Story {
  Story {
    ..latest,
    revision: unread.revision.map(quote => latest.revision else quote),
    day: unread.day,
  }
}

fn touched_up(unread: Story, latest: Story, original: Fingerprint, quote: Quote) -> Story {
  story = Story { ..latest, revision: unread.revision, day: unread.day }
  if unread.revision is none { return Story { ..story, original } }
  match quote {
    :corrected(change) => Story { ..story, revision: change, original }
    // The post may not have the edit that's quoted, so showing it mustn't cover the version that
    // did.
    :kept => story
  }
}

// What was shown stays shown, and nothing more counts as shown. Each waiting story keeps its place
// and its day, and is still new if it was.
pub spec fn keeps_places(before: Backlog, after: Backlog) -> Bool {
  after.waiting.size >= before.waiting.size
    and (every version: Fingerprint {
      after.was_shown(version) == before.was_shown(version)
        and (before.position(version) is none
          or after.position(version) == before.position(version))
    })
    and every at, story in before.waiting {
      (after.waiting[at].revision is none) == (story.revision is none)
        and after.waiting[at].day == story.day
    }
}

// Whether the story in this place was there before, or is from a sighting that had a right to it.
// Only news joins at the back, and only a later version of a waiting story takes its place.
pub spec fn is_explained(before: Backlog, after: Backlog, at: Size, sightings: [Sighting]) -> Bool {
  story = after.waiting.get(at) else return false
  before.waiting.get(at) == story or any sighting in sightings {
    is_copy(story, sighting.story)
      and ((at >= before.waiting.size and sighting.verdict is :new | :revised(_, _) | :parted(_))
        or (sighting.verdict is :touched_up(earlier, _) | :revised(earlier, _)
          and after.position(earlier) == at))
  }
}

// Whether they're the same but for what an unread story keeps when it's updated.
spec fn is_copy(story: Story, original: Story) -> Bool {
  story == Story { ..original, revision: story.revision, day: story.day, original: story.original }
}

// Whether each story on the shelf was there before, and still has all of its versions.
spec fn shelves_nothing(before: Backlog, after: Backlog) -> Bool {
  (every number, _ in after.shelf.bundles { before.shelf.bundles.has(number) })
    and every version, number in before.shelf.numbers {
      if after.shelf.bundles.has(number) { after.shelf.numbers.get(version) == number }
    }
}

// Whether each story on the shelf was there before, or is from a sighting that's too old.
pub spec fn shelves_only_too_old(before: Backlog, after: Backlog, sightings: [Sighting]) -> Bool {
  every number, _ in after.shelf.bundles {
    before.shelf.bundles.has(number) or any sighting in sightings {
      sighting.is_too_old and after.shelf.numbers.get(sighting.story.fingerprint) == number
    }
  }
}

// Whether this is a revision, or a new entry that the reader can't have had from another feed.
pub spec fn is_news(sighting: Sighting, sightings: [Sighting], familiar: Familiar) -> Bool {
  is_carried_elsewhere = sighting.repost_key is some(repost_key)
    and ((familiar.carriers.get(repost_key) is some(address) and address != sighting.address)
      or any other in sightings {
        other.repost_key == repost_key and other.address != sighting.address
      })

  sighting.verdict is :revised(_, _) | :parted(_)
    or (sighting.verdict is :new
      and not is_carried_elsewhere
      and not familiar.touch_ups.has(sighting.story.fingerprint))
}
