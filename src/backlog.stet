// Where each story is: waiting for a digest, on the shelf, or among all that have been in one.
//
// The queue works like a ticket machine. Each story that joins takes the next ticket, and digests
// call the tickets in order. All of a waiting story's versions share its ticket. The one that's
// shown keeps it forever, so it can't be called twice. A story on the shelf has no ticket.
import json { Json }
import time { Date }
import ./shelves { Bundle, Shelf }
import ./stories { Days, Fingerprint, Story }

pub type Backlog {
  pub readonly waiting: List<Story> = [],
  tickets: Map<Fingerprint, Int> = Map(),
  called: Size = 0,  // how many tickets have been called, which is also the next one's number
  pub readonly shelf: Shelf = Shelf.new(),
  originals: Set<Fingerprint> = Set(),  // versions that were only shown once they'd been touched up
}
  claim every at, story in @waiting { @tickets.get(story.fingerprint) == @called + at }
  // A fingerprint that has a ticket has either been shown or is waiting.
  claim every _, ticket in @tickets { ticket < @called + @waiting.size }
  // Nothing that's on the shelf is waiting or has been shown.
  claim every version, _ in @shelf.numbers { not @tickets.has(version) }
  // Nothing that has been shown is ever forgotten.
  claim every method {
    every version: Fingerprint {
      if (old self).was_shown(version) { @was_shown(version) }
    }
  }
  // No story is ever lost. Its earlier versions are only forgotten when it's shown.
  claim every method {
    every version: Fingerprint {
      if (old self).has_story(version) {
        @has_story(version) or (old self).is_among(version, @called - old @called)
      }
    }
  }

pub Backlog is Json

pub data NotOnShelf { numbers: List<Int> }

pub fn Backlog.new() -> Backlog {
  claim result.waiting.is_empty() and every version: Fingerprint { not result.has_story(version) }

  Backlog {}
}

// Whether this version is covered, or belongs to an unread story.
pub fn Backlog.has_story(self, fingerprint: Fingerprint) -> Bool {
  claim result == (@was_covered(fingerprint) or @unread(fingerprint) is not none)

  @tickets.has(fingerprint) or @shelf.numbers.has(fingerprint) or @originals.has(fingerprint)
}

// The story that has had this fingerprint, if it's waiting or on the shelf.
pub fn Backlog.unread(self, fingerprint: Fingerprint) -> read Story? {
  if @position(fingerprint) is some(at) { return @waiting.get(at) }
  number = try @shelf.numbers.get(fingerprint)
  bundle = try @shelf.bundles.get(number)
  bundle.story
}

// Whether this is a version of one of the first `count` stories in the queue.
pub spec fn Backlog.is_among(self, fingerprint: Fingerprint, count: Int) -> Bool {
  @position(fingerprint) is some(at) and at < count
}

// Whether the same stories have been shown, and the same ones, unchanged, are still to be read.
pub spec fn has_same_stories(before: Backlog, after: Backlog) -> Bool {
  every version: Fingerprint {
    after.was_shown(version) == before.was_shown(version)
      and after.was_covered(version) == before.was_covered(version)
      and after.unread(version) == before.unread(version)
  }
}

// Whether this link and text have been in a digest.
pub fn Backlog.was_shown(self, fingerprint: Fingerprint) -> Bool {
  @tickets.get(fingerprint) is some(ticket) and ticket < @called
}

// Whether they have, or a touch-up that took their place has. Either way they get no more stories.
pub fn Backlog.was_covered(self, fingerprint: Fingerprint) -> Bool {
  @was_shown(fingerprint) or @originals.has(fingerprint)
}

// Puts a story at the back of the queue, unless its link and text already have one.
pub fn Backlog.add(edit self, story: Story) {
  claim @waiting
    == if (old self).has_story(story.fingerprint) { old @waiting } else { old @waiting + [story] }
  claim every version: Fingerprint {
    @has_story(version) == ((old self).has_story(version) or version == story.fingerprint)
  }

  if @has_story(story.fingerprint) { return }
  @tickets[story.fingerprint] = @called + @waiting.size
  @waiting.push(story)
}

// Puts a story straight on the shelf, unless its link and text already have one.
pub fn Backlog.add_to_shelf(edit self, story: Story) {
  claim @waiting == old @waiting and @has_story(story.fingerprint)
  claim has_gained(
    old @shelf,
    @shelf,
    if (old self).has_story(story.fingerprint) { [] } else { [story] },
  )

  if @has_story(story.fingerprint) { return }
  @shelf.add(Bundle { story, versions: [story.fingerprint] })
}

// Returns where the story that had this fingerprint is in the queue, if it's still waiting.
pub fn Backlog.position(self, fingerprint: Fingerprint) -> Size? {
  claim if result is some(at) { at < @waiting.size }

  ticket = try @tickets.get(fingerprint)
  if @called <= ticket < @called + @waiting.size { ticket - @called } else { none }
}

// Lets a later version of a waiting story take its place, unless that link and text have another.
pub fn Backlog.replace(edit self, at: Size, story: Story) {
  require at < @waiting.size
  claim @waiting.size == (old @waiting).size
  claim every other in 0..@waiting.size { other == at or @waiting[other] == (old @waiting)[other] }
  claim @waiting[at] == story or @waiting[at] == (old @waiting)[at]
  claim (old self).has_story(story.fingerprint) or @waiting[at] == story

  if @has_story(story.fingerprint) and @position(story.fingerprint) != at { return }
  @tickets[story.fingerprint] = @called + at
  @waiting[at] = story
}

// Removes and returns the stories for a digest that has room for this many.
pub fn Backlog.next_digest(edit self, room: Size) -> List<Story> {
  // The digest is as full as it can be, and the rest carry over in order.
  claim result.size == min(room, (old @waiting).size)
  claim result + @waiting == old @waiting

  // No link and text are shown twice, in this digest or in two.
  claim every story in result {
    not (old self).was_shown(story.fingerprint) and @was_shown(story.fingerprint)
  }

  // Nothing else counts as shown, and only what those stories are touch-ups of is covered.
  claim every version: Fingerprint {
    @was_shown(version)
      == ((old self).was_shown(version) or any story in result { story.fingerprint == version })
  }

  claim every version: Fingerprint {
    @was_covered(version)
      == ((old self).was_covered(version)
        or any story in result { story.fingerprint == version or story.original == version })
  }

  claim has_called(old self, self, result.size)
  claim every later in 0..result.size {
    every earlier in 0..later { result[earlier].fingerprint != result[later].fingerprint }
  }

  rest = @waiting.split_off(min(room, @waiting.size))
  stories = replace(edit @waiting, rest)
  first = @called
  @tickets.retain((version, ticket) => {
    not (first <= ticket < first + stories.size) or stories[ticket - first].fingerprint == version
  })

  @originals.extend(stories.filter_map(story => story.original))
  @called += stories.size
  stories
}

// Whether the first `count` stories have left the queue, the others have moved up, and no version
// of any other story has been forgotten.
pub spec fn has_called(before: Backlog, after: Backlog, count: Int) -> Bool {
  identical(after.shelf, before.shelf) and every version: Fingerprint {
    match before.position(version) {
      none => after.has_story(version) or not before.has_story(version)
      some(at) if at < count => after.unread(version) is none
      some(at) => after.position(version) == at - count
    }
  }
}

// Shelves the waiting stories that are older than `days`, or all of them if that's none.
pub fn Backlog.catch_up(edit self, days: Days?, today: Date) {
  claim has_same_stories(old self, self)
  claim @waiting == (old @waiting).filter(story => not is_behind(story, days, today))

  // They take the next numbers in the order of the queue, and the rest of the shelf is left alone.
  claim has_gained(
    old @shelf,
    @shelf,
    (old @waiting).filter(story => is_behind(story, days, today)),
  )

  bundles = @bundle_waiting()
  called = @called
  @tickets.retain((_, ticket) => ticket < called)
  @waiting.clear()
  for done, bundle in bundles {
    invariant @called == old @called and identical(@originals, old @originals)
    invariant @waiting == (old @waiting)[..done].filter(story => not is_behind(story, days, today))
    invariant has_gained(
      old @shelf,
      @shelf,
      (old @waiting)[..done].filter(story => is_behind(story, days, today)),
    )
    invariant every version: Fingerprint { @was_shown(version) == (old self).was_shown(version) }
    invariant every version: Fingerprint {
      is_to_come = (old self).position(version) is some(at) and at >= done
      @unread(version) == if is_to_come { none } else { (old self).unread(version) }
    }

    if is_behind(bundle.story, days, today) { @shelf.add(bundle) } else { @join(bundle) }
  }
}

pub fn is_behind(story: Story, days: Days?, today: Date) -> Bool {
  if days is some(limit) { story.is_older_than(limit, today) } else { true }
}

pub spec fn has_gained(before: Shelf, after: Shelf, added: [Story]) -> Bool {
  after.last_number == before.last_number + added.size
    and (every at, story in added {
      after.bundles.get(before.last_number + 1 + at)?.story == story
    })
    and every number in 1..=before.last_number {
      after.bundles.get(number) == before.bundles.get(number)
    }
}

// Puts these stories at the back of the queue in the order given, or else none of them.
pub fn Backlog.unshelve(edit self, numbers: [Int]) {
  claim has_same_stories(old self, self)
  claim succeeds == numbers.all(number => (old @shelf).bundles.has(number))
  claim if fails { identical(self, old self) }
  claim @waiting.starts_with(old @waiting)
  claim if succeeds {
    every number: Int {
      @shelf.bundles.get(number)
        == if numbers.has(number) { none } else { (old @shelf).bundles.get(number) }
    }
  }

  wanted = Set.of(numbers).keys()
  missing = wanted.filter(number => not @shelf.bundles.has(number))
  if not missing.is_empty() { fail NotOnShelf { numbers: missing } }
  for number in wanted { @put_back(number) }
}

pub fn Backlog.put_back(edit self, number: Int) {
  require @shelf.bundles.has(number)
  claim has_same_stories(old self, self)
  claim @waiting == old @waiting + [(old @shelf).bundles[number].story]
  claim every other: Int {
    @shelf.bundles.get(other)
      == if other == number { none } else { (old @shelf).bundles.get(other) }
  }

  @join(@shelf.remove(number))
}

// Lets a later version of a shelved story take its place. Returns false, and changes nothing, if
// that link and text have another.
pub fn Backlog.replace_shelved(edit self, number: Int, story: Story) -> Bool {
  require @shelf.bundles.has(number)
  claim if result { @shelf.bundles.get(number)?.story == story } else { identical(self, old self) }
  claim result or (old self).has_story(story.fingerprint)
  claim @waiting == old @waiting

  if @has_story(story.fingerprint) and @shelf.numbers.get(story.fingerprint) != number {
    return false
  }

  @shelf.replace(number, story)
  true
}

fn Backlog.bundle_waiting(self) -> List<Bundle> {
  claim result.size == @waiting.size
  claim every at, bundle in result {
    bundle.story == @waiting[at]
      and every version: Fingerprint { bundle.versions.has(version) == (@position(version) == at) }
  }

  var bundles = @waiting.map(story => Bundle { story, versions: [] })
  for version, ticket in @tickets {
    invariant bundles.size == @waiting.size
    invariant every at, bundle in bundles {
      bundle.story == @waiting[at] and every other: Fingerprint {
        bundle.versions.has(other) == (@position(other) == at and not _rest.has(other))
      }
    }

    if ticket >= @called { bundles[ticket - @called].versions.push(version) }
  }

  bundles
}

// Puts a story that has no place at the back of the queue.
fn Backlog.join(edit self, take bundle: Bundle) {
  proved require bundle.versions.has(bundle.story.fingerprint)
  proved require every version in bundle.versions {
    not @tickets.has(version) and not @shelf.numbers.has(version)
  }

  claim @waiting == old @waiting + [(old bundle).story]
  claim @called == old @called and identical(@shelf, old @shelf)
  claim identical(@originals, old @originals)
  claim every version: Fingerprint {
    @tickets.get(version)
      == if (old bundle).versions.has(version) {
        some(@called + (old @waiting).size)
      } else {
        (old @tickets).get(version)
      }
  }

  ticket = @called + @waiting.size
  for done, version in bundle.versions {
    invariant every other: Fingerprint {
      @tickets.get(other)
        == if bundle.versions[..done].has(other) { some(ticket) } else { (old @tickets).get(other) }
    }

    @tickets[version] = ticket
  }

  @waiting.push(take bundle.story)
}
