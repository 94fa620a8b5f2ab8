// The queue of stories that are waiting for a digest, and the memory of all that have been in one.
//
// It works like a ticket machine. Each story that joins takes the next ticket, and digests call the
// tickets in order. A fingerprint keeps its ticket forever, so it can't be called twice.
import json { Json }
import ./stories { Fingerprint, Story }

pub type Backlog {
  pub readonly waiting: List<Story> = [],
  tickets: Map<Fingerprint, Int> = Map(),
  called: Size = 0,  // how many tickets have been called, which is also the next one's number
}
  claim every at, story in @waiting { @tickets.get(story.fingerprint) == @called + at }
  // A fingerprint that has joined has either been shown or is waiting.
  claim every _, ticket in @tickets { ticket < @called + @waiting.size }
  // Nothing that has been shown is ever forgotten.
  claim every method {
    every seen: Fingerprint {
      if (old self).was_shown(seen) { @was_shown(seen) }
    }
  }

pub Backlog is Json

pub fn Backlog.new() -> Backlog {
  claim result.waiting.is_empty() and every seen: Fingerprint { not result.knows(seen) }

  Backlog {}
}

// Whether this link and text have ever joined the queue.
pub fn Backlog.knows(self, fingerprint: Fingerprint) -> Bool {
  claim result == (@was_shown(fingerprint) or @position(fingerprint) is not none)

  @tickets.has(fingerprint)
}

// Whether this link and text, or a later version that took their place, have been in a digest.
pub fn Backlog.was_shown(self, fingerprint: Fingerprint) -> Bool {
  @tickets.get(fingerprint) is some(ticket) and ticket < @called
}

// Puts a story at the back of the queue, unless its link and text have joined before.
pub fn Backlog.add(edit self, story: Story) {
  claim @waiting
    == if (old self).knows(story.fingerprint) { old @waiting } else { old @waiting + [story] }
  claim every seen: Fingerprint {
    @knows(seen) == ((old self).knows(seen) or seen == story.fingerprint)
  }

  if @knows(story.fingerprint) { return }
  @tickets[story.fingerprint] = @called + @waiting.size
  @waiting.push(story)
}

// Returns where the story that had this fingerprint is in the queue, if it's still waiting.
pub fn Backlog.position(self, fingerprint: Fingerprint) -> Size? {
  claim if result is some(at) { at < @waiting.size }

  ticket = try @tickets.get(fingerprint)
  if @called <= ticket < @called + @waiting.size { ticket - @called } else { none }
}

// Lets a later version of a waiting story take its place, unless that link and text have another.
pub fn Backlog.replace(edit self, at: Size, story: Story) {
  require at < @waiting.size
  claim @waiting.size == (old @waiting).size
  claim every other in 0..@waiting.size { other == at or @waiting[other] == (old @waiting)[other] }
  claim @waiting[at] == story or @waiting[at] == (old @waiting)[at]
  claim (old self).knows(story.fingerprint) or @waiting[at] == story

  ticket = @called + at
  if @tickets.get(story.fingerprint) is some(held) and held != ticket { return }
  @tickets[story.fingerprint] = ticket
  @waiting[at] = story
}

// Removes and returns the stories for a digest that has room for this many.
pub fn Backlog.next_digest(edit self, room: Size) -> List<Story> {
  // The digest is as full as it can be, and the rest carry over in order.
  claim result.size == min(room, (old @waiting).size)
  claim result + @waiting == old @waiting

  // No link and text are shown twice, in this digest or in two.
  claim every story in result {
    not (old self).was_shown(story.fingerprint) and @was_shown(story.fingerprint)
  }

  // Nothing else counts as shown, but for the versions that those stories replaced.
  claim every seen: Fingerprint {
    @was_shown(seen)
      == ((old self).was_shown(seen)
        or ((old self).position(seen) is some(at) and at < result.size))
  }

  claim every later in 0..result.size {
    every earlier in 0..later { result[earlier].fingerprint != result[later].fingerprint }
  }

  rest = @waiting.split_off(min(room, @waiting.size))
  stories = replace(edit @waiting, rest)
  @called += stories.size
  stories
}
