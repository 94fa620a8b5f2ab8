// What's remembered of one post in one feed.
import ../backlog { Backlog }
import ../stories { Fingerprint }
import ./clues { Arrival, Clues }

pub data Record {
  id: Text,
  link: Text,
  title: Text,
  published: Moment?,
  is_picture: Bool = false,
  latest: Fingerprint,
  reported: Fingerprint,  // the version by which its latest story can be found in the queue
  // That of the version which the latest is a touch-up of, or else its own. It's kept so that
  // touch-ups add up.
  reported_wording: Text,
  touched_up_wording: Text? = none,  // that of the latest version, if it's different
  told: List<Version> = [],  // as `told_versions` gave them when it was last edited
  revised_from: Text? = none,  // the wording before the edit that its unread story quotes
  is_undone: Bool = false,  // whether it has gone back to a seen version since that edit
  is_twin: Bool = false,  // whether the story that `reported` finds, or found, is another post's
}

pub data Version { fingerprint: Fingerprint, wording: Text }

// Its versions that a digest has shown, or that a story still to be read has now. The one that the
// entry had most recently comes last.
pub fn Record.told_versions(self, queue: Backlog) -> List<Version> {
  earlier = @told.filter(version => version.fingerprint != @latest)
  (earlier + [Version { fingerprint: @latest, wording: @wording() }]).filter(version => {
    queue.was_shown(version.fingerprint)
      or queue.unread(version.fingerprint)?.fingerprint == version.fingerprint
  })
}

pub fn Record.wording(self) -> Str {
  if @touched_up_wording is some(latest) { latest } else { @reported_wording }
}

// Those of its latest version.
pub fn Record.clues(self) -> Clues {
  Clues {
    id: @id,
    link: @link,
    title: @title,
    published: @published,
    is_picture: @is_picture,
    wording: @wording(),
  }
}

// The record of an entry that has a story of its own, and no past.
pub fn record_of(arrival: Arrival) -> Record {
  Clues { id, link, title, published, is_picture, wording } = arrival.clues
  Record {
    id,
    link,
    title,
    published,
    is_picture,
    latest: arrival.fingerprint,
    reported: arrival.fingerprint,
    reported_wording: wording,
  }
}
