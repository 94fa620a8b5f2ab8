// What's remembered of one post in one feed.
import ../backlog { Backlog }
import ../feeds { Entry }
import ../stories { Fingerprint }

pub data Record {
  id: Text,
  link: Text,
  title: Text,
  published: Moment?,
  is_picture: Bool = false,
  latest: Fingerprint,
  reported: Fingerprint,  // the version by which its latest story can be found in the queue
  // That of the version which the latest is a touch-up of, or else its own. It's kept so that
  // touch-ups add up.
  reported_wording: Text,
  touched_up_wording: Text? = none,  // that of the latest version, if it's different
  told: List<Version> = [],  // as `told_versions` gave them when it was last edited
  revised_from: Text? = none,  // the wording before the edit that its unread story quotes
  is_undone: Bool = false,  // whether it has gone back to a seen version since that edit
  is_twin: Bool = false,  // whether the story that `reported` finds, or found, is another post's
}

pub data Version { fingerprint: Fingerprint, wording: Text }

// Its versions that a digest has shown, or that a story still to be read has now. The one that the
// entry had most recently comes last.
pub fn Record.told_versions(self, queue: Backlog) -> List<Version> {
  earlier = @told.filter(version => version.fingerprint != @latest)
  (earlier + [Version { fingerprint: @latest, wording: @wording() }]).filter(version => {
    queue.was_shown(version.fingerprint)
      or queue.unread(version.fingerprint)?.fingerprint == version.fingerprint
  })
}

pub fn Record.wording(self) -> Str {
  if @touched_up_wording is some(latest) { latest } else { @reported_wording }
}

// What an entry can still be known by when both its title and its wording have changed.
pub data Stamp { id: Text, link: Text, published: Moment }

pub fn Record.stamp(self) -> Stamp? {
  if @id.is_empty() or @link.is_empty() { return none }
  Stamp { id: @id, link: @link, published: try @published }
}

pub fn record_of(entry: Entry) -> Record {
  fingerprint = entry.fingerprint()
  Record {
    id: entry.id,
    link: entry.link,
    title: entry.title,
    published: entry.published,
    is_picture: entry.is_picture,
    latest: fingerprint,
    reported: fingerprint,
    reported_wording: if entry.text.is_empty() { entry.title } else { entry.text },
  }
}

pub fn are_different_posts(was: Record, now: Record) -> Bool {
  ids_differ(was.id, now.id) and dates_differ(was.published, now.published)
}

pub fn ids_differ(one: Str, other: Str) -> Bool {
  not one.is_empty() and not other.is_empty() and one != other
}

pub fn dates_differ(one: Moment?, other: Moment?) -> Bool {
  one is not none and other is not none and one != other
}

// All that there is to go by when an entry with no body, such as a picture, is renumbered.
pub data Caption { title: Text, published: Moment? }

pub fn Record.caption(self) -> Caption? {
  if @wording() == @title { @heading() } else { none }
}

pub fn Record.heading(self) -> Caption { Caption { title: @title, published: @published } }

// Whether these may be one picture, as an earlier build read it and with the description that it
// left out.
pub fn gains_description(was: Record, now: Record) -> Bool {
  now.is_picture and not was.is_picture and now.caption() is none and was.caption() == now.heading()
}
