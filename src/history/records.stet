// What's remembered of one post in one feed, and how that moves on when the post is listed again.
import json { Json }
import ../backlog { Backlog }
import ../stories { Change, Fingerprint }
import ./clues { Arrival, Clues, are_different_posts }

// Its fields are laid out as state.json has them, since grouping them makes that slower to read.
// Other modules ask for a wording by what they need it for: `wording`, `baseline`, `shown_wordings`
// or `wording_before`.
pub type Record {
  // The post as it was last listed.
  pub readonly id: Text,
  pub readonly link: Text,
  pub readonly title: Text,
  pub readonly published: Moment?,
  pub readonly is_picture: Bool = false,
  pub readonly latest: Fingerprint,

  // Where its next edit starts from.
  pub readonly story: Fingerprint,  // the version by which its latest story is found in the queue
  pub readonly baseline: Text,      // the wording from which its touch-ups add up
  touched_up: Text? = none,         // its latest wording, unless that's the baseline

  // What's needed to notice an edit back to an earlier version, and to keep a quote up to date.
  earlier: List<Version> = [],    // versions that were shown or unread at its last edit
  before_revision: Text? = none,  // the wording before the edit that its unread revision quotes
  is_undone: Bool = false,        // whether that revision has been undone

  pub readonly is_twin: Bool = false,  // whether `story` finds, or found, another post's story
}

// state.json keeps the names that earlier builds gave these fields.
pub Record is Json {
  story as "reported"
  baseline as "reported_wording"
  touched_up as "touched_up_wording"
  earlier as "told"
  before_revision as "revised_from"
}

data Version { fingerprint: Fingerprint, wording: Text }

// The record of an entry that has a story of its own, and no earlier versions.
pub fn record_of(arrival: Arrival) -> Record {
  Clues { id, link, title, published, is_picture, wording } = arrival.clues
  Record {
    id,
    link,
    title,
    published,
    is_picture,
    latest: arrival.fingerprint,
    story: arrival.fingerprint,
    baseline: wording,
  }
}

pub fn Record.with_twin_flag(take self, is_twin: Bool) -> Record { Record { ..self, is_twin } }

// Those of its latest version.
pub fn Record.clues(self) -> Clues {
  Clues {
    id: @id,
    link: @link,
    title: @title,
    published: @published,
    is_picture: @is_picture,
    wording: @wording(),
  }
}

// That of its latest version.
pub fn Record.wording(self) -> Str {
  if @touched_up is some(latest) { latest } else { @baseline }
}

// Those of its versions that a digest has shown. The one that it had most recently comes last.
pub fn Record.shown_wordings(self, queue: Backlog) -> List<Str> {
  var wordings = List<Str>()
  for version in @earlier {
    if version.fingerprint != @latest and queue.was_shown(version.fingerprint) {
      wordings.push(version.wording)
    }
  }

  if queue.was_shown(@latest) { wordings.push(@wording()) }
  wordings
}

// Returns its wording from before the edit that its unread revision quotes. That's none if the
// revision has been undone, or if this feed can't tell.
pub fn Record.wording_before(self, quote: Change) -> Text? {
  if @is_undone { return none }
  @before_revision else without_passage(@wording(), quote)
}

// This stands in for the earlier wording if a revision came from another feed or an earlier build.
fn without_passage(wording: Str, quote: Change) -> Text? {
  :added(passage) = quote else return none
  (head, tail) = wording.cut_text(passage)
  "{head} {try tail}"
}

// What an arrival does to its post's record.
pub type Step =
  | keep_story(baseline: Text)
  | go_back(baseline: Text)    // it keeps its story too, but that undoes an unread revision
  | start_story(before: Text)  // with the wording that the edit was measured from

// Returns the record to keep once the post has been listed as `now`. Without `keeps_wordings`, a
// copy of an unchanged post goes without the earlier wordings.
pub fn Record.after(
  self,
  take step: Step,
  now: Arrival,
  is_twin: Bool,
  keeps_wordings: Bool,
  queue: Backlog,
) -> Record {
  is_edited = now.fingerprint != @latest
  earlier = if is_edited {
    @versions_to_keep(queue)
  } else if keeps_wordings {
    @earlier
  } else {
    []
  }

  (baseline, goes_back) = match take step {
    :keep_story(wording) => (wording, false)
    :go_back(wording) => (wording, true)
    :start_story(before) => return Record { ..record_of(now), earlier, before_revision: before }
  }

  is_unread = queue.unread(@story) is not none
  Record {
    ..record_of(now),
    story: @story,
    touched_up: if now.clues.wording == baseline { none } else { now.clues.wording },
    baseline,
    earlier,
    before_revision: if is_unread and keeps_wordings { @before_revision } else { none },
    is_undone: is_unread and (@is_undone or goes_back),
    is_twin: is_twin or (is_unread and are_different_posts(@clues(), now.clues)),
  }
}

// Its versions that were shown, or that may yet be, since an unread story has them now.
fn Record.versions_to_keep(self, queue: Backlog) -> List<Version> {
  others = @earlier.filter(version => version.fingerprint != @latest)
  (others + [Version { fingerprint: @latest, wording: @wording() }]).filter(version => {
    queue.was_shown(version.fingerprint)
      or queue.unread(version.fingerprint)?.fingerprint == version.fingerprint
  })
}
