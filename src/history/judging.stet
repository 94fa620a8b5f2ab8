// Decides what an edit to a remembered post means for the reader, and what to remember of it.
import ../backlog { Backlog }
import ../edits
import ../stories { Change, Fingerprint }
import ./clues { Arrival, are_different_posts }
import ./pictures { gains_description }
import ./records { Record, Version, record_of }

// The fingerprints are those of the version that was last reported.
pub type Verdict =
  | unchanged
  | new
  | touched_up(Fingerprint, Change?)  // with the quote that an unread revision should now have
  | revised(Fingerprint, Change)
  | already_seen  // changed to what a digest has shown, give or take a touch-up
  // Changed from a link and text that were another post's too. With no Change, it's new to the
  // reader.
  | parted(Change?)

// Returns what has become of a remembered entry, and the record to keep of it.
pub fn update(
  was: Record,
  now: Arrival,
  is_twin: Bool,
  keeps_wordings: Bool,
  queue: Backlog,
) -> (Verdict, Record) {
  is_edited = was.latest != now.fingerprint
  told = if is_edited { was.told_versions(queue) } else if keeps_wordings { was.told } else { [] }
  (verdict, baseline) = judge(was, now, told, is_twin, queue)
  is_revised = verdict is :revised(_, _) | :parted(_)

  // Going back to a version that was seen makes no story, and an earlier one may be waiting.
  if is_revised and not queue.was_covered(now.fingerprint) {
    return (verdict, Record { ..record_of(now), told, revised_from: baseline })
  }

  is_unread = queue.unread(was.reported) is not none
  is_reworded = not is_revised and now.clues.wording != baseline
  kept = Record {
    ..record_of(now),
    reported: was.reported,
    reported_wording: if is_revised { now.clues.wording } else { baseline },
    touched_up_wording: if is_reworded { now.clues.wording } else { none },
    told,
    revised_from: if is_unread and keeps_wordings { was.revised_from } else { none },
    is_undone: is_unread and (was.is_undone or verdict is not :unchanged | :touched_up(_, _)),
    is_twin: is_twin or (is_unread and are_different_posts(was.clues(), now.clues)),
  }

  (verdict, kept)
}

// Also returns the wording that the edit was measured from.
fn judge(
  was: Record,
  now: Arrival,
  told: [Version],
  is_twin: Bool,
  queue: Backlog,
) -> (Verdict, Text) {
  claim result.0 is not :new and (result.0 is :unchanged) == (was.latest == now.fingerprint)
  claim if result.0 is :touched_up(earlier, _) | :revised(earlier, _) {
    earlier == was.reported and not is_twin
  }

  if was.latest == now.fingerprint { return (:unchanged, was.reported_wording) }

  shown = told.filter(version => queue.was_shown(version.fingerprint))
  if is_twin and shown.is_empty() { return (:parted(none), was.reported_wording) }

  is_read = is_twin or queue.unread(was.reported) is none
  if gains_description(was.clues(), now.clues) and not is_twin {
    if is_read {
      return (:revised(was.reported, :added(now.clues.wording)), "")
    }

    return (:touched_up(was.reported, none), now.clues.wording)
  }

  // Once its story has been read, an edit is measured from what the reader was shown.
  baseline = if is_read and shown.last() is some(last) {
    last.wording
  } else {
    was.reported_wording
  }

  change = substantial_change(baseline, now) else {
    if is_twin { return (:already_seen, baseline) }
    return (:touched_up(was.reported, requote(was, now, queue)), baseline)
  }

  // A waiting story is shown anyway, so it follows every edit.
  if is_read or queue.position(was.reported) is none {
    for version in reverse shown {
      if version.wording != baseline and substantial_change(version.wording, now) is none {
        return (:already_seen, version.wording)
      }
    }
  }

  (if is_twin { :parted(change) } else { :revised(was.reported, change) }, baseline)
}

// Returns none unless the post has an unread revision, whose edit hasn't been undone.
fn requote(was: Record, now: Arrival, queue: Backlog) -> Change? {
  if was.is_undone { return none }
  story = try queue.unread(was.reported)
  quote = try story.revision
  before = try (was.revised_from else without_passage(was.wording(), quote))
  edits.compare(before, now.clues.wording).largest
}

// This stands in for the earlier wording if a revision came from another feed or an earlier build.
fn without_passage(wording: Str, quote: Change) -> Text? {
  :added(passage) = quote else return none
  (head, tail) = wording.cut_text(passage)
  "{head} {try tail}"
}

fn substantial_change(before: Str, now: Arrival) -> Change? {
  change = edits.compare(before, now.clues.wording)
  if change.is_substantial() { change.largest } else { none }
}
