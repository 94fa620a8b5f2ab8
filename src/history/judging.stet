// Decides what an edit to a remembered post means for the reader, and for the post's record.
import ../backlog { Backlog }
import ../edits
import ../stories { Change, Fingerprint }
import ./clues { Arrival }
import ./pictures
import ./records { Record, Step }

// A `story` is the version by which the post's latest story is found in the queue.
pub type Verdict =
  | unchanged
  | new
  | touched_up(story: Fingerprint, Quote)
  | revised(story: Fingerprint, Change)
  | reverted  // edited to what a digest has shown, give or take a touch-up
  // A twin has been edited, and needs a story of its own. With no Change, it's new to the reader.
  | parted(Change?)

// What a touch-up does to the quote of its post's story, if that's an unread revision.
pub type Quote = corrected(Change) | kept

pub data Judgment { verdict: Verdict, step: Step }

pub fn judge(was: Record, now: Arrival, is_twin: Bool, queue: Backlog) -> Judgment {
  claim result.verdict is not :new
    and (result.verdict is :unchanged) == (was.latest == now.fingerprint)
  claim if result.verdict is :touched_up(story, _) | :revised(story, _) {
    story == was.story and not is_twin
  }

  if was.latest == now.fingerprint {
    Judgment { verdict: :unchanged, step: :keep_story(was.baseline) }
  } else if is_twin {
    judge_twin(was, now, queue)
  } else if pictures.gains_description(was.clues(), now.clues) {
    judge_description(was, now, queue)
  } else {
    judge_edit(was, now, queue)
  }
}

// An edit to a post that has its own story.
fn judge_edit(was: Record, now: Arrival, queue: Backlog) -> Judgment {
  // Once its story has been read, an edit is measured from what the reader was shown.
  shown = was.shown_wordings(queue)
  is_read = queue.unread(was.story) is none
  baseline = if is_read and shown.last() is some(last) { last } else { was.baseline[..] }
  change = substantial_change(baseline, now) else {
    verdict: Verdict = :touched_up(was.story, requote(was, now, queue))
    return Judgment { verdict, step: :keep_story(baseline) }
  }

  // A waiting story is shown anyway, so it follows every edit.
  is_waiting = queue.position(was.story) is not none
  if not is_waiting and gone_back_to(shown, baseline, now) is some(wording) {
    return reverted_to(wording)
  }

  with_story(:revised(was.story, change), baseline, now, queue)
}

// A twin has no story to update, so all that matters is what the reader has been shown of it.
fn judge_twin(was: Record, now: Arrival, queue: Backlog) -> Judgment {
  shown = was.shown_wordings(queue)
  baseline = shown.last() else return with_story(:parted(none), was.baseline, now, queue)
  change = substantial_change(baseline, now) else return reverted_to(baseline)
  if gone_back_to(shown, baseline, now) is some(wording) { return reverted_to(wording) }
  with_story(:parted(change), baseline, now, queue)
}

// A picture's description is news if it was shown without it, and otherwise only fills in its
// story.
fn judge_description(was: Record, now: Arrival, queue: Backlog) -> Judgment {
  description = now.clues.wording
  if queue.unread(was.story) is none {
    with_story(:revised(was.story, :added(description)), "", now, queue)
  } else {
    Judgment { verdict: :touched_up(was.story, :kept), step: :keep_story(description) }
  }
}

// For an edit that's worth a story. A version that's covered can't have another, so then the record
// stays with its last story, which may still be unread.
fn with_story(take verdict: Verdict, before: Str, now: Arrival, queue: Backlog) -> Judgment {
  is_covered = queue.was_covered(now.fingerprint)
  Judgment {
    verdict,
    step: if is_covered { :go_back(now.clues.wording) } else { :start_story(before) },
  }
}

fn reverted_to(wording: Str) -> Judgment {
  Judgment { verdict: :reverted, step: :go_back(wording) }
}

// Returns the latest of the shown wordings that `now` is no more than a touch-up of. The baseline
// has been compared already.
fn gone_back_to(shown: [Str], baseline: Str, now: Arrival) -> Str? {
  for wording in reverse shown {
    if wording != baseline and substantial_change(wording, now) is none { return wording }
  }

  none
}

fn substantial_change(before: Str, now: Arrival) -> Change? {
  change = edits.compare(before, now.clues.wording)
  if change.is_substantial() { change.largest } else { none }
}

// A quote is only corrected if the post still has the edit that it's from.
fn requote(was: Record, now: Arrival, queue: Backlog) -> Quote {
  quote = queue.unread(was.story)?.revision else return :kept
  before = was.wording_before(quote) else return :kept
  :corrected(edits.compare(before, now.clues.wording).largest else return :kept)
}
