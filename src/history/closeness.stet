// How much an entry resembles a remembered post.
import ../edits
import ./clues { Clues, are_different_posts, dates_differ }
import ./records { Record }

// `votes` is how many of the id, the link, the title and the wording agree.
pub data Closeness { likeness: Likeness, votes: Size }

// How two wordings compare, from the least alike to the most.
pub type Likeness = different | alike | identical

// Returns none unless these resemble each other enough to be one post.
//
// Two of the id, the link, the title and the wording have to agree. If the dates differ it takes
// three, so that this week's "Open thread" isn't taken for last week's. If the ids differ as well,
// nothing is enough, since today's forecast may be yesterday's but for one number.
pub fn closeness_of(was: Record, now: Clues) -> Closeness? {
  // An id and a link are never enough to hide an entry, since a renumbered feed hands them on.
  claim result is none
    or (was.title == now.title and not now.title.is_empty())
    or was.baseline == now.wording
    or was.wording() == now.wording
    or are_alike(was.baseline, now.wording)

  // Renumbering alone never makes these fields disagree.
  claim if was.title == now.title
      and (was.baseline == now.wording or was.wording() == now.wording)
      and was.published == now.published {
    result is not none
  }

  if are_different_posts(was.clues(), now) { return none }

  likeness = likeness_of(was, now.wording)
  is_alike = likeness is not :different
  has_same_title = was.title == now.title and (likeness is :identical or not now.title.is_empty())

  // An id and a link may be one number, which a renumbered feed gives to another entry.
  if not (is_alike or has_same_title) { return none }

  votes = [
    not now.id.is_empty() and was.id == now.id,
    not now.link.is_empty() and was.link == now.link,
    has_same_title,
    is_alike,
  ].count(agrees => agrees)
  votes_needed = if dates_differ(was.published, now.published) { 3 } else { 2 }
  if votes >= votes_needed { Closeness { likeness, votes } } else { none }
}

fn likeness_of(was: Record, wording: Str) -> Likeness {
  if was.baseline == wording or was.wording() == wording { return :identical }
  if are_alike(was.baseline, wording) { :alike } else { :different }
}

// The sizes come first, so that one huge old entry isn't compared in full with each new one.
fn are_alike(before: Str, after: Str) -> Bool {
  before.size <= 4 * after.size and edits.compare(before, after).is_mostly_same()
}
