// Earlier builds didn't read a picture's description, so their records have it as title-only. This
// lets such a record be recognized once the description is read.
import ./clues { Clues }

// Whether these may be one picture, as an earlier build read it and with the description that it
// left out.
pub fn gains_description(was: Clues, now: Clues) -> Bool {
  now.is_picture
    and not was.is_picture
    and was.is_title_only()
    and not now.is_title_only()
    and was.title == now.title
    and was.published == now.published
}

// Returns `now` as it would have been read by the build that read `was`.
pub fn read_as_before(was: Clues, now: Clues) -> Clues {
  claim result == now
    or (gains_description(was, now) and result == Clues { ..now, wording: now.title })

  if gains_description(was, now) { Clues { ..now, wording: now.title } } else { now }
}
