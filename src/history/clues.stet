// What a post is recognized by, whether a feed has just listed it or it's remembered.
import ../feeds { Entry }
import ../stories { Fingerprint }

// These borrow from an entry or a record. A text that the feed didn't give is empty.
pub data Clues {
  id: Str,
  link: Str,
  title: Str,
  published: Moment?,
  is_picture: Bool,
  wording: Str,
}

// An entry that has just been read.
pub data Arrival { fingerprint: Fingerprint, clues: Clues }

pub fn arrival_of(entry: Entry) -> Arrival {
  clues = Clues {
    id: entry.id,
    link: entry.link,
    title: entry.title,
    published: entry.published,
    is_picture: entry.is_picture,
    wording: if entry.text.is_empty() { entry.title } else { entry.text },
  }

  Arrival { fingerprint: entry.fingerprint(), clues }
}

// What a post can still be recognized by when both its title and its wording have changed.
pub data Stamp { id: Str, link: Str, published: Moment }

pub fn Clues.stamp(self) -> Stamp? {
  if @id.is_empty() or @link.is_empty() { return none }
  Stamp { id: @id, link: @link, published: try @published }
}

// All that there is to go by when a title-only post, such as a picture, is renumbered.
pub data TitleAndDate { title: Str, published: Moment? }

pub fn Clues.title_and_date(self) -> TitleAndDate {
  TitleAndDate { title: @title, published: @published }
}

pub fn Clues.is_title_only(self) -> Bool { @wording == @title }

pub fn are_different_posts(one: Clues, other: Clues) -> Bool {
  ids_differ(one.id, other.id) and dates_differ(one.published, other.published)
}

pub fn ids_differ(one: Str, other: Str) -> Bool {
  not one.is_empty() and not other.is_empty() and one != other
}

pub fn dates_differ(one: Moment?, other: Moment?) -> Bool {
  one is not none and other is not none and one != other
}
