// What the reader is shown about one entry.
import codec
import sha256
import time { Date }

// Stands for an entry's link and text.
pub type Fingerprint = distinct Text

pub fn fingerprint(link: Str, text: Str) -> Fingerprint {
  // The link's size marks where it ends. Half of the hash is plenty, and these are kept forever.
  hash = sha256.sha256("{link.size}:{link}{text}")
  Fingerprint(codec.hex(hash[..16]))
}

// The longest passage that an edit added or took out.
pub type Change = added(Text) | removed(Text)

pub data Story {
  fingerprint: Fingerprint,
  title: Text,
  link: Text = "",
  source: Text = "",  // the feed's name
  topic: Text = "",
  excerpt: Text = "",
  revision: Change? = none,       // none if the story is new
  day: Date? = none,              // none if it was queued before stories had days
  original: Fingerprint? = none,  // the version that it's a touch-up of
  // Its entry's id and date, which tell whose story it is if two posts have had its link and text.
  id: Text = "",
  published: Moment? = none,
}

pub type Days = Int where it >= 0, "must be a whole number from 0"

pub fn Story.is_older_than(self, days: Days, today: Date) -> Bool {
  claim result == (@day is some(day) and day.day_number() < today.day_number() - days)

  @day is some(day) and time.days_between(day, today) > days
}

expect fingerprint("a", "bc") != fingerprint("ab", "c")
