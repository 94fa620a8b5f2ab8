// Builds the story that an entry would get.
import time { Date }
import unicode
import ./feeds { Entry }
import ./history/judging { Verdict }
import ./rounds { Morning }
import ./stories { Story }

const excerpt_columns = 220

// `source` is the feed's name.
pub fn story_of(
  entry: Entry,
  verdict: Verdict,
  source: Str,
  topic: Str,
  morning: Morning,
) -> Story {
  Story {
    fingerprint: entry.fingerprint(),
    title: entry.title,
    link: entry.link,
    source,
    topic,
    excerpt: shortened(entry.text),
    revision: match verdict {
      :revised(_, change) => change
      :parted(change) => change
      else => none
    },
    day: if verdict is :new { day_of(entry, morning) } else { morning.today },
    id: entry.id,
    published: entry.published,
  }
}

fn day_of(entry: Entry, morning: Morning) -> Date {
  match entry.published {
    some(date) if date <= morning.now => morning.local.to_local(date).date
    else => morning.today
  }
}

// Cuts a text down to an excerpt. The limit on bytes is for characters that take up no columns.
pub fn shortened(text: Str) -> Text {
  unicode.truncate(text.first_bytes(20 * excerpt_columns), excerpt_columns)
}
