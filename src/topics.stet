// Chooses the heading that a story goes under.
import json { Json }
import unicode
import ./edits
import ./feeds { Entry }

pub type Label = Text where not it.is_blank(), "can't be blank"

pub data Topic is Json { name: Label, keywords: List<Label> }

// The reader's own choices come before the author's.
pub fn choose(entry: Entry, topics: [Topic], feed_topic: Str?) -> Text {
  for topic in topics {
    if topic.keywords.any(keyword => is_about(entry, keyword)) { return topic.name }
  }

  feed_topic else entry.categories.first() else "Other"
}

// The body isn't searched, since a long post mentions many things in passing.
fn is_about(entry: Entry, keyword: Str) -> Bool {
  mentions(entry.title, keyword) or entry.categories.any(category => mentions(category, keyword))
}

// Whether the text has the keyword in any case, and not just as a part of a longer word.
fn mentions(text: Str, keyword: Str) -> Bool {
  lower = unicode.name_key(text)
  sought = unicode.name_key(keyword)

  // In a script without spaces, a word's edge needs no separator.
  edges = sought.char_list()
  may_follow_a_letter = edges.first() is some(first) and stands_alone(first)
  may_precede_a_letter = edges.last() is some(last) and stands_alone(last)
  var is_in_word = false
  for (at, char) in unicode.char_indices(lower) {
    if (may_follow_a_letter or not is_in_word)
        and lower[at..].strip_prefix(sought) is some(after)
        and (may_precede_a_letter
          or unicode.split_prefix_where(after, continues_word).0.is_empty()) {
      return true
    }

    is_in_word = continues_word(char)
  }

  false
}

fn continues_word(char: Char) -> Bool { edits.role_of(char) is :letter }

fn stands_alone(char: Char) -> Bool { edits.role_of(char) is :whole_word }
