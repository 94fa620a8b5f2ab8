// Measures how two versions of a text differ, in words. Case, punctuation and spacing don't count.
import diff
import unicode
import ./stories { Change }

pub data Edit {
  kept: Size,
  added: Size,
  removed: Size,
  largest: Change? = none,  // none if the words are the same
}

// A word's place in its text, in bytes.
data Word { start: Size, end: Size }

// An edit is substantial if it changes a long sentence's worth of words, or a fifth of a short
// text. A replaced word counts once.
pub fn Edit.is_substantial(self) -> Bool {
  // Fixing a typo or two never brings a story back, and a new paragraph always does.
  claim if @added <= 2 and @removed <= 2 { not result }
  claim if @added >= 20 { result }

  changed = max(@added, @removed)
  changed >= 20 or (changed >= 3 and changed * 5 >= @kept + @removed)
}

// Whether most of the longer version is in the other one too.
pub fn Edit.is_mostly_same(self) -> Bool { @kept > max(@added, @removed) }

pub fn compare(before: Str, after: Str) -> Edit {
  old_words = words_of(before)
  new_words = words_of(after)
  var added = List<Size>(), removed = List<Size>()
  for change in diff.items(spellings(before, old_words), spellings(after, new_words)) {
    match change {
      :same(_, _) => {}
      :removed(at) => removed.push(at)
      :added(at) => added.push(at)
    }
  }

  // The reader would rather see what's there now, unless the edit is mainly a cut.
  largest: Change? = if removed.size > 2 * added.size {
    :removed(longest_passage(before, old_words, removed))
  } else if not added.is_empty() {
    :added(longest_passage(after, new_words, added))
  } else {
    none
  }

  Edit { kept: old_words.size - removed.size, added: added.size, removed: removed.size, largest }
}

// Returns the text of the longest run among `positions`, which are in order. A run goes on past a
// word or two, since a rewritten sentence usually keeps an "and" or a "the".
fn longest_passage(text: Str, words: [Word], positions: [Size]) -> Text {
  require not positions.is_empty()

  var start = positions[0], previous = positions[0], first = start, last = start
  for at in positions {
    if at - previous > 3 { start = at }
    if at - start > last - first {
      first = start
      last = at
    }

    previous = at
  }

  text[words[first].start..words[last].end]
}

fn spellings(text: Str, words: [Word]) -> List<Text> {
  words.map(word => unicode.lower(text[word.start..word.end]))
}

fn words_of(text: Str) -> List<Word> {
  var words = List<Word>(), is_in_word = false
  for (at, char) in unicode.char_indices(text) {
    end = at + char.utf8_size()
    match role_of(char) {
      :separator => is_in_word = false
      :whole_word => {
        words.push(Word { start: at, end })
        is_in_word = false
      }
      :letter if is_in_word => words[words.size - 1].end = end
      :letter => {
        words.push(Word { start: at, end })
        is_in_word = true
      }
    }
  }

  words
}

pub type Role = letter | whole_word | separator

// In scripts that are written without spaces, each character counts as a word.
pub fn role_of(char: Char) -> Role {
  if char.is_space() or unicode.is_punctuation_or_symbol(char) {
    :separator
  } else if unicode.script(char) is :han | :hiragana | :katakana | :thai | :lao | :khmer {
    :whole_word
  } else {
    :letter
  }
}
