import ./samples { prose }

test "case, punctuation and spacing aren't changes" {
  expect compare("It's done -- at last", "IT’S done—at last!")
    == Edit { kept: 5, added: 0, removed: 0 }
}

test "twenty words are substantial in a text of any length" {
  long = prose("w", 1000)
  expect not compare(long, "{long} {prose("x", 19)}").is_substantial()
  expect compare(long, "{long} {prose("x", 20)}").is_substantial()
  expect compare("{long} {prose("x", 20)}", long).is_substantial()
}

test "in a short text, it takes a fifth and at least three words" {
  expect compare("{prose("w", 12)} a b c", "{prose("w", 12)} x y z").is_substantial()
  expect not compare("{prose("w", 13)} a b c", "{prose("w", 13)} x y z").is_substantial()
  expect not compare("teh edn", "the end").is_substantial()
}

test "the longest passage is quoted as it was written" {
  before = "We met on Monday and talked for an hour."
  after = "We all met on Monday and talked for an hour. Update: Ann, sadly, left."
  expect compare(before, after).largest == :added("Update: Ann, sadly, left")
  expect compare(after, before).largest == :removed("Update: Ann, sadly, left")
}

test "one changed character in Japanese is a touch-up" {
  change = compare("今日は良い天気です。", "今日は悪い天気です。")
  expect change == Edit { kept: 8, added: 1, removed: 1, largest: :added("悪") }
  expect change.is_mostly_same() and not change.is_substantial()
}

test "every word is accounted for" (before: Text, after: Text) {
  change = compare(before, after)
  expect change.kept + change.added == words_of(after).size
  expect (change.largest is none) == (change.added + change.removed == 0)
}
