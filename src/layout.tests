const wednesday = Date { year: 2027, month: 1, day: 6 }

fn story(title: Str, topic: Str) -> Story {
  Story { fingerprint: stories.fingerprint("", title), title, topic, source: "Ann" }
}

test "stories are grouped by topic, and keep their order within it" {
  listed = [
    Story { ..story("Rye", "Food"), link: "https://ann.example/rye", excerpt: "knead ".repeat(14) },
    Story { ..story("Traits", "Code"), revision: :added("I was wrong") },
    Story { ..story("", "food"), revision: :removed("Add sugar") },
  ]
  expect Digest { number: 7, date: wednesday, stories: listed, carried_over: 4 }.text() == """
    Morning digest 7, Wednesday 6 January 2027
    1 new, 2 revised, 4 carried over.

    Food
    ====

    * Rye (Ann)
      https://ann.example/rye
      knead knead knead knead knead knead knead knead knead knead knead knead
      knead knead

    * [revised] Untitled (Ann)
      Removed: "Add sugar"

    Code
    ====

    * [revised] Traits (Ann)
      Added: "I was wrong"

    """
}

test "an empty digest says so" {
  expect Digest { number: 1, date: wednesday }.text()
    == "Morning digest 1, Wednesday 6 January 2027\nNothing new today.\n"
}

test "grouping loses no story and repeats none" (topics: List<Text>) {
  listed = List.filled_by(topics.size, at => story(at.zero_pad(6), topics[at]))
  expect by_topic(listed).flat_map(group => group).sorted_by(each_story => each_story.title[..])
    == listed
}
