const wednesday = Date { year: 2027, month: 1, day: 6 }

fn story(title: Str, topic: Str) -> Story {
  Story { fingerprint: stories.fingerprint("", title), title, topic, source: "Ann" }
}

test "stories are grouped by topic, and keep their order within it" {
  listed = [
    Story { ..story("Rye", "Food"), link: "https://ann.example/rye", excerpt: "knead ".repeat(14) },
    Story { ..story("Traits", "Code"), revision: :added("I was wrong") },
    Story { ..story("", "food"), revision: :removed("Add sugar") },
  ]
  expect Digest { number: 7, date: wednesday, stories: listed, carried_over: 4 }.text() == """
    Morning digest 7, Wednesday 6 January 2027
    1 new, 2 revised, 4 carried over.

    Food
    ====

    * Rye (Ann)
      https://ann.example/rye
      knead knead knead knead knead knead knead knead knead knead knead knead
      knead knead

    * [revised] Untitled (Ann)
      Removed: "Add sugar"

    Code
    ====

    * [revised] Traits (Ann)
      Added: "I was wrong"

    """
}

test "an empty digest says so" {
  expect Digest { number: 1, date: wednesday }.text()
    == "Morning digest 1, Wednesday 6 January 2027\nNothing new today.\n"
}

test "grouping loses no story and repeats none" (topics: List<Text>) {
  listed = List.filled_by(topics.size, at => story(at.zero_pad(6), topics[at]))
  expect by_topic(listed).flat_map(group => group).sorted_by(each_story => each_story.title[..])
    == listed
}

type Few = Int where 0 <= it <= 5

fn addresses(site: Str, count: Few) -> List<Text> {
  List.filled_by(count, at => "https://{site}.example/{"long/".repeat(10 * at)}feed")
}

test "every story, feed and lost digest that a digest is given is named once in its text" (
  topics: List<Few>,
  counts: [Few; 6],
  restored_behind: Few?,
  name: Text?,
  reason: Text,
) {
  trouble = Trouble { since: wednesday, reason }
  digest = Digest {
    number: 9,
    date: wednesday,
    stories: List.filled_by(topics.size, at => story("<story{at}>", "topic {topics[at]}")),
    failing: addresses("failing", counts[0])
      .map(address => FailingFeed { name: name else address, address, trouble, days_left: 2 }),
    postponed: addresses("postponed", counts[1]),
    left: addresses("left", counts[4]),
    unfollowed: addresses("unfollowed", counts[2]),
    undelivered: List.filled_by(counts[3], at => at + 1),
    restored_behind,
    newly_shelved: counts[5],
  }

  text = digest.text().words().list().join(" ")
  for told in digest.stories { expect text.count("* {told.title} (Ann)") == 1 }
  for feed in digest.failing {
    closing = if feed.name == feed.address { "" } else { ")" }
    expect text.count("{feed.address}{closing} has been failing since 2027-01-06") == 1
  }

  for address in digest.postponed { expect text.count("! {address} wasn't asked") == 1 }
  for address in digest.left { expect text.count("! {address} wasn't asked") == 1 }
  for address in digest.unfollowed { expect text.count("! {address} has left your settings") == 1 }
  for number in digest.undelivered { expect text.count("! Digest {number} may not have") == 1 }
  restoring = "! state.json was older than digest {restored_behind else 0}, so some stories may be"
  expect text.count(restoring) == if restored_behind is none { 0 } else { 1 }
  shelving =
    "! Shelved since the last digest: {counts[5]}. To list the shelf, run: morning-digest shelf"
  expect text.ends_with(shelving) == (counts[5] > 0)
}

test "a shelved story has one line, however long it is" {
  title = "long ".repeat(30) + "story"
  expect shelf([(12, Story { ..story(title, "Food"), link: "/rye", day: wednesday })])
    == "12 2027-01-06 {title} (Ann) /rye\n"
}
