fn named(title: Str) -> Story { Story { fingerprint: stories.fingerprint("", title), title } }

fn backlog_of(titles: [Str]) -> Backlog {
  var backlog = Backlog.new()
  for title in titles { backlog.add(named(title)) }
  backlog
}

fn Backlog.next_titles(edit self, room: Size) -> Text {
  @next_digest(room).map(story => story.title).join(" ")
}

test "what doesn't fit carries over, ahead of later stories" {
  var backlog = backlog_of(["a", "b", "c"])
  expect backlog.next_titles(2) == "a b"
  backlog.add(named("d"))
  expect backlog.next_titles(5) == "c d"
  expect backlog.next_titles(5) == ""
}

test "a story can't join again, whether it's waiting or was shown" {
  var backlog = backlog_of(["a", "b", "a"])
  expect backlog.next_titles(1) == "a"
  backlog.add(named("a"))
  expect backlog.next_titles(5) == "b"
}

test "a later version keeps a waiting story's place, and only it counts as shown" {
  var backlog = backlog_of(["a", "b", "c"])
  _ = backlog.next_digest(1)
  expect backlog.position(named("a").fingerprint) is none
  expect backlog.position(named("b").fingerprint) == 0
  backlog.replace(0, named("b2"))
  expect backlog.next_titles(5) == "b2 c"
  expect backlog.was_shown(named("b2").fingerprint)
    and not backlog.has_story(named("b").fingerprint)
}

test "the version that a shown story was a touch-up of can't join again" {
  var backlog = backlog_of(["a"])
  backlog.replace(0, Story { ..named("a2"), original: named("a").fingerprint })
  expect backlog.next_titles(5) == "a2"
  backlog.add(named("a"))
  expect backlog.next_titles(5) == ""
}

test "a waiting story can't turn into one that has its own place" {
  var backlog = backlog_of(["a", "b", "c"])
  _ = backlog.next_digest(1)
  backlog.replace(0, named(each("a", "c")))
  expect backlog.next_titles(5) == "b c"
}

const today = Date { year: 2027, month: 3, day: 31 }

fn aged(title: Str, days: Int) -> Story { Story { ..named(title), day: today.plus_days(-days) } }

fn Backlog.shelved_titles(self) -> Text {
  @shelf.bundles.keys()
    .sorted()
    .map(number => "{number}{@shelf.bundles[number].story.title}")
    .join(" ")
}

test "catching up shelves the older stories in order, and the rest keep theirs" {
  var backlog = Backlog.new()
  for story in [aged("a", 4), aged("b", 3), named("c"), aged("d", 30), aged("e", -1)] {
    backlog.add(story)
  }

  backlog.catch_up(Int.max_value(), today)
  expect backlog.shelved_titles() == ""
  backlog.catch_up(3, today)
  expect backlog.shelved_titles() == "1a 2d" and backlog.next_titles(1) == "b"
  backlog.catch_up(0, today)
  expect backlog.shelved_titles() == "1a 2d"
  backlog.catch_up(none, today)
  expect backlog.shelved_titles() == "1a 2d 3c 4e" and backlog.next_titles(5) == ""
}

test "no version of a shelved story can join the queue, or take a waiting story's place" {
  var backlog = Backlog.new()
  for story in [aged("a", 9), aged("b", 0)] { backlog.add(story) }
  backlog.replace(0, aged("a2", 9))
  backlog.replace(1, aged("b2", 0))
  backlog.catch_up(1, today)
  version = named(each("a", "a2"))
  backlog.add(version)
  backlog.replace(0, version)
  expect backlog.next_titles(5) == "b2" and backlog.shelved_titles() == "1a2"
  expect backlog.was_shown(named("b2").fingerprint) and not backlog.was_shown(version.fingerprint)
}

test "every version of a story goes with it to the shelf and back" {
  var backlog = backlog_of(["a", "b"])
  backlog.replace(0, named("a2"))
  backlog.catch_up(none, today)
  backlog.unshelve([2, 1])
  backlog.catch_up(none, today)
  backlog.unshelve([4])
  expect ["a", "a2"].all(title => backlog.position(named(title).fingerprint) == 0)
  expect backlog.next_titles(5) == "a2" and backlog.shelved_titles() == "3b"
}
