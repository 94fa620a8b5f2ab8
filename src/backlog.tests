fn named(title: Str) -> Story { Story { fingerprint: stories.fingerprint("", title), title } }

fn backlog_of(titles: [Str]) -> Backlog {
  var backlog = Backlog.new()
  for title in titles { backlog.add(named(title)) }
  backlog
}

fn Backlog.next_titles(edit self, room: Size) -> Text {
  @next_digest(room).map(story => story.title).join(" ")
}

test "what doesn't fit carries over, ahead of later stories" {
  var backlog = backlog_of(["a", "b", "c"])
  expect backlog.next_titles(2) == "a b"
  backlog.add(named("d"))
  expect backlog.next_titles(5) == "c d"
  expect backlog.next_titles(5) == ""
}

test "a story can't join again, whether it's waiting or was shown" {
  var backlog = backlog_of(["a", "b", "a"])
  expect backlog.next_titles(1) == "a"
  backlog.add(named("a"))
  expect backlog.next_titles(5) == "b"
}

test "a later version keeps a waiting story's place, and both count as shown" {
  var backlog = backlog_of(["a", "b", "c"])
  _ = backlog.next_digest(1)
  expect backlog.position(named("a").fingerprint) is none
  expect backlog.position(named("b").fingerprint) == 0
  backlog.replace(0, named("b2"))
  expect backlog.next_titles(5) == "b2 c"
  expect ["b", "b2"].all(title => backlog.was_shown(named(title).fingerprint))
}

test "a waiting story can't turn into one that has its own place" {
  var backlog = backlog_of(["a", "b", "c"])
  _ = backlog.next_digest(1)
  backlog.replace(0, named(each("a", "c")))
  expect backlog.next_titles(5) == "b c"
}
