import zone { Zone }
import ./feeds { Feed }
import ./samples { prose }

const start = Moment.from_seconds(1_800_000_000)
const morning = morning_after(0s)

fn morning_after(delay: Duration) -> Morning {
  Morning { now: start + delay, today: time.date(start + delay), local: Zone.new_utc() }
}

fn post(title: Str, hours_ago: Int? = none, words: Size = 100) -> Entry {
  published = hours_ago.map(hours => start - 1h * hours)
  Entry { link: "https://blog.example/{title}", title, text: prose(title, words), published }
}

fn listing(address: Str, entries: List<Entry>) -> Reply {
  Reply {
    feed: Subscription { address },
    answer: :fetched(Feed { title: "", entries }, Validators {}),
  }
}

fn turning_away(address: Str, pause: Duration?) -> Reply {
  Reply { feed: Subscription { address }, answer: :turned_away("busy", pause) }
}

fn State.hear(edit self, replies: [Reply], after: Duration = 0s) {
  @follow(replies.map(reply => reply.feed))
  _ = @take_in(replies, [], morning_after(after))
}

// Most tests have just one feed, whose address is "one". Here it lists these entries.
fn State.read(edit self, entries: List<Entry>, after: Duration = 0s) {
  @hear([listing("one", entries)], after)
}

// Returns the state once that feed has listed these entries, and a digest has shown them.
fn having_shown(entries: List<Entry>) -> State {
  var state = State.new()
  state.read(entries)
  _ = state.next_titles()
  state
}

fn State.next_stories(edit self, room: Size) -> List<Story> {
  @next_digest(room, morning, [], Archive {}).stories
}

// A revised story has a star.
fn State.next_titles(edit self, room: Size = 99) -> Text {
  @next_stories(room)
    .map(story => if story.revision is none { story.title } else { "{story.title}*" })
    .join(" ")
}

fn State.shelve_all(edit self) { _ = @catch_up(none, morning.today) }

fn State.put_all_back(edit self) { _ = @unshelve(@queue.shelf.bundles.keys()) }

fn State.shelved_titles(self) -> Text {
  @queue.shelf.listing().map(((_, story)) => story.title).join(" ")
}

// ## The order of the queue

test "a morning's stories queue oldest first, behind those that were carried over" {
  var state = State.new()
  state.hear([
    listing("one", [post("e"), post("d"), post("b", 5)]),
    listing("two", [post("f", -9000), post("a", 9), post("c", 1)]),
  ])
  expect state.next_titles(2) == "a b"
  state.hear([listing("three", [post("ancient", 9000)])])
  expect state.next_titles() == "c d e f ancient"
}

test "stories of the same age follow the order of the settings" {
  var state = State.new()
  state.follow([Subscription { address: "one" }, Subscription { address: "two" }])
  _ = state.take_in([listing("two", [post("b")]), listing("one", [post("a")])], [], morning)
  expect state.next_titles() == "a b"
}

// ## Entries that mustn't be new again

test "a post in two feeds is shown once, even if one has only a summary" {
  var state = State.new()
  state.hear([listing("one", [post("a", 1)]), listing("two", [post("a", 1, each(10, 100))])])
  expect state.next_titles() == "a"
  state.hear([listing("three", [post("a", 1, 20)])])
  expect state.next_titles() == ""
}

test "posts that only share a link are different ones, in two feeds or in one" {
  first = post("a", 1)
  other = Entry { ..first, text: prose("b", 100) }
  (earlier, later) = each(
    (first, Entry { ..other, title: "b" }),
    (first, Entry { ..other, published: start }),
    (Entry { ..first, title: "" }, Entry { ..other, title: "" }),
  )

  var state = State.new()
  state.hear([listing("one", [earlier]), listing("two", [later])])
  expect state.queue.waiting.size == 2
  state.hear([listing("three", [post("c"), Entry { ..post("c"), text: prose("d", 100) }])])
  expect state.queue.waiting.size == 4
}

test "a touched-up entry with no title doesn't come back when another feed carries it" {
  var state = State.new()
  first = Entry { ..post("a"), title: "" }
  touched_up = Entry { ..post("a", words: 101), title: "" }
  state.read([first])
  expect state.next_stories(9).size == 1
  if each(true, false) { state.read([touched_up]) }
  state.hear([listing("two", [touched_up]), listing("one", [touched_up])])
  expect state.queue.waiting == []
}

test "a touched-up entry doesn't come back when its feed lists it twice" {
  var state = having_shown([post("a")])
  state.read([post("a", words: 101), post("a", words: 101)])
  expect state.next_titles() == ""
}

test "an entry that its feed has forgotten still isn't new again" {
  var state = State.new()
  state.read([post("a")])
  for stem in ["p", "q"] {
    state.read(List.filled_by(200, i => post("{stem}{i}x", words: 2)))
  }

  expect not state.feed("one").past.repost_keys().any(key => key.title == "a")
  _ = state.next_titles(999)
  state.read([post("a")])
  expect state.next_titles() == ""
}

test "touched-up entries don't come back after their long feed is empty for a morning" {
  var state = State.new()
  counts = [(150, 10), (150, 11), (0, 11), (150, 11)].map(((size, words)) => {
    state.read(List.filled_by(size, at => post("p{at}x", 1, words)))
    state.next_stories(999).size
  })

  expect counts == [150, 0, 0, 0]
}

// ## Sites' pauses

// Whether a run with --retry would ask this feed.
fn State.would_retry(self, address: Str, after: Duration) -> Bool {
  not @due([Subscription { address }], morning_after(after), true).is_empty()
}

test "a server's request for a pause is rounded up to days" {
  var state = State.new()
  state.hear([turning_away("one", 97h)])
  expect state.feed("one").schedule.wait == 5
}

test "a site is left for as long as it asks, or for an hour if it doesn't say" {
  asked_for: Duration? = each(none, 2m, 720h)
  pause = asked_for else 1h
  var state = State.new()
  state.hear([turning_away("one", asked_for)])
  expect not state.would_retry("one", 0s) and not state.would_retry("one", pause - 1s)
  expect state.would_retry("one", pause)
}

test "a run with the clock far ahead doesn't silence a site" {
  var state = State.new()
  state.hear([turning_away("one", 1h)], after: each(720h, 24h * 9000))
  expect state.would_retry("one", 0s)
}

test "a pause from a wrong clock doesn't begin when the calendar catches up" {
  var state = State.new()
  state.hear([turning_away("one", 1h)], after: 24h * 365)
  state.read([])
  expect state.would_retry("one", 24h * 350)
}

// ## Feeds' schedules and names

test "a feed that keeps answering 'unchanged' is asked less often" {
  var state = State.new()
  state.read([post("a")])
  state.hear([Reply { feed: Subscription { address: "one" }, answer: :unchanged }], after: 24h * 12)
  expect state.feed("one").schedule.pace == 3
}

test "only new entries count as posts when a feed's pace is learned" {
  var state = State.new()
  edited_words = each(101, 150)  // touched up, or revised
  state.read([post("a")])
  state.read([post("a", words: edited_words)], after: 24h * 20)
  expect state.feed("one").schedule.pace == 5  // a quarter of its silence
  state.read([post("b")], after: 24h * 28)
  state.read([post("c")], after: 24h * 32)
  expect state.feed("one").schedule.pace == 2  // half of the shorter gap
}

test "a failing feed's notice counts down to its next request" {
  var state = State.new()
  state.hear([turning_away("one", 120h)])
  expect state.next_digest(1, morning_after(48h), [], Archive {}).failing
      .map(feed => feed.days_left)
    == [3]
}

test "a feed goes by its latest title, or else by its address" {
  var state = State.new()
  names = ["", "Ann", "", "Annie"].map(title => {
    answer: Answer = :fetched(Feed { title, entries: [] }, Validators {})
    state.hear([Reply { feed: Subscription { address: "one" }, answer }])
    state.feed("one").name
  })

  expect names == ["one", "Ann", "Ann", "Annie"]
}

// ## A story's day. `start` is 08:00 UTC on 15 January 2027.

fn State.days(self) -> Text {
  @queue.waiting.map(story => story.day.map(day => "{day}") else "undated").join(" ")
}

test "a story's day is its entry's date in the reader's time zone" {
  (zone_name, days) = each(("UTC0", "2027-01-13 2027-01-14"), ("EAST-9", "2027-01-14 2027-01-14"))
  local = zone.parse_posix(zone_name) else panic("it's a valid zone")
  reply = listing("one", [post("b", 32), post("a", 33)])
  var state = State.new()
  state.follow([reply.feed])
  _ = state.take_in([reply], [], Morning { ..morning, local })
  expect state.days() == days
}

test "a revision, and an entry with no date or a future one, have the day of the run" {
  var state = having_shown([post("a", 9000)])
  state.read([post("c", -9000), post("b"), post("a", 9000, 150)], after: 48h)
  expect state.days() == "2027-01-17 2027-01-17 2027-01-17"
}

test "no edit changes a waiting story's day" {
  var state = State.new()
  state.read([post("b"), post("a", 48)])
  words = each(101, 150)
  state.read([post("b", words: words), post("a", 1, words)], after: 72h)
  expect state.queue.waiting[0].fingerprint == post("a", 1, words).fingerprint()
  expect state.days() == "2027-01-13 2027-01-15"
}

test "a story that was saved without a day stays undated, even if it's edited" {
  var state = State.new()
  state.read([post("a", 48)])
  state = json.decode_saved<State>(json.encode(state).replace(`,"day":"2027-01-13"`, ""))
  state.read([post("a", 48, each(100, 101, 150))])
  expect state.days() == "undated"
}

test "the earliest date can be saved as a story's day, even west of Greenwich" {
  local = zone.parse_posix("WEST+12") else panic("it's a valid zone")
  published = Date { year: 0, month: 1, day: 1 }.start_of_day()
  reply = listing("one", [Entry { ..post("a"), published }])
  var state = State.new()
  state.follow([reply.feed])
  _ = state.take_in([reply], [], Morning { ..morning, local })
  expect json.decode_saved<State>(json.encode(state)).days() == "0000-01-01"
}

// ## When a shelved post changes

fn State.shelf_lines(self) -> List<Text> {
  layout.shelf(@queue.shelf.listing()).lines().map(line => Text(line))
}

test "a shelved post that's moved or touched up is updated under its number and day" {
  var state = State.new()
  state.read([post("a")])
  state.shelve_all()
  state.read([Entry { ..post("a"), link: "moved" }], after: 24h)
  expect state.shelf_lines() == ["1 2027-01-15 a (one) moved"]
  state.read([Entry { ..post("a", words: 101), link: "moved", title: "A" }], after: 48h)
  expect state.shelf_lines() == ["1 2027-01-15 A (one) moved"] and state.next_titles() == ""
}

test "a shelved post isn't queued when another feed carries it" {
  var state = State.new()
  state.read([post("a", 1)])
  state.shelve_all()
  state.hear([listing("two", [post("a", 1, each(10, 100))])])
  expect state.next_titles() == "" and state.queue.shelf.bundles.size == 1
}

test "a substantial edit takes a story off the shelf, with that run's day and its own label" {
  var state = having_shown([post("a", 200)])
  state.read([post("b", 100), post("a", 200, 150)])
  state.shelve_all()
  state.hear([listing("two", [post("waiting")])])
  edited = [post("b", 100, 150), post("c", 150), post("a", 200, 200)]
  state.read(edited, after: 24h)
  expect state.days() == "2027-01-15 2027-01-16 2027-01-09 2027-01-16"
  expect state.next_titles() == "waiting a* c b" and state.queue.shelf.bundles.is_empty()
}

test "touch-ups of a shelved post add up" {
  var state = State.new()
  state.read([post("a")])
  state.shelve_all()
  shown = [110, 119, 120].map(words => {
    state.read([post("a", words: words)])
    state.next_titles()
  })

  expect shown == ["", "", "a"]
}

test "an edit that was shelved stays there when a second feed catches up with it" {
  var state = State.new()
  state.hear([listing("one", [post("a")]), listing("two", [post("a")])])
  if each(true, false) { _ = state.next_titles() }
  state.read([post("a", words: 150)])
  state.shelve_all()
  state.hear([listing("two", [post("a", words: 150)])])
  expect state.next_titles() == "" and state.queue.shelf.bundles.size == 1
}

test "an edit that two feeds carry takes a story off the shelf once" {
  var state = State.new()
  state.hear([listing("one", [post("a")]), listing("two", [post("a")])])
  state.shelve_all()
  state.hear([listing("one", [post("a", words: 150)]), listing("two", [post("a", words: 150)])])
  expect state.next_titles() == "a" and state.queue.shelf.bundles.is_empty()
}

// ## Starting a feed from now

fn starting(address: Str, start_days: Days, entries: List<Entry>) -> Reply {
  Reply { ..listing(address, entries), feed: Subscription { address, start_days } }
}

test "old stories are shelved in the order in which they'd have been queued" {
  var state = State.new()
  state.hear([
    starting("one", 0, [post("future", -9000), post("today", 8), post("c", 50), post("b", 50)]),
    starting("two", 0, [post("yesterday", 9), post("a", 99), post("d", 50)]),
  ])
  expect state.shelved_titles() == "a b c d yesterday" and state.next_titles() == "today future"
}

test "shelved stories teach their feed's pace" {
  var state = State.new()
  state.hear([starting("one", 0, [post("c", 24), post("b", 24 * 9), post("a", 24 * 17)])])
  expect state.shelved_titles() == "a b c" and state.feed("one").schedule.pace == 4
}

test "only a feed's first good answer shelves anything, even if it's empty" {
  var state = State.new()
  state.hear([starting("one", 0, [])])
  state.hear([each(turning_away("one", 1h), listing("two", []))])
  state.hear([starting("one", 0, [post("a", 9000)])])
  expect state.shelved_titles() == "" and state.next_titles() == "a"
}

test "a post that one feed would shelve and another queue is queued, however they give it" {
  old_post = post("a", 720)
  other = each(
    starting("two", 100, [old_post]),
    listing("two", [post("a", 720, 10)]),  // a summary
    starting("two", 7, [post("a", 1)]),
    starting("two", 7, [post("a")]),
  )

  replies: List<Reply> = [starting("one", 7, [old_post]), other]
  var state = State.new()
  state.hear(each(replies, replies.reversed()))
  expect state.queue.waiting.map(story => story.source) == ["two"] and state.shelved_titles() == ""
}

test "a new feed doesn't shelve a post that's waiting, shelved or shown" {
  var state = State.new()
  state.read([post("c", 700), post("b", 800), post("a", 900)])
  expect state.next_titles(1) == "a"
  _ = state.catch_up(30, morning.today)
  words = each(10, 100)
  state.hear([
    starting("two", 0, [post("c", 700, words), post("b", 800, words), post("a", 900, words)]),
  ])
  expect state.shelved_titles() == "b" and state.next_titles() == "c"
}

// ## Edits to one post

test "a story that's edited or moved while it waits is shown once, as it is now" {
  var state = State.new()
  state.read([post("b", 1), post("a", 2)])
  state.read([Entry { ..post("b", 1), link: "moved" }, post("a", 2, 150)])
  state.read([post("a", 2, 200)])
  expect state.queue.waiting.map(story => story.fingerprint)[0] == post("a", 2, 200).fingerprint()
  expect state.queue.waiting[1].link == "moved"
  expect state.next_titles() == "a b"
}

test "a revision is shown once, even if the feed flips between the two versions" {
  var state = State.new()
  shown = [100, 101, 150, 100, 150, 151].map(words => {
    state.read([post("a", 1, words)])
    state.next_titles()
  })

  expect shown == ["a", "", "a*", "", "", ""]
}

test "a waiting revision stays one when it's touched up" {
  var state = having_shown([post("a")])
  for words in [150, 151] { state.read([post("a", words: words)]) }
  expect state.next_titles() == "a*"
}

test "a feed that lags doesn't bring back a version that was touched up before it was shown" {
  var state = State.new()
  state.hear([listing("one", [post("a")]), listing("two", [post("a")])])
  _ = state.next_titles()
  for words in [150, 151] { state.read([post("a", words: words)]) }
  expect state.next_titles() == "a*"
  state.hear([listing("two", [post("a", words: 150)])])
  expect state.next_titles() == ""
}

test "an edit that a lagging feed took out of a waiting story is reported when it catches up" {
  var state = State.new()
  state.hear([listing("one", [post("a")]), listing("two", [post("a")])])
  state.hear([listing("one", [post("a", words: 150)]), listing("two", [post("a", words: 101)])])
  expect state.next_titles() == "a"
  state.hear([listing("two", [post("a", words: 150)])])
  expect state.next_titles() == "a*"
}

type Stem = Int where 0 <= it < 3
type Length = Int where 0 <= it < 4

// Drafts with different stems are far apart. With one stem, only those next in length are close.
data Draft { stem: Stem, length: Length }

fn Draft.entry(self) -> Entry {
  text = prose("s{@stem}x", 100 + 12 * @length)
  Entry { ..post("a", 1), id: "a", text }
}

fn Draft.is_close_to(self, other: Draft) -> Bool {
  @stem == other.stem and (@length - other.length).abs() <= 1
}

type Turn = edit_to(Draft) | read | shelve | put_back

fn State.unread_count(self) -> Int { @queue.waiting.size + @queue.shelf.bundles.size }

test "an edit is passed over just if a digest has shown that text, or one that's a touch-up away" (
  first: Draft,
  turns: [Turn; 16],
) {
  var state = State.new(), drafts = List.filled(1, first), shown = List<Draft>()
  state.read([first.entry()])
  for turn in turns {
    match turn {
      :edit_to(draft) => {
        had_story = state.unread_count() > 0
        state.read([draft.entry()])
        drafts.push(draft)
        is_near_shown = shown.any(other => other.is_close_to(draft))
        expect state.unread_count() == if had_story or not is_near_shown { 1 } else { 0 }
      }
      :read => for story in state.next_stories(9) {
        expect (story.revision is none) == shown.is_empty()
        draft = drafts.first_where(one => one.entry().fingerprint() == story.fingerprint)
        shown.push(draft else panic("a story is of some draft"))
        expect shown.any(other => other.is_close_to(drafts[drafts.size - 1]))
      }
      :shelve => state.shelve_all()
      :put_back => state.put_all_back()
    }
  }
}

// ## Edits to posts that share a link

type Episode = Int where 0 <= it < 3
type Notes = to_come | touched_up | own | rewritten

// What tells the episodes apart, and how many feeds carry them.
type Marks = everything | ids_and_dates | titles

data Podcast { marks: Marks, has_second_feed: Bool }

fn Podcast.entry(self, number: Episode, notes: Notes) -> Entry {
  Entry {
    id: if @marks is :titles { "" } else { "{number}" },
    link: "https://blog.example/show",
    title: if @marks is :ids_and_dates { "Show" } else { "Episode {number}" },
    text: match notes {
      :to_come => "Show notes to come."
      :touched_up => "Show notes to come {number}."
      :own | :rewritten => prose("{notes.name}{number}x", 9)
    },
    published: if @marks is :titles { none } else { start - 1h * (9 - number) },
  }
}

fn Podcast.replies(self, notes: [Notes]) -> List<Reply> {
  entries = [2, 1, 0].map(number => @entry(number, notes[number]))
  [listing("one", entries)] + if @has_second_feed { [listing("two", entries)] } else { [] }
}

// An episode's notes only move on. The reader then takes one story, or leaves it for now.
data Update { moves: [Choice; 3], then: Reading }

type Choice = Int where 0 <= it <= 2
type Reading = wait | read | shelve | put_back

test "no edit takes away another post's story, and each post's own notes are shown" (
  podcast: Podcast,
  updates: [Update; 5],
) {
  var state = State.new(), stages = [0; 3], shown = List<Story>()
  state.hear(podcast.replies([Notes.to_come; 3]))
  for update in updates[..] + [Update { moves: [2; 3], then: :put_back }] {
    for at, move in update.moves { stages[at] = min(stages[at] + move, 3) }
    notes = stages.map(stage => Notes.all[stage])
    state.hear(podcast.replies(notes))
    match update.then {
      :wait => {}
      :read => shown.append(state.next_stories(1))
      :shelve => state.shelve_all()
      :put_back => state.put_all_back()
    }

    all_stories =
      shown + state.queue.waiting + state.queue.shelf.listing().map(((_, story)) => story)
    was_placeholder_shown = shown.any(story => story.excerpt == "Show notes to come.")
    for number in 0..3 {
      if notes[number] is :own | :rewritten {
        latest = podcast.entry(number, notes[number]).fingerprint()
        expect all_stories.count(story => story.fingerprint == latest) == 1
      }

      // The first episode has the placeholder's story, and each other gets its own once it differs.
      if not was_placeholder_shown and (number == 0 or notes[number] is not :to_come) {
        expect all_stories.count(story => story.revision is none and is_of(story, number)) == 1
      }
    }
  }
}

fn is_of(story: Story, number: Episode) -> Bool {
  story.excerpt.contains("{number}x0")
    or story.excerpt.ends_with("come {number}.")
    or (number == 0 and story.excerpt == "Show notes to come.")
}

const podcast_with_marks = Podcast { marks: :everything, has_second_feed: false }

fn episode(number: Episode, notes: Notes) -> Entry { podcast_with_marks.entry(number, notes) }

test "an episode keeps its place if it gets its notes as the next one takes up the placeholder" {
  var state = State.new()
  state.read([post("later"), episode(1, :to_come)])
  state.read([episode(2, :to_come), episode(1, :own)])
  expect state.queue.waiting[0].fingerprint == episode(1, :own).fingerprint()
  expect state.next_titles() == "Episode 1 later"
  state.read([episode(2, :own), episode(1, :own)])
  expect state.next_titles() == "Episode 2"
}

test "an episode doesn't take the story of one that's in another feed, or has left its own" {
  var state = State.new()
  state.read([episode(1, :to_come)])
  address = each("one", "two")
  for notes in [Notes.to_come, :own] { state.hear([listing(address, [episode(2, notes)])]) }
  expect state.next_titles() == "Episode 1 Episode 2"
}

test "episodes that were read, and then share a placeholder, are each revised" {
  var state = State.new()
  for notes in [Notes.own, :to_come, :rewritten] {
    state.read([episode(2, notes), episode(1, notes)])
    if notes is :own { _ = state.next_titles() }
  }

  expect state.next_titles() == "Episode 1* Episode 2*"
}

test "an episode that goes back to a text that was never shown is revised, though another has it" {
  var state = State.new()
  for notes in [Notes.to_come, :own] { state.read([episode(2, :to_come), episode(1, notes)]) }

  expect state.next_titles() == "Episode 1"
  state.read([episode(2, :to_come), episode(1, :to_come)])
  expect state.next_titles() == "Episode 1*"
}

test "an episode that's hidden by a waiting story's earlier text is new when it gets its own" {
  var state = State.new()
  for notes in [Notes.to_come, :own] { state.read([episode(1, notes)]) }
  state.read([episode(2, :to_come), episode(1, :own)])
  expect state.next_titles() == "Episode 1"
  state.read([episode(2, :own), episode(1, :own)])
  expect state.next_titles() == "Episode 2"
}

test "episodes that an earlier build left waiting each get their own story" {
  podcast = Podcast { marks: each(Marks.all), has_second_feed: false }
  var state = State.new()
  state.hear(podcast.replies([Notes.to_come; 3]))
  saved = json.encode(state).replace(`,"id":"0","published":"2027-01-14T23:00:00.000Z"`, "")
  state = json.decode_saved<State>(saved)
  expect state.queue.waiting[0].published is none
  state.hear(podcast.replies([Notes.own; 3]))
  expect state.queue.waiting.map(waiting => waiting.fingerprint)
    == [0, 1, 2].map(number => podcast.entry(number, :own).fingerprint())
}

// ## Quotes

test "a waiting revision quotes its latest substantial edit, beside a short excerpt" {
  var state = having_shown([post("a")])
  for words in [130, 160, 161] { state.read([post("a", words: words)]) }
  story = state.queue.waiting[0]
  expect story.revision is some(:added(passage)) and passage.starts_with("a130 ")
  expect story.excerpt.char_count() == 220
}

type Place = Int where 0 <= it < 30

// A word of the passage or of the rest is changed, or one that was cut is put back.
type Correction = in_passage(Place) | elsewhere(Place) | shelve | put_back

test "however it's touched up, a revision quotes the passage that differs from what was read" (
  is_cut: Bool,
  corrections: [Correction; 6],
) {
  var body = List.filled_by(200, i => "a{i}"), passage = List.filled_by(30, i => "b{i}")
  var restored = List<Text>(), state = State.new()
  for has_passage in [is_cut, not is_cut] {
    _ = state.next_titles()
    words = body + if has_passage { passage } else { [] }
    state.read([Entry { ..post("a"), text: words.join(" ") }])
  }

  for correction in corrections {
    match correction {
      :in_passage(_) if is_cut => restored.push(passage.remove(0))
      :in_passage(at) => passage[at].add("x")
      :elsewhere(at) => body[at].add("x")
      :shelve => state.shelve_all()
      :put_back => state.put_all_back()
    }

    words = body + if is_cut { restored } else { passage }
    state.read([Entry { ..post("a"), text: words.join(" ") }])
  }

  state.put_all_back()
  quote = passage.join(" ")
  expect state.queue.waiting.map(story => story.revision)
    == [if is_cut { some(:removed(quote)) } else { some(:added(quote)) }]
}

test "a revision's quote is corrected by a feed that never had the version before it" {
  var state = having_shown([post("a")])
  revised = post("a", words: 130)
  state.hear([listing("one", [revised]), listing("two", [revised])])
  state.hear([listing("two", [Entry { ..revised, text: revised.text.replace("a110", "fixed") }])])
  expect state.queue.waiting[0].revision is some(:added(passage))
    and passage.starts_with("a100 ")
    and passage.contains(" fixed ")
}

// ## Revisions that are undone

test "a waiting revision keeps its one place if the edit is undone and another is made" {
  var state = having_shown([post("a")])
  state.read([post("a", words: 150)])
  state.read([post("b"), post("a")])
  state.read([post("b"), post("a", words: 180)])
  expect state.queue.waiting[0].fingerprint == post("a", words: 180).fingerprint()
  expect state.next_titles() == "a* b"
}

test "a shelved revision stays there if it's undone, and the next edit takes it off" {
  var state = having_shown([post("a")])
  state.read([post("a", words: 150)])
  state.shelve_all()
  state.read([post("a")])
  expect state.next_titles() == "" and state.queue.shelf.bundles.size == 1
  state.read([post("a", words: 180)])
  expect state.next_titles() == "a*" and state.queue.shelf.bundles.is_empty()
}

test "a revision that's undone keeps its quote, even if the post is then touched up" {
  var state = having_shown([post("a")])
  for words in [130, 100, 101] { state.read([post("a", words: words)]) }
  expect state.queue.waiting[0].revision is some(:added(passage)) and passage.ends_with(" a129")
}

test "a revision that was undone, touched up and then shown is reported if it's made again" {
  var state = having_shown([post("a")])
  for words in [130, 100, 101] { state.read([post("a", words: words)]) }
  expect state.next_titles() == "a*"
  state.read([post("a", words: 130)])
  expect state.next_titles() == "a*"
}

// ## Pictures that an earlier build read without their descriptions

type Mark = blank | shared | own

fn Mark.of(self, stem: Str, number: Int) -> Text {
  match self {
    :blank => ""
    :shared => stem
    :own => "{stem}{number}"
  }
}

test "a picture that was shown without its description comes back once with it, and not as new" {
  (title, link) = (each(Mark.all), each(Mark.all))
  (has_id, is_dated) = each((true, true), (true, false), (false, true))
  is_renumbered = has_id and is_dated and each(false, true)
  description = each("Heron", "A heron on the canal")
  pictures = List.filled_by(20, at => Entry {
    id: if has_id { "{at}" } else { "" },
    link: link.of("/photo", at),
    title: title.of("Photo", at),
    published: if is_dated { start - 1h * at } else { none },
  })

  var state = having_shown(pictures)
  described = List.filled_by(20, at => Entry {
    ..pictures[at],
    id: if is_renumbered { "{at + 1}" } else { pictures[at].id },
    text: "{description} {at}",
    is_picture: true,
  })

  state.read(described)
  expect state.next_stories(99).map(story => story.revision)
    == described.reversed().map(entry => some(stories.Change.added(entry.text)))
  state.read(described)
  expect state.next_titles() == ""
}

test "an unread picture gets its description where it is, and is then measured from that" {
  var state = State.new()
  picture = Entry { ..post("a"), text: "" }
  state.read([picture])
  state.shelve_all()
  for words in [100, 101] {
    state.read([Entry { ..post("a", words: words), is_picture: true }])
  }

  expect state.shelved_titles() == "a"
  state.put_all_back()
  expect state.queue.waiting[0].excerpt.starts_with("a0 a1 ") and state.next_titles() == "a"
}
