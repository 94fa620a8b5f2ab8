import ./edits
import ./samples { prose }

// The number is in both the id and the link.
fn post(name: Str, number: Int, day: Int? = none) -> Entry {
  Entry {
    id: "{number}",
    link: "https://blog.example/?p={number}",
    title: name,
    text: prose(name),
    published: day.map(days => Moment.epoch() + 24h * days),
  }
}

fn numbered(entry: Entry, number: Int) -> Entry {
  Entry { ..entry, id: "{number}", link: "https://blog.example/?p={number}" }
}

fn History.read(edit self, entries: [Entry]) -> Text {
  @observe(entries, Backlog.new())
    .map(verdict => match verdict {
      :unchanged => "same"
      :new => "new"
      :touched_up(_, _) => "touched"
      :revised(_, _) => "revised"
      :reverted => "reverted"
      :parted(_) => "parted"
    })
    .join(" ")
}

fn after(before: [Entry], now: [Entry]) -> Text {
  var history = History.new()
  _ = history.read(before)
  history.read(now)
}

test "new ids, dates and titles don't matter if the link and text are the same" {
  a = post("a", 1, 1)
  expect after([a], [Entry { ..post("b", 2, 2), link: a.link, text: a.text }]) == "same"
}

test "a new entry that takes an old one's number and link is still new" {
  expect after([post("b", 1), post("a", 2)], [post("c", 1), post("b", 2), post("a", 3)])
    == "new touched touched"
  fixed = Entry { ..post("a", 2), text: prose("a") + " oops" }
  expect after([post("a", 1)], [post("b", 1), fixed]) == "new touched"
  expect after([post("a", 1, 1)], [post("b", 1, 2)]) == "new"
  expect after([post("a", 1)], [post("b", 1)]) == "new"
}

test "an entry can be renumbered and revised at once" {
  longer = Entry { ..post("a", 9), text: prose("a", 230) }
  expect after([post("a", 1)], [longer]) == "revised"
}

test "a rewrite at the same link is a revision, even with a new date" {
  expect after([post("a", 1, 1)], [Entry { ..post("a", 1, 2), text: prose("z") }]) == "revised"
}

test "a weekly post with the same title and text is new each week" {
  expect after([post("a", 1, 0)], [post("a", 2, 7)]) == "new"
  expect after([post("a", 1)], [post("a", 2), post("a", 1)]) == "new same"
}

test "episodes that share a link and most of their text are different entries" {
  first = Entry { ..post("a", 1, 1), link: "home", text: "One. {prose("ad")}" }
  second = Entry { ..post("b", 2, 2), link: "home", text: "Two. {prose("ad")}" }
  expect after([first], [second]) == "new"
}

test "entries with no title or no body are recognized when they move" {
  expect after([Entry { ..post("a", 1), title: "" }], [Entry { ..post("a", 2), title: "" }])
    == "touched"
  expect after([Entry { ..post("a", 1), text: "" }], [Entry { ..post("a", 2), text: "" }])
    == "touched"
}

test "a new picture isn't taken for the one that it pushes out of an undated feed" {
  caption = each("", "Photo")
  pictures = [3, 2, 1].map(number => Entry { ..post(caption, number), text: "" })
  expect after(pictures[1..], pictures[..2]) == "new same"
}

test "an untitled entry that was touched up is still recognized when it moves" {
  first = Entry { ..post("a", 1, 1), title: "" }
  fixed = Entry { ..first, text: first.text + " oops" }
  var history = History.new()
  expect [first, fixed, numbered(fixed, 2)].map(entry => history.read([entry]))
    == ["new", "touched", "touched"]
}

type Field = same | different | blank  // in two entries

fn Field.value(self, stem: Str, is_later: Bool) -> Text {
  match self {
    :same => stem
    :different => "{stem} {is_later}"
    :blank => ""
  }
}

test "whether an entry is a version depends on which of its fields agree" {
  (id, link, title, date) = (each(Field.all), each(Field.all), each(Field.all), each(Field.all))
  is_alike = each(true, false)
  before = Entry {
    id: id.value("id", false),
    link: link.value("link", false),
    title: title.value("title", false),
    text: prose("a", 10),
    published: Moment.epoch(),
  }

  now = Entry {
    id: id.value("id", true),
    link: link.value("link", true),
    title: title.value("title", true),
    text: prose(if is_alike { "a" } else { "z" }, 11),
    published: match date {
      :same => Moment.epoch()
      :different => Moment.epoch() + 1s
      :blank => none
    },
  }

  agreeing = [id is :same, link is :same, title is :same, is_alike].count(agrees => agrees)
  is_version = agreeing >= (if date is :different { 3 } else { 2 }) and (title is :same or is_alike)
  is_another_post = id is :different and date is :different
  is_in_place = id is :same and link is :same and date is :same
  expect (after([before], [now]) != "new") == (is_in_place or (is_version and not is_another_post))
}

test "an id, a link and a date count only if both entries have all three" {
  (before, now) = (post("a", 1, 1), post("b", 1, 1))
  expect after([before], [now]) == "revised"
  expect after([Entry { ..before, id: "" }], [Entry { ..now, id: "" }]) == "new"
  expect after([Entry { ..before, link: "" }], [Entry { ..now, link: "" }]) == "new"
  expect after([Entry { ..before, published: none }], [now]) == "new"
}

test "a post that moves up to a withdrawn one's id, link and date doesn't come back" {
  moved = Entry { ..post("a", 0, 1), text: prose("a", each(200, 201)) }
  var history = History.new()
  _ = history.read([post("b", 0, 1), post("a", 1, 1)])
  expect history.read([moved]) == "touched"
  expect history.read([post("c", 0, 1), numbered(moved, 1)]) == "new touched"
}

test "a post that takes another's id, link and date is new, however that one is recognized" {
  first = post("a", 1, 1)
  (moved, verdict) = each(
    (Entry { ..first, id: "2" }, "same"),
    (Entry { ..post("a", 2, 1), text: prose("a", 201) }, "touched"),
    (Entry { ..first, id: "2", text: prose("z") }, "revised"),
  )

  expect after(List.filled(each(1, 2), first), [post("b", 1, 1), moved]) == "new {verdict}"
}

test "episodes that keep their id, link and date aren't mixed up when their titles move along" {
  before = List.filled_by(3, at => Entry { ..post("p{at}x", at, 1), link: "home" })
  now = List.filled_by(3, at => Entry { ..before[at], title: "p{at + 1}x", text: prose("q{at}x") })
  var history = History.new()
  _ = history.read(before)
  for at, verdict in history.observe(now, Backlog.new()) {
    expect verdict is :revised(earlier, _) and earlier == before[at].fingerprint()
  }
}

test "of two listed posts with one link and text, either can be touched up" {
  twins = [2, 1].map(day => Entry { ..post("Forecast", day, day), link: "today" })
  var now = copy twins
  edited = each(0, 1)
  now[edited].text.add(" oops")
  expect after(twins, now) == if edited == 0 { "touched same" } else { "same touched" }
}

test "two wordings agree if most of the longer is in both" {
  moved = [100, 101, 399, 400].map(size => {
    after([post("a", 1)], [Entry { ..post("a", 2), text: prose("a", size) }])
  })

  expect moved == ["new", "revised", "revised", "new"]
}

test "the title stands for the wording of an entry that has no body" {
  before = Entry { ..post("Rye bread for the weekend", 1), text: "" }
  expect after([before], [Entry { ..before, title: "Rye bread for a weekend" }]) == "touched"
  expect after([before], [Entry { ..before, title: "My trip" }]) == "new"
}

// Each new entry has the title and number of an old one, which has moved down.
test "entries that share a title are told apart by their wording" {
  weeks = ["c", "b", "a"].map(stem => Entry { ..post("Links", 0), text: prose(stem) })
  ending = each("", " oops")
  before = [numbered(weeks[1], 0), numbered(weeks[2], 1)]
  now = [
    numbered(weeks[0], 0),
    numbered(Entry { ..weeks[1], text: weeks[1].text + ending }, 1),
    numbered(Entry { ..weeks[2], text: weeks[2].text + ending }, 2),
  ]
  expect after(before, now) == "new touched touched"
}

test "a long run of posts with one title can be renumbered and get a new footer at once" {
  notes = List.filled_by(21, at => Entry { ..post("p{at}x", at, 99 - at), title: "Daily notes" })
  before = List.filled_by(20, at => numbered(notes[at + 1], at))
  now = notes.map(note => Entry { ..note, text: note.text + " 2027" })
  expect after(before, now) == "new" + " touched".repeat(20)
}

test "among many posts with one title, a date finds one that's touched up at both ends" {
  notes = List.filled_by(21, at => Entry { ..post("p{at}x", at, 99 - at), title: "Daily notes" })
  before = List.filled_by(20, at => numbered(notes[at + 1], at))
  now = notes.map(note => Entry { ..note, text: "Hello. {note.text} 2027" })
  expect after(before, now) == "new" + " touched".repeat(20)
}

test "a new entry that's much like an old one doesn't take its place when that one moves" {
  sequel = Entry { ..post("a", 0), text: prose("a", 205) }
  expect after([post("a", 0)], [sequel, post("a", 1)]) == "new touched"
}

test "of two entries that match equally well, the later one is meant" {
  var history = History.new()
  for day, stem in ["a", "b"] {
    // Each has its own id, so with its own date it's a different entry.
    _ = history.read([Entry { ..post("Status", 0, day), id: stem, text: prose(stem) }])
  }

  latest = Entry { ..post("Status", 0), text: prose("b") }.fingerprint()
  expect history.observe([Entry { ..post("Status", 0), text: prose("c") }], Backlog.new())[0]
      is :revised(earlier, _)
    and earlier == latest
}

test "touch-ups add up to a revision, and then the count starts again" {
  var history = History.new()
  verdicts = [200, 210, 219, 220, 220, 230].map(size => {
    history.read([Entry { ..post("a", 1), text: prose("a", size) }])
  })

  expect verdicts.join(" ") == "new touched touched revised same touched"
}

test "a hundred entries are remembered after they leave the feed" {
  var history = History.new()
  for number in 0..=101 { _ = history.read([post("p{number}x", number)]) }
  expect history.read([post("p0x", 1000), post("p1x", 1001)]) == "new touched"
}

type Name = Int where 0 <= it < 6

// Each listing numbers its entries from the top, so ids and links are reused all the time.
test "an entry is new just once, however the feed is renumbered" (
  listings: List<List<Name>>,
  is_dated: Bool,
) {
  var history = History.new(), met = Set<Name>()
  for listing in listings {
    names = Set.of(listing).keys()
    entries = List.filled_by(names.size, at => {
      Entry {
        ..post("p{names[at]}x", at, if is_dated { names[at] } else { none }),
        text: prose("p{names[at]}x", 8),
      }
    })

    verdicts = history.observe(entries, Backlog.new())
    for at, name in names {
      expect (verdicts[at] is :new) == met.add(name)
      expect verdicts[at] is not :revised(_, _)
    }
  }
}

type Captioning = blank | shared | own
type Dating = undated | all_on_one_day | daily
type Window = Int where 1 <= it <= 4

data Upload { caption: Captioning, has_body: Bool }

fn Upload.entry(self, number: Int, dating: Dating) -> Entry {
  day: Int? = match dating {
    :undated => none
    :all_on_one_day => 0
    :daily => number
  }

  entry = post("p{number}x", number, day)
  title = match @caption {
    :blank => ""
    :shared => "Photo"
    :own => entry.title
  }

  Entry { ..entry, title, text: if @has_body { prose(entry.title, 8) } else { "" } }
}

// The feed starts with two pictures for each caption. One alone could just as well have moved.
test "in a feed that never renumbers, no post is hidden by another, however little it says" (
  days: [([Upload; 2], Window); 8],
  dating: Dating,
) {
  var history = History.new(), listed = List<Entry>()
  for caption in Captioning.all[..] + Captioning.all {
    listed.insert(0, Upload { caption, has_body: false }.entry(listed.size, dating))
  }

  var met = Set.of(listed.map(entry => entry.link))
  _ = history.read(listed)
  for (uploads, window) in days {
    for upload in uploads { listed.insert(0, upload.entry(listed.size, dating)) }
    expected = listed[..window].map(entry => if met.add(entry.link) { "new" } else { "same" })
    expect history.read(listed[..window]) == expected.join(" ")
  }
}

type Choice = Int where 0 <= it < 3

// With so few choices, most bulletins look like an earlier one.
data Bulletin { link: Choice, title: Choice, text: Choice }

fn Bulletin.entry(self, number: Int) -> Entry {
  Entry {
    ..post("", number, number),
    link: ["", "home", "today"][@link],
    title: ["", "The forecast today", "The forecast tonight"][@title],
    text: prose("a", [0, 10, 11][@text]),
  }
}

test "a post with its own id and date is new unless it's an exact repeat, whatever it resembles" (
  days: [(Bulletin, Window); 12],
) {
  var history = History.new(), listed = List<Entry>(), met = Set<Fingerprint>()
  for (bulletin, window) in days {
    listed.insert(0, bulletin.entry(listed.size))
    entries = listed.first_items(window)
    expected = entries.map(entry => if met.has(entry.fingerprint()) { "same" } else { "new" })
    expect history.read(entries) == expected.join(" ")
    met.extend(entries.map(entry => entry.fingerprint()))
  }
}

// The field that's the same in all of a feed's posts, if any.
type Common = nothing | link | date | link_and_date | id_and_link

data Draft { title: Choice, stem: Choice, words: Name }

fn Draft.entry(self, number: Int, common: Common) -> Entry {
  Entry {
    id: if common is :id_and_link { "today" } else { "{number}" },
    link: if common is :nothing | :date { "/{number}" } else { "home" },
    title: ["Notes", "Rye{number} braed", "Rye{number} bread"][@title],
    text: prose("p{number}s{@stem}x", [1, 2, 3, 30, 31, 70][@words]),
    published: Moment.epoch() + 24h * (if common is :date | :link_and_date { 0 } else { number }),
  }
}

// The feed starts with more posts than are compared by any one field, and then lists one at a time.
test "a post that keeps its id, link and date is measured against itself, however it's edited" (
  days: [(Choice, Draft); 10],
  common: Common,
) {
  first = Draft { title: 1, stem: 0, words: 3 }
  var history = History.new(), baselines = List.filled_by(20, at => first.entry(at, common))
  _ = history.read(baselines)
  for (at, draft) in days {
    entry = draft.entry(at, common)
    was = baselines[at].fingerprint()
    verdict = history.observe([entry], Backlog.new())[0]
    if edits.compare(baselines[at].text, entry.text).is_substantial() {
      expect verdict is :revised(earlier, _) and earlier == was
      baselines[at] = entry
    } else {
      expect verdict == :unchanged or verdict == :touched_up(was, :kept)
    }
  }
}

// A touch-up changes the first or the last word, of every post or of one.
data TouchUp { is_at_start: Bool, only: Name? }

type Upkeep = publish | touch_up(TouchUp) | both(TouchUp)

data Note { name: Int, opening: Int = 0, closing: Int = 0 }

fn TouchUp.apply(self, edit notes: List<Note>) {
  for at, edit note in notes {
    if @only is some(chosen) and chosen != at { continue }
    if @is_at_start { note.opening += 1 } else { note.closing += 1 }
  }
}

fn listing(notes: [Note], caption: Captioning, dating: Dating) -> List<Entry> {
  List.filled_by(notes.size, at => {
    note = notes[at]
    entry = Upload { caption, has_body: true }.entry(note.name, dating)
    text = "start{note.opening} {prose("p{note.name}x", 20)} end{note.closing}"
    numbered(Entry { ..entry, text }, at)
  })
}

// There are more posts than are compared by their title, and they're numbered from the top.
test "whatever its title, a post that's only touched up or renumbered never comes back" (
  days: [Upkeep; 5],
  caption: Captioning,
  dating: Dating,
) {
  var history = History.new(), notes = List.filled_by(24, at => Note { name: 23 - at })
  _ = history.read(listing(notes, caption, dating))
  for day in days {
    if day is :touch_up(change) | :both(change) { change.apply(edit notes) }

    // With no title, both at once would leave one field that agrees, and the rule asks for two.
    if day is :both(_) and caption is :blank { _ = history.read(listing(notes, caption, dating)) }
    has_new_post = day is :publish | :both(_)
    if has_new_post { notes.insert(0, Note { name: notes.size }) }
    for at, verdict in history.observe(listing(notes, caption, dating), Backlog.new()) {
      expect (verdict is :new) == (at == 0 and has_new_post)
      expect verdict is not :revised(_, _)
    }
  }
}

test "however a long feed shrinks and grows back, its touched-up or moved posts stay known" {
  sizes = [120, each(0, 10, 120), each(0, 10, 60), 120]
  day: Upkeep = each(:publish, :both(TouchUp { is_at_start: false, only: none }))
  var history = History.new(), met = Set<Int>()
  var notes = List.filled_by(120, at => Note { name: 119 - at })
  for size in sizes {
    if day is :both(change) { change.apply(edit notes) }
    notes.insert(0, Note { name: notes.size })
    for at, verdict in history.observe(listing(notes[..size], :own, :daily), Backlog.new()) {
      expect (verdict is :new) == met.add(notes[at].name)
      expect verdict is not :revised(_, _)
    }
  }
}
