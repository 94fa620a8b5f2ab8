// Writes a digest as plain text.
import time { Date }
import unicode
import zone
import unicode/wrapping
import ./schedules { Schedule, Trouble }
import ./stories { Story }

const columns = 78
const quote_columns = 220

pub data Digest {
  number: Int,
  date: Date,
  stories: List<Story> = [],
  carried_over: Size = 0,
  failing: List<FailingFeed> = [],
  postponed: List<Text> = [],  // the addresses of due feeds whose sites want a pause
  left: List<Text> = [],       // those of feeds that weren't asked because their sites hung
  unfollowed: List<Text> = [],
  undelivered: List<Int> = [],  // the numbers of earlier digests whose printing may have failed
  restored_behind: Size? = none,  // the last digest's number, if the state didn't know of it
  newly_shelved: Size = 0,  // how many stories were shelved since the last digest, and still are
}

pub data FailingFeed {
  name: Text,
  address: Text,
  trouble: Trouble,
  days_left: Int,
  pause_end: Moment? = none,
}

pub fn Digest.text(self) -> Text {
  var text = "Morning digest {@number}, {zone.format("%A %-d %B %Y", @date.start_of_day())}\n"
  text.add("{@summary()}\n")
  for group in by_topic(@stories) {
    text.add(heading(group[0].topic))
    for story in group { text.add(describe(story)) }
  }

  notices = @notices()
  if not notices.is_empty() { text.add(heading("Notices")) }
  for notice in notices { text.add("\n" + paragraph(notice, "! ")) }
  text
}

fn Digest.notices(self) -> List<Text> {
  @undelivered.map(
    number => "Digest {number} may not have reached you. To read it, run: morning-digest show {number}"
  )
    + (if @restored_behind is some(number) { [describe_restoring(number)] } else { [] })
    + @failing.map(describe_failure)
    + @postponed.map(address => "{address} wasn't asked, because its site wants a pause.")
    + @left.map(address => "{address} wasn't asked, because its site isn't answering.")
    + @unfollowed.map(address => "{address} has left your settings, so it's no longer asked.")
    + if @newly_shelved == 0 { [] } else { [describe_shelving(@newly_shelved)] }
}

fn describe_restoring(number: Size) -> Text {
  "state.json was older than digest {number}, so some stories may be repeated."
}

fn describe_shelving(count: Size) -> Text {
  "Shelved since the last digest: {count}. To list the shelf, run: morning-digest shelf"
}

fn describe_failure(feed: FailingFeed) -> Text {
  name = if feed.name == feed.address { feed.address } else { "{feed.name} ({feed.address})" }
  "{name} has been failing since {feed.trouble.since}: {feed.trouble.reason}. "
    + "It's next asked {in_days(feed.days_left)}, or when you pass --retry{not_before(feed.pause_end)}."
}

pub data FeedStatus { name: Text, schedule: Schedule, pause_end: Moment? }

pub fn status(feeds: [FeedStatus], waiting: Size, shelved: Size, today: Date) -> Text {
  var rows: List<List<Text>> = [["Feed", "Asked", "Next"]]
  for feed in feeds {
    how_often = match feed.schedule.trouble {
      some(trouble) => "failing since {trouble.since}"
      none if feed.schedule.pace == 1 => "daily"
      none => "every {feed.schedule.pace} days"
    }

    next = in_days(feed.schedule.days_left(today)) + not_before(feed.pause_end)
    rows.push([feed.name, how_often, next])
  }

  on_shelf = if shelved == 0 { "" } else { ", {shelved.with_commas()} shelved" }
  unicode.format_table(rows, [:left, :left, :left])
    + "\n{story_count(waiting)} waiting{on_shelf}.\n"
}

pub fn caught_up(shelved: Int, waiting: Size) -> Text {
  "{story_count(shelved)} shelved, {waiting.with_commas()} waiting.\n"
}

pub fn unshelved(put_back: Int, waiting: Size) -> Text {
  "{story_count(put_back)} put back, {waiting.with_commas()} waiting.\n"
}

pub fn shelf(listing: [(Int, Story)]) -> Text {
  if listing.is_empty() { return "The shelf is empty.\n" }
  var text = ""
  for (number, story) in listing {
    day = story.day.map(date => "{date}") else "undated"
    link = if story.link.is_empty() { "" } else { " {story.link}" }
    text.add("{number} {day} {byline(story)}{link}\n")
  }

  text
}

fn story_count(count: Int) -> Text { count.with_noun("story", "stories") }

table in_days(days: Int) -> Text {
  0    => "at the next run"
  1    => "tomorrow"
  else => "in {days} days"
}

fn not_before(pause_end: Moment?) -> Text {
  end = pause_end else return ""
  ", but not before {zone.format("%Y-%m-%d %H:%M", end)} UTC"
}

fn Digest.summary(self) -> Text {
  if @stories.is_empty() { return "Nothing new today." }
  revised = @stories.count(story => story.revision is not none)
  counts = "{@stories.size - revised} new, {revised} revised"
  if @carried_over == 0 { "{counts}." } else { "{counts}, {@carried_over} carried over." }
}

// Topics are in the order of their first stories, and "Rust" and "rust" are the same one.
fn by_topic(stories: [Story]) -> List<List<Story>> {
  var groups = Map<Text, List<Story>>()
  for story in stories {
    groups.get_or_insert(unicode.name_key(story.topic), []).push(story)
  }

  groups.values()
}

fn heading(title: Str) -> Text {
  "\n{title}\n{"=".repeat(min(unicode.display_width(title), columns))}\n"
}

fn byline(story: Story) -> Text {
  title = if story.title.is_empty() { "Untitled" } else { story.title[..] }
  label = if story.revision is none { "" } else { "[revised] " }
  "{label}{title} ({story.source})"
}

fn describe(story: Story) -> Text {
  detail = match story.revision {
    none => story.excerpt
    some(:added(passage)) => "Added: \"{unicode.truncate(passage, quote_columns)}\""
    some(:removed(passage)) => "Removed: \"{unicode.truncate(passage, quote_columns)}\""
  }

  // A link is never wrapped, so that it can be clicked.
  link = if story.link.is_empty() { "" } else { "  {story.link}\n" }
  "\n" + paragraph(byline(story), "* ") + link + paragraph(detail, "  ")
}

fn paragraph(words: Str, bullet: Str) -> Text {
  if words.is_empty() { return "" }
  rows = wrapping.at_spaces(words, F64(columns - 2), row => F64(unicode.display_width(row)))
  "{bullet}{rows.join("\n  ")}\n"
}
