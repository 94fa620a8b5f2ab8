// Drawn mornings, on which several feeds publish, edit and renumber their posts while stories wait
// or are shelved. The model knows which post is which, so it doesn't have to recognize anything.
import json
import time
import zone { Zone }
import ./feeds { Entry, Feed }
import ./fetching { Answer, Validators }
import ./layout { Digest }
import ./ledgers { Archive }
import ./rounds { Morning, Reply, Subscription }
import ./samples { prose }
import ./state { State }
import ./stories { Story }
import ./backlog

const start = Moment.from_seconds(1_800_000_000)

// ## The blogs

type Blog = ann | bob | zed

// How a blog makes its entries' ids and links.
type Numbering = permanent | ids_from_the_top | ids_and_links_from_the_top

// A post's three drafts differ by twenty words, and its typo is one more.
data Post { title: Text, published: Moment?, draft: Int = 0, has_typo: Bool = false }

fn Post.entry(self, position: Int, numbering: Numbering) -> Entry {
  slug = if numbering is :ids_and_links_from_the_top { "{position}" } else { @title }
  opening = if @has_typo { "Teh" } else { "The" }
  Entry {
    id: if numbering is :permanent { @title } else { "{position}" },
    link: "https://blogs.example/{slug}",
    title: @title,
    text: "{opening} {prose("{@title}w", 30)} {prose("{@title}d{@draft}w", 20)}",
    published: @published,
  }
}

type Change =
  | publish
  | touch_up(Position)
  | redraft(Position)
  | undo(Position)  // goes back to the draft before
  | withdraw(Position)
  | restore

type Position = Int where 0 <= it < 3

data Site { listed: List<Post> = [], withdrawn: List<Post> = [] }  // the newest first

fn Site.apply(edit self, change: Change, next_post: Post) {
  match change {
    :publish => @listed.insert(0, next_post)
    :touch_up(at) => if edit @listed.get(at) is some(post) { post.has_typo = not post.has_typo }
    :redraft(at) => if edit @listed.get(at) is some(post) { post.draft = (post.draft + 1) % 3 }
    :undo(at) => if edit @listed.get(at) is some(post) { post.draft = (post.draft + 2) % 3 }
    :withdraw(at) => if at < @listed.size { @withdrawn.push(@listed.remove(at)) }
    :restore => if @withdrawn.pop() is some(post) { @listed.insert(0, post) }
  }
}

// ## The reader

type Age = Int where 0 <= it <= 3
type ShelfNumber = Int where 1 <= it <= 12
type Command = catch_up(Age?) | unshelve([ShelfNumber; 2])

// Each blog's setting, and the commands that are given after each morning's digest.
data Habits { start_days: [Age?; 3], commands: [[Command?; 3]; 13] }

const no_shelving = Habits { start_days: [none; 3], commands: [[none; 3]; 13] }

// ## The model

data Version { link: Text, text: Text }

// Day 0 is the first. `original` is the post's last version that was new or revised, unless that
// edit was undone and the post then touched up.
data ModelStory {
  title: Text,
  draft: Int,
  version: Version,
  original: Version?,
  is_revised: Bool,
  day: Int,
}

data Model {
  drafts: Map<Text, Int> = Map(),        // by title, as each post was last listed
  versions: Map<Text, Version> = Map(),  // the same
  waiting: List<ModelStory> = [],
  shown_drafts: Set<(Text, Int)> = Set(),  // with each one's title
  covered: Set<Version> = Set(),           // those that were shown, and their originals
  shelf: List<ModelStory?> = [],           // a slot for each number that has been given
  slots_at_last_digest: Size = 0,
}

// `start_days` is only given with a feed's first answer.
fn Model.read(edit self, post: Post, entry: Entry, today: Int, start_days: Int?) {
  own_day = post.published.map(date => min(day_number(date), today)) else today
  earlier = @drafts.get(post.title)
  is_news = earlier != post.draft
  version = Version { link: entry.link, text: entry.text }
  latest = ModelStory {
    title: post.title,
    draft: post.draft,
    version,
    original: version,
    is_revised: earlier is not none,
    day: if earlier is none { own_day } else { today },
  }

  is_unchanged = @versions.get(post.title) == version
  @drafts[post.title] = post.draft
  @versions[post.title] = version
  if is_unchanged or @covered.has(version) { return }

  is_shown_draft = @shown_drafts.has((post.title, post.draft))
  if edit @waiting.first_where(story => story.title == post.title) is some(story) {
    story = story.updated(latest, is_news)
  } else if @shelf.find_where(slot => slot?.title == post.title) is some(at) {
    if is_news and is_shown_draft { return }
    shelved = @shelf[at].take() else panic("it was just found")
    if is_news and version != shelved.version {
      @waiting.push(ModelStory { ..latest, is_revised: shelved.is_revised })
    } else {
      @shelf[at] = shelved.updated(latest, is_news)
    }
  } else if start_days is some(days) and today - latest.day > days {
    @shelf.push(latest)
  } else if not is_shown_draft {
    @waiting.push(latest)
  }
}

fn ModelStory.updated(self, latest: ModelStory, is_news: Bool) -> ModelStory {
  original = if is_news {
    latest.original
  } else if latest.draft == @draft {
    @original
  } else {
    none
  }

  ModelStory { ..latest, original, is_revised: @is_revised, day: @day }
}

fn day_number(moment: Moment) -> Int { time.days_between(time.date(start), time.date(moment)) }

fn Model.obey(edit self, command: Command, today: Int) {
  match command {
    :catch_up(age) => for story in replace(edit @waiting, []) {
      if age is some(days) and today - story.day <= days {
        @waiting.push(story)
      } else {
        @shelf.push(story)
      }
    }
    :unshelve(numbers) => if numbers.all(
      number => number <= @shelf.size and @shelf[number - 1] is not none
    ) {
      for number in numbers {
        if @shelf[number - 1].take() is some(story) { @waiting.push(story) }
      }
    }
  }
}

fn Model.shelf_text(self) -> Text {
  var text = ""
  for at, slot in @shelf {
    story = slot else continue
    day = time.date(start + 24h * story.day)
    revised = if story.is_revised { "[revised] " } else { "" }
    text.add("{at + 1} {day} {revised}{story.title} {story.version.link}\n")
  }

  if text.is_empty() { "The shelf is empty.\n" } else { text }
}

fn Model.count_newly_shelved(edit self) -> Int {
  @shelf[replace(edit @slots_at_last_digest, @shelf.size)..].count(slot => slot is not none)
}

fn Model.next_digest(edit self, room: Size) -> List<Text> {
  rest = @waiting.split_off(min(room, @waiting.size))
  shown = replace(edit @waiting, rest)
  for story in shown {
    _ = @shown_drafts.add((story.title, story.draft))
    @covered.extend([story.version, story.original else story.version])
  }

  shown.map(story => {
    Version { link, text } = story.version
    label(story.title, story.is_revised, stories.fingerprint(link, text))
  })
}

fn label(title: Str, is_revised: Bool, version: stories.Fingerprint) -> Text {
  "{title}{if is_revised { "*" } else { "" }} {Text(version)}"
}

fn label_of(story: Story) -> Text {
  label(story.title, story.revision is not none, story.fingerprint)
}

// ## Running the program's state

fn morning_of(day: Int) -> Morning {
  Morning { now: start + 24h * day, today: time.date(start + 24h * day), local: Zone.new_utc() }
}

fn reply_from(blog: Blog, answer: Answer, habits: Habits) -> Reply {
  Reply {
    feed: Subscription { address: blog.name, start_days: habits.start_days[Int(blog)] },
    answer,
  }
}

fn fetched(entries: List<Entry>) -> Answer { :fetched(Feed { title: "", entries }, Validators {}) }

// Like a real run, this starts from the state as it was saved.
fn State.run(edit self, replies: [Reply], room: Int, morning: Morning) -> Digest {
  self = json.decode_saved<State>(json.encode(self))
  @follow(Blog.all.map(blog => Subscription { address: blog.name }))
  _ = @take_in(replies, [], morning)
  @next_digest(room, morning, [], Archive {})
}

fn State.obey(edit self, command: Command, today: Int) {
  match command {
    :catch_up(age) => _ = @catch_up(age, morning_of(today).today)
    :unshelve(numbers) => _ = @unshelve(
      numbers.map(number => Int(number))
    ) catch backlog.NotOnShelf(_) {
      0
    }
  }
}

fn State.shelf_text(self) -> Text {
  var text = layout.shelf(@queue.shelf.listing())
  for blog in Blog.all { text = text.replace(" ({blog.name})", "") }
  text
}

// ## Tests

type Room = Int where 1 <= it <= 2

data Day { changes: [(Blog, Change); 6], failing: Blog?, room: Room }

test "each digest has the stories that the model expects, in its order" (
  days: [Day; 12],
  numberings: [Numbering; 3],
  is_dated: Bool,
) {
  compare_with_model(days, numberings, if is_dated { 1m } else { none }, no_shelving)
}

test "so do the digests and the shelf, whatever the reader shelves and puts back" (
  days: [Day; 12],
  numberings: [Numbering; 3],
  is_dated: Bool,
  habits: Habits,
) {
  compare_with_model(days, numberings, if is_dated { 5h } else { none }, habits)
}

// `spacing` is the time from one post's date to the next one's, if they have dates.
fn compare_with_model(days: [Day], numberings: [Numbering], spacing: Duration?, habits: Habits) {
  var has_answered = [false; 3]
  var state = State.new(), model = Model {}, sites = List.filled(3, Site {}), posts_made = 0

  // Each blog starts with two posts, so that there's a backlog.
  first_day = Day {
    changes: [
      (:ann, :publish),
      (:bob, :publish),
      (:zed, :publish),
      (:ann, :publish),
      (:bob, :publish),
      (:zed, :publish),
    ],
    failing: none,
    room: 1,
  }

  for number, day in [first_day] + days[..] {
    morning = morning_of(number)
    for (blog, change) in day.changes {
      posts_made += 1
      published = spacing.map(gap => start - 24h + gap * (posts_made - 6))
      sites[Int(blog)].apply(change, Post { title: "p{posts_made}x", published })
    }

    var replies = List<Reply>(), listed = List<(Post, Entry, Int?)>()
    for blog in Blog.all {
      if day.failing == blog {
        replies.push(reply_from(blog, :failed("down"), habits))
        continue
      }

      posts = sites[Int(blog)].listed
      entries = List.filled_by(posts.size, at => posts[at].entry(at, numberings[Int(blog)]))
      replies.push(reply_from(blog, fetched(entries), habits))
      is_first = not replace(edit has_answered[Int(blog)], true)
      start_days = if is_first { habits.start_days[Int(blog)] } else { none }
      for at, post in reverse posts { listed.push((post, entries[at], start_days)) }
    }

    listed.sort_by(((post, _, _)) => min(post.published else morning.now, morning.now))
    for (post, entry, start_days) in listed { model.read(post, entry, number, start_days) }
    digest = state.run(replies.reversed(), day.room, morning)
    expect digest.stories.map(label_of) == model.next_digest(day.room)
    expect digest.newly_shelved == model.count_newly_shelved()
    for command in habits.commands[number].filter_map(given => given) {
      state.obey(command, number)
      model.obey(command, number)
    }

    expect state.shelf_text() == model.shelf_text()
    expect state.queue.waiting.map(story => story.day)
      == model.waiting.map(story => some(time.date(start + 24h * story.day)))
  }

  expect state.run([], 999, morning_of(99)).stories.map(label_of) == model.next_digest(999)
}

data SharedDay { changes: [Change; 2], answering: [Bool; 3], room: Room }

// Each feed misses some mornings, so they meet a post in different versions.
test "a post that several feeds carry is new just once, and no version is shown twice" (
  days: [SharedDay; 8],
) {
  for of_post in stories_by_post(days, no_shelving) { expect of_post[0].revision is none }
}

// Here one feed's revision may come before the story that another feed's copy has on the shelf.
test "that holds however often it's shelved and put back, and no post is lost" (
  days: [SharedDay; 8],
  habits: Habits,
) {
  _ = stories_by_post(days, habits)
}

// Checks and returns what's shown of each post, once the whole shelf has been put back.
fn stories_by_post(days: [SharedDay], habits: Habits) -> List<List<Story>> {
  var state = State.new(), site = Site {}, posts_made = 0, shown = List<Story>()
  var versions = Map<Text, Set<Int>>()  // by title, the drafts that any feed has listed
  for number, day in days {
    for change in [Change.publish][..] + day.changes {
      posts_made += 1
      site.apply(change, Post { title: "p{posts_made}x", published: start - 1m * posts_made })
    }

    posts = site.listed
    replies = Blog.all.filter(blog => day.answering[Int(blog)]).map(blog => {
      numbering: Numbering = if blog is :ann { :permanent } else { :ids_from_the_top }
      entries = List.filled_by(posts.size, at => posts[at].entry(at, numbering))
      reply_from(
        blog,
        fetched(if blog is :zed { entries.map(summarized) } else { entries }),
        habits,
      )
    })

    if not replies.is_empty() {
      for post in posts {
        _ = versions.get_or_insert(post.title, Set()).add(post.draft)
      }
    }

    shown.append(state.run(replies, day.room, morning_of(number)).stories)
    for command in habits.commands[number].filter_map(given => given) {
      state.obey(command, number)
    }
  }

  _ = state.unshelve(state.queue.shelf.bundles.keys())
  shown.append(state.run([], 999, morning_of(99)).stories)
  expect Set.of(shown.map(story => story.fingerprint)).size == shown.size
  versions.map((title, drafts) => {
    of_post = shown.filter(story => story.title == title)
    expect of_post.count(story => story.revision is none) == 1
    expect of_post.size == 1 or drafts.size > 1
    of_post
  })
}

fn summarized(entry: Entry) -> Entry { Entry { ..entry, text: entry.text.first_bytes(40) } }
