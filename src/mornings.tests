// Drawn mornings, on which several feeds publish, edit and renumber their posts while stories wait.
// The model knows which post is which, so it doesn't have to recognize anything.
import json
import time
import zone { Zone }
import ./feeds { Entry, Feed }
import ./fetching { Answer, Validators }
import ./state { Morning, Reply, State, Subscription }
import ./stories { Story }

const start = Moment.from_seconds(1_800_000_000)

// ## The blogs

type Blog = ann | bob | zed

// How a blog makes its entries' ids and links.
type Numbering = permanent | ids_from_the_top | ids_and_links_from_the_top

// A post's three drafts differ by twenty words, and its typo is one more.
data Post { title: Text, published: Moment?, draft: Int = 0, has_typo: Bool = false }

fn prose(stem: Str, count: Size) -> Text { List.filled_by(count, i => "{stem}w{i}").join(" ") }

fn Post.entry(self, position: Int, numbering: Numbering) -> Entry {
  slug = if numbering is :ids_and_links_from_the_top { "{position}" } else { @title }
  opening = if @has_typo { "Teh" } else { "The" }
  Entry {
    id: if numbering is :permanent { @title } else { "{position}" },
    link: "https://blogs.example/{slug}",
    title: @title,
    text: "{opening} {prose(@title, 30)} {prose("{@title}d{@draft}", 20)}",
    published: @published,
  }
}

type Change =
  | publish
  | touch_up(Position)
  | redraft(Position)
  | undo(Position)  // goes back to the draft before
  | withdraw(Position)
  | restore

type Position = Int where 0 <= it < 3

data Site { listed: List<Post> = [], withdrawn: List<Post> = [] }  // the newest first

fn Site.apply(edit self, change: Change, next_post: Post) {
  match change {
    :publish => @listed.insert(0, next_post)
    :touch_up(at) => if edit @listed.get(at) is some(post) { post.has_typo = not post.has_typo }
    :redraft(at) => if edit @listed.get(at) is some(post) { post.draft = (post.draft + 1) % 3 }
    :undo(at) => if edit @listed.get(at) is some(post) { post.draft = (post.draft + 2) % 3 }
    :withdraw(at) => if at < @listed.size { @withdrawn.push(@listed.remove(at)) }
    :restore => if @withdrawn.pop() is some(post) { @listed.insert(0, post) }
  }
}

// ## The model

data Told { title: Text, link: Text, text: Text, is_revised: Bool }

data Model {
  drafts: Map<Text, Int> = Map(),  // by title, as each post was last seen
  waiting: List<Told> = [],
  queued: Map<(Text, Text), Bool> = Map(),  // for each link and text, whether it has been shown
}

fn Model.see(edit self, post: Post, entry: Entry) {
  earlier = @drafts.get(post.title)
  is_news = earlier != post.draft
  told = Told {
    title: post.title,
    link: entry.link,
    text: entry.text,
    is_revised: earlier is not none,
  }

  @drafts[post.title] = post.draft
  if @queued.get((told.link, told.text)) == true { return }

  if edit @waiting.first_where(story => story.title == post.title) is some(story) {
    story = Told { ..told, is_revised: story.is_revised }
  } else if is_news {
    @waiting.push(told)
  } else {
    return
  }

  @queued[(told.link, told.text)] = false
}

// A story stands for each version that it had while it waited.
fn Model.next_digest(edit self, room: Size) -> List<Text> {
  rest = @waiting.split_off(min(room, @waiting.size))
  shown = replace(edit @waiting, rest)
  for (link, text) in @queued.keys() {
    if shown.any(story => text.contains(" {story.title}w0 ")) { @queued[(link, text)] = true }
  }

  shown.map(
    story => label(story.title, story.is_revised, stories.fingerprint(story.link, story.text))
  )
}

fn label(title: Str, is_revised: Bool, version: stories.Fingerprint) -> Text {
  "{title}{if is_revised { "*" } else { "" }} {Text(version)}"
}

fn label_of(story: Story) -> Text {
  label(story.title, story.revision is not none, story.fingerprint)
}

// ## Running the program's state

fn morning_of(day: Int) -> Morning {
  Morning { now: start + 24h * day, today: time.date(start + 24h * day), local: Zone.new_utc() }
}

fn reply_from(blog: Blog, answer: Answer) -> Reply {
  Reply { feed: Subscription { address: blog.name }, answer }
}

fn fetched(entries: List<Entry>) -> Answer { :fetched(Feed { title: "", entries }, Validators {}) }

// Like a real run, this starts from the state as it was saved.
fn State.run(edit self, replies: [Reply], room: Int, morning: Morning) -> List<Story> {
  self = json.decode_saved<State>(json.encode(self))
  @follow(Blog.all.map(blog => Subscription { address: blog.name }))
  @take_in(replies, [], morning)
  @next_digest(room, morning).stories
}

// ## Tests

type Room = Int where 1 <= it <= 2

data Day { changes: [(Blog, Change); 6], failing: Blog?, room: Room }

test "each digest has the stories that the model expects, in its order" (
  days: [Day; 12],
  numberings: [Numbering; 3],
  is_dated: Bool,
) {
  var state = State.new(), model = Model {}, sites = List.filled(3, Site {}), posts_made = 0

  // Each blog starts with two posts, so that there's a backlog.
  first_day = Day {
    changes: [
      (:ann, :publish),
      (:bob, :publish),
      (:zed, :publish),
      (:ann, :publish),
      (:bob, :publish),
      (:zed, :publish),
    ],
    failing: none,
    room: 1,
  }

  for number, day in [first_day] + days[..] {
    morning = morning_of(number)
    for (blog, change) in day.changes {
      posts_made += 1
      published = if is_dated { some(start - 24h + 1m * posts_made) } else { none }
      sites[Int(blog)].apply(change, Post { title: "p{posts_made}x", published })
    }

    var replies = List<Reply>(), seen = List<(Post, Entry)>()
    for blog in Blog.all {
      if day.failing == blog {
        replies.push(reply_from(blog, :failed("down")))
        continue
      }

      posts = sites[Int(blog)].listed
      entries = List.filled_by(posts.size, at => posts[at].entry(at, numberings[Int(blog)]))
      replies.push(reply_from(blog, fetched(entries)))
      for at, post in reverse posts { seen.push((post, entries[at])) }
    }

    for (post, entry) in seen.sorted_by(((post, _)) => post.published else morning.now) {
      model.see(post, entry)
    }

    expect state.run(replies.reversed(), day.room, morning).map(label_of)
      == model.next_digest(day.room)
  }

  expect state.run([], 999, morning_of(99)).map(label_of) == model.next_digest(999)
}

data SharedDay { changes: [Change; 2], answering: [Bool; 3], room: Room }

// Each feed misses some mornings, so they meet a post in different versions.
test "a post that several feeds carry is new just once, and no version is shown twice" (
  days: [SharedDay; 8],
) {
  var state = State.new(), site = Site {}, posts_made = 0, shown = List<Story>()
  var versions = Map<Text, Set<Int>>()  // by title, the drafts that any feed has listed
  for number, day in days {
    for change in [Change.publish][..] + day.changes {
      posts_made += 1
      site.apply(change, Post { title: "p{posts_made}x", published: start - 1m * posts_made })
    }

    posts = site.listed
    replies = Blog.all.filter(blog => day.answering[Int(blog)]).map(blog => {
      numbering: Numbering = if blog is :ann { :permanent } else { :ids_from_the_top }
      entries = List.filled_by(posts.size, at => posts[at].entry(at, numbering))
      reply_from(blog, fetched(if blog is :zed { entries.map(summarized) } else { entries }))
    })

    if not replies.is_empty() {
      for post in posts {
        _ = versions.get_or_insert(post.title, Set()).add(post.draft)
      }
    }

    shown.append(state.run(replies, day.room, morning_of(number)))
  }

  shown.append(state.run([], 999, morning_of(99)))
  expect Set.of(shown.map(story => story.fingerprint)).size == shown.size
  for title, drafts in versions {
    told = shown.filter(story => story.title == title)
    expect told.first() is some(first) and first.revision is none
    expect told.count(story => story.revision is none) == 1
    expect told.size == 1 or drafts.size > 1
  }
}

fn summarized(entry: Entry) -> Entry { Entry { ..entry, text: entry.text.first_bytes(40) } }
