// Two hosting sites, whose blogs the scenes publish to and break. Zed's is on one, and all the
// others are on the other.
import time
import server/scenarios { FakeResponse, PeerRequest, Peers, peer_address, wait }
import ../feeds { Entry }

with Peers = Sites.new()

data Post { title: Text, text: Text, published: Moment }

data Blog {
  posts: List<Post> = [],  // the newest first
  version: Int = 0,
  fixed_response: FakeResponse? = none,  // sent in place of its posts
}

// `log` has the blog's name and the status for each request.
pub shared type Sites {
  blogs: Map<Text, Blog> = Map(),
  log: List<Text> = [],
  next_responses: List<FakeResponse> = [],  // these go first, whichever blog is asked for
}

pub fn Sites.new() -> Sites { Sites {} }

pub Sites is Peers {
  fn respond(edit self, request: PeerRequest) -> FakeResponse {
    name = request.route[1]
    response = @next_responses.pop() else serve(@blogs.get(name) else Blog {}, name, request)
    @log.push("{name}:{response.status}")
    response
  }
}

// Entries are numbered from the top, so each new post changes the id and link of all the others.
fn serve(blog: Blog, name: Str, request: PeerRequest) -> FakeResponse {
  if blog.fixed_response is some(response) { return response }
  etag = "\"{blog.version}\""
  if request.header("if-none-match") == etag { return FakeResponse { status: 304 } }

  entries = List.filled_by(blog.posts.size, at => {
    Post { title, text, published } = blog.posts[at]
    Entry { id: "{at}", link: "https://{name}.example/{at}", title, text, published }
  })

  FakeResponse { headers: [("etag", etag)], body: rss(name, entries) }
}

fn rss(name: Str, entries: [Entry]) -> Text {
  var body = "<rss><channel><title>{name}</title>"
  for entry in entries {
    body.add("<item><guid>{entry.id}</guid><link>{entry.link}</link>")
    body.add("<title>{entry.title}</title><description>{entry.text}</description>")
    if entry.published is some(date) { body.add("<pubDate>{time.format_http(date)}</pubDate>") }
    body.add("</item>")
  }

  body + "</channel></rss>"
}

pub fn Sites.publish(edit self, name: Str, title: Str, published: Moment) {
  edit blog = @blogs.get_or_insert(name, Blog {})
  blog.posts.insert(0, Post { title, text: "About {title}.", published })
  blog.version += 1
}

pub fn Sites.extend_latest(edit self, name: Str, words: Str) {
  edit blog = @blogs.get_or_insert(name, Blog {})
  blog.posts[0].text.add(words)
  blog.version += 1
}

// The blog gives this response, good or bad, to every request until `serve_posts`.
pub fn Sites.answer_with(edit self, name: Str, response: FakeResponse) {
  @blogs.get_or_insert(name, Blog {}).fixed_response = response
}

// The blog goes back to listing what it has published.
pub fn Sites.serve_posts(edit self, name: Str) {
  @blogs.get_or_insert(name, Blog {}).fixed_response = none
}

// The blog lists just these entries, with their own ids and links.
pub fn Sites.list_entries(edit self, name: Str, entries: [Entry]) {
  @answer_with(name, FakeResponse { body: rss(name, entries) })
}

pub fn Sites.hang(edit self, names: [Str]) {
  for name in names {
    @answer_with(name, FakeResponse { body: "<feed/>", delay_ms: 40_000 })
  }
}

pub fn Sites.turn_away_once(edit self, seconds: Int) {
  @next_responses.push(FakeResponse { status: 429, headers: [("retry-after", "{seconds}")] })
}

// Returns the requests since the last call, sorted.
pub fn Sites.requests(edit self) -> Text { replace(edit @log, []).sorted().join(" ") }

// Like `requests`, but returns just the blogs' names, in the order in which they were asked.
pub fn Sites.turns(edit self) -> List<Text> {
  replace(edit @log, []).map(line => Text(line.cut(':').0))
}

pub fn address_of(blog: Str) -> Text {
  "{peer_address(if blog == "zed" { "south" } else { "north" })}/{blog}"
}

pub fn publish(blog: Str, titles: [Str]) {
  for title in titles {
    Peers.publish(blog, title, Clock.now())
    wait(1s)
  }
}
