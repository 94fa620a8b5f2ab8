const address = "https://blog.example/feed"
const monday = "Mon, 04 Jan 2027 08:00:00 GMT"
const known = Validators { etag: `W/"1"`, last_modified: monday }

fn answer_to(reply: web.SendResult, validators: Validators = Validators {}) -> Answer {
  with Http = web.FakeHttp { replies: [reply] } {
    ask(["https://blog.example"], address, validators)
  }
}

test "a request is conditional once the server has given validators" {
  headers: [(Str, Str)] = [("etag", `W/"1"`), ("last-modified", monday)]
  var http = web.FakeHttp { replies: [web.reply(200, "<feed/>", headers), web.reply(304)] }
  with Http = edit http {
    expect ask(["https://blog.example"], address, Validators {})
      == :fetched(Feed { title: "", entries: [] }, known)
    expect ask(["https://blog.example"], address, known) == :unchanged
  }

  expect http.sent[0].header("if-none-match") is none
  expect http.sent[1].header("if-none-match") == `W/"1"`
  expect http.sent[1].header("if-modified-since") == monday
}

test "a 304 is a failure if we have no copy" {
  expect answer_to(web.reply(304)) == :failed("the server answered 304")
}

test "each failure has a reason for the reader" {
  expect answer_to(web.reply(404)) == :failed("the server answered 404")
  expect answer_to(web.reply(200, "<html></html>"))
    == :failed("its answer isn't an RSS or Atom feed")
  expect answer_to(:timed_out) == :timed_out("no response in time")
  expect answer_to(web.reply(301, "", [("location", "//new.example/rss")]))
    == :failed("it redirects to https://new.example/rss, so check its address in your settings")
}

test "running out of time at any stage is told apart from a connection that breaks" {
  late: web.SendResult =
    each(:not_sent(:timed_out), :lost(:redirect_not_sent(:timed_out)), :truncated(200, :timed_out))
  broken: web.SendResult =
    each(:not_sent(:refused(:not_listening)), :lost(:no_response), :truncated(200, :ended_early))
  expect answer_to(late) == :timed_out(late.describe())
  expect answer_to(broken) == :failed(broken.describe())
}

test "a site can ask for a pause, of up to thirty days" {
  expect answer_to(web.reply(429)) is :turned_away(_, none)
  expect answer_to(web.reply(503)) is :failed(_)
  expect answer_to(web.reply(503, "", [("retry-after", "60")]))
    == :turned_away("the server answered 503", 1m)
  expect answer_to(web.reply(429, "", [("retry-after", "999999999")]))
    == :turned_away("the server answered 429", 720h)
}

test "a validator that couldn't be sent back isn't kept" {
  reply = web.reply(each(200, 203), "<feed/>", [("etag", each("", "a\u{0}b"))])
  expect answer_to(reply) == :fetched(Feed { title: "", entries: [] }, Validators {})
}

test "a feed is read by the address and the encoding that it came with" {
  body = concat([
    "<rss><channel><item><link>post</link><title>caf",
    [u8(0xe9)],
    "</title></item></channel></rss>",
  ])
  :response(response) =
    web.reply(200, "", [("content-type", "text/xml; charset=latin1")]) else panic("it's a response")
  moved = web.Response { ..response, body, url: "https://blog.example/new/feed" }
  expect read_response(moved, address, Validators {}, Moment.epoch()) is :fetched(feed, _)
    and feed.entries.map(entry => "{entry.title} {entry.link}")
      == ["café https://blog.example/new/post"]
}
