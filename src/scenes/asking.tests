// When each feed is asked, and what happens when it fails.
import server/scenarios { FakeResponse, Peers, wait }
import ../main {
  FeedSettings, Settings, digest, following, notices_in, output_of, settings_for, titles_in,
  with_settings, write_settings,
}
import ./fake_sites { Sites, address_of, publish }

with scenarios
with Peers = Sites.new()

// ## Schedules

test "only due feeds are asked, and conditionally" {
  following(["ann", "zed"], () => {
    publish("ann", ["a"])
    Peers.publish("zed", "long ago", Clock.now() - 24h * 100)
    _ = digest()
    expect Peers.requests() == "ann:200 zed:200"
    _ = digest()
    expect Peers.requests() == ""
    wait(23h)  // The reader is up early.
    _ = digest()
    expect Peers.requests() == "ann:304"
    wait(24h * 6)
    _ = digest()
    expect Peers.requests() == "ann:304 zed:304"
  })
}

test "a feed that has changed can answer 'unchanged' again, even after a failure" {
  following(["ann"], () => {
    for title in ["a", "b", "c"] {
      publish("ann", [title])
      expect titles_in(digest()) == title and Peers.requests() == "ann:200"
      wait(24h)
      expect titles_in(digest()) == "" and Peers.requests() == "ann:304"
      wait(24h)
    }

    Peers.answer_with("ann", FakeResponse { status: each(429, 500) })
    _ = digest()
    _ = Peers.requests()
    Peers.serve_posts("ann")
    wait(24h * 2)
    expect notices_in(digest()) == "" and Peers.requests() == "ann:304"
  })
}

test "a feed is due again at midnight in the reader's time zone" {
  with_settings(settings_for(["ann"]), ["TZ=EAST-12"], () => {
    expect digest().starts_with("Morning digest 1, Monday 1 March")  // It's 21:00 there.
    wait(2h + 50m)
    _ = digest()
    expect Peers.requests() == "ann:200"
    wait(20m)
    expect digest().starts_with("Morning digest 3, Tuesday 2 March")
    expect Peers.requests() == "ann:304"
  })
}

test "status lists the schedules, and asks nothing" {
  following(["ann", "bob", "zed"], () => {
    publish("ann", ["a", "b", "c"])
    Peers.publish("bob", "long ago", Clock.now() - 24h * 100)
    Peers.answer_with("zed", FakeResponse { status: 500 })
    _ = digest()
    _ = Peers.requests()
    wait(24h)
    expect output_of("status").lines().map(line => line.words().list().join(" ")) == [
      "Feed Asked Next",
      "ann daily at the next run",
      "bob every 7 days in 6 days",
      "{address_of("zed")} failing since 2027-03-01 tomorrow",
      "",
      "1 story waiting.",
    ]
    expect Peers.requests() == ""
  })
}

// ## Failing feeds

test "a failing feed is asked less often, is in every digest, and is read when it's back" {
  following(["ann"], () => {
    publish("ann", ["a"])
    Peers.answer_with("ann", FakeResponse { status: each(404, 410, 500) })
    var asked_on = List<Int>()
    for day in 0..14 {
      expect notices_in(digest()).contains("{address_of("ann")} has been failing since 2027-03-01")
      if Peers.requests() != "" { asked_on.push(day) }
      wait(24h)
    }

    expect asked_on == [0, 2, 6]
    Peers.serve_posts("ann")
    output = digest()
    expect titles_in(output) == "a" and notices_in(output) == ""
  })
}

test "--retry asks only the failing feeds early" {
  following(["ann", "zed"], () => {
    publish("zed", ["z"])
    Peers.answer_with("zed", FakeResponse { status: 500 })
    expect notices_in(digest())
      == "{address_of("zed")} has been failing since 2027-03-01: the server answered 500. "
        + "It's next asked in 2 days, or when you pass --retry."
    Peers.serve_posts("zed")
    _ = Peers.requests()
    expect titles_in(digest("--retry")) == "z" and Peers.requests() == "zed:200"
  })
}

test "the validators of an answer that couldn't be read aren't kept" {
  following(["ann"], () => {
    publish("ann", ["a"])
    Peers.answer_with("ann", FakeResponse { headers: [("etag", `"1"`)], body: "<rss><channel>" })
    expect notices_in(digest()).contains("isn't a complete XML document")
    Peers.serve_posts("ann")
    expect titles_in(digest("--retry")) == "a"
  })
}

// ## Addresses

test "a feed at an https address is asked" {
  url = address_of("ann").replace("http://", "https://")
  with_settings(Settings { feeds: [FeedSettings { url }] }, () => {
    expect output_of("status").contains("https://")
    publish("ann", ["a"])
    output = digest()
    expect titles_in(output) == "a" and notices_in(output) == ""
  })
}

test "a redirect is followed only to a server that's in the settings" {
  following(["ann"], () => {
    publish("bob", ["b"])
    Peers.answer_with("ann", FakeResponse {
      status: 301,
      headers: [("location", address_of("zed"))],
    })

    expect notices_in(digest()).contains("it redirects to {address_of("zed")},")
    expect Peers.requests() == "ann:301"
    Peers.answer_with("ann", FakeResponse { status: 301, headers: [("location", "/bob")] })
    expect titles_in(digest("--retry")) == "b"
  })
}

test "a feed that leaves the settings is mentioned once, and its waiting stories stay" {
  following(["ann"], () => {
    publish("ann", ["a", "b", "c", "d"])
    _ = digest()
    write_settings(settings_for([]))
    output = digest()
    expect titles_in(output) == "d"
    expect notices_in(output)
      == "{address_of("ann")} has left your settings, so it's no longer asked."
    expect notices_in(digest()) == ""
  })
}
