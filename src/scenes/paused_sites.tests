// Sites that ask for a pause.
import server/scenarios { FakeResponse, Peers, wait }
import ../main { digest, following, notices_in, output_of, titles_in }
import ./fake_sites { Sites, address_of, publish }

with scenarios
with Peers = Sites.new()

test "a site that wants a pause is left alone for that long, and the other isn't" {
  following(["ann", "bob", "zed"], () => {
    publish("bob", ["b"])
    publish("zed", ["z"])
    Peers.answer_with("ann", FakeResponse { status: 429, headers: [("retry-after", "100000")] })
    for _ in 0..2 {
      expect notices_in(digest("--retry"))
        .contains("{address_of("bob")} wasn't asked, because its site wants a pause.")
      wait(24h)
    }

    expect Peers.requests() == "ann:429 zed:200 zed:304"
    expect titles_in(digest()) == "b"  // Ann's feed can't keep Bob's from its turn.
    expect Peers.requests() == "ann:429 bob:200 zed:304"
  })
}

test "a pause isn't used up by the slow feeds that were asked before it" {
  following(["ann", "bob", "cat", "dan"], () => {
    for blog in ["ann", "bob", "cat"] {
      Peers.answer_with(blog, FakeResponse { body: "<feed/>", delay_ms: 25_000 })
    }

    Peers.answer_with("dan", FakeResponse { status: 429, headers: [("retry-after", "70")] })
    _ = digest()
    _ = Peers.requests()
    _ = digest("--retry")
    expect Peers.requests() == ""
  })
}

test "a site is left for all of its pause, and no longer, however long it took to ask for it" {
  following(["ann"], () => {
    pause = each(61s, 2h)
    Peers.answer_with("ann", FakeResponse {
      status: each(429, 503),
      headers: [("retry-after", "{pause.seconds()}")],
      delay_ms: each(0, 25_000),
    })

    _ = digest()
    _ = Peers.requests()
    Peers.serve_posts("ann")
    wait(pause - 2s)
    _ = digest("--retry")
    expect Peers.requests() == ""
    wait(3s)
    _ = digest("--retry")
    expect Peers.requests() == "ann:200"
  })
}

test "status and a failing feed's notice say that a pause holds up the next request" {
  following(["ann", "bob"], () => {
    Peers.turn_away_once(10 * 24 * 3600)
    expect notices_in(digest())
      .contains("in 10 days, or when you pass --retry, but not before 2027-03-11 09:00 UTC.")
    expect output_of("status").contains("at the next run, but not before 2027-03-11 09:00 UTC\n")
  })
}

test "a feed is asked just when status, or its notice under --retry, promises that it will be" {
  following(["ann", "bob"], () => {
    Peers.turn_away_once(each(3600, 3 * 24 * 3600))
    _ = digest()
    wait(each(1m, 2h, 50h, 74h))
    _ = Peers.requests()
    if each(true, false) {
      promised = output_of("status").lines().count(line => line.ends_with("at the next run"))
      _ = digest()
      expect Peers.requests().words().count() == promised
    } else {
      Peers.answer_with("ann", FakeResponse { status: 500 })
      is_promised = notices_in(digest()).contains("or when you pass --retry.")
      _ = Peers.requests()
      _ = digest("--retry")
      expect Peers.requests().contains("ann:500") == is_promised
    }
  })
}

test "a short pause is waited out" {
  following(["ann", "bob"], () => {
    Peers.turn_away_once(20)
    started = Clock.now()
    expect notices_in(digest()) == ""
    expect Peers.requests() == "ann:200 ann:429 bob:200" and Clock.now() - started >= 20s
  })
}

test "a minute is the longest pause that's waited out" {
  following(["ann"], () => {
    seconds = each(60, 61)
    Peers.turn_away_once(seconds)
    _ = digest()
    expect Peers.requests() == if seconds == 60 { "ann:200 ann:429" } else { "ann:429" }
  })
}
