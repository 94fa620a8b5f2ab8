// Runs under `--skip-empty`.
import tasks
import server/scenarios { FakeResponse, Peers, read_file, run_command, wait, write_file }
import ../samples { prose }
import ../main {
  Settings, as_received, digest, following, is_skipped, kept_digests, left_notice, lose_output,
  lost_notice, no_such_digest, notices_in, output_of, refused_for_missing_state, settings_for,
  shelving_notice, starting_a_week_back, titles_in, with_settings, write_settings,
}
import ./fake_sites { Sites, address_of, publish }
import ./posts { article, first_posts }
import ./saved_states { state_after_two_digests, with_state_before_the_shelf }

with scenarios
with Peers = Sites.new()

// ## What's skipped

test "a first run with no news makes no digest" {
  following([], () => {
    expect is_skipped() and run_command("show 1") == no_such_digest(1)
    expect digest() == "Morning digest 1, Monday 1 March 2027\nNothing new today.\n"
  })
}

test "--skip-empty uses up no number, and has no effect on a command" {
  following([], () => {
    write_file("digest-state/state.json", state_after_two_digests)
    second = "Morning digest 2, Tuesday 5 January 2027\nNothing new today.\n"
    write_file(
      "digest-state/digests/1",
      "Morning digest 1, Monday 4 January 2027\nNothing new today.\n",
    )
    write_file("digest-state/digests/2", second)
    expect is_skipped("--skip-empty --retry")
    expect run_command("show 3") == no_such_digest(3)
    expect output_of("--skip-empty show 2") == second
    expect output_of("--skip-empty status") == "Feed  Asked  Next\n\n0 stories waiting.\n"
    for command in ["shelf", "catch-up", "unshelve 1"] {
      expect run_command("--skip-empty {command}") == run_command(command)
    }
  })
}

test "--skip-empty hides no mistake in the settings, and no damaged or missing state" {
  following([], () => {
    write_file("digest-state/digests/2", "Nothing new today.\n")
    expect run_command("--skip-empty") == refused_for_missing_state
    write_file("digest-state/state.json", `{"known":`)
    damaged = run_command("--skip-empty")
    expect damaged.exit_code == 1 and damaged.stderr.contains("damaged")
    expect damaged == run_command("") and read_file("digest-state/state.json") == `{"known":`
    write_settings(Settings { feeds: [], start_days: -1 })
    mistaken = run_command("--skip-empty")
    expect mistaken.exit_code == 2 and mistaken.stderr.contains("start_days")
    expect mistaken == run_command("")
  })
}

test "a skipped run asks the feeds that are due and remembers their answers" {
  following(["ann"], () => {
    rye = article(1, "Rye", prose("a", 100))
    Peers.list_entries("ann", [rye])
    first = digest("--skip-empty")
    expect first.starts_with("Morning digest 1,") and titles_in(first) == "Rye"
    expect Peers.requests() == "ann:200"
    expect is_skipped() and Peers.requests() == ""

    wait(24h)
    touched_up = article(2, "Rye", rye.text.replace("a50", "a05"))
    Peers.list_entries("ann", [touched_up])
    expect is_skipped() and Peers.requests() == "ann:200"
    expect is_skipped() and Peers.requests() == ""

    wait(24h)
    Peers.list_entries("ann", [article(3, "My trip", prose("b", 100)), touched_up])
    second = digest("--skip-empty")
    expect second.starts_with("Morning digest 2,") and titles_in(second) == "My trip"
  })
}

test "a skipped run remembers a site's pause" {
  following(["ann", "bob"], () => {
    Peers.answer_with("ann", FakeResponse { status: 500 })
    _ = digest()
    _ = Peers.requests()
    Peers.turn_away_once(3 * 24 * 3600)
    expect is_skipped("--skip-empty --retry") and Peers.requests() == "ann:429"
    wait(24h)
    expect is_skipped("--skip-empty --retry") and Peers.requests() == ""
    expect notices_in(digest()).ends_with("wasn't asked, because its site wants a pause.")
  })
}

test "a feed that leaves the settings during skipped runs is mentioned once, unless it's back" {
  following(["ann", "bob"], () => {
    expect is_skipped()
    changes: List<List<Str>> = [[], ["ann", "bob"], ["ann"], ["ann"]]
    for blogs in changes {
      write_settings(settings_for(blogs))
      expect is_skipped()
    }

    expect notices_in(digest())
      == "{address_of("bob")} has left your settings, so it's no longer asked."
    expect notices_in(digest()) == ""
  })
}

// ## What's news

test "a story that's carried over is news" {
  with_settings(settings_for(["ann"], stories_per_digest: 1), () => {
    publish("ann", ["a", "b"])
    for at, title in ["a", "b"] {
      output = digest("--skip-empty")
      expect output.starts_with("Morning digest {at + 1},") and titles_in(output) == title
    }

    expect is_skipped()
    expect digest() == "Morning digest 3, Monday 1 March 2027\nNothing new today.\n"
  })
}

test "a revised story is news" {
  following(["ann"], () => {
    publish("ann", ["a"])
    _ = digest()
    wait(24h)
    Peers.extend_latest("ann", " I take it all back.")
    expect titles_in(digest("--skip-empty")) == "[revised] a"
  })
}

test "shelved stories aren't news until they're put back, and the next digest counts the rest" {
  with_settings(starting_a_week_back(), () => {
    Peers.list_entries("ann", first_posts()[2..])
    expect is_skipped() and output_of("shelf").lines().size == 2
    _ = output_of("unshelve 2")
    output = digest("--skip-empty")
    expect titles_in(output) == "Eight" and notices_in(output) == shelving_notice(1)
  })
}

test "--skip-empty doesn't keep the reader from hearing of a digest that may have been lost" {
  following(["ann"], () => {
    publish("ann", ["a"])
    lose_output("--skip-empty")
    expect notices_in(digest("--skip-empty")) == lost_notice(1)
    expect is_skipped() and titles_in(output_of("show 1")) == "a"
  })
}

test "a feed that begins to fail makes one digest, and another if it fails anew" {
  following(["ann"], () => {
    failure = each(
      FakeResponse { status: 410 },
      FakeResponse { status: 429 },
      FakeResponse { body: "<feed/>", delay_ms: 40_000 },
    )

    for since in ["2027-03-01", "2027-03-10"] {
      Peers.answer_with("ann", failure)
      expect notices_in(digest("--skip-empty")).contains("has been failing since {since}")
      expect is_skipped() and Peers.turns() == ["ann"]
      wait(48h)
      expect is_skipped() and Peers.turns() == ["ann"]
      wait(2h)
      expect is_skipped("--skip-empty --retry") and Peers.turns() == ["ann"]
      Peers.serve_posts("ann")
      wait(2h)
      expect is_skipped("--skip-empty --retry") and Peers.turns() == ["ann"]
      wait(24h * 7)
    }
  })
}

test "a feed that goes on failing is still in each digest, and --retry finds its news" {
  following(["ann", "zed"], () => {
    publish("zed", ["z"])
    Peers.answer_with("zed", FakeResponse { status: 500 })
    _ = digest("--skip-empty")
    wait(24h)
    publish("ann", ["a"])
    expect notices_in(digest("--skip-empty")).contains("{address_of("zed")} has been failing")
    Peers.serve_posts("zed")
    expect is_skipped() and titles_in(digest("--skip-empty --retry")) == "z"
  })
}

test "a run that leaves a feed makes a digest to name it" {
  following(["a", "b", "c", "d"], () => {
    for blog in ["a", "b", "c", "d"] { Peers.answer_with(blog, FakeResponse { status: 500 }) }
    _ = digest()
    Peers.hang(["a", "b", "c"])
    expect notices_in(digest("--skip-empty --retry")).ends_with(left_notice("d"))
    expect is_skipped()
  })
}

// ## Drawn runs, faults and runs at once

type Author = ann | zed

// Something happens before each run.
type Event =
  | nothing
  | publishes(Author)  // two posts, so that some carry over
  | edits(Author, is_substantial: Bool)
  | breaks(Author)
  | mends(Author)
  | catch_up
  | unshelve

data Visit { events: [Event; 2], is_next_day: Bool, is_retry: Bool }

fn stage(event: Event, serial: Int) {
  match event {
    :nothing => {}
    :publishes(blog) => publish(blog.name, ["p{serial}x", "q{serial}x"])
    :edits(blog, is_substantial) => {
      Peers.extend_latest(blog.name, " " + prose("e{serial}w", if is_substantial { 20 } else { 1 }))
    }
    :breaks(blog) => Peers.answer_with(blog.name, FakeResponse { status: 500 })
    :mends(blog) => Peers.serve_posts(blog.name)
    :catch_up => expect output_of("catch-up") == output_of("--state plain catch-up")
    :unshelve => if output_of("shelf").cut(' ').0.to_int() is some(number) {
      expect output_of("unshelve {number}") == output_of("--state plain unshelve {number}")
    }
  }
}

// A digest's count of what was shelved goes back to the one before it, which differs.
fn without_number_or_shelving(output: Str) -> Text {
  body = output.cut(',').1 else panic("a digest begins with its number")
  body.cut_text("\n! Shelved since").0.trim_suffix("\nNotices\n=======\n")
}

test "a reader who skips empty digests gets all that another does, numbered with no gaps" (
  visits: [Visit; 8],
) {
  set_time_limit(120s)
  following(["ann", "zed"], () => {
    var received = List<Text>(), previous = ""
    for blog in Author.all { publish(blog.name, ["{blog.name}1", "{blog.name}2"]) }
    for number, visit in visits {
      if visit.is_next_day { scenarios.move_clock(24h) }
      for at, event in visit.events { stage(event, 2 * number + at) }
      retry = if visit.is_retry { " --retry" } else { "" }
      plain = digest("--state plain{retry}")
      asked = Peers.requests()
      output = digest("--skip-empty{retry}")
      expect Peers.requests() == asked

      has_new_failure = Author.all.any(blog => {
        address = address_of(blog.name)
        notices_in(plain).contains(address) and not notices_in(previous).contains(address)
      })

      if titles_in(plain) == "" and not has_new_failure {
        expect output == ""
      } else {
        expect output.starts_with("Morning digest {received.size + 1},")
        expect without_number_or_shelving(output) == without_number_or_shelving(plain)
        received.push(output)
      }

      previous = plain
    }

    expect kept_digests() == received
    expect output_of("status") == output_of("--state plain status")
  })
}

test "whatever fails under --skip-empty, each story is printed or pointed to, and no number is missed" {
  set_time_limit(120s)
  following(["ann"], () => {
    publish("ann", ["a"])
    _ = digest("--skip-empty")
    wait(24h)
    has_news = each(true, false)
    if has_news { publish("ann", ["b"]) }
    second = simulate(() => run_command("--skip-empty")).stdout
    wait(24h * 31)
    third = digest("--skip-empty")
    outputs = [as_received(2, second, third), third]
    expect titles_in(outputs.join("")) == if has_news { "b" } else { "" }
    expect is_skipped()
    for at, kept in kept_digests() { expect kept.starts_with("Morning digest {at + 1},") }
    next_number = kept_digests().size + 1
    expect digest().starts_with("Morning digest {next_number},")
  })
}

test "runs at once with --skip-empty show a story once, and use one number" {
  following(["ann"], () => {
    publish("ann", ["a"])
    outputs = tasks.map_index(3, _ => digest("--skip-empty"))
    expect outputs.map(output => titles_in(output)).sorted() == ["", "", "a"]
    expect kept_digests() == outputs.filter(output => output != "")
    expect kept_digests().size == 1 and Peers.requests() == "ann:200"
  })
}

test "a skipped run takes turns with other commands" {
  with_state_before_the_shelf(() => {
    write_settings(settings_for([]))
    _ = output_of("catch-up")
    other = each("", "unshelve 2")
    scenarios.check_concurrent("--skip-empty", other, reads: ["status", "shelf", "show 3"])
  })
}
