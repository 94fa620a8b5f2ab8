// What the scenes in scenes/ share. Each runs the real main against two fake hosting sites, on a
// simulated disk, network and clock, and begins on Monday 1 March 2027, at 09:00 UTC.
import json { Json }
import tasks
import server/scenarios {
  CommandResult, FakeResponse, Peers, read_file, remove_file, run_command, start_command, wait,
  write_file,
}
import ./feeds { Entry }
import ./samples { prose }
import ./topics { Topic }
import ./scenes/fake_sites { Sites, address_of, publish }
import ./scenes/posts { article, first_posts }
import ./scenes/saved_states { state_after_two_digests, with_earlier_state }

with scenarios
with Peers = Sites.new()

// ## Settings

// What's written to feeds.json. A field that's none is left out.
pub data Settings is Json {
  feeds: List<FeedSettings>,
  topics: List<Topic>? = none,
  stories_per_digest: Int? = none,
  start_days: Int? = none,
}

pub data FeedSettings { url: Text, topic: Text? = none, start_days: Int? = none }

pub fn feed_of(blog: Str, topic: Text? = none, start_days: Int? = none) -> FeedSettings {
  FeedSettings { url: address_of(blog), topic, start_days }
}

// Most tests have small digests, so that stories soon carry over.
pub fn settings_for(blogs: [Str], stories_per_digest: Int = 3) -> Settings {
  Settings { feeds: blogs.map(blog => feed_of(blog)), stories_per_digest }
}

pub fn starting_a_week_back() -> Settings { Settings { feeds: [feed_of("ann")], start_days: 7 } }

pub fn write_settings(settings: Settings, path: Str = "feeds.json") {
  write_file(path, json.encode(settings))
}

// Plays a scene on a machine that has these settings, and any variables, such as "TZ=EAST-12".
pub fn with_settings(settings: Settings, variables: [Str] = [], scene: fn()) {
  files: [(Str, [u8])] = [("feeds.json", json.encode(settings))]
  scenarios.run(main, autostart: false, settings: variables, files: files, scene)
}

pub fn following(blogs: [Str], scene: fn()) { with_settings(settings_for(blogs), scene) }

// ## Running commands

// Runs any command, which has to succeed, and returns what it prints.
pub fn output_of(arguments: Str) -> Text {
  run = run_command(arguments)
  expect run.exit_code == 0 and run.stderr == ""
  run.stdout
}

// Does a morning's run, and returns the digest.
pub fn digest(options: Str = "") -> Text { output_of(options) }

pub const week = 24h * 7

// Returns the digest after this long, when Ann's feed is asked and lists just these entries.
pub fn digest_after(delay: Duration, entries: [Entry]) -> Text {
  Peers.list_entries("ann", entries)
  wait(delay)
  _ = Peers.requests()
  output = digest()
  expect Peers.requests() == "ann:200"
  output
}

// Does a run whose digest can't be printed.
pub fn lose_output(options: Str = "") {
  process = start_command(options)
  process.close_output()
  expect process.wait_for_exit(1m) == 3
}

pub fn is_skipped(arguments: Str = "--skip-empty") -> Bool {
  kept = kept_digests()
  run_command(arguments) == CommandResult { exit_code: 0 } and kept_digests() == kept
}

// ## Reading what they print

pub fn titles_in(output: Str) -> Text {
  output.lines()
    .filter_map(line => line.strip_prefix("* "))
    .map(line => line.cut_text(" (").0)
    .join(", ")
}

// Like `titles_in`, for a digest that mustn't have any notices.
pub fn only_titles_in(output: Str) -> Text {
  expect notices_in(output) == ""
  titles_in(output)
}

// Returns the notices as one line.
pub fn notices_in(output: Str) -> Text {
  (output.cut_text("=======\n\n! ").1 else "").words().list().join(" ")
}

// What the reader gets of digest `number`, which `printed` may or may not have brought them. If it
// didn't, they run `show` when a notice in the next digest tells them to.
pub fn as_received(number: Int, printed: Str, next_digest: Str) -> Text {
  is_missed = printed.is_empty() and notices_in(next_digest).contains("show {number}")
  if is_missed { output_of("show {number}") } else { printed }
}

pub fn lost_notice(number: Int) -> Text {
  "Digest {number} may not have reached you. To read it, run: morning-digest show {number}"
}

pub fn left_notice(blog: Str) -> Text {
  "{address_of(blog)} wasn't asked, because its site isn't answering."
}

pub fn shelving_notice(count: Int) -> Text {
  "Shelved since the last digest: {count}. To list the shelf, run: morning-digest shelf"
}

pub fn no_such_digest(number: Int) -> CommandResult {
  CommandResult { exit_code: 1, stderr: "morning-digest: there's no digest {number}\n" }
}

pub const refused_for_missing_state = CommandResult {
  exit_code: 1,
  stderr: "morning-digest: state.json is missing, but its folder has earlier digests. "
    + "Restore it, or move the folder away to start afresh\n",
}

// ## The state's folder

pub fn kept_digests() -> List<Text> {
  List.filled_by(12, number => read_file("digest-state/digests/{number}")).filter_map(text => text)
}

pub fn back_up() -> Text {
  read_file("digest-state/state.json") else panic("a run saves its state")
}

pub fn restore(backup: Str) { write_file("digest-state/state.json", backup) }

// ## Tests

test "mistakes in the settings are refused" {
  following(["ann", "ann"], () => {
    expect run_command("")
      == CommandResult { exit_code: 2, stderr: "morning-digest: feed 2 is listed twice\n" }
    write_file(
      "feeds.json",
      each(
        `{"feeds": [{"url": "file:///etc/passwd"}]}`,
        `{"feeds": [], "stories_per_digest": 0}`,
        `{"feeds": [], "topcs": []}`,
        `{"feeds": [], "topics": [{"name": "A", "keywords": [" "]}]}`,
      ),
    )
    expect run_command("").exit_code == 2
    expect run_command("--config missing.json").exit_code == 2
  })
}

test "a damaged state is left alone" {
  following(["ann"], () => {
    _ = digest()
    write_file("digest-state/state.json", `{"followed":`)
    run = run_command("")
    expect run.exit_code == 1 and run.stderr.contains("state.json is damaged")
    expect read_file("digest-state/state.json") == `{"followed":`
  })
}

test "a missing state is refused beside a later digest, and another folder starts afresh" {
  following([], () => {
    for path in ["digest-state/digests/1", "digest-state/digests/2", "kept/digests/17"] {
      write_file(path, "Nothing new today.\n")
    }

    for arguments in ["", "status", "show 2", "--state kept --retry"] {
      expect run_command(arguments) == refused_for_missing_state
    }

    expect output_of("--state fresh status") == "Feed  Asked  Next\n\n0 stories waiting.\n"
  })
}

test "digest 1 alone is a fresh start, as after a first run that was cut short" {
  with_settings(
    Settings { feeds: [FeedSettings { url: "https://ann.blogs.example/feed" }] },
    () => {
      write_file("digest-state/digests/1", "Nothing new today.\n")
      expect output_of("status") == """
        Feed                            Asked  Next
        https://ann.blogs.example/feed  daily  at the next run

        0 stories waiting.

        """
      write_settings(settings_for([]))
      expect digest().starts_with("Morning digest 1,")
    },
  )
}

test "without its state, no command touches the digests, and restoring it carries on" {
  following(["ann"], () => {
    publish("ann", ["a"])
    (made, pruned) = each((2, 0), (2, 1), (10, 9))
    outputs = List.filled_by(made, _ => digest())
    backup = back_up()
    remove_file("digest-state/state.json")
    for number in 1..=pruned { remove_file("digest-state/digests/{number}") }
    wait(24h)
    _ = Peers.requests()
    for arguments in ["", "--retry", "status", "show 0", "show 1", "show {made}"] {
      run = run_command(arguments)
      expect Peers.requests() == "" and read_file("digest-state/state.json") is none
      expect kept_digests() == outputs[pruned..] and run == refused_for_missing_state
    }

    restore(backup)
    expect digest() == "Morning digest {made + 1}, Tuesday 2 March 2027\nNothing new today.\n"
  })
}

test "whatever else fails, a missing state costs no digest" {
  following(["ann"], () => {
    outputs = [digest(), digest()]
    remove_file("digest-state/state.json")
    publish("ann", ["a"])
    expect simulate(() => run_command("")).stdout == ""
    expect kept_digests() == outputs
  })
}

test "start_days has to be a whole number from 0" {
  following([], () => {
    value = each("-1", "1.5", `"7"`, "null", "true")
    (at_top, own) = each((value, "7"), ("7", value))
    feed = "\{\"url\": \"{address_of("ann")}\", \"start_days\": {own}}"
    write_file("feeds.json", "\{\"feeds\": [{feed}], \"start_days\": {at_top}}")
    run = run_command("")
    expect run.exit_code == 2 and run.stderr.contains("start_days") and Peers.requests() == ""
  })
}

test "a first run with no news makes no digest" {
  following([], () => {
    expect is_skipped() and run_command("show 1") == no_such_digest(1)
    expect digest() == "Morning digest 1, Monday 1 March 2027\nNothing new today.\n"
  })
}

test "--skip-empty uses up no number, and has no effect on a command" {
  following([], () => {
    write_file("digest-state/state.json", state_after_two_digests)
    second = "Morning digest 2, Tuesday 5 January 2027\nNothing new today.\n"
    write_file(
      "digest-state/digests/1",
      "Morning digest 1, Monday 4 January 2027\nNothing new today.\n",
    )
    write_file("digest-state/digests/2", second)
    expect is_skipped("--skip-empty --retry")
    expect run_command("show 3") == no_such_digest(3)
    expect output_of("--skip-empty show 2") == second
    expect output_of("--skip-empty status") == "Feed  Asked  Next\n\n0 stories waiting.\n"
    for command in ["shelf", "catch-up", "unshelve 1"] {
      expect run_command("--skip-empty {command}") == run_command(command)
    }
  })
}

test "--skip-empty hides no mistake in the settings, and no damaged or missing state" {
  following([], () => {
    write_file("digest-state/digests/2", "Nothing new today.\n")
    expect run_command("--skip-empty") == refused_for_missing_state
    write_file("digest-state/state.json", `{"known":`)
    damaged = run_command("--skip-empty")
    expect damaged.exit_code == 1 and damaged.stderr.contains("damaged")
    expect damaged == run_command("") and read_file("digest-state/state.json") == `{"known":`
    write_settings(Settings { feeds: [], start_days: -1 })
    mistaken = run_command("--skip-empty")
    expect mistaken.exit_code == 2 and mistaken.stderr.contains("start_days")
    expect mistaken == run_command("")
  })
}

test "a skipped run asks the feeds that are due and remembers their answers" {
  following(["ann"], () => {
    rye = article(1, "Rye", prose("a", 100))
    Peers.list_entries("ann", [rye])
    first = digest("--skip-empty")
    expect first.starts_with("Morning digest 1,") and titles_in(first) == "Rye"
    expect Peers.requests() == "ann:200"
    expect is_skipped() and Peers.requests() == ""

    wait(24h)
    touched_up = article(2, "Rye", rye.text.replace("a50", "a05"))
    Peers.list_entries("ann", [touched_up])
    expect is_skipped() and Peers.requests() == "ann:200"
    expect is_skipped() and Peers.requests() == ""

    wait(24h)
    Peers.list_entries("ann", [article(3, "My trip", prose("b", 100)), touched_up])
    second = digest("--skip-empty")
    expect second.starts_with("Morning digest 2,") and titles_in(second) == "My trip"
  })
}

test "a story that's carried over is news" {
  with_settings(settings_for(["ann"], stories_per_digest: 1), () => {
    publish("ann", ["a", "b"])
    for at, title in ["a", "b"] {
      output = digest("--skip-empty")
      expect output.starts_with("Morning digest {at + 1},") and titles_in(output) == title
    }

    expect is_skipped()
    expect digest() == "Morning digest 3, Monday 1 March 2027\nNothing new today.\n"
  })
}

test "a revised story is news" {
  following(["ann"], () => {
    publish("ann", ["a"])
    _ = digest()
    wait(24h)
    Peers.extend_latest("ann", " I take it all back.")
    expect titles_in(digest("--skip-empty")) == "[revised] a"
  })
}

test "shelved stories aren't news until they're put back, and the next digest counts the rest" {
  with_settings(starting_a_week_back(), () => {
    Peers.list_entries("ann", first_posts()[2..])
    expect is_skipped() and output_of("shelf").lines().size == 2
    _ = output_of("unshelve 2")
    output = digest("--skip-empty")
    expect titles_in(output) == "Eight" and notices_in(output) == shelving_notice(1)
  })
}

test "--skip-empty doesn't keep the reader from hearing of a digest that may have been lost" {
  following(["ann"], () => {
    publish("ann", ["a"])
    lose_output("--skip-empty")
    expect notices_in(digest("--skip-empty")) == lost_notice(1)
    expect is_skipped() and titles_in(output_of("show 1")) == "a"
  })
}

test "a feed that begins to fail makes one digest, and another if it fails anew" {
  following(["ann"], () => {
    failure = each(
      FakeResponse { status: 410 },
      FakeResponse { status: 429 },
      FakeResponse { body: "<feed/>", delay_ms: 40_000 },
    )

    for since in ["2027-03-01", "2027-03-10"] {
      Peers.answer_with("ann", failure)
      expect notices_in(digest("--skip-empty")).contains("has been failing since {since}")
      expect is_skipped() and Peers.turns() == ["ann"]
      wait(48h)
      expect is_skipped() and Peers.turns() == ["ann"]
      wait(2h)
      expect is_skipped("--skip-empty --retry") and Peers.turns() == ["ann"]
      Peers.serve_posts("ann")
      wait(2h)
      expect is_skipped("--skip-empty --retry") and Peers.turns() == ["ann"]
      wait(24h * 7)
    }
  })
}

test "a feed that goes on failing is still in each digest, and --retry finds its news" {
  following(["ann", "zed"], () => {
    publish("zed", ["z"])
    Peers.answer_with("zed", FakeResponse { status: 500 })
    _ = digest("--skip-empty")
    wait(24h)
    publish("ann", ["a"])
    expect notices_in(digest("--skip-empty")).contains("{address_of("zed")} has been failing")
    Peers.serve_posts("zed")
    expect is_skipped() and titles_in(digest("--skip-empty --retry")) == "z"
  })
}

test "a run that leaves a feed makes a digest to name it" {
  following(["a", "b", "c", "d"], () => {
    for blog in ["a", "b", "c", "d"] { Peers.answer_with(blog, FakeResponse { status: 500 }) }
    _ = digest()
    Peers.hang(["a", "b", "c"])
    expect notices_in(digest("--skip-empty --retry")).ends_with(left_notice("d"))
    expect is_skipped()
  })
}

test "a skipped run remembers a site's pause" {
  following(["ann", "bob"], () => {
    Peers.answer_with("ann", FakeResponse { status: 500 })
    _ = digest()
    _ = Peers.requests()
    Peers.turn_away_once(3 * 24 * 3600)
    expect is_skipped("--skip-empty --retry") and Peers.requests() == "ann:429"
    wait(24h)
    expect is_skipped("--skip-empty --retry") and Peers.requests() == ""
    expect notices_in(digest()).ends_with("wasn't asked, because its site wants a pause.")
  })
}

test "a feed that leaves the settings during skipped runs is mentioned once, unless it's back" {
  following(["ann", "bob"], () => {
    expect is_skipped()
    changes: List<List<Str>> = [[], ["ann", "bob"], ["ann"], ["ann"]]
    for blogs in changes {
      write_settings(settings_for(blogs))
      expect is_skipped()
    }

    expect notices_in(digest())
      == "{address_of("bob")} has left your settings, so it's no longer asked."
    expect notices_in(digest()) == ""
  })
}

type Author = ann | zed

// Something happens before each run.
type Event =
  | nothing
  | publishes(Author)  // two posts, so that some carry over
  | edits(Author, is_substantial: Bool)
  | breaks(Author)
  | mends(Author)
  | catch_up
  | unshelve

data Visit { events: [Event; 2], is_next_day: Bool, is_retry: Bool }

fn stage(event: Event, serial: Int) {
  match event {
    :nothing => {}
    :publishes(blog) => publish(blog.name, ["p{serial}x", "q{serial}x"])
    :edits(blog, is_substantial) => {
      Peers.extend_latest(blog.name, " " + prose("e{serial}w", if is_substantial { 20 } else { 1 }))
    }
    :breaks(blog) => Peers.answer_with(blog.name, FakeResponse { status: 500 })
    :mends(blog) => Peers.serve_posts(blog.name)
    :catch_up => expect output_of("catch-up") == output_of("--state plain catch-up")
    :unshelve => if output_of("shelf").cut(' ').0.to_int() is some(number) {
      expect output_of("unshelve {number}") == output_of("--state plain unshelve {number}")
    }
  }
}

// A digest's count of what was shelved goes back to the one before it, which differs.
fn without_number_or_shelving(output: Str) -> Text {
  body = output.cut(',').1 else panic("a digest begins with its number")
  body.cut_text("\n! Shelved since").0.trim_suffix("\nNotices\n=======\n")
}

test "a reader who skips empty digests gets all that another does, numbered with no gaps" (
  visits: [Visit; 8],
) {
  set_time_limit(120s)
  following(["ann", "zed"], () => {
    var received = List<Text>(), previous = ""
    for blog in Author.all { publish(blog.name, ["{blog.name}1", "{blog.name}2"]) }
    for number, visit in visits {
      if visit.is_next_day { scenarios.move_clock(24h) }
      for at, event in visit.events { stage(event, 2 * number + at) }
      retry = if visit.is_retry { " --retry" } else { "" }
      plain = digest("--state plain{retry}")
      asked = Peers.requests()
      output = digest("--skip-empty{retry}")
      expect Peers.requests() == asked

      has_new_failure = Author.all.any(blog => {
        address = address_of(blog.name)
        notices_in(plain).contains(address) and not notices_in(previous).contains(address)
      })

      if titles_in(plain) == "" and not has_new_failure {
        expect output == ""
      } else {
        expect output.starts_with("Morning digest {received.size + 1},")
        expect without_number_or_shelving(output) == without_number_or_shelving(plain)
        received.push(output)
      }

      previous = plain
    }

    expect kept_digests() == received
    expect output_of("status") == output_of("--state plain status")
  })
}

test "whatever fails under --skip-empty, each story is printed or pointed to, and no number is missed" {
  set_time_limit(120s)
  following(["ann"], () => {
    publish("ann", ["a"])
    _ = digest("--skip-empty")
    wait(24h)
    has_news = each(true, false)
    if has_news { publish("ann", ["b"]) }
    second = simulate(() => run_command("--skip-empty")).stdout
    wait(24h * 31)
    third = digest("--skip-empty")
    outputs = [as_received(2, second, third), third]
    expect titles_in(outputs.join("")) == if has_news { "b" } else { "" }
    expect is_skipped()
    for at, kept in kept_digests() { expect kept.starts_with("Morning digest {at + 1},") }
    next_number = kept_digests().size + 1
    expect digest().starts_with("Morning digest {next_number},")
  })
}

test "runs at once with --skip-empty show a story once, and use one number" {
  following(["ann"], () => {
    publish("ann", ["a"])
    outputs = tasks.map_index(3, _ => digest("--skip-empty"))
    expect outputs.map(output => titles_in(output)).sorted() == ["", "", "a"]
    expect kept_digests() == outputs.filter(output => output != "")
    expect kept_digests().size == 1 and Peers.requests() == "ann:200"
  })
}

test "a skipped run takes turns with other commands" {
  with_earlier_state(() => {
    write_settings(settings_for([]))
    _ = output_of("catch-up")
    other = each("", "unshelve 2")
    scenarios.check_concurrent("--skip-empty", other, reads: ["status", "shelf", "show 3"])
  })
}

fn restored_notice(highest: Int) -> Text {
  "state.json was older than digest {highest}, so some stories may be repeated."
}

test "after a restore, later digests are kept, and the next one says so once" {
  following(["ann"], () => {
    for _ in 0..2 { _ = digest() }
    backup = back_up()
    expect only_titles_in(digest_after(24h, [article(1, "Rye", prose("a", 9))])) == "Rye"
    expect only_titles_in(digest_after(24h, [])) == ""
    given = kept_digests()
    restore(backup)
    fifth = digest()
    expect fifth.starts_with("Morning digest 5,") and notices_in(fifth) == restored_notice(4)
    sixth = digest()
    expect sixth.starts_with("Morning digest 6,") and notices_in(sixth) == ""
    expect [output_of("show 3"), output_of("show 4")] == given[2..]
  })
}

test "every command works on an older state, whose notice waits for a digest" {
  following([], () => {
    highest = each(3, 4)
    restore(state_after_two_digests)
    for number in 1..=highest {
      write_file("digest-state/digests/{number}", "Copy {number}\n")
    }

    expect output_of("show {highest}") == "Copy {highest}\n"
    expect is_skipped()
    expect output_of("catch-up") == "0 stories shelved, 0 waiting.\n"
    expect output_of("show 3") == "Copy 3\n"
    expect run_command("show 5") == no_such_digest(5)
    expect output_of("status") == "Feed  Asked  Next\n\n0 stories waiting.\n"
    expect notices_in(digest()) == restored_notice(highest)
  })
}

type Slot = Int where 0 <= it < 2

type Chore = run | skip_empty | lose_output | catch_up | back_up(Slot) | restore(Slot)

// A backup, and how many digests there were for it to know of.
data Backup { contents: Text, digests: Size }

test "whichever backups are restored, every digest can be read again, and each lost one is named" (
  chores: [Chore; 10],
) {
  following([], () => {
    expect is_skipped()
    var backups = List.filled(2, Backup { contents: back_up(), digests: 0 })
    var given = List<Text>(), lost = List<Int>(), known: Size = 0
    for chore in chores {
      number = given.size + 1
      match chore {
        :run | :skip_empty => {
          output = digest(if chore is :run { "" } else { "--skip-empty" })
          expect lost.all(missed => notices_in(output).contains("Digest {missed} may not have"))
          if output == "" { continue }
          expect output.starts_with("Morning digest {number},")
          expect notices_in(output).contains(restored_notice(given.size)) == (known < given.size)
          given.push(output)
          lost.clear()
        }
        :lose_output => {
          lose_output()
          given.push(output_of("show {number}"))
          lost.push(number)
        }
        :catch_up => _ = output_of("catch-up")
        :back_up(slot) => backups[slot] = Backup { contents: back_up(), digests: known }
        :restore(slot) => {
          restore(backups[slot].contents)
          known = backups[slot].digests
        }
      }

      if given.size == number { known = number }
    }

    for at, text in given { expect output_of("show {at + 1}") == text }
  })
}

test "whatever fails after a restore, no digest is lost, and nothing is repeated but by the restore" {
  set_time_limit(120s)
  following(["ann"], () => {
    first = digest()
    backup = back_up()
    second = digest()
    restore(backup)
    wait(24h)
    publish("ann", ["a"])
    printed = simulate(() => run_command("")).stdout
    wait(24h * 31)
    _ = digest()
    kept = kept_digests()
    expect kept[..2] == [first, second] and (printed == "" or kept[2] == printed)
    expect titles_in(kept.join("")) == "a" and kept.join("").count("state.json was older") == 1
  })
}

test "a restore doesn't make a digest that was delivered seem lost" {
  following([], () => {
    _ = digest()
    backup = back_up()
    _ = digest()
    restore(backup)
    lose_output()
    expect notices_in(digest()) == lost_notice(3)
  })
}

test "digest 1 alone is still a fresh start once a command has saved a state" {
  following([], () => {
    write_file("digest-state/digests/1", "Nothing new today.\n")
    _ = output_of(each("status", "catch-up", "--skip-empty"))
    expect run_command("show 1") == no_such_digest(1)
    expect digest() == "Morning digest 1, Monday 1 March 2027\nNothing new today.\n"
  })
}
