// What the scenes in scenes/ share. Each runs the real main against two fake hosting sites, on a
// simulated disk, network and clock, and begins on Monday 1 March 2027, at 09:00 UTC.
import json { Json }
import server/scenarios {
  CommandResult, Peers, read_file, remove_file, run_command, start_command, wait, write_file,
}
import ./feeds { Entry }
import ./samples { prose }
import ./topics { Topic }
import ./scenes/fake_sites { Sites, address_of, publish }
import ./scenes/posts { article }
import ./scenes/saved_states { state_after_two_digests }

with scenarios
with Peers = Sites.new()

// ## Settings

// What's written to feeds.json. A field that's none is left out.
pub data Settings is Json {
  feeds: List<FeedSettings>,
  topics: List<Topic>? = none,
  stories_per_digest: Int? = none,
  start_days: Int? = none,
}

pub data FeedSettings { url: Text, topic: Text? = none, start_days: Int? = none }

pub fn feed_of(blog: Str, topic: Text? = none, start_days: Int? = none) -> FeedSettings {
  FeedSettings { url: address_of(blog), topic, start_days }
}

// Most tests have small digests, so that stories soon carry over.
pub fn settings_for(blogs: [Str], stories_per_digest: Int = 3) -> Settings {
  Settings { feeds: blogs.map(blog => feed_of(blog)), stories_per_digest }
}

pub fn starting_a_week_back() -> Settings { Settings { feeds: [feed_of("ann")], start_days: 7 } }

pub fn write_settings(settings: Settings, path: Str = "feeds.json") {
  write_file(path, json.encode(settings))
}

// Plays a scene on a machine that has these settings, and any variables, such as "TZ=EAST-12".
pub fn with_settings(settings: Settings, variables: [Str] = [], scene: fn()) {
  files: [(Str, [u8])] = [("feeds.json", json.encode(settings))]
  scenarios.run(main, autostart: false, settings: variables, files: files, scene)
}

pub fn following(blogs: [Str], scene: fn()) { with_settings(settings_for(blogs), scene) }

// ## Running commands

// Runs any command, which has to succeed, and returns what it prints.
pub fn output_of(arguments: Str) -> Text {
  run = run_command(arguments)
  expect run.exit_code == 0 and run.stderr == ""
  run.stdout
}

// Does a morning's run, and returns the digest.
pub fn digest(options: Str = "") -> Text { output_of(options) }

pub const week = 24h * 7

// Returns the digest after this long, when Ann's feed is asked and lists just these entries.
pub fn digest_after(delay: Duration, entries: [Entry]) -> Text {
  Peers.list_entries("ann", entries)
  wait(delay)
  _ = Peers.requests()
  output = digest()
  expect Peers.requests() == "ann:200"
  output
}

// Does a run whose digest can't be printed.
pub fn lose_output(options: Str = "") {
  process = start_command(options)
  process.close_output()
  expect process.wait_for_exit(1m) == 3
}

pub fn is_skipped(arguments: Str = "--skip-empty") -> Bool {
  kept = kept_digests()
  run_command(arguments) == CommandResult { exit_code: 0 } and kept_digests() == kept
}

// ## Reading what they print

pub fn titles_in(output: Str) -> Text {
  output.lines()
    .filter_map(line => line.strip_prefix("* "))
    .map(line => line.cut_text(" (").0)
    .join(", ")
}

// Like `titles_in`, for a digest that mustn't have any notices.
pub fn only_titles_in(output: Str) -> Text {
  expect notices_in(output) == ""
  titles_in(output)
}

// Returns the notices as one line.
pub fn notices_in(output: Str) -> Text {
  (output.cut_text("=======\n\n! ").1 else "").words().list().join(" ")
}

// What the reader gets of digest `number`, which `printed` may or may not have brought them. If it
// didn't, they run `show` when a notice in the next digest tells them to.
pub fn as_received(number: Int, printed: Str, next_digest: Str) -> Text {
  is_missed = printed.is_empty() and notices_in(next_digest).contains("show {number}")
  if is_missed { output_of("show {number}") } else { printed }
}

pub fn lost_notice(number: Int) -> Text {
  "Digest {number} may not have reached you. To read it, run: morning-digest show {number}"
}

pub fn left_notice(blog: Str) -> Text {
  "{address_of(blog)} wasn't asked, because its site isn't answering."
}

pub fn shelving_notice(count: Int) -> Text {
  "Shelved since the last digest: {count}. To list the shelf, run: morning-digest shelf"
}

pub fn no_such_digest(number: Int) -> CommandResult {
  CommandResult { exit_code: 1, stderr: "morning-digest: there's no digest {number}\n" }
}

pub const refused_for_missing_state = CommandResult {
  exit_code: 1,
  stderr: "morning-digest: state.json is missing, but its folder has earlier digests. "
    + "Restore it, or move the folder away to start afresh\n",
}

// ## The state's folder

pub fn kept_digests() -> List<Text> {
  List.filled_by(12, number => read_file("digest-state/digests/{number}")).filter_map(text => text)
}

pub fn back_up() -> Text {
  read_file("digest-state/state.json") else panic("a run saves its state")
}

pub fn restore(backup: Str) { write_file("digest-state/state.json", backup) }

// ## Tests

test "mistakes in the settings are refused" {
  following(["ann", "ann"], () => {
    expect run_command("")
      == CommandResult { exit_code: 2, stderr: "morning-digest: feed 2 is listed twice\n" }
    write_file(
      "feeds.json",
      each(
        `{"feeds": [{"url": "file:///etc/passwd"}]}`,
        `{"feeds": [], "stories_per_digest": 0}`,
        `{"feeds": [], "topcs": []}`,
        `{"feeds": [], "topics": [{"name": "A", "keywords": [" "]}]}`,
      ),
    )
    expect run_command("").exit_code == 2
    expect run_command("--config missing.json").exit_code == 2
  })
}

test "a damaged state is left alone" {
  following(["ann"], () => {
    _ = digest()
    write_file("digest-state/state.json", `{"followed":`)
    run = run_command("")
    expect run.exit_code == 1 and run.stderr.contains("state.json is damaged")
    expect read_file("digest-state/state.json") == `{"followed":`
  })
}

test "a missing state is refused beside a later digest, and another folder starts afresh" {
  following([], () => {
    for path in ["digest-state/digests/1", "digest-state/digests/2", "kept/digests/17"] {
      write_file(path, "Nothing new today.\n")
    }

    for arguments in ["", "status", "show 2", "--state kept --retry"] {
      expect run_command(arguments) == refused_for_missing_state
    }

    expect output_of("--state fresh status") == "Feed  Asked  Next\n\n0 stories waiting.\n"
  })
}

test "digest 1 alone is a fresh start, as after a first run that was cut short" {
  with_settings(
    Settings { feeds: [FeedSettings { url: "https://ann.blogs.example/feed" }] },
    () => {
      write_file("digest-state/digests/1", "Nothing new today.\n")
      expect output_of("status") == """
        Feed                            Asked  Next
        https://ann.blogs.example/feed  daily  at the next run

        0 stories waiting.

        """
      write_settings(settings_for([]))
      expect digest().starts_with("Morning digest 1,")
    },
  )
}

test "without its state, no command touches the digests, and restoring it carries on" {
  following(["ann"], () => {
    publish("ann", ["a"])
    (made, pruned) = each((2, 0), (2, 1), (10, 9))
    outputs = List.filled_by(made, _ => digest())
    backup = back_up()
    remove_file("digest-state/state.json")
    for number in 1..=pruned { remove_file("digest-state/digests/{number}") }
    wait(24h)
    _ = Peers.requests()
    for arguments in ["", "--retry", "status", "show 0", "show 1", "show {made}"] {
      run = run_command(arguments)
      expect Peers.requests() == "" and read_file("digest-state/state.json") is none
      expect kept_digests() == outputs[pruned..] and run == refused_for_missing_state
    }

    restore(backup)
    expect digest() == "Morning digest {made + 1}, Tuesday 2 March 2027\nNothing new today.\n"
  })
}

test "whatever else fails, a missing state costs no digest" {
  following(["ann"], () => {
    outputs = [digest(), digest()]
    remove_file("digest-state/state.json")
    publish("ann", ["a"])
    expect simulate(() => run_command("")).stdout == ""
    expect kept_digests() == outputs
  })
}

test "start_days has to be a whole number from 0" {
  following([], () => {
    value = each("-1", "1.5", `"7"`, "null", "true")
    (at_top, own) = each((value, "7"), ("7", value))
    feed = "\{\"url\": \"{address_of("ann")}\", \"start_days\": {own}}"
    write_file("feeds.json", "\{\"feeds\": [{feed}], \"start_days\": {at_top}}")
    run = run_command("")
    expect run.exit_code == 2 and run.stderr.contains("start_days") and Peers.requests() == ""
  })
}

fn restored_notice(highest: Int) -> Text {
  "state.json was older than digest {highest}, so some stories may be repeated."
}

test "after a restore, later digests are kept, and the next one says so once" {
  following(["ann"], () => {
    for _ in 0..2 { _ = digest() }
    backup = back_up()
    expect only_titles_in(digest_after(24h, [article(1, "Rye", prose("a", 9))])) == "Rye"
    expect only_titles_in(digest_after(24h, [])) == ""
    given = kept_digests()
    restore(backup)
    fifth = digest()
    expect fifth.starts_with("Morning digest 5,") and notices_in(fifth) == restored_notice(4)
    sixth = digest()
    expect sixth.starts_with("Morning digest 6,") and notices_in(sixth) == ""
    expect [output_of("show 3"), output_of("show 4")] == given[2..]
  })
}

test "every command works on an older state, whose notice waits for a digest" {
  following([], () => {
    highest = each(3, 4)
    restore(state_after_two_digests)
    for number in 1..=highest {
      write_file("digest-state/digests/{number}", "Copy {number}\n")
    }

    expect output_of("show {highest}") == "Copy {highest}\n"
    expect is_skipped()
    expect output_of("catch-up") == "0 stories shelved, 0 waiting.\n"
    expect output_of("show 3") == "Copy 3\n"
    expect run_command("show 5") == no_such_digest(5)
    expect output_of("status") == "Feed  Asked  Next\n\n0 stories waiting.\n"
    expect notices_in(digest()) == restored_notice(highest)
  })
}

type Slot = Int where 0 <= it < 2

type Chore = run | skip_empty | lose_output | catch_up | back_up(Slot) | restore(Slot)

// A backup, and how many digests there were for it to know of.
data Backup { contents: Text, digests: Size }

test "whichever backups are restored, every digest can be read again, and each lost one is named" (
  chores: [Chore; 10],
) {
  following([], () => {
    expect is_skipped()
    var backups = List.filled(2, Backup { contents: back_up(), digests: 0 })
    var given = List<Text>(), lost = List<Int>(), known: Size = 0
    for chore in chores {
      number = given.size + 1
      match chore {
        :run | :skip_empty => {
          output = digest(if chore is :run { "" } else { "--skip-empty" })
          expect lost.all(missed => notices_in(output).contains("Digest {missed} may not have"))
          if output == "" { continue }
          expect output.starts_with("Morning digest {number},")
          expect notices_in(output).contains(restored_notice(given.size)) == (known < given.size)
          given.push(output)
          lost.clear()
        }
        :lose_output => {
          lose_output()
          given.push(output_of("show {number}"))
          lost.push(number)
        }
        :catch_up => _ = output_of("catch-up")
        :back_up(slot) => backups[slot] = Backup { contents: back_up(), digests: known }
        :restore(slot) => {
          restore(backups[slot].contents)
          known = backups[slot].digests
        }
      }

      if given.size == number { known = number }
    }

    for at, text in given { expect output_of("show {at + 1}") == text }
  })
}

test "whatever fails after a restore, no digest is lost, and nothing is repeated but by the restore" {
  set_time_limit(120s)
  following(["ann"], () => {
    first = digest()
    backup = back_up()
    second = digest()
    restore(backup)
    wait(24h)
    publish("ann", ["a"])
    printed = simulate(() => run_command("")).stdout
    wait(24h * 31)
    _ = digest()
    kept = kept_digests()
    expect kept[..2] == [first, second] and (printed == "" or kept[2] == printed)
    expect titles_in(kept.join("")) == "a" and kept.join("").count("state.json was older") == 1
  })
}

test "a restore doesn't make a digest that was delivered seem lost" {
  following([], () => {
    _ = digest()
    backup = back_up()
    _ = digest()
    restore(backup)
    lose_output()
    expect notices_in(digest()) == lost_notice(3)
  })
}

test "digest 1 alone is still a fresh start once a command has saved a state" {
  following([], () => {
    write_file("digest-state/digests/1", "Nothing new today.\n")
    _ = output_of(each("status", "catch-up", "--skip-empty"))
    expect run_command("show 1") == no_such_digest(1)
    expect digest() == "Morning digest 1, Monday 1 March 2027\nNothing new today.\n"
  })
}
