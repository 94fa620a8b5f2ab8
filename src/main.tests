// What the scenes in scenes/ share. Each runs the real main against two fake hosting sites, on a
// simulated disk, network and clock, and begins on Monday 1 March 2027, at 09:00 UTC.
import json { Json }
import server/scenarios {
  CommandResult, Peers, read_file, run_command, start_command, wait, write_file,
}
import ./feeds { Entry }
import ./topics { Topic }
import ./scenes/fake_sites { Sites, address_of }

with Peers = Sites.new()

// ## Settings

// What's written to feeds.json. A field that's none is left out.
pub data Settings is Json {
  feeds: List<FeedSettings>,
  topics: List<Topic>? = none,
  stories_per_digest: Int? = none,
  start_days: Int? = none,
}

pub data FeedSettings { url: Text, topic: Text? = none, start_days: Int? = none }

pub fn feed_of(blog: Str, topic: Text? = none, start_days: Int? = none) -> FeedSettings {
  FeedSettings { url: address_of(blog), topic, start_days }
}

// Most tests have small digests, so that stories soon carry over.
pub fn settings_for(blogs: [Str], stories_per_digest: Int = 3) -> Settings {
  Settings { feeds: blogs.map(blog => feed_of(blog)), stories_per_digest }
}

pub fn starting_a_week_back() -> Settings { Settings { feeds: [feed_of("ann")], start_days: 7 } }

pub fn write_settings(settings: Settings, path: Str = "feeds.json") {
  write_file(path, json.encode(settings))
}

// Plays a scene on a machine that has these settings, and any variables, such as "TZ=EAST-12".
pub fn with_settings(settings: Settings, variables: [Str] = [], scene: fn()) {
  files: [(Str, [u8])] = [("feeds.json", json.encode(settings))]
  scenarios.run(main, autostart: false, settings: variables, files: files, scene)
}

pub fn following(blogs: [Str], scene: fn()) { with_settings(settings_for(blogs), scene) }

// ## Running commands

// Runs any command, which has to succeed, and returns what it prints.
pub fn output_of(arguments: Str) -> Text {
  run = run_command(arguments)
  expect run.exit_code == 0 and run.stderr == ""
  run.stdout
}

// Does a morning's run, and returns the digest.
pub fn digest(options: Str = "") -> Text { output_of(options) }

pub const week = 24h * 7

// Returns the digest after this long, when Ann's feed is asked and lists just these entries.
pub fn digest_after(delay: Duration, entries: [Entry]) -> Text {
  Peers.list_entries("ann", entries)
  wait(delay)
  _ = Peers.requests()
  output = digest()
  expect Peers.requests() == "ann:200"
  output
}

// Does a run whose digest can't be printed.
pub fn lose_output(options: Str = "") {
  process = start_command(options)
  process.close_output()
  expect process.wait_for_exit(1m) == 3
}

pub fn is_skipped(arguments: Str = "--skip-empty") -> Bool {
  kept = kept_digests()
  run_command(arguments) == CommandResult { exit_code: 0 } and kept_digests() == kept
}

// ## Reading what they print

pub fn titles_in(output: Str) -> Text {
  output.lines()
    .filter_map(line => line.strip_prefix("* "))
    .map(line => line.cut_text(" (").0)
    .join(", ")
}

// Like `titles_in`, for a digest that mustn't have any notices.
pub fn only_titles_in(output: Str) -> Text {
  expect notices_in(output) == ""
  titles_in(output)
}

// Returns the notices as one line.
pub fn notices_in(output: Str) -> Text {
  (output.cut_text("=======\n\n! ").1 else "").words().list().join(" ")
}

// What the reader gets of digest `number`, which `printed` may or may not have brought them. If it
// didn't, they run `show` when a notice in the next digest tells them to.
pub fn as_received(number: Int, printed: Str, next_digest: Str) -> Text {
  is_missed = printed.is_empty() and notices_in(next_digest).contains("show {number}")
  if is_missed { output_of("show {number}") } else { printed }
}

pub fn lost_notice(number: Int) -> Text {
  "Digest {number} may not have reached you. To read it, run: morning-digest show {number}"
}

pub fn left_notice(blog: Str) -> Text {
  "{address_of(blog)} wasn't asked, because its site isn't answering."
}

pub fn shelving_notice(count: Int) -> Text {
  "Shelved since the last digest: {count}. To list the shelf, run: morning-digest shelf"
}

pub fn no_such_digest(number: Int) -> CommandResult {
  CommandResult { exit_code: 1, stderr: "morning-digest: there's no digest {number}\n" }
}

pub const refused_for_missing_state = CommandResult {
  exit_code: 1,
  stderr: "morning-digest: state.json is missing, but its folder has earlier digests. "
    + "Restore it, or move the folder away to start afresh\n",
}

// ## The state's folder

pub fn kept_digests() -> List<Text> {
  List.filled_by(12, number => read_file("digest-state/digests/{number}")).filter_map(text => text)
}

pub fn back_up() -> Text {
  read_file("digest-state/state.json") else panic("a run saves its state")
}

pub fn restore(backup: Str) { write_file("digest-state/state.json", backup) }
