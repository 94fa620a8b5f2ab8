// morning-digest [--config FILE] [--state FOLDER] [--retry] [--skip-empty] [COMMAND]
//
// Asks the feeds that are due, and prints a digest of what's new or revised.
part main_terms

import cli
import error
import io
import settings
import system
import time { Date }
import zone
import ./backlog { NotOnShelf }
import ./config { Config }
import ./layout { Digest }
import ./polling
import ./rounds { Morning, Reply, Subscription }
import ./state { State }
import ./storage { Storage }
import ./stories { Days, Fingerprint }

// Prints a digest of what's new in your feeds.
data Options {
  config: cli.File?,  // the settings file (default: feeds.json)
  state: cli.File?,   // the folder for what's remembered (default: digest-state)
  retry: Bool,        // also ask the feeds that are failing, as after a time offline
  skip_empty: Bool,   // make no digest if there's no news and no new trouble
  command: Command?,
}

type Command =
  | status                     // list each feed's schedule, without asking any
  | show(number: Int)          // print an earlier digest again
  | catch_up(days: Days?)      // shelve the waiting stories older than DAYS, or all of them
  | shelf                      // list the stories on the shelf
  | unshelve(number: Numbers)  // put these stories at the back of the queue

type Numbers = List<Int> where it.size > 0

Options is cli.Cli {
  config as "--config FILE", state as "--state FOLDER", command as "COMMAND"
}

data BadSetting { message: LogLine }
data OutputLost { cause: io.Error }

// No other command can get around the claims below, by saving a state or asking a feed itself.
claim never uses Storage.save except [make_digest, catch_up, unshelve]
claim never uses polling.ask_all except [make_digest]
claim never uses network except [polling.ask_all]

// A morning's run. Its claims are grouped by rule, and main_terms.stet spells each one out.
fn make_digest(store: Storage, wanted: Config, morning: Morning, retry: Bool, skip_empty: Bool) {
  // Nothing is shown twice, even after a crash.
  claim before print(_) { has_saved_stories_as_shown() }
  claim before Storage.save(_, saved) { counts_just_the_digest_as_shown(saved) }

  // No story is lost. What doesn't fit carries over in order, and only `start_days` shelves any.
  claim before State.next_digest(_, room, _, _, _) { room == wanted.stories_per_digest }
  claim before Storage.save(_, saved) { carries_over_in_order(saved) }
  claim before Storage.save(_, saved) { keeps_every_story(saved) }
  claim before Storage.save(_, saved) { shelves_only_by_start_days(saved, morning) }

  // Asking: just the feeds that are due are asked, and all that they send is taken in.
  claim before polling.ask_all(_, due, _) { are_the_due_feeds(due, wanted, morning, retry) }
  claim before State.take_in(_, replies, _, _) { are_all_the_replies(replies) }

  // No feed is dropped without telling the reader.
  claim before Digest.text(digest) { names_feeds_in_trouble(digest, wanted, morning) }
  claim before Digest.text(digest) { names_left_feeds(digest, wanted) }
  claim before Digest.text(digest) { names_unfollowed_feeds(digest, wanted) }

  // Numbering: no digest is replaced, even after a restore, and no number is missed.
  claim before Storage.save_digest(_, number, _) { is_next_number(number) }
  claim before Storage.save_digest(_, _, _) { tells_of_any_restore() }
  claim before Storage.save(_, saved) { uses_no_number_without_copy(saved) }

  // Delivery: a copy is kept first, and until a digest is printed, later ones point to that copy.
  claim before Storage.save_digest(_, _, text) { last Digest.text returned text }
  claim before Storage.save(_, saved) { has_copy_of_digest(saved) }
  claim before print(text) { is_text_of_digest(text) }
  claim before State.confirm_delivery(_) { print returned _ }
  claim before Storage.save(_, saved) { counts_nothing_as_delivered_early(saved) }
  claim before Digest.text(digest) { names_lost_digests(digest) }

  // Skipping: a run prints nothing just when it's under `--skip-empty` and has no news.
  claim if succeeds { print returned _ or (skip_empty and made_no_digest()) }
  claim if succeeds { print returned _ or held_back_no_news() }
  claim if succeeds { print returned _ or saved_answers_and_notices(morning) }
  claim before Digest.text(digest) { not skip_empty or is_worth_printing(digest) }

  var remembered = store.load_and_move_marks()
  archive = store.archive(remembered)

  remembered.follow(wanted.subscriptions)
  due = remembered.due(wanted.subscriptions, morning, retry)
  round = polling.ask_all(wanted.origins, due, remembered)
  remembered.record_turns(round)

  // Asking can take minutes, which mustn't count toward a pause that a site has just asked for.
  after_asking = Morning { ..morning, now: Clock.now() }
  intake = remembered.take_in(round.replies, wanted.topics, after_asking)
  if skip_empty and not remembered.has_news(round, intake, archive) {
    store.save(remembered)
    return
  }

  digest = remembered.next_digest(wanted.stories_per_digest, after_asking, round.left, archive)
  deliver(store, remembered, digest)
}

// In this order, a run that's cut short at any point neither loses a story nor repeats one.
fn deliver(store: Storage, take remembered: State, digest: Digest) {
  text = digest.text()
  store.save_digest(digest.number, text)
  store.save(remembered)
  print(text)
  remembered.confirm_delivery()
  store.save(remembered)
}

fn catch_up(store: Storage, days: Days?, today: Date) {
  // Only the stories that the reader asked for are shelved, and nothing else changes.
  claim before Storage.save(_, saved) {
    last Storage.load returned was
      and state.only_moves_stories(was, saved)
      and saved.queue.waiting
        == was.queue.waiting.filter(story => not backlog.is_behind(story, days, today))
  }

  claim before print(_) { Storage.save returned _ }

  var remembered = store.load_and_move_marks()
  shelved = remembered.catch_up(days, today)
  store.save(remembered)
  print(layout.caught_up(shelved, remembered.queue.waiting.size))
}

fn unshelve(store: Storage, numbers: [Int]) {
  // Those stories leave the shelf, behind all that were waiting, and nothing else changes.
  claim before Storage.save(_, saved) {
    last Storage.load returned was
      and state.only_moves_stories(was, saved)
      and saved.queue.waiting.starts_with(was.queue.waiting)
      and every number: Int {
        saved.queue.shelf.bundles.has(number)
          == (was.queue.shelf.bundles.has(number) and not numbers.has(number))
      }
  }

  claim before print(_) { Storage.save returned _ }

  var remembered = store.load_and_move_marks()
  put_back = remembered.unshelve(numbers)
  store.save(remembered)
  print(layout.unshelved(put_back, remembered.queue.waiting.size))
}

fn print_status(take remembered: State, wanted: Config, morning: Morning) {
  remembered.follow(wanted.subscriptions)
  listed = remembered.followed.map(address => {
    feed = remembered.feed(address)
    pause_end = remembered.pauses.end_for(address, morning.now)
    layout.FeedStatus { name: feed.name, schedule: feed.schedule, pause_end }
  })

  queue = remembered.queue
  print(layout.status(listed, queue.waiting.size, queue.shelf.bundles.size, morning.today))
}

fn print(text: Str) {
  io.write_stdout(text) catch cause { fail OutputLost { cause } }
}

fn this_morning() -> Morning {
  now = Clock.now()
  local = zone.local(system.time_zone()) catch e { fail BadSetting { message: "{e}" } }
  Morning { now, today: local.to_local(now).date, local }
}

fn load_config() -> Config {
  settings.load(() => config.read(cli.given<Options>().config?.path() else "feeds.json")) catch e {
    fail BadSetting { message: "{e}" }
  }
}

fn run(options: Options) {
  folder = options.state?.path() else "digest-state"
  match options.command {
    some(:status) => {
      wanted = load_config()
      print_status(storage.open(folder).load_and_move_marks(), wanted, this_morning())
    }
    some(:show(number)) => {
      store = storage.open(folder)
      print(store.load_digest(number, store.load_and_move_marks()))
    }
    some(:catch_up(days)) => {
      store = storage.open(folder)
      catch_up(store, days, this_morning().today)
    }
    some(:shelf) =>
      print(layout.shelf(storage.open(folder).load_and_move_marks().queue.shelf.listing()))
    some(:unshelve(numbers)) => unshelve(storage.open(folder), numbers)
    none => {
      wanted = load_config()
      store = storage.open(folder)  // This may wait for another run, so it comes before the clock.
      make_digest(store, wanted, this_morning(), options.retry, options.skip_empty)
    }
  }
}

fn main() -> u8 {
  options = cli.read<Options>("morning-digest") catch e { return cli.report(e) }
  run(options) catch e {
    return match e {
      BadSetting(bad) => io.report(2, "morning-digest: {bad.message}")
      NotOnShelf(missing) => {
        numbers = system.unquoted_line(missing.numbers.map(number => "{number}").join(" or "))
        io.report(1, "morning-digest: there's no story {numbers} on the shelf")
      }
      OutputLost(lost) => io.report(3, "morning-digest: the output was lost: {lost.cause}")
      io.Error(cause) => io.report(1, "morning-digest: {cause}")
      error.Error(cause) => io.report(1, "morning-digest: {cause}")
    }
  }

  0
}
