// morning-digest [--config FILE] [--state FOLDER] [--retry] [--skip-empty] [COMMAND]
//
// Asks the feeds that are due, and prints a digest of what's new or revised.
import cli
import error
import io
import settings
import system
import time { Date }
import zone
import ./backlog { NotOnShelf }
import ./config { Config }
import ./layout { Digest }
import ./polling
import ./rounds { Morning }
import ./state { State }
import ./storage { Storage }
import ./stories { Days, Fingerprint }

// Prints a digest of what's new in your feeds.
data Options {
  config: cli.File?,  // the settings file (default: feeds.json)
  state: cli.File?,   // the folder for what's remembered (default: digest-state)
  retry: Bool,        // also ask the feeds that are failing, as after a time offline
  skip_empty: Bool,   // make no digest if there's no news and no new trouble
  command: Command?,
}

type Command =
  | status                     // list each feed's schedule, without asking any
  | show(number: Int)          // print an earlier digest again
  | catch_up(days: Days?)      // shelve the waiting stories older than DAYS, or all of them
  | shelf                      // list the stories on the shelf
  | unshelve(number: Numbers)  // put these stories at the back of the queue

type Numbers = List<Int> where it.size > 0

Options is cli.Cli {
  config as "--config FILE", state as "--state FOLDER", command as "COMMAND"
}

data BadSetting { message: LogLine }
data OutputLost { cause: io.Error }

// No other command can get around the claims below, by saving a state or asking a feed itself.
claim never uses Storage.save except [make_digest, catch_up, unshelve]
claim never uses polling.ask_all except [make_digest]
claim never uses network except [polling.ask_all]

fn make_digest(store: Storage, wanted: Config, morning: Morning, retry: Bool, skip_empty: Bool) {
  // Nothing is printed until it's recorded as shown, so no crash can make it new again.
  claim before print(_) {
    last Storage.load returned was
      and last State.next_digest returned digest
      and last Storage.save(_, saved) returned _
      and every story in digest.stories {
        not was.queue.was_shown(story.fingerprint) and saved.queue.was_shown(story.fingerprint)
      }
  }

  // What's saved forgets nothing that was shown. The digest takes the first places in the queue,
  // and each other story that carried over moves up by that many. Nothing but what it has comes to
  // count as shown. With no digest, none was waiting.
  claim before Storage.save(_, saved) {
    last Storage.load returned was
      and if State.next_digest called {
        last State.next_digest returned digest and every story: Fingerprint {
          is_printed = any printed in digest.stories { printed.fingerprint == story }
          saved.queue.was_shown(story) == (was.queue.was_shown(story) or is_printed)
            and match was.queue.position(story) {
              none => true
              some(at) if at < digest.stories.size => saved.queue.unread(story) is none
              some(at) => saved.queue.position(story) == at - digest.stories.size
            }
        }
      } else {
        was.queue.waiting.is_empty() and every story: Fingerprint {
          saved.queue.was_shown(story) == was.queue.was_shown(story)
        }
      }
  }

  // No story is lost, even from the shelf. Its earlier versions are only forgotten when it's shown.
  claim before Storage.save(_, saved) {
    last Storage.load returned was and every story: Fingerprint {
      not was.queue.has_story(story)
        or saved.queue.has_story(story)
        or (last State.take_in(ready, _, _, _) returned _
          and last State.next_digest returned digest
          and ready.queue.is_among(story, digest.stories.size))
    }
  }

  // A run shelves nothing but what's older than the `start_days` of a feed that had never been
  // read.
  claim before Storage.save(_, saved) {
    last Storage.load returned was
      and last polling.ask_all returned round
      and state.shelves_only_at_start(was, saved, round.replies, morning)
  }

  claim before State.next_digest(_, room, _, _, _) { room == wanted.stories_per_digest }

  // Nothing is recorded as shown until there's a copy to read if the printing fails.
  claim before Storage.save(_, saved) {
    State.next_digest never called
      or (last Storage.save_digest(_, number, _) returned _ and number == saved.digests_made)
  }

  // A digest takes the number after the highest, so it replaces none, and it says if the state was
  // behind. No number is used up without a copy under it.
  claim before Storage.save_digest(_, number, _) {
    last Storage.load returned was
      and last Storage.archive returned kept
      and last State.next_digest returned digest
      and number == digest.number
      and number == max(was.digests_made, kept.last) + 1
      and digest.restored_behind
        == if kept.last > was.digests_made { some(kept.last) } else { none }
  }

  claim before Storage.save(_, saved) {
    last Storage.load returned was
      and (Storage.save_digest returned _ or saved.digests_made == was.digests_made)
  }

  claim before Storage.save_digest(_, _, text) { last Digest.text returned text }

  // A digest counts as delivered only after it's printed.
  claim before State.confirm_delivery(_) { print returned _ }
  claim before Storage.save(_, saved) {
    print returned _
      or (last Storage.load returned was
        and last Storage.archive returned kept
        and state.owes_same_digests(was, kept, saved)
        and (State.next_digest never called or saved.last_delivered < saved.digests_made))
  }

  // The feeds to ask are just those that were chosen, and all that they send is taken in.
  claim before State.take_in(_, replies, _, _) {
    last polling.ask_all returned round and replies == round.replies
  }

  claim before polling.ask_all(_, due, _) {
    last State.due(_, wanted.subscriptions, morning, retry) returned due
  }

  // What's printed is the digest that was made.
  claim before print(text) {
    last State.next_digest returned digest and last Digest.text(digest) returned text
  }

  // A run prints a digest unless it's told to skip an empty one. Then it has saved the answers, and
  // it keeps back no story, no digest that may have been lost, and no new trouble with a feed.
  claim if succeeds {
    print returned _
      or (skip_empty
        and State.next_digest never called
        and Storage.save_digest never called
        and last Storage.load returned was
        and last polling.ask_all returned round
        and last Storage.save(_, saved) returned _
        and saved.queue.waiting.is_empty()
        and last Storage.archive returned kept
        and (every number: Int { not state.may_be_lost(number, was, kept) })
        and round.left.is_empty()
        and not state.has_new_failure(was, round.replies)
        and state.has_asked(saved, round.replies, morning.today)
        and state.keeps_notices(was, saved))
  }

  // Under `--skip-empty`, nothing else makes a digest.
  claim before Digest.text(digest) {
    not skip_empty
      or not digest.stories.is_empty()
      or not digest.undelivered.is_empty()
      or (last Storage.load returned was
        and last polling.ask_all returned round
        and (not round.left.is_empty() or state.has_new_failure(was, round.replies)))
  }

  // No feed is dropped without telling the reader. Unless it worked today, or wasn't asked and
  // worked within the last week, the digest names it.
  claim before Digest.text(digest) {
    last Storage.load returned was
      and last polling.ask_all returned round
      and every feed in wanted.subscriptions {
        is_named_as_failing = digest.failing.any(failing => failing.address == feed.address)
        match state.last_answer(round.replies, feed.address) {
          some(answer) => answer.is_success() or is_named_as_failing
          none => was.is_resting(feed.address, morning.today)
            or is_named_as_failing
            or digest.postponed.has(feed.address)
            or digest.left.has(feed.address)
        }
      }
  }

  // It names each feed that was left because its site hung, even one that wasn't due.
  claim before Digest.text(digest) {
    last polling.ask_all returned round and every feed in wanted.subscriptions {
      if round.left.has(feed) { digest.left.has(feed.address) }
    }
  }

  // It also names each feed that has left the settings, and each digest that may have been lost.
  claim before Digest.text(digest) {
    last Storage.load returned was
      and every address: Text {
        not was.was_followed_lately(address)
          or wanted.subscriptions.any(feed => feed.address == address)
          or digest.unfollowed.has(address)
      }
      and last Storage.archive returned kept
      and every number: Int {
        digest.undelivered.has(number) == state.may_be_lost(number, was, kept)
      }
  }

  var remembered = store.load_and_move_marks()
  archive = store.archive(remembered)
  remembered.follow(wanted.subscriptions)
  due = remembered.due(wanted.subscriptions, morning, retry)
  round = polling.ask_all(wanted.origins, due, remembered)
  remembered.record_turns(round)

  // Asking can take minutes, which mustn't count toward a pause that a site has just asked for.
  after_asking = Morning { ..morning, now: Clock.now() }
  intake = remembered.take_in(round.replies, wanted.topics, after_asking)
  if skip_empty and not remembered.has_news(round, intake, archive) {
    store.save(remembered)
    return
  }

  digest = remembered.next_digest(wanted.stories_per_digest, after_asking, round.left, archive)
  text = digest.text()
  store.save_digest(digest.number, text)
  store.save(remembered)
  print(text)
  remembered.confirm_delivery()
  store.save(remembered)
}

fn catch_up(store: Storage, days: Days?, today: Date) {
  // Only the stories that the reader asked for are shelved, and nothing else changes.
  claim before Storage.save(_, saved) {
    last Storage.load returned was
      and state.only_moves_stories(was, saved)
      and saved.queue.waiting
        == was.queue.waiting.filter(story => not backlog.is_behind(story, days, today))
  }

  claim before print(_) { Storage.save returned _ }

  var remembered = store.load_and_move_marks()
  shelved = remembered.catch_up(days, today)
  store.save(remembered)
  print(layout.caught_up(shelved, remembered.queue.waiting.size))
}

fn unshelve(store: Storage, numbers: [Int]) {
  // Those stories leave the shelf, behind all that were waiting, and nothing else changes.
  claim before Storage.save(_, saved) {
    last Storage.load returned was
      and state.only_moves_stories(was, saved)
      and saved.queue.waiting.starts_with(was.queue.waiting)
      and every number: Int {
        saved.queue.shelf.bundles.has(number)
          == (was.queue.shelf.bundles.has(number) and not numbers.has(number))
      }
  }

  claim before print(_) { Storage.save returned _ }

  var remembered = store.load_and_move_marks()
  put_back = remembered.unshelve(numbers)
  store.save(remembered)
  print(layout.unshelved(put_back, remembered.queue.waiting.size))
}

fn print_status(take remembered: State, wanted: Config, morning: Morning) {
  remembered.follow(wanted.subscriptions)
  listed = remembered.followed.map(address => {
    feed = remembered.feed(address)
    pause_end = remembered.pauses.end_for(address, morning.now)
    layout.FeedStatus { name: feed.name, schedule: feed.schedule, pause_end }
  })

  queue = remembered.queue
  print(layout.status(listed, queue.waiting.size, queue.shelf.bundles.size, morning.today))
}

fn print(text: Str) {
  io.write_stdout(text) catch cause { fail OutputLost { cause } }
}

fn this_morning() -> Morning {
  now = Clock.now()
  local = zone.local(system.time_zone()) catch e { fail BadSetting { message: "{e}" } }
  Morning { now, today: local.to_local(now).date, local }
}

fn load_config() -> Config {
  settings.load(() => config.read(cli.given<Options>().config?.path() else "feeds.json")) catch e {
    fail BadSetting { message: "{e}" }
  }
}

fn run(options: Options) {
  folder = options.state?.path() else "digest-state"
  match options.command {
    some(:status) => {
      wanted = load_config()
      print_status(storage.open(folder).load_and_move_marks(), wanted, this_morning())
    }
    some(:show(number)) => {
      store = storage.open(folder)
      print(store.load_digest(number, store.load_and_move_marks()))
    }
    some(:catch_up(days)) => {
      store = storage.open(folder)
      catch_up(store, days, this_morning().today)
    }
    some(:shelf) =>
      print(layout.shelf(storage.open(folder).load_and_move_marks().queue.shelf.listing()))
    some(:unshelve(numbers)) => unshelve(storage.open(folder), numbers)
    none => {
      wanted = load_config()
      store = storage.open(folder)  // This may wait for another run, so it comes before the clock.
      make_digest(store, wanted, this_morning(), options.retry, options.skip_empty)
    }
  }
}

fn main() -> u8 {
  options = cli.read<Options>("morning-digest") catch e { return cli.report(e) }
  run(options) catch e {
    return match e {
      BadSetting(bad) => io.report(2, "morning-digest: {bad.message}")
      NotOnShelf(missing) => {
        numbers = system.unquoted_line(missing.numbers.map(number => "{number}").join(" or "))
        io.report(1, "morning-digest: there's no story {numbers} on the shelf")
      }
      OutputLost(lost) => io.report(3, "morning-digest: the output was lost: {lost.cause}")
      io.Error(cause) => io.report(1, "morning-digest: {cause}")
      error.Error(cause) => io.report(1, "morning-digest: {cause}")
    }
  }

  0
}
