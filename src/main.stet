// morning-digest [--config FILE] [--state FOLDER] [--retry]
//
// Asks the feeds that are due, and prints a digest of what's new or revised.
import cli
import io
import settings
import system
import zone
import ./config { Config }
import ./polling
import ./state { Morning }
import ./storage { Storage }

// Prints a digest of what's new in your feeds.
data Options {
  config: cli.File?,  // the settings file (default: feeds.json)
  state: cli.File?,   // the folder for what's remembered (default: digest-state)
  retry: Bool,        // also ask the feeds that are failing, as after a time offline
}

Options is cli.Cli { config as "--config FILE", state as "--state FOLDER" }

data OutputLost { cause: io.Error }

fn make_digest(store: Storage, wanted: Config, morning: Morning, retry: Bool) {
  // Nothing is printed until it's recorded as shown, so no crash can make it new again.
  claim before print(_) { Storage.save returned _ }

  var remembered = store.load()
  remembered.follow(wanted.subscriptions)
  due = remembered.due(wanted.subscriptions, morning, retry)
  remembered.take_in(polling.ask_all(wanted.origins, due, remembered), wanted.topics, morning)
  digest = remembered.next_digest(wanted.stories_per_digest, morning)
  store.save(remembered)
  print(digest.text())
}

fn print(text: Str) {
  io.write_stdout(text) catch cause { fail OutputLost { cause } }
}

fn this_morning() -> Morning {
  now = Clock.now()
  Morning { now, today: zone.local(system.time_zone()).to_local(now).date }
}

fn load_config() -> Config {
  settings.load(() => config.read(cli.given<Options>().config?.path() else "feeds.json"))
}

fn main() -> u8 {
  options = cli.read<Options>("morning-digest") catch e { return cli.report(e) }
  wanted = load_config() catch e { return io.report(2, "morning-digest: {e}") }
  morning = this_morning() catch e { return io.report(2, "morning-digest: {e}") }
  folder = options.state?.path() else "digest-state"
  make_digest(storage.open(folder), wanted, morning, options.retry) catch e {
    return match e {
      OutputLost(lost) => io.report(3, "morning-digest: the output was lost: {lost.cause}")
      else => io.report(1, "morning-digest: {e}")
    }
  }

  0
}
