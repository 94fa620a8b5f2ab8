// The reader's settings file.
import json { Json }
import settings
import system
import ./rounds { Subscription }
import ./stories { Days }
import ./topics { Label, Topic }

pub type StoryCount = Int where it >= 1

pub type Config {
  pub readonly subscriptions: List<Subscription>,
  // those of the feeds, which are the only servers that are called
  pub readonly origins: List<Url>,
  pub readonly topics: List<Topic>,
  pub readonly stories_per_digest: StoryCount,
}

data File is Json {
  feeds: List<FeedLine>,
  topics: List<Topic> = [],
  stories_per_digest: StoryCount = 30,
  start_days: StartDays,
}

data FeedLine is Json { url: system.Setting, topic: Label?, start_days: StartDays }

// It's optional twice over so that a null, which is a mistake, isn't taken for a missing setting.
type StartDays = Days??

pub type Mistake = bad_url(feed: Int) | repeated(feed: Int) | null_start_days

pub Mistake is Shown {
  fn text(self) -> LogLine {
    match self {
      :bad_url(feed) => "the url of feed {feed} isn't an http or https address"
      :repeated(feed) => "feed {feed} is listed twice"
      :null_start_days => "start_days must be a whole number from 0"
    }
  }
}

// This has to be called inside `settings.load`.
pub fn read(path: Path) -> Config {
  file = settings.read_json<File>(path)
  usual_start_days = read_start_days(file.start_days)
  var subscriptions = List<Subscription>(), origins = Map<Text, Url>(), addresses = Set<Text>()
  for at, line in file.feeds {
    address = settings.parse_url(line.url) else fail Mistake.bad_url(at + 1)
    if not addresses.add("{line.url}") { fail Mistake.repeated(at + 1) }
    start_days = read_start_days(line.start_days) else usual_start_days
    subscriptions.push(Subscription { address: "{line.url}", topic: line.topic, start_days })
    origins[Str(address.origin())] = address.origin()
  }

  Config {
    subscriptions,
    origins: origins.values(),
    topics: file.topics,
    stories_per_digest: file.stories_per_digest,
  }
}

fn read_start_days(setting: StartDays) -> Days? {
  given = try setting
  given else fail Mistake.null_start_days
}
