// The reader's settings file.
import json { Json }
import settings
import system
import ./state { Subscription }
import ./topics { Label, Topic }

pub type StoryCount = Int where it >= 1

pub type Config {
  pub readonly subscriptions: List<Subscription>,
  // those of the feeds, which are the only servers that are called
  pub readonly origins: List<Url>,
  pub readonly topics: List<Topic>,
  pub readonly stories_per_digest: StoryCount,
}

data File is Json {
  feeds: List<FeedLine>,
  topics: List<Topic> = [],
  stories_per_digest: StoryCount = 30,
}

data FeedLine is Json { url: system.Setting, topic: Label? }

pub type Mistake = bad_url(feed: Int) | repeated(feed: Int)

pub Mistake is Shown {
  fn text(self) -> LogLine {
    match self {
      :bad_url(feed) => "the url of feed {feed} isn't an http or https address"
      :repeated(feed) => "feed {feed} is listed twice"
    }
  }
}

// This has to be called inside `settings.load`.
pub fn read(path: Path) -> Config {
  file = settings.read_json<File>(path)
  var subscriptions = List<Subscription>(), origins = Map<Text, Url>(), addresses = Set<Text>()
  for at, line in file.feeds {
    address = settings.parse_url(line.url) else fail Mistake.bad_url(at + 1)
    if not addresses.add("{line.url}") { fail Mistake.repeated(at + 1) }
    subscriptions.push(Subscription { address: "{line.url}", topic: line.topic })
    origins[Str(address.origin())] = address.origin()
  }

  Config {
    subscriptions,
    origins: origins.values(),
    topics: file.topics,
    stories_per_digest: file.stories_per_digest,
  }
}
