// A morning's round of requests. Sites are asked side by side, but each gets one request at a time.
import client
import tasks
import ./fetching { Answer, Validators }
import ./sites
import ./state { Reply, State, Subscription }

const max_sites_at_once = 8

// A pause up to this long is waited out. After a longer one, the site is left for a later run.
const patience = 1m

// A feed gets no reply if its site has turned us away before its turn.
pub fn ask_all(origins: [Url], due: [Subscription], remembered: State) -> List<Reply> {
  var by_site = Map<Text, List<(Subscription, Validators)>>()
  for feed in due {
    validators = remembered.feed(feed.address).validators
    by_site.get_or_insert(sites.site_of(feed.address), []).push((feed, validators))
  }

  // The digest reports each failure, so the client needn't log it.
  with Http = client.new_pool(quiet: true) {
    tasks
      .map(by_site.values(), max_tasks: max_sites_at_once, listed => ask_site(origins, listed))
      .flat_map(replies => replies)
  }
}

fn ask_site(origins: [Url], listed: [(Subscription, Validators)]) -> List<Reply> {
  var replies = List<Reply>()
  for (feed, validators) in listed {
    answer = ask_patiently(origins, feed.address, validators)
    is_turned_away = answer is :turned_away(_, _)
    replies.push(Reply { feed, answer })
    if is_turned_away { break }
  }

  replies
}

fn ask_patiently(origins: [Url], address: Str, validators: Validators) -> Answer {
  answer = fetching.ask(origins, address, validators)
  if answer is :turned_away(_, some(pause)) and pause <= patience and tasks.sleep(pause) is :woke {
    return fetching.ask(origins, address, validators)
  }

  answer
}
