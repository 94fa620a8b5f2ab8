// A morning's round of requests. Sites are asked side by side, but each gets one request at a time.
import client
import tasks
import ./fetching { Answer, Validators }
import ./sites
import ./state { Reply, State, Subscription }

const max_sites_at_once = 8

// A pause up to this long is waited out. After a longer one, the site is left for a later run.
const patience = 1m

// A feed gets no reply if its site has turned us away before its turn.
pub fn ask_all(origins: [Url], due: [Subscription], remembered: State) -> List<Reply> {
  // Only those feeds are asked, and each is given the chance to answer that nothing has changed.
  claim before fetching.ask(_, address, validators) {
    due.any(feed => feed.address == address) and validators == remembered.feed(address).validators
  }

  claim if succeeds {
    every feed in due { result.any(reply => settles(reply, feed)) }
  }

  claim if succeeds {
    every reply in result { was_given(reply) }
  }

  groups = by_site(due)

  // The digest reports each failure, so the client needn't log it.
  rounds = with Http = client.new_pool(quiet: true) {
    tasks.map(groups, max_tasks: max_sites_at_once, listed => ask_site(origins, listed, remembered))
  }

  prove every at, listed in groups {
    every feed in listed { rounds[at].any(reply => settles(reply, feed)) }
  }

  rounds.flat_map(replies => replies)
}

// Whether this is the feed's own reply, or one by which its site turned us away.
spec fn settles(reply: Reply, feed: Subscription) -> Bool {
  reply.feed == feed or (reply.answer is :turned_away(_, _) and are_on_one_site(reply.feed, feed))
}

spec fn was_given(reply: Reply) -> Bool {
  any fetching.ask(_, address, _) returned answer {
    address == reply.feed.address and answer == reply.answer
  }
}

spec fn are_on_one_site(a: Subscription, b: Subscription) -> Bool {
  sites.site_of(a.address) == sites.site_of(b.address)
}

fn by_site(feeds: [Subscription]) -> List<List<Subscription>> {
  claim every feed in feeds { result.any(listed => listed.has(feed)) }
  claim every listed in result {
    every feed in listed { feeds.has(feed) and are_on_one_site(feed, listed[0]) }
  }

  feeds.group_by(feed => sites.site_of(feed.address)).values()
}

fn ask_site(origins: [Url], listed: [Subscription], remembered: State) -> List<Reply> {
  // Each feed is asked in its turn, until the site turns us away.
  claim result.size <= listed.size and every at, reply in result { reply.feed == listed[at] }
  claim result.size == listed.size or result.last()?.answer is some(:turned_away(_, _))
  claim every reply in result { was_given(reply) }
  claim every at in 0..result.size - 1 { result[at].answer is not :turned_away(_, _) }

  var replies = List<Reply>()
  for feed in listed {
    answer = ask_patiently(origins, feed.address, remembered.feed(feed.address).validators)
    is_turned_away = answer is :turned_away(_, _)
    replies.push(Reply { feed, answer })
    if is_turned_away { break }
  }

  replies
}

fn ask_patiently(origins: [Url], address: Str, validators: Validators) -> Answer {
  claim last fetching.ask(_, address, validators) returned latest and result == latest
  claim fetching.ask.calls.size <= 2

  answer = fetching.ask(origins, address, validators)
  if answer is :turned_away(_, some(pause)) and pause <= patience and tasks.sleep(pause) is :woke {
    return fetching.ask(origins, address, validators)
  }

  answer
}
