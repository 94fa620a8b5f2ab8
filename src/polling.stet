// A morning's round of requests. Sites are asked side by side, but each gets one request at a time.
import client
import tasks
import ./fetching { Answer, Validators }
import ./rounds { Reply, Round, Subscription }
import ./sites
import ./state { State }

const max_sites_at_once = 8

// A pause up to this long is waited out. After a longer one, the site is left for a later run.
const patience = 1m

// After this many requests in a row have run out of time, a site is left for the rest of the run.
const max_timeouts = 3

// A feed gets no reply if its site has turned us away, or stopped answering, before its turn.
pub fn ask_all(origins: [Url], due: [Subscription], remembered: State) -> Round {
  // Only those feeds are asked, and each is given the chance to answer that nothing has changed.
  claim before fetching.ask(_, address, validators) {
    due.any(feed => feed.address == address) and validators == remembered.feed(address).validators
  }

  claim if succeeds {
    every feed in due { accounts_for(result, feed) }
  }

  claim if succeeds {
    every reply in result.replies { was_given(reply) }
  }

  groups = by_site(due)

  // The digest reports each failure, so the client needn't log it.
  rounds = with Http = client.new_pool(quiet: true) {
    tasks.map(groups, max_tasks: max_sites_at_once, listed => ask_site(origins, listed, remembered))
  }

  prove every at, listed in groups {
    every feed in listed { accounts_for(rounds[at], feed) }
  }

  Round {
    replies: rounds.flat_map(round => round.replies),
    left: rounds.flat_map(round => round.left),
  }
}

spec fn accounts_for(round: Round, feed: Subscription) -> Bool {
  round.left.has(feed) or round.replies.any(reply => settles(reply, feed))
}

// Whether this is the feed's own reply, or one by which its site turned us away.
spec fn settles(reply: Reply, feed: Subscription) -> Bool {
  reply.feed == feed or (reply.answer is :turned_away(_, _) and are_on_one_site(reply.feed, feed))
}

spec fn was_given(reply: Reply) -> Bool {
  any fetching.ask(_, address, _) returned answer {
    address == reply.feed.address and answer == reply.answer
  }
}

spec fn are_on_one_site(a: Subscription, b: Subscription) -> Bool {
  sites.site_of(a.address) == sites.site_of(b.address)
}

fn by_site(feeds: [Subscription]) -> List<List<Subscription>> {
  claim every feed in feeds { result.any(listed => listed.has(feed)) }
  claim every listed in result {
    every feed in listed { feeds.has(feed) and are_on_one_site(feed, listed[0]) }
  }

  feeds.group_by(feed => sites.site_of(feed.address)).values()
}

fn ask_site(origins: [Url], listed: [Subscription], remembered: State) -> Round {
  // Each feed is asked in its turn, until the site turns us away or the rest are left.
  claim result.replies.size <= listed.size
  claim every at, reply in result.replies { reply.feed == listed[at] }
  claim result.left == listed[result.replies.size..]
    or result.replies.last()?.answer is some(:turned_away(_, _))
  claim every reply in result.replies { was_given(reply) }
  claim every at in 0..result.replies.size - 1 {
    result.replies[at].answer is not :turned_away(_, _)
  }

  // No feed is left unless the last three that were asked all ran out of time.
  claim if not result.left.is_empty() {
    asked = result.replies.size
    asked >= 3 and every at in asked - 3..asked { result.replies[at].answer is :timed_out(_) }
  }

  var replies = List<Reply>(), timeouts = 0
  for at, feed in listed {
    invariant every late in at - timeouts..at { replies[late].answer is :timed_out(_) }

    if timeouts == max_timeouts { return Round { replies, left: listed[at..] } }
    validators = remembered.feed(feed.address).validators
    answer = ask_patiently(origins, feed.address, validators, edit timeouts)
    is_turned_away = answer is :turned_away(_, _)
    replies.push(Reply { feed, answer })
    if is_turned_away { break }
  }

  Round { replies }
}

// `timeouts` is how many requests in a row to the site have run out of time.
fn ask_patiently(
  origins: [Url],
  address: Str,
  validators: Validators,
  edit timeouts: Int,
) -> Answer {
  claim last fetching.ask(_, address, validators) returned latest and result == latest
  claim fetching.ask.calls.size <= 2

  var answer = fetching.ask(origins, address, validators)
  if answer is :turned_away(_, some(pause)) and pause <= patience and tasks.sleep(pause) is :woke {
    timeouts = 0
    answer = fetching.ask(origins, address, validators)
  }

  timeouts = if answer is :timed_out(_) { timeouts + 1 } else { 0 }
  answer
}
