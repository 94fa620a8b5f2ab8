// Sites that stop answering, and the turns of the feeds that are left.
import web
import server/scenarios { FakeResponse, Peers, start_command, wait }
import ../main { digest, following, left_notice, notices_in, output_of, titles_in }
import ./fake_sites { Sites, address_of, publish }

with scenarios
with Peers = Sites.new()

test "each site gets one request at a time, and doesn't hold up the other" {
  following(["ann", "bob", "zed"], () => {
    for blog in ["ann", "bob", "zed"] {
      Peers.answer_with(blog, FakeResponse { status: 500, delay_ms: 10_000 })
    }

    started = Clock.now()
    _ = digest()
    expect 20s <= Clock.now() - started < 21s
  })
}

test "a feed that hangs is given up after thirty seconds, and reported" {
  following(["ann"], () => {
    Peers.answer_with("ann", FakeResponse { body: "<feed/>", delay_ms: 40_000 })
    started = Clock.now()
    expect notices_in(digest()).contains("{address_of("ann")} has been failing")
    expect 30s <= Clock.now() - started < 31s
  })
}

test "a site is left after three requests run out of time, and its other feeds go first next time" {
  following(["a", "b", "c", "d", "e", "zed"], () => {
    for blog in ["d", "e", "zed"] { publish(blog, [blog]) }
    Peers.hang(["a", "b", "c"])
    started = Clock.now()
    output = digest()
    expect Peers.turns().filter(blog => blog != "zed") == ["a", "b", "c"]
    expect 90s <= Clock.now() - started < 91s and titles_in(output) == "zed"
    failures = ["a", "b", "c"].map(blog => {
      "{address_of(blog)} has been failing since 2027-03-01: {web.SendResult.timed_out.describe()}. "
        + "It's next asked in 2 days, or when you pass --retry."
    })

    expect notices_in(output) == (failures + [left_notice("d"), left_notice("e")]).join(" ! ")
    retried = digest("--retry")
    expect Peers.turns() == ["d", "e", "a", "b", "c"]
    expect titles_in(retried) == "d, e" and notices_in(retried) == failures.join(" ! ")
  })
}

test "a site isn't left if it answers between the requests that run out of time" {
  following(["a", "b", "c", "d", "e"], () => {
    Peers.hang(["a", "b", "d"])
    expect not notices_in(digest()).contains("wasn't asked")
    expect Peers.turns() == ["a", "b", "c", "d", "e"]
  })
}

test "a site is left whether it hangs before its answer or partway through" {
  following(["a", "b", "c", "d"], () => {
    trickle = scenarios.Behavior { body: " ".repeat(9000) + "<feed/>", send_duration: 1m }
    scenarios.set_peer_behavior("north", each(scenarios.Behavior { response: :stall }, trickle))
    notices = notices_in(digest())
    expect notices.count("has been failing") == 3 and notices.ends_with(left_notice("d"))
  })
}

test "a request for a short pause is an answer, even if the request after it hangs" {
  following(["a", "b", "c", "d", "e", "f"], () => {
    Peers.hang(["a", "b", "c", "d", "e", "f"])
    process = start_command("")
    wait(45s)
    Peers.turn_away_once(1)
    expect process.wait_for_exit(5m) == 0
    expect Peers.turns() == ["a", "b", "c", "c", "d", "e"]
  })
}

test "a feed that was left keeps its schedule, and its turn through a run that doesn't ask it" {
  following(["a", "b", "c", "d"], () => {
    for blog in ["a", "b", "c", "d"] { Peers.answer_with(blog, FakeResponse { status: 500 }) }
    _ = digest()
    schedules = output_of("status")
    Peers.hang(["a", "b", "c"])
    expect notices_in(digest("--retry")).ends_with(left_notice("d"))
    expect output_of("status") == schedules
    _ = Peers.turns()
    expect not notices_in(digest()).contains("wasn't asked") and Peers.turns() == []
    wait(48h)
    _ = digest()
    expect Peers.turns() == ["d", "a", "b", "c"]
  })
}

type Luck = Int where 0 <= it < 6  // A feed works at 1, answers 500 at 2, and otherwise hangs.

// A run is either a retry on the same day, or so much later that every feed is due.
data Attempt { is_retry: Bool, luck: [Luck; 9] }

test "however many feeds hang, those that were left are named, and go first, the longest left first" (
  attempts: [Attempt; 5],
) {
  blogs: [Str] = ["0", "1", "2", "3", "4", "5", "6", "7", "8"]
  numbers = List.filled_by(9, at => at)
  following(blogs, () => {
    var left = List<Int>(), month = 0, asked_in = [0; 9], is_working = [false; 9]
    for attempt in attempts {
      for at, luck in attempt.luck {
        match luck {
          1 => Peers.serve_posts(blogs[at])
          2 => Peers.answer_with(blogs[at], FakeResponse { status: 500 })
          else => Peers.hang([blogs[at]])
        }
      }

      if not attempt.is_retry {
        scenarios.move_clock(24h * 31)
        month += 1
      }

      others = numbers.filter(at => not left.has(at) and not (attempt.is_retry and is_working[at]))
      var asked = left + others.sorted_by(at => asked_in[at])
      outcomes = asked.map(at => if attempt.luck[at] is 1 | 2 { "." } else { "x" }).join("")
      left = asked.split_off(outcomes.find_bytes("xxx").map(at => at + 3) else asked.size)
      for at in asked {
        asked_in[at] = month
        is_working[at] = attempt.luck[at] == 1
      }

      notices = notices_in(digest(if attempt.is_retry { "--retry" } else { "" }))
      expect Peers.turns().join("") == asked.map(at => blogs[at]).join("")
      expect left.all(at => notices.contains(left_notice(blogs[at])))
      expect notices.count("wasn't asked") == left.size
    }
  })
}
