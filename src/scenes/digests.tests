// What a run puts in its digest, and what carries over to the next.
import tasks
import server/scenarios { Peers, read_file, wait }
import ../topics { Topic }
import ../main {
  FeedSettings, Settings, digest, feed_of, following, titles_in, with_settings, write_settings,
}
import ./fake_sites { Sites, publish }

with scenarios
with Peers = Sites.new()

test "a whole digest, with topics from the settings" {
  following([], () => {
    feeds: List<FeedSettings> = [feed_of("ann", topic: "Friends"), feed_of("zed")]
    topics: List<Topic> = [Topic { name: "Food", keywords: ["rye"] }]
    write_settings(Settings { feeds, topics }, "mine.json")
    publish("ann", ["Rye bread", "My trip"])
    publish("zed", ["Rye whiskey"])
    expect digest("--config mine.json --state kept") == """
      Morning digest 1, Monday 1 March 2027
      3 new, 0 revised.

      Food
      ====

      * Rye bread (ann)
        https://ann.example/1
        About Rye bread.

      * Rye whiskey (zed)
        https://zed.example/0
        About Rye whiskey.

      Friends
      =======

      * My trip (ann)
        https://ann.example/0
        About My trip.

      """
    expect read_file("kept/state.json") is not none
  })
}

test "over several mornings, stories carry over and only real edits come back" {
  following(["ann"], () => {
    publish("ann", ["a", "b", "c", "d"])
    expect titles_in(digest()) == "a, b, c"
    wait(24h)
    publish("ann", ["e"])
    expect titles_in(digest()) == "d, e"
    wait(24h)
    Peers.extend_latest("ann", " Oops.")
    expect titles_in(digest()) == ""
    wait(24h)
    Peers.extend_latest("ann", " I take it all back.")
    expect titles_in(digest()) == "[revised] e"
  })
}

test "a digest has thirty stories unless the settings say otherwise" {
  with_settings(Settings { feeds: [feed_of("ann")] }, () => {
    for number in 0..32 { Peers.publish("ann", "p{number}", Clock.now()) }
    expect digest().lines()[1] == "30 new, 0 revised, 2 carried over."
  })
}

test "two runs at once share out the stories" {
  following(["ann"], () => {
    publish("ann", ["a", "b", "c", "d"])
    runs = tasks.map_index(2, _ => titles_in(digest()))
    expect runs.sorted() == ["a, b, c", "d"]
  })
}
