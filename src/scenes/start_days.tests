// The old stories of a feed that's read for the first time.
import server/scenarios { FakeResponse, Peers, run_command, wait, write_file }
import ../feeds { Entry }
import ../samples { prose }
import ../main {
  FeedSettings, Settings, digest, digest_after, feed_of, kept_digests, notices_in, output_of,
  shelving_notice, starting_a_week_back, titles_in, week, with_settings,
}
import ./fake_sites { Sites, address_of }
import ./posts { aged_post, days_ago, first_posts }
import ./saved_states { state_before_the_shelf }

with scenarios
with Peers = Sites.new()

test "a new feed's old stories are shelved, and its later answers shelve nothing" {
  with_settings(starting_a_week_back(), () => {
    first = digest_after(0s, first_posts())
    expect titles_in(first) == "Week, Undated" and notices_in(first) == shelving_notice(2)
    shelf = """
      1 2027-01-30 Mnoth ago (ann) https://ann.example/1
      2 2027-02-21 Eight (ann) https://ann.example/2

      """
    expect output_of("shelf") == shelf
    output = digest_after(week, first_posts() + [aged_post(5, "A year ago", 365)])
    expect titles_in(output) == "A year ago" and notices_in(output) == ""
    expect output_of("shelf") == shelf
  })
}

test "a shelved post is corrected on the shelf, and is new once it has grown" {
  with_settings(starting_a_week_back(), () => {
    _ = digest_after(0s, first_posts())
    var posts = first_posts().map(post => Entry { ..post, id: "1{post.id}" })
    posts[2].link.add("0")
    posts[3].title = "Month ago"
    posts[3].text = posts[3].text.replace("w50", "w05")
    expect titles_in(digest_after(week, posts)) == ""
    second_line = "2 2027-02-21 Eight (ann) https://ann.example/20\n"
    expect output_of("shelf")
      == "1 2027-01-30 Month ago (ann) https://ann.example/1\n" + second_line
    posts[3].text.add(" " + prose("more", 25))
    expect titles_in(digest_after(week, posts)) == "Month ago" and output_of("shelf") == second_line
  })
}

test "a feed's own start_days wins, and a post that either of two feeds queues is shown once" {
  feeds: List<FeedSettings> = [feed_of("ann"), feed_of("zed", start_days: 100)]
  with_settings(Settings { feeds: each(feeds, feeds.reversed()), start_days: 7 }, () => {
    for blog in ["ann", "zed"] { Peers.list_entries(blog, [aged_post(1, "Shared", 30)]) }
    expect titles_in(digest()) == "Shared" and output_of("shelf") == "The shelf is empty.\n"
  })
}

test "a feed's own start_days may be shorter, or be the only one" {
  feeds: List<FeedSettings> = [feed_of("ann", start_days: 0), feed_of("zed")]
  with_settings(Settings { feeds, start_days: each(none, some(100)) }, () => {
    for blog in ["ann", "zed"] { Peers.publish(blog, blog, days_ago(1)) }
    expect titles_in(digest()) == "zed"
    expect output_of("shelf") == "1 2027-02-28 ann (ann) https://ann.example/0\n"
  })
}

test "a feed that fails at first has its old stories shelved when it works" {
  with_settings(starting_a_week_back(), () => {
    Peers.answer_with("ann", FakeResponse { status: 500 })
    _ = digest()
    expect titles_in(digest_after(week, first_posts())) == "Undated"
    expect output_of("shelf").lines().size == 3
  })
}

test "a feed that an earlier program has read shelves nothing when start_days is added" {
  with_settings(starting_a_week_back(), () => {
    saved =
      state_before_the_shelf.join("").replace("https://ann.blogs.example/feed", address_of("ann"))
    write_file("digest-state/state.json", saved)
    output = digest_after(0s, first_posts())
    expect titles_in(output).ends_with("Untitled, Mnoth ago, Eight, Week, Undated")
    expect output_of("shelf") == "The shelf is empty.\n"
  })
}

test "whatever fails in a feed's first run, each story is shown or shelved, and just once" {
  with_settings(Settings { feeds: [feed_of("ann")], start_days: 100 }, () => {
    Peers.list_entries("ann", [aged_post(2, "Recent", 1), aged_post(1, "Old", 200)])
    _ = simulate(() => run_command(""))
    wait(24h * 31)
    _ = digest()
    kept = kept_digests().join("")
    expect titles_in(kept) == "Recent" and kept.count("Shelved since the last digest: 1.") == 1
    expect output_of("shelf") == "1 2026-08-13 Old (ann) https://ann.example/1\n"
  })
}
