// The commands `catch-up`, `shelf` and `unshelve`.
import server/scenarios { CommandResult, Peers, read_file, run_command, wait, write_file }
import ../feeds { Entry }
import ../samples { prose }
import ../main {
  digest, following, kept_digests, lose_output, lost_notice, notices_in, output_of,
  refused_for_missing_state, settings_for, shelving_notice, titles_in, with_settings,
  write_settings,
}
import ./fake_sites { Sites, address_of, publish }
import ./posts { aged_post, days_ago, first_day }
import ./saved_states { state_before_the_shelf, with_state_before_the_shelf }

with scenarios
with Peers = Sites.new()

test "stories that an earlier program left waiting are only shelved when all are" {
  with_state_before_the_shelf(() => {
    expect output_of("catch-up 0") == "0 stories shelved, 3 waiting.\n"
    expect output_of("status").ends_with("\n3 stories waiting.\n")
    expect output_of("catch-up") == "3 stories shelved, 0 waiting.\n"
    expect output_of("status").ends_with("\n0 stories waiting, 3 shelved.\n")
  })
}

test "catch-up counts days in the reader's time zone" {
  with_settings(settings_for(["ann"]), ["TZ=EAST-12"], () => {
    for title in ["a", "b", "c"] { Peers.publish("ann", title, days_ago(9)) }
    Peers.publish("ann", "d", first_day - 13h)  // That's 23:00 yesterday there.
    Peers.publish("ann", "e", first_day - 11h)
    _ = digest()
    expect output_of("catch-up 0") == "1 story shelved, 1 waiting.\n"
    expect output_of("status").ends_with("\n1 story waiting, 1 shelved.\n")
    wait(3h + 10m)
    expect output_of("catch-up 0") == "1 story shelved, 0 waiting.\n"
  })
}

test "catch-up and unshelve refuse bad arguments" {
  with_state_before_the_shelf(() => {
    run = run_command(
      each(
        "catch-up -1",
        "catch-up soon",
        "catch-up 1.5",
        "catch-up 1 2",
        "unshelve",
        "unshelve 1 one",
      )
    )
    expect run.exit_code == 2 and run.stdout == ""
    expect read_file("digest-state/state.json") == state_before_the_shelf.join("")
  })
}

test "the shelf lists its stories by number" {
  with_state_before_the_shelf(() => {
    expect output_of("shelf") == "The shelf is empty.\n"
    _ = output_of("catch-up")
    expect output_of("shelf") == """
      1 undated [revised] Sourdough (Ann's Kitchen) https://ann.blogs.example/sourdough
      2 undated Rye bread (Ann's Kitchen) https://ann.blogs.example/rye
      3 undated Untitled (Ann's Kitchen)

      """
  })
}

test "stories are put back in the order given, and get new numbers if they're shelved again" {
  with_state_before_the_shelf(() => {
    _ = output_of("catch-up")
    expect run_command("unshelve 2 97") == CommandResult {
      exit_code: 1,
      stderr: "morning-digest: there's no story 97 on the shelf\n",
    }

    expect output_of("unshelve 3 1 3") == "2 stories put back, 2 waiting.\n"
    expect output_of("status") == """
      Feed           Asked         Next
      Ann's Kitchen  every 7 days  at the next run

      2 stories waiting, 1 shelved.

      """
    expect output_of("catch-up") == "2 stories shelved, 0 waiting.\n"
    expect output_of("shelf") == """
      2 undated Rye bread (Ann's Kitchen) https://ann.blogs.example/rye
      4 undated Untitled (Ann's Kitchen)
      5 undated [revised] Sourdough (Ann's Kitchen) https://ann.blogs.example/sourdough

      """
    expect run_command("unshelve 1 4 0 1").stderr.contains("no story 1 or 0 on the shelf")
    expect output_of("unshelve 4") == "1 story put back, 1 waiting.\n"
  })
}

test "the shelf's commands ask no feed, make no digest, and keep schedules and pending notices" {
  following(["ann", "bob"], () => {
    publish("ann", ["a", "b", "c", "d"])
    lose_output()
    wait(24h)
    _ = Peers.requests()
    write_settings(settings_for(["ann"]))
    schedules = output_of("status")
    for arguments in ["catch-up", "shelf", "unshelve 1"] { _ = output_of(arguments) }
    expect Peers.requests() == "" and kept_digests().size == 1 and output_of("status") == schedules
    output = digest()
    expect output.starts_with("Morning digest 2,") and titles_in(output) == "d"
    expect notices_in(output)
      == "{lost_notice(1)} ! {address_of("bob")} has left your settings, so it's no longer asked."
  })
}

test "the shelf's commands refuse a lost or damaged state" {
  following([], () => {
    arguments = each("catch-up", "catch-up 3", "shelf", "unshelve 1")
    write_file("digest-state/digests/2", "Nothing new today.\n")
    expect run_command(arguments) == refused_for_missing_state
    expect read_file("digest-state/state.json") is none
    write_file("digest-state/state.json", `{"followed":`)
    run = run_command(arguments)
    expect run.exit_code == 1 and run.stderr.contains("state.json is damaged")
    expect read_file("digest-state/state.json") == `{"followed":`
  })
}

test "whatever fails, catch-up and unshelve move all of their stories or none" {
  set_time_limit(120s)
  with_state_before_the_shelf(() => {
    for arguments in ["catch-up", "unshelve 1 2"] { _ = output_of(arguments) }
    arguments = each("catch-up", "unshelve 3")
    scenarios.check_all_or_nothing(arguments, reads: ["status", "shelf"])
  })
}

test "two commands at once take turns with the shelf" {
  with_state_before_the_shelf(() => {
    write_settings(settings_for([]))
    for arguments in ["catch-up", "unshelve 1"] { _ = output_of(arguments) }
    (first, second) = each(
      ("catch-up", "unshelve 2"),
      ("unshelve 2 3", "unshelve 3"),
      ("catch-up", ""),
      ("", "unshelve 2"),
    )

    scenarios.check_concurrent(first, second, reads: ["status", "shelf", "show 3"])
  })
}

test "catch-up goes by a story's day, and the next digest counts what's still on the shelf" {
  following(["ann", "bob", "cat"], () => {
    last_year = aged_post(1, "Last year", 365)
    Peers.list_entries("bob", [last_year])
    write_settings(settings_for(["bob"]))
    _ = digest()
    wait(24h * 7)

    // Each of these runs asks one feed, and shows the first three stories in the queue.
    for number in 0..9 { Peers.publish("ann", "filler{number}", days_ago(50)) }
    Peers.publish("ann", "Twenty", days_ago(20))
    Peers.publish("ann", "Three", days_ago(3))
    Peers.list_entries("bob", [Entry { ..last_year, text: "{last_year.text} {prose("more", 25)}" }])
    Peers.publish("cat", "Four", days_ago(4))
    for blog in ["ann", "bob", "cat"] {
      write_settings(settings_for([blog]))
      _ = digest()
    }

    expect output_of("catch-up 3") == "2 stories shelved, 2 waiting.\n"
    expect output_of("unshelve 2") == "1 story put back, 3 waiting.\n"
    output = digest()
    expect titles_in(output) == "Three, [revised] Last year, Four"
    expect notices_in(output) == shelving_notice(1)
    expect notices_in(digest()) == ""
  })
}
