// A state.json that an earlier build wrote, or that's damaged, missing or restored from a backup.
import server/scenarios { Peers, read_file, remove_file, run_command, wait, write_file }
import ../samples { prose }
import ../main {
  FeedSettings, Settings, back_up, digest, digest_after, following, is_skipped, kept_digests,
  lose_output, lost_notice, no_such_digest, notices_in, only_titles_in, output_of,
  refused_for_missing_state, restore, settings_for, titles_in, with_settings, write_settings,
}
import ./fake_sites { Sites, publish }
import ./posts { article }
import ./saved_states { state_after_two_digests, state_with_edits }

with scenarios
with Peers = Sites.new()

// ## An earlier build's state

test "every command opens a state with edits in it, and nothing is forgotten when it's saved" {
  urls: [Str] = ["https://ann.blogs.example/feed", "https://pages.example/bob/atom.xml"]
  following([], () => {
    write_settings(Settings { feeds: urls.map(url => FeedSettings { url }) }, "mine.json")
    restore(state_with_edits.join(""))
    expect output_of("--config mine.json status") == """
      Feed                                Asked                     Next
      Ann's Kitchen                       every 2 days              at the next run
      https://pages.example/bob/atom.xml  failing since 2026-11-04  at the next run

      2 stories waiting.

      """
    expect output_of("catch-up 36500") == "0 stories shelved, 2 waiting.\n"
    expect back_up() == state_with_edits.join("")
    expect output_of("catch-up 30") == "2 stories shelved, 0 waiting.\n"
    expect output_of("shelf") == """
      3 2026-11-09 Episode 1 (Ann's Kitchen) https://ann.blogs.example/show
      4 2026-11-11 [revised] Recall (Ann's Kitchen) https://ann.blogs.example/recall

      """
    expect output_of("unshelve 4") == "1 story put back, 1 waiting.\n"
  })
}

// ## A damaged or missing state

test "a damaged state is left alone" {
  following(["ann"], () => {
    _ = digest()
    write_file("digest-state/state.json", `{"followed":`)
    run = run_command("")
    expect run.exit_code == 1 and run.stderr.contains("state.json is damaged")
    expect read_file("digest-state/state.json") == `{"followed":`
  })
}

test "a missing state is refused beside a later digest, and another folder starts afresh" {
  following([], () => {
    for path in ["digest-state/digests/1", "digest-state/digests/2", "kept/digests/17"] {
      write_file(path, "Nothing new today.\n")
    }

    for arguments in ["", "status", "show 2", "--state kept --retry"] {
      expect run_command(arguments) == refused_for_missing_state
    }

    expect output_of("--state fresh status") == "Feed  Asked  Next\n\n0 stories waiting.\n"
  })
}

test "digest 1 alone is a fresh start, as after a first run that was cut short" {
  with_settings(
    Settings { feeds: [FeedSettings { url: "https://ann.blogs.example/feed" }] },
    () => {
      write_file("digest-state/digests/1", "Nothing new today.\n")
      expect output_of("status") == """
        Feed                            Asked  Next
        https://ann.blogs.example/feed  daily  at the next run

        0 stories waiting.

        """
      write_settings(settings_for([]))
      expect digest().starts_with("Morning digest 1,")
    },
  )
}

test "digest 1 alone is still a fresh start once a command has saved a state" {
  following([], () => {
    write_file("digest-state/digests/1", "Nothing new today.\n")
    _ = output_of(each("status", "catch-up", "--skip-empty"))
    expect run_command("show 1") == no_such_digest(1)
    expect digest() == "Morning digest 1, Monday 1 March 2027\nNothing new today.\n"
  })
}

test "without its state, no command touches the digests, and restoring it carries on" {
  following(["ann"], () => {
    publish("ann", ["a"])
    (made, pruned) = each((2, 0), (2, 1), (10, 9))
    outputs = List.filled_by(made, _ => digest())
    backup = back_up()
    remove_file("digest-state/state.json")
    for number in 1..=pruned { remove_file("digest-state/digests/{number}") }
    wait(24h)
    _ = Peers.requests()
    for arguments in ["", "--retry", "status", "show 0", "show 1", "show {made}"] {
      run = run_command(arguments)
      expect Peers.requests() == "" and read_file("digest-state/state.json") is none
      expect kept_digests() == outputs[pruned..] and run == refused_for_missing_state
    }

    restore(backup)
    expect digest() == "Morning digest {made + 1}, Tuesday 2 March 2027\nNothing new today.\n"
  })
}

test "whatever else fails, a missing state costs no digest" {
  following(["ann"], () => {
    outputs = [digest(), digest()]
    remove_file("digest-state/state.json")
    publish("ann", ["a"])
    expect simulate(() => run_command("")).stdout == ""
    expect kept_digests() == outputs
  })
}

// ## Restoring an older state

fn restored_notice(highest: Int) -> Text {
  "state.json was older than digest {highest}, so some stories may be repeated."
}

test "after a restore, later digests are kept, and the next one says so once" {
  following(["ann"], () => {
    for _ in 0..2 { _ = digest() }
    backup = back_up()
    expect only_titles_in(digest_after(24h, [article(1, "Rye", prose("a", 9))])) == "Rye"
    expect only_titles_in(digest_after(24h, [])) == ""
    given = kept_digests()
    restore(backup)
    fifth = digest()
    expect fifth.starts_with("Morning digest 5,") and notices_in(fifth) == restored_notice(4)
    sixth = digest()
    expect sixth.starts_with("Morning digest 6,") and notices_in(sixth) == ""
    expect [output_of("show 3"), output_of("show 4")] == given[2..]
  })
}

test "every command works on an older state, whose notice waits for a digest" {
  following([], () => {
    highest = each(3, 4)
    restore(state_after_two_digests)
    for number in 1..=highest {
      write_file("digest-state/digests/{number}", "Copy {number}\n")
    }

    expect output_of("show {highest}") == "Copy {highest}\n"
    expect is_skipped()
    expect output_of("catch-up") == "0 stories shelved, 0 waiting.\n"
    expect output_of("show 3") == "Copy 3\n"
    expect run_command("show 5") == no_such_digest(5)
    expect output_of("status") == "Feed  Asked  Next\n\n0 stories waiting.\n"
    expect notices_in(digest()) == restored_notice(highest)
  })
}

type Slot = Int where 0 <= it < 2

type Chore = run | skip_empty | lose_output | catch_up | back_up(Slot) | restore(Slot)

// A backup, and how many digests there were for it to know of.
data Backup { contents: Text, digests: Size }

test "whichever backups are restored, every digest can be read again, and each lost one is named" (
  chores: [Chore; 10],
) {
  following([], () => {
    expect is_skipped()
    var backups = List.filled(2, Backup { contents: back_up(), digests: 0 })
    var given = List<Text>(), lost = List<Int>(), known: Size = 0
    for chore in chores {
      number = given.size + 1
      match chore {
        :run | :skip_empty => {
          output = digest(if chore is :run { "" } else { "--skip-empty" })
          expect lost.all(missed => notices_in(output).contains("Digest {missed} may not have"))
          if output == "" { continue }
          expect output.starts_with("Morning digest {number},")
          expect notices_in(output).contains(restored_notice(given.size)) == (known < given.size)
          given.push(output)
          lost.clear()
        }
        :lose_output => {
          lose_output()
          given.push(output_of("show {number}"))
          lost.push(number)
        }
        :catch_up => _ = output_of("catch-up")
        :back_up(slot) => backups[slot] = Backup { contents: back_up(), digests: known }
        :restore(slot) => {
          restore(backups[slot].contents)
          known = backups[slot].digests
        }
      }

      if given.size == number { known = number }
    }

    for at, text in given { expect output_of("show {at + 1}") == text }
  })
}

test "whatever fails after a restore, no digest is lost, and nothing is repeated but by the restore" {
  set_time_limit(120s)
  following(["ann"], () => {
    first = digest()
    backup = back_up()
    second = digest()
    restore(backup)
    wait(24h)
    publish("ann", ["a"])
    printed = simulate(() => run_command("")).stdout
    wait(24h * 31)
    _ = digest()
    kept = kept_digests()
    expect kept[..2] == [first, second] and (printed == "" or kept[2] == printed)
    expect titles_in(kept.join("")) == "a" and kept.join("").count("state.json was older") == 1
  })
}

test "a restore doesn't make a digest that was delivered seem lost" {
  following([], () => {
    _ = digest()
    backup = back_up()
    _ = digest()
    restore(backup)
    lose_output()
    expect notices_in(digest()) == lost_notice(3)
  })
}
