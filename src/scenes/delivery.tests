// Digests whose output is lost, and runs that are cut short.
import server/scenarios { Peers, run_command, wait, write_file }
import ../main {
  as_received, digest, following, lose_output, lost_notice, no_such_digest, notices_in, output_of,
  restore, titles_in,
}
import ./fake_sites { Sites, publish }
import ./saved_states { state_after_two_digests }

with scenarios
with Peers = Sites.new()

test "a digest that couldn't be printed is mentioned once, and can be read" {
  following(["ann"], () => {
    publish("ann", ["a", "b", "c", "d"])
    lose_output()
    output = digest()
    expect titles_in(output) == "d"
    expect notices_in(output) == lost_notice(1)
    expect titles_in(output_of("show 1")) == "a, b, c" and output_of("show 2") == output
    expect run_command("show 3") == no_such_digest(3)
    expect notices_in(digest()) == ""
  })
}

test "each of several digests that couldn't be printed is mentioned" {
  following(["ann"], () => {
    _ = digest()
    for _ in 0..2 { lose_output() }

    notices = notices_in(digest())
    expect [1, 2, 3, 4].filter(number => notices.contains("show {number}")) == [2, 3]
  })
}

test "the copy from a run that was cut short before it saved its state isn't a digest" {
  following([], () => {
    restore(state_after_two_digests)
    for number in 1..=3 {
      write_file("digest-state/digests/{number}", "Copy {number}\n")
    }

    write_file("digest-state/unsaved/3", "")
    expect run_command("show 3") == no_such_digest(3)
  })
}

test "whatever fails, the reader gets each story once and in order" {
  following(["ann"], () => {
    publish("ann", ["a", "b", "c", "d"])
    first = simulate(() => run_command("")).stdout
    wait(24h * 31)
    second = digest()
    outputs = [as_received(1, first, second), second, digest()]
    expect outputs.map(output => titles_in(output)).filter(titles => titles != "").join(", ")
      == "a, b, c, d"
  })
}

// A failure now could lose what an earlier run saved, and so bring its stories back.
test "whatever fails in a later run, nothing that was shown comes back and nothing is lost" {
  following(["ann"], () => {
    publish("ann", ["a", "b", "c", "d"])
    expect titles_in(digest()) == "a, b, c"
    wait(24h)
    publish("ann", ["e", "f", "g"])
    second = simulate(() => run_command("")).stdout
    wait(24h * 31)
    third = digest()
    outputs = [as_received(2, second, third), third, digest()]
    expect outputs.map(output => titles_in(output)).filter(titles => titles != "").join(", ")
      == "d, e, f, g"
  })
}
