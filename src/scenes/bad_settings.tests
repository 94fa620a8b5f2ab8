// Mistakes in the settings.
import server/scenarios { CommandResult, Peers, run_command, write_file }
import ../main { following }
import ./fake_sites { Sites, address_of }

with scenarios
with Peers = Sites.new()

test "mistakes in the settings are refused" {
  following(["ann", "ann"], () => {
    expect run_command("")
      == CommandResult { exit_code: 2, stderr: "morning-digest: feed 2 is listed twice\n" }
    write_file(
      "feeds.json",
      each(
        `{"feeds": [{"url": "file:///etc/passwd"}]}`,
        `{"feeds": [], "stories_per_digest": 0}`,
        `{"feeds": [], "topcs": []}`,
        `{"feeds": [], "topics": [{"name": "A", "keywords": [" "]}]}`,
      ),
    )
    expect run_command("").exit_code == 2
    expect run_command("--config missing.json").exit_code == 2
  })
}

test "start_days has to be a whole number from 0" {
  following([], () => {
    value = each("-1", "1.5", `"7"`, "null", "true")
    (at_top, own) = each((value, "7"), ("7", value))
    feed = "\{\"url\": \"{address_of("ann")}\", \"start_days\": {own}}"
    write_file("feeds.json", "\{\"feeds\": [{feed}], \"start_days\": {at_top}}")
    run = run_command("")
    expect run.exit_code == 2 and run.stderr.contains("start_days") and Peers.requests() == ""
  })
}
