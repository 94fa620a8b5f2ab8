# Morning Feed Digest

Prints one digest from many RSS and Atom feeds, with new and revised stories grouped by topic. It
recognizes the entries that it has shown, and learns how often each feed is worth asking.

    Morning digest 7, Wednesday 6 January 2027
    1 new, 1 revised.

    Food
    ====

    * Rye bread (Ann's Kitchen)
      https://ann.blogs.example/rye
      Start the night before, and don't skimp on the caraway.

    * [revised] Sourdough (Ann's Kitchen)
      https://ann.blogs.example/sourdough
      Added: "Update: bake it for ten minutes longer"

## Running it

Build it with `stet release -o out/morning-digest`, and put the folder out/ on your PATH. List your
feeds in feeds.json, where only `feeds` and each `url` are required:

```json
{
  "feeds": [
    {"url": "https://ann.blogs.example/feed", "topic": "Friends"},
    {"url": "https://pages.example/bob/atom.xml"}
  ],
  "topics": [{"name": "Food", "keywords": ["bread", "recipe"]}],
  "stories_per_digest": 30
}
```

    morning-digest           # asks the feeds that are due, and prints the next digest
    morning-digest --retry   # also asks the failing feeds now, as after a time offline
    morning-digest status    # lists each feed's schedule
    morning-digest show 1    # prints an earlier digest again

It keeps what it remembers in the folder digest-state. `--config FILE` and `--state FOLDER` choose
other places, and the settings can't be inside that folder. It connects only to the servers in the
settings.

It exits with 0 even if some feeds fail, since the digest says so. It exits with 1 if the state can't
be read or saved or there's no such digest, 2 for a mistake in the settings or the options, and 3 if
the output was lost. NOTES.md has the detailed rules.

## What's proved

- The queue never gives out a story's fingerprint twice, in one digest or in two, and nothing that a
  feed sends can make it forget one. Making the fingerprint from the link and text, and keeping the
  queue between runs, are only tested.
- A story with an unknown fingerprint joins the back of the queue. A digest takes as many as fit
  from the front, and leaves the rest in order. Deciding which entries to queue is only tested.
- A digest is printed only after a copy of it and the state have been saved, and counts as delivered
  only after it's printed.
- Only feeds that are due are chosen to be asked, along with failing ones under `--retry`. That they
  then are asked is only tested.
- A failing feed waits longer than it did while it worked. Each day of failure at least doubles the
  wait, up to 30 days. Every feed is due again within 30 days, and a working one within 7.
- Each digest is given a list of every feed that's failing, every one that's still due, and every
  digest since the last one delivered. Writing those out as notices is only tested.
- An edit that adds and removes at most two words is never substantial, and one that adds twenty
  always is. Counting the words is only tested.

## What's only tested

Reading feeds, recognizing renumbered and edited entries, learning a feed's pace, topics, the layout,
conditional requests, redirects and a site's pauses. The whole command is tested against fake sites,
with two runs at once, and with crashes, power cuts and disk and network faults. test/sites.py runs
the built program over real HTTP, on sixty feeds and on the largest feed allowed. HTTPS isn't tested.

The saved queue and schedules are checked against their rules each time that they're read.
