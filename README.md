# Morning Feed Digest

This command is for someone who follows dozens of blogs and wants one digest each morning. It reads
their RSS and Atom feeds, and prints the new and revised stories, grouped by topic. It recognizes posts
that you've already been shown, passes over small corrections, and learns how often each feed is worth
asking.

## Try it

Run these commands in this folder. They build the program, and use Python to serve the sample feed in
example/ on your own machine.

```sh
stet build -o tmp/morning-digest
python3 -m http.server 8000 --bind 127.0.0.1 --directory example > /dev/null 2>&1 &
sleep 1
tmp/morning-digest --config example/feeds.json --state tmp/example-state
kill $!
```

The program prints this digest, with today's date. A second run says "Nothing new today."

```
Morning digest 1, Thursday 7 January 2027
2 new, 0 revised.

Food
====

* Rye bread (Ann's Kitchen)
  https://ann.blogs.example/rye
  Start the night before, and don't skimp on the caraway.

Friends
=======

* A week by the sea (Ann's Kitchen)
  https://ann.blogs.example/sea
  It rained every day, and we'd go again.
```

## Follow your own feeds

Build the program with `stet release -o out/morning-digest`, and put the folder out/ on your PATH. Then
write a feeds.json like [the example's](example/feeds.json). Only `feeds` and each `url` are required.

| Setting | What it does |
|-|-|
| `feeds` | It lists your feeds, each with a `url` and perhaps a `topic`. No other servers are contacted. |
| `topics` | It files a story under a topic's `name` if its title or categories have one of the `keywords`. |
| `stories_per_digest` | It limits a digest, to 30 stories by default. The rest wait in a queue for the next run. |
| `start_days` | It puts a new feed's stories on a shelf if they're more than this many days old. Without it, you get them all. A feed can have its own value, which wins. |

| Command | What it does |
|-|-|
| `morning-digest` | It asks the feeds that are due, and prints the next digest. |
| `morning-digest --retry` | It also asks the failing feeds now, which helps after a time offline. |
| `morning-digest --skip-empty` | It makes no digest if there's no news, which suits a scheduler that mails you the output. |
| `morning-digest status` | It lists each feed's schedule. |
| `morning-digest show 1` | It prints an earlier digest again. |
| `morning-digest catch-up 3` | It shelves the waiting stories that are over 3 days old, or all of them if you give no number. |
| `morning-digest shelf` | It lists the shelved stories by number. |
| `morning-digest unshelve 4 9` | It puts those stories at the back of the queue, in that order. |

For `--skip-empty`, there's news if a story is waiting, a feed has just begun to fail, a feed wasn't
asked because its site hung, or an earlier digest may not have reached you.

The program exits with 0 even if some feeds fail, since the digest says so. It exits with 1 if its state
can't be read or saved, or there's no such digest or shelved story. It exits with 2 for a mistake in the
settings or the arguments, and with 3 if its output was lost.

### What it remembers

The folder digest-state holds the file state.json and a copy of every digest. `--state FOLDER` and
`--config FILE` choose other places, but the settings can't be inside that folder.

If state.json goes missing once you have a second digest, every command refuses to go on. Restore the
file, or move the folder away to start afresh. If you restore an older copy, you keep every digest, but
what was shown, queued or shelved since then is forgotten. Stories may be repeated, and the next digest
says so. Don't go back to a build from before the shelf, since it would drop the shelved stories.

## What's proved

The compiler proves the following of each command, whatever the feeds send. The proofs start from the
state that the command loads, so they don't cover what you lose by restoring or discarding it.

- **Nothing is shown twice.** No two stories in your digests have the same link and text. For a post
  with no link or no body, the title counts as part of the text.
- **No story is lost.** A digest takes as many as fit from the front of the queue, and the rest keep
  their order. An unread story stays until a digest has it, though an edit, or a post that's mistaken
  for one, can replace its text.
- **A post that resembles no other gets a story.** This proof assumes that a run reads each feed only
  once, which is tested, and that different texts have different SHA-256 hashes.
- **Only `start_days` and `catch-up` shelve stories.** `catch-up` and `unshelve` move just the stories
  that you ask for, and change nothing else.
- **A feed is only asked when it's due,** or when it's failing and you pass `--retry`. A working feed is
  due within 7 days. A failing one waits longer than it did, but is due within 30.
- **No digest passes over a feed in trouble.** It names each one that's failing, that hasn't been read
  for a week, or that has just left your settings.
- **A digest is saved before it's printed.** If the printing may have failed, the next digest says so.
  Each takes the number after the highest that was found.
- **`--skip-empty` skips a run just when there's no news,** as that's defined above.

## What's only tested

- Recognizing a post that has been edited or renumbered is only tested, and so is deciding whether it's
  new, revised or passed over. Nothing proves that you see a post's latest text. The tests generate many
  mornings of edits, and compare the digests with those of a simple model.
- Reading the settings and the feeds, telling a good answer from a bad one, making conditional requests
  and learning a feed's pace are only tested. So is the handling of sites that hang, redirect or pause.
- Dating stories, ordering those that arrive in one run, choosing topics and laying out the text are
  only tested.
- Reading and writing the state's folder is only tested, including finding the digests in it. The tests
  simulate crashes, power cuts, disk and network faults, restores and several runs at once. The saved
  queue, shelf and schedules are also checked against their rules each time that they're read.

The built program is also run over real HTTP, on sixty feeds and on the largest feed allowed. HTTPS is
only tested against a simulated site, and it isn't proved that the program never crashes.

## Known limits

Feeds don't reliably say which post is which, so some are misjudged, and the digest doesn't say so.

**A new post can be taken for an earlier one.** It's then hidden, or shown as a revision, or it replaces
that post's unread story. This can happen in these cases:
- It repeats a link and text, whatever its id and date. Of episodes that share a link and a placeholder
  description, you get the first, and each other only once it's edited. You also miss a forecast that
  reads just as an earlier day's did.
- It looks like another post, and doesn't have both an id and a date of its own. For example, an undated
  "Line 7 is closed" can be hidden after "Line 4 is closed", and so can a feed's second undated picture
  with the same title as its first.
- It overwrites a page under the same id, link and title, even with a new date.
- It has the id, link and exact date of a post that has left the feed or can no longer be recognized, as
  when a feed numbers its posts from the top and dates them only by the day.
- Another feed has had a post with the same link, title and date.

**An old post can be shown as new again,** though never with the same link and text. This can happen in
these cases:
- It gets both a new id and a new date when it's edited or moved, even for a typo.
- Its title and most of its text change, and it doesn't keep an id, a link and a date. If it has no
  body, a change to half of its title is enough.
- Its id, its link and its title all change at once.
- It's renumbered, and little else singles it out. It may be untitled and edited too, a look-alike
  picture, mostly rewritten, or an edited post among over 16 with its title.
- It comes back edited or moved after so many later posts that the program has forgotten it.
- It's edited while it's unread, in a second feed that gives it another id, date and title.
- Its feed's address changes along with its links, as from http to https.
- It's an Atom entry whose only date is `updated`, and its title and link are corrected.
- Its feed lists two versions of it side by side, under one id.

**Edits aren't always reported as you'd expect.**
- An edit back to a text that you were shown, or to a slight variation of one, isn't reported. A
  revision that's undone before you read it is still shown.
- If a post is substantially edited twice before you read its revision, only the second edit is quoted.
- An unread story keeps its old title if only the title is corrected, and the post has a link and a body.
- Changing punctuation inside words, as from "U.S." to "US", or adding invisible soft hyphens, can bring
  a post back as revised.
- If two feeds give different texts for a post, such as the full text and a summary, both may report one
  edit. One digest can then have the post as both new and revised, or have the revision while the new
  story is on the shelf.
- If two feeds carry a post and one lags, it can put its older text in the waiting story. You then only
  get the correction when that feed catches up.

**Some feeds and keywords are misread.**
- A feed fails if its doctype declares an entity that contains markup. One that mixes namespace
  prefixes, as with `<a:entry>` inside `<feed>`, is read as empty, with no notice.
- In Atom, `xml:base` on a link is ignored, and content that's an embedded picture is shown as base64.
  In RSS, a self-closed `<iframe/>` hides the text after it.
- A date with no time counts as midnight UTC, so west of Greenwich it's taken for the day before.
- A keyword with a straight apostrophe doesn't match a curly one, and the keyword "C" matches "C++".
- A run is slow if every post is edited in a feed whose posts have no ids and share a link or a title.
  It took 11 seconds for 500 posts of 2,000 words.

**Some feeds are asked at the wrong time.**
- One failure, even from being offline, puts a weekly feed off for 14 days, unless you pass `--retry`.
- A feed whose posts all have a dummy date, such as the year 1, looks inactive and is asked only weekly.
- If a feed redirects to another site that then asks for a pause (status 429), the first site is paused
  in its place. A redirect can also send a request to a site that's paused.
- A pause of up to a minute is waited out for each feed, and not once for the site, so thirty feeds can
  take half an hour. A 429 answer that's cut off partway sets no pause.
- Under `--skip-empty`, a paused site can go unread for 30 days with no digest to say so. A skipped run
  can still print to standard error, about a bad certificate or a long wait for another run.

## Changing the program

[NOTES.md](NOTES.md) has the detailed rules, and [GLOSSARY.md](GLOSSARY.md) explains the code's terms.
Start reading at `make_digest` in src/main.stet. The tests of the whole command are in src/scenes/, by
subject. A change has to pass `stet prove --thorough` and `stet test --thorough --scripts`.
