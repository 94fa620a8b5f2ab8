# Morning Feed Digest

Prints one digest from many RSS and Atom feeds, with new and revised stories grouped by topic. It
recognizes the entries that it has shown, and learns how often each feed is worth asking.

    Morning digest 7, Wednesday 6 January 2027
    1 new, 1 revised.

    Food
    ====

    * Rye bread (Ann's Kitchen)
      https://ann.blogs.example/rye
      Start the night before, and don't skimp on the caraway.

    * [revised] Sourdough (Ann's Kitchen)
      https://ann.blogs.example/sourdough
      Added: "Update: bake it for ten minutes longer"

## Running it

Build it with `stet release -o out/morning-digest`, and put the folder out/ on your PATH. List your
feeds in feeds.json, where only `feeds` and each `url` are required:

```json
{
  "feeds": [
    {"url": "https://ann.blogs.example/feed", "topic": "Friends"},
    {"url": "https://pages.example/bob/atom.xml"}
  ],
  "topics": [{"name": "Food", "keywords": ["bread", "recipe"]}],
  "stories_per_digest": 30,
  "start_days": 7
}
```

    morning-digest                # asks the feeds that are due, and prints the next digest
    morning-digest --retry        # also asks the failing feeds now, as after a time offline
    morning-digest --skip-empty   # makes no digest if there's no news
    morning-digest status         # lists each feed's schedule
    morning-digest show 1         # prints an earlier digest again

Use `--skip-empty` if a scheduler runs it and mails you what it prints. A run with no new or revised
story still asks the feeds that are due, but prints nothing, keeps no copy and uses up no number. You
do get a digest with no story if a feed has just begun to fail, if one was left because its site hung,
or if an earlier digest may not have reached you. Other notices wait for the next digest.

It keeps what it remembers in the folder digest-state. `--config FILE` and `--state FOLDER` choose
other places, and the settings can't be inside that folder. It connects only to the servers in the
settings.

Once three requests in a row to a site have run out of time, its other feeds are left for a later run,
which asks them first. The digest names each one.

If the folder has lost its state.json but keeps a digest numbered 2 or higher, every command refuses
to go on. Restore the file, or move the folder away to start afresh. Digest 1 alone is a fresh start,
since a first run that was cut short leaves that.

If you restore an older state.json, you keep every digest, and the next one takes the number after
the highest. But what was shown, queued or shelved since the backup is forgotten, so stories may be
repeated, even as new. The next digest says so, though that alone isn't news for `--skip-empty`.

It exits with 0 even if some feeds fail, since the digest says so. It exits with 1 if the state can't
be read or saved or there's no such digest or shelved story, 2 for a mistake in the settings or the
arguments, and 3 if the output was lost. NOTES.md has the detailed rules.

## The shelf

Old stories can be set aside on a shelf, so that the digest has today's news. With `start_days`, the
first time that a feed is read, its stories from more than that many days ago go there. It can also
be given on a feed, whose own wins. Without it, all of a new feed's stories are queued.

    morning-digest catch-up 3     # shelves the waiting stories from more than 3 days ago
    morning-digest catch-up       # shelves all that are waiting
    morning-digest shelf          # lists the shelved stories, by number
    morning-digest unshelve 4 9   # puts those at the back of the queue

Stories that were already waiting before the program had a shelf are undated, so only a plain
`catch-up` shelves them. The next digest says how many stories were shelved. A shelved story rejoins
the queue by itself if its post is substantially edited. Don't go back to an earlier build once you
have a shelf, since it would drop the stories there.

## Posts that can be hidden or repeated

Feeds don't reliably say which post is which, so some are misjudged, and the digest doesn't say so.

A new post can be hidden, or be shown as a revision of an earlier one and replace it if it's waiting
or shelved:
- In a feed that repeats a link and text, whatever the id and date. Of episodes with one link and
  description you get the first, and the others only once they're edited. You miss a forecast that
  reads just as an earlier day's did.
- In a feed of look-alike posts, unless each has both an id and a date of its own. That covers undated
  posts from a template, a forecast that lacks or reuses its id or its date, and a feed's second
  undated picture with the same title as its first.
- On a page that's overwritten under one id, link and title, even with a new date.
- In a feed that gives a new post the id, link and exact date of one that has left it or can no
  longer be recognized, as when it numbers its posts from the top and dates them only by the day.
- If another feed has had a post with the same link, title and date.

An old post can be shown as new again, though never with the same link and text:
- In a feed that changes both its id and its date when it's edited or moved, even for a typo.
- If most of its text and its title change, unless it keeps an id, a link and a date. With no body,
  half of its title is enough.
- If its id, its link and its title all change at once.
- If it's untitled, and is renumbered and touched up at once.
- If it's renumbered and little else singles it out, as with an untitled or look-alike picture, a post
  that's mostly rewritten too, or an edited one among over 16 with its title.
- If it comes back edited or moved after so many later posts that its feed has forgotten it.
- If it's edited while it's unread, in a second feed that gives it another id, date and title.
- If its feed's address changes along with its links, as from http to https.

Two feeds that give different texts for a post may both report one edit, and one may report it while
the other's copy is on the shelf. An edit back to a version that you were shown, or to a touch-up of
one, isn't reported, and one that's undone while it waits is still shown.

## Other known limits

REVIEWS.md has an example of each.

Stories
- A second feed that lags can put its older text in a waiting story. You then only get the correction
  when that feed catches up.
- A waiting revision quotes only its latest substantial edit, and a waiting story keeps its title if
  nothing else is corrected.
- One digest can have a post as both new and revised, if one feed has its text and another a summary.
- Punctuation inside words, as in "U.S." to "US", or soft hyphens, can bring a post back as revised.
- A post can be new again if it has only an `updated` date and its title and link are corrected, or if
  its feed lists two versions of it under one id.
- A keyword doesn't match another kind of apostrophe, and "C" matches "C++".

Reading feeds
- A feed is refused if its doctype declares an entity with markup. One that mixes namespace prefixes is
  read as empty, with no notice.
- In Atom, `xml:base` on a link is ignored, and content that's a picture is shown as base64. In RSS, a
  self-closed `<iframe/>` hides the text after it.
- A date with no time is a day early west of Greenwich.
- An edit to every post is slow in a feed with no ids and one link or title.

Asking
- A 429 behind a redirect pauses the site that redirected, and a redirect can reach a paused site.
- A short pause is waited out for each feed, not once for the site, and a 429 that's cut off sets none.
- One failure, even from being offline, puts a weekly feed off for 14 days, unless you pass `--retry`.
- A feed whose posts have a dummy date is asked only weekly.
- Under `--skip-empty`, a paused site can go unread for 30 days with no digest to say so. A skipped run
  can still print to standard error, about a bad certificate or a long wait for another run.

## What's proved

The proofs follow one command at a time, from the state that it loads and the answers that it gets to
the state that it saves and the digest that it hands to the layout. Reading the settings and the
options is only tested.

A *fingerprint* stands for an entry's link and text, and for its title too if it lacks either. The
proofs don't promise that you see a post's latest text, and they say nothing of a state that you've
restored or discarded.

Stories
- A fingerprint only comes to count as shown by being in a digest. No story is printed if its
  fingerprint already does, and each is saved as shown before it's printed. No digest has a
  fingerprint twice, and nothing that a feed sends can make a shown one be forgotten. That different
  links and texts have different fingerprints rests on SHA-256.
- A digest takes as many stories as fit from the front of the queue. The rest keep their days and
  their order, ahead of all that join later, and one that was new stays new. The order among those
  that join in one run is only tested.
- Each story that a run queues has the link, title and fingerprint of an entry that a feed sent. A
  waiting story is only replaced by an entry that may be a version of it, though that can be an older
  version. Which of several posts with one link and text it belongs to is only tested.
- An entry is queued or shelved unless it or a touch-up of it was shown, it's a version of an unread
  story, it may be a version of one that its feed had, it's a touch-up that some feed has carried, or
  another feed has a post with its link, title and date. That one of those feeds' copies is kept, and
  queued if either would be, is only tested.
- To count as a version of an earlier entry, an entry needs the same fingerprint, the same title,
  wording that's alike (as two blank wordings are), or the same id, link and date. A picture that had
  no text may also gain its description under the same title and date, even blank ones. An id and a
  link alone are never enough.
- An entry is new to its feed if its id, date and fingerprint all differ from those of each one that's
  remembered, and none of the ids or dates is missing.
- The rest of recognizing entries is only tested: whether wording is alike, which earlier entry is the
  right one, and so whether an entry that may be a version is new, revised or left out. So is what
  counts as a touch-up of a text that you were shown, and what a revision quotes.
- An edit that adds and removes at most two words is never substantial, and one that adds twenty
  always is. Counting the words is only tested.

What's said above of replacing and queuing supposes that no feed replies twice in a run, which is
only tested.

The shelf
- Once a fingerprint has been queued or shelved, it's just one of waiting, on the shelf or counted as
  shown, except that a story's earlier ones are dropped when it's in a digest. No two waiting or
  shelved stories have the same one, and no shelf number is reused.
- A run never shelves a waiting story. It only shelves one for an entry whose date is more than its
  feed's `start_days` ago, from a feed that had never been read. That every such entry is shelved, and in
  order, is only tested.
- `catch-up` shelves just the waiting stories whose days are too old, or all of them if it's given no
  number, and numbers them in order. The rest keep their order. Working out a story's day is only
  tested.
- `unshelve` moves just the stories that it's given, behind all that are waiting, or none if any isn't
  on the shelf. The order among them is only tested.
- Neither command changes a story, what counts as shown or anything else in the state, asks a feed, or
  prints its result before it has saved.
- What an edit does to a shelved story, the listing and the digest's count are only tested.

Feeds
- No digest passes over a dropped feed. It lists each feed as failing or not asked, unless the feed's
  latest answer was good and came under a week ago. It also lists each one that has left the settings
  since the last digest. Telling a good answer from a bad one is only tested.
- A run in which a feed begins to fail is never skipped. But a skipped run tells you nothing, even of
  working feeds that their site's pause holds up, which can last 30 days.
- The feeds that are asked are those that are due, and under `--retry` those that are failing. The
  only ones left out are on a site that's paused, that turns us away during the run, or whose last
  three feeds ran out of time. The digest lists each feed that was left for that last reason. A pause
  that ends over 30 days from now is never obeyed. Which feeds share a site, setting a pause, that a
  hanging site is always left, and that each feed that was left gets its turn, are only tested.
- Each request is given the feed's stored validators, such as its ETag, and each version that's read
  replaces them. Putting them in the headers is only tested.
- A failed answer marks its feed as failing, and a good one ends that. A failing feed waits longer
  than it did while it worked. Each day of failure at least doubles the wait, up to 30 days. Every
  feed is due again within 30 days, and a working one within 7.

Delivery
- A digest is printed only after a copy of it and the state have been saved, and counts as delivered
  once it's printed, whether or not a mail then reaches you. It lists every digest since the last one
  that was delivered.
- Each digest takes the number after the highest that's in state.json or was found in the folder, and
  has a notice if state.json was behind. No number is used up until a copy is saved under it. Finding
  the folder's digests, and which of them were cut short or not delivered, is only tested.
- A run is only skipped under `--skip-empty`, and then just when no story is waiting once the answers
  are in, no feed has begun to fail or been left, and every earlier digest was delivered. It prints no
  digest, keeps no copy, counts nothing more as shown, and saves that each feed that replied was asked.
  That later digests have the same stories as they would without the option is only tested.
- A run only starts from an empty state if there's no saved one, and not if it's unreadable or a
  digest numbered 2 or higher was found. Finding those is only tested.

## What's only tested

- Reading feeds, learning a feed's pace, topics, redirects, `status`, and that a saved state reads
  back the same.
- The layout. Drawn digests check that its text names every story and notice that it's given.
- Recognizing entries. src/mornings.tests draws mornings on which three feeds publish, edit, withdraw
  and renumber posts while stories wait, are shelved and are put back, and compares each digest and
  the shelf with a model's. It also draws posts that several feeds carry. src/history.tests draws
  posts with blank or shared titles, or no body, look-alikes with their own ids and dates, and edits
  under one id, link and date. src/state.tests draws edits to and from texts that were shown, edits to
  episodes that began with one link and text, and touch-ups of a revision's quote.
- The whole command, against fake sites, with two runs at once, and with crashes, power cuts and disk
  and network faults in a first run, a later one and one with no state.json, and in `catch-up` and
  `unshelve`. Drawn runs in which feeds hang are compared with a model's order of requests.
  test/sites.py runs the built program over real HTTP, on sixty feeds and on the largest feed allowed,
  which it also shelves and skips.
- `--skip-empty` is tried with those faults and with runs at once, and drawn runs with it are compared
  with the same runs without it.
- Restoring state.json is tried with those faults, and in drawn runs with backups and lost output.

HTTPS is only tested against a fake site, and it isn't proved that a run never panics.

## What's checked at run time

The saved queue, shelf, schedules and count of digests are checked against their rules each time that
they're read.
