# Notes

## Rules that must always hold
1. Unless I restore or discard the state, I'm never shown an entry with the same link and text as new
   twice, even after a crash, and however often it's shelved and put back.
2. No story is lost or doubled. Each is in just one place, the queue, the shelf or a digest, even after
   a crash, two commands at once or an edit to another post. What doesn't fit in today's digest comes
   first in the next one, in order, unless I shelve it.
3. A story is only shelved by my `start_days` or my `catch-up`.
4. A renumbered or touched-up entry doesn't come back, though one that gets both a new id and a new
   date counts as another post. One that's substantially edited comes back as revised, or as new if
   its story is new and unread. Such an edit is only passed over if a digest has shown me that text,
   or one that differs only by a touch-up.
5. A feed is only asked when it's due, or when it's failing and I pass `--retry`. It's given the
   chance to answer that nothing has changed.
6. No feed is dropped without telling me. A failing one is asked less often, but it's still asked, and
   every digest names it. Every due feed gets its turn in some run, however many of its site's feeds
   hang, and the digest names each one that was left.
7. If a digest may not have reached me, I'm told so, and I can still read it.
8. My digests are numbered from 1, with no gaps, and every one is kept. Restoring an older state.json
   never costs me one, and nor does a missing state.json once I have a second digest.
9. `--skip-empty` never holds back a story that a run without it would have shown me.

## Other rules
A story is *unread* while it's waiting or shelved.

### Recognizing entries
- An entry's text is its full content, or its description if that has no text. Its title is part of
  its text only if it has no link or no body. With no body, its title is its wording too.
- With the same link and text, an entry is the same one, in any feed. Markup and spacing don't count.
- Otherwise, two entries that both have an id and a date, and differ in both, are different posts.
- Otherwise an entry is a version of an earlier one if two of its id, link, title and wording agree, or
  three if their dates differ. One of those has to be the title or the wording.
- An untitled post is recognized by its wording alone only if that's identical.
- An entry with no body also needs its id or its link to agree if it has neither a title nor a date, or
  if its feed has had two such entries with its title and date, as with "Photo".
- An entry with an earlier one's id, link and exact date, all three present, is a version of the last
  one to have had them, unless another entry that the feed now lists is recognized as that one. If
  its wording shows that it's some other earlier post that has moved there, it stays that post.
- If over 16 of a feed's entries share a title, one that's renumbered and edited at once is only sure
  to be found by a date, or first or last few words, that it has kept and that few of them share.
- A feed remembers its latest entries, up to 100 more than it has ever listed at once. Links and texts
  that were shown are remembered forever.
- A feed's history doesn't follow it to a new address, so an edit made during the move isn't reported.
- A post with the same link, title and date as one in another feed isn't shown as new again, but each
  feed reports its own revisions.

### Edits
- An edit is substantial if it changes 20 words, or at least 3 that are a fifth of the text. Case and
  punctuation don't count. Touch-ups add up from the last version that was new or revised, and once
  its story has been in a digest, from the text that was shown.
- An unread story follows its post's edits, and is still new if it was. It keeps its place or its shelf
  number, and its day, unless a substantial edit takes it off the shelf. If an edit makes its post
  count as another one, the story stays as it is.
- An unread revision quotes its latest substantial edit, as touch-ups have since left it.
- An edit back to a version that was shown, or to a touch-up of one, makes no story. A revision that it
  undoes stays waiting or shelved, and quotes words that have left the post. A version that was replaced
  while its story was unread wasn't shown, unless an earlier build printed that story. Touch-ups are
  judged by the shown texts that the same feed has had since that build.
- Posts with one link and text share one story. It's taken for another post's if another of the feed's
  entries fits its title, id and date better, or if all three differ from this entry's. Once such an
  entry is edited, it gets its own story, at the back of the queue and with that run's day. That's
  new, even after a touch-up, unless a digest has shown a text that the post had.
- A picture that an earlier build read without its description gets it when its feed next changes. If
  it was shown, or was hidden behind one that was, it comes back once as revised. An unread story is
  updated where it is.

### Digests
- A run's stories join the queue oldest first, and ties follow the order of the settings. An entry
  with no date, or a future one, counts as published at the time of the run.
- A story's topic is chosen when it's queued. It's the first of my topics with a keyword that matches
  whole words in the title or the categories, in any case. Failing that, it's the topic that I gave
  the feed, then the entry's first category, and then "Other".
- Topics come in the order of their first stories, and notices come last.
- A feed that's taken out of the settings is mentioned once, unless it's back before the next digest.
  Its waiting stories are still shown.
- A skipped run still asks the feeds that are due, but prints nothing and keeps no copy. Shelved stories
  and a restore aren't news. The next digest still tells of those and of the feeds that left the
  settings, but it only names a feed as failing, or as held up by a pause, if that's still so.
- A digest counts as delivered once it's printed, whether or not a mail then reaches me.
- After a restore, the next digest takes the number after the highest. One that may not have reached me
  is still named, even under `--skip-empty`, and again if the backup was taken before I was told of it.
- The copy from a run that was cut short before it saved its state isn't a digest, and is replaced. One
  that an earlier build left can't be told from a real digest, so it's taken as a sign of a restore.
  Digest 1 with no state.json is a fresh start, since a first run that was cut short leaves that.

### The shelf
- A story's day is its entry's date in my time zone. For a revision, or an entry with no date or a
  future one, it's the day of the run that found it. It's older than N days if that's more than N days
  before today. Stories that were waiting before there was a shelf are undated, so only a plain
  `catch-up` shelves them.
- `start_days` only applies to the first answer that a feed's address has ever given successfully, even
  an empty one. What it shelves still teaches the feed's pace. Any value but a whole number from 0 is
  a mistake, even `null`.
- A post that one run would both shelve and queue is queued, as the copy that isn't too old. That also
  goes for one feed that lists a link and text under two dates.
- Shelved stories are numbered from 1, in the order in which they were or would have been queued. No
  number is reused.
- Renumbering or another feed doesn't queue a shelved post. A substantial edit does, unless the edited
  link and text already have a story. It joins that run's stories by its entry's date, and has that
  run's day.
- `catch-up`, `shelf` and `unshelve` don't read the settings, and keep all schedules and pending notices.
- `unshelve` keeps each story's day, topic and label, and counts a repeated number once. If any numbers
  aren't on the shelf, even 0 or a negative one, it moves nothing and names them all.
- `status`, `catch-up` and `unshelve` write large counts with commas, as in "1,200 stories shelved".
- A digest's last notice counts the stories shelved since the previous digest that are still there.

### Asking
- Schedules count calendar days in my time zone, though a post's day is taken in UTC.
- A working feed is asked after half of its median gap between its last six posting days, or a quarter
  of its present silence if that's longer, but always after 1 to 7 days. An edit isn't a post.
- Each day of failure at least doubles a feed's wait, up to 30 days, and one success ends it. Failing
  again on the same day doesn't lengthen it. Even a feed that answers 410 is still asked.
- Blogs under one domain are one site, which gets one request at a time.
- Once three requests in a row to a site have run out of time, whether in connecting or before or
  during the answer, it's left for the rest of the run. Any other outcome starts the count again.
- A feed that was left keeps its schedule, and no pause is set. The next run that asks it does so
  before the site's others, the longest left first, also under `--retry`. If it was already failing,
  the digest has both notices.
- After a 429, or a 503 with Retry-After, a pause of up to a minute is waited out once. Otherwise the
  whole site is left for as long as it asks (an hour by default, 30 days at most), even under `--retry`.
  That's counted from when the run's last answer came. `status` and failing feeds' notices give its end.
- A pause that would end over 30 days from now was set by a wrong clock, and is forgotten. One from a
  clock that was less far ahead is obeyed, and each digest names the feeds that it holds up.
- A redirect to a scheme, host or port that's not in the settings is a failure, whose notice gives
  the new address.
- A feed has 30 seconds and 16 MiB, and has to be in UTF-8, Latin-1 or Windows-1252. Valid UTF-8 is
  read as that. Otherwise the server's label decides, or the feed's own if the server gives none or
  says UTF-8 of text that mostly isn't.
- A feed's address can't have a fragment or a password, and any space or accent has to be
  percent-encoded. Otherwise the settings are refused.
