# Notes

## Open questions
- **Should an episode that keeps a shared placeholder be shown once the first has its own notes?** It
  isn't, as before. It only gets a story when it's edited, even if no digest showed the placeholder.

## Rules that must always hold
1. Unless I restore or discard the state, I'm never shown an entry with the same link and text as new
   twice, even after a crash, and however often it's shelved and put back.
2. What doesn't fit in today's digest comes first in the next one, in order, unless I shelve it, and
   none of it is lost.
3. A renumbered or touched-up entry doesn't come back. One that's substantially edited comes back as
   revised, or as new if its story is new and still waiting or shelved. One that gets both a new id
   and a new date counts as another post.
4. A feed is only asked when it's due, or when it's failing and I pass `--retry`. It's given the
   chance to answer that nothing has changed.
5. A failing feed is asked less often, but it's still asked, and every digest tells me about it.
6. If a digest may not have reached me, I'm told so, and I can still read it.
7. Restoring an older state.json never costs me a digest, and nor does a missing one once I have a
   second digest.
8. Every due feed gets its turn in some run, however many of its site's feeds hang, and the digest
   names each feed that was left.
9. No story is lost or doubled. Each is waiting, on the shelf or in a digest, and in just one of
   those, even after a crash or two commands at once.
10. A story is only shelved by my `start_days` or my `catch-up`.
11. `--skip-empty` never holds back a story that a run without it would have shown me.
12. My digests are numbered from 1, with no gaps.
13. An edit is never passed over as already seen unless a digest showed me that text, or one that
    differs only by a touch-up.
14. An edit to one post never takes away another's story.

## Other rules
These are settled.

Entries
- With the same link and text, an entry is the same one, in any feed. Markup and spacing don't count.
  So of episodes with one link and one description, only the first is shown.
- Any other of those gets a story of its own once it's edited, at the back of the queue and with that
  run's day. It's new, even after a touch-up, unless a digest has shown a text that it had.
- A story is taken for another post's if another of the feed's entries that had its link and text fits
  its title, id and date better, or if all three differ from the edited entry's.
- An entry's text is its full content, or its description if that has no text.
- A picture that an earlier build read without its description gets it when its feed next changes. If
  it was shown, or was hidden behind one that was, it comes back once as revised. An unread story is
  updated where it is.
- The title is part of the text only if the entry has no link or no body. So retitling never brings
  back one that has both, but one with no body is new again if half its title changes, unless it keeps
  its id, link and date.
- Otherwise, two entries that both have an id and a date, and differ in both, are different posts.
- Otherwise it's a version of an earlier entry if two of its id, link, title and wording agree, or
  three if their dates differ. One of those has to be the title or the wording.
- An entry with an earlier one's id, link and exact date, all three present, is a version of the last
  one to have had them, unless another entry that the feed now lists is recognized as that one. If
  its wording shows that it's some other earlier post that has moved there, it stays that post.
- A rewrite with the same id, link and title is a revision even with a new date, and replaces an
  earlier version's story that's still waiting.
- A post whose id, link and title all change at once is another post, even if its wording is the same.
  An earlier story of it that's waiting or shelved stays there.
- An undated post that's like one that has left its feed is a version of it, even with its own id.
- An untitled post is recognized by its wording alone only if that's identical, so one that's
  renumbered and touched up between two requests is new again.
- A feed's history doesn't follow it to a new address. If its links change too, all of its posts are
  new again. If they don't, an edit made during the move isn't reported.
- A feed's latest entries can be recognized that way, up to 100 more than it has ever listed at once.
  Links and texts that were shown are remembered forever.
- With no body, an entry's title is its wording too. But its id or link has to agree if it has neither
  a title nor a date, or if its feed has had two such entries with its title and date, as with "Photo".
- If over 16 of a feed's entries share a title, one that's renumbered and edited at once is only sure
  to be found by a date, or first or last few words, that it has kept and that few of them share.
- A post with the same link, title and date as one in another feed isn't shown as new again. Each feed
  reports its own revisions, so two that give different texts may both report one edit.
- An edit is substantial if it changes 20 words, or at least 3 that are a fifth of the text. Case and
  punctuation don't count. Touch-ups add up from the last version that was new or revised, and once
  its story has been in a digest, from the text that was shown.
- A story that changes while it waits keeps its place and its day, and is still new if it was.
- A waiting or shelved revision quotes its latest substantial edit, as touch-ups have since left it.
- A revision that's undone while it waits is still shown, and quotes words that have left the post.
- An edit back to a version that was shown, or to any touch-up of one, makes no story. A version that
  was replaced while its story waited or was shelved wasn't shown, unless an earlier build printed
  that story. Touch-ups are judged by the shown texts that the same feed has had since that build.

Digests
- Each run makes one digest, unless `--skip-empty` skips it, so a second run shows more of the backlog.
- `--skip-empty` skips it if no story is waiting once the answers are in, no feed has just begun to fail
  or been left, and every earlier digest was delivered. Shelved stories aren't news.
- After a skipped run, the next digest still counts what was shelved and mentions the feeds that left
  the settings. It only names a feed as failing, or as held up by a pause, if that's still so.
- A newly followed feed's old entries are all shown, unless `start_days` shelves them.
- A run's stories join the queue oldest first, and ties follow the order of the settings. An entry
  with no date, or a future one, counts as published at the time of the run.
- A story's topic comes from the reader's keywords, or else the topic that they gave the feed, or else
  the entry's own first category.
- A keyword matches whole words in the title or the categories, in any case, and the first topic that
  matches wins. A story with no topic goes under "Other". Its topic is chosen when it's queued.
- Topics come in the order of their first stories, and notices come last.
- A feed that's taken out of the settings is mentioned once, unless it's back before the next digest.
  Its waiting stories are still shown.
- Every digest is kept, and nothing prunes them.
- After a restore, a digest that may not have reached me is still named, and that still makes a digest
  under `--skip-empty`. A backup that was taken before I'd been told of one has it named again.
- The copy from a run that was cut short before it saved its state isn't a digest, and is replaced. One
  that an earlier build left can't be told from a real digest, so it's taken as a sign of a restore.

The shelf
- A story's day is its entry's date in the reader's time zone. For a revision, or an entry with no date
  or a future one, it's the day of the run that found it. It's older than N days if that's more than N
  days before today. Stories that were waiting before there was a shelf are undated, and never older.
- `start_days` only applies to the first answer that a feed's address has ever given successfully, even
  an empty one. What it shelves is numbered in the order in which it would have been queued, and still
  teaches the feed's pace. Any value but a whole number from 0 is a mistake, even `null`.
- A post that one run would both shelve and queue is queued, as the copy that isn't too old. That also
  goes for one feed that lists a link and text under two dates.
- Each shelving takes the next number, from 1, and none is reused.
- A shelved post is recognized as a waiting one is. Renumbering or another feed doesn't queue it. A
  touch-up updates it under its number and day, though a new title alone isn't noticed if the entry
  has a link and a body.
- A substantial edit takes a story off the shelf. It joins the queue among that run's stories, by its
  entry's date, has that run's day, and is still new if it was. But it stays as it is if the edited
  link and text already have a story, as when a shelved revision is undone.
- `catch-up`, `shelf` and `unshelve` don't read the settings, and keep all schedules and pending notices.
- `unshelve` keeps each story's day, topic and label, and counts a repeated number once. If any numbers
  aren't on the shelf, even 0 or a negative one, it moves nothing, names them all and exits with 1.
- `catch-up` and `unshelve` write large counts as `status` does, as in "1,200 stories shelved".
- A digest's last notice counts the stories shelved since the previous digest that are still there.

Asking
- Schedules count calendar days in the reader's time zone, though a post's day is taken in UTC.
- A working feed is asked after half of its median gap between its last six posting days, or a quarter
  of its present silence if that's longer, but always after 1 to 7 days. An edit isn't a post.
- Failing again on the same day doesn't lengthen the wait, and one success ends it. Even a feed that
  answers 410 is still asked.
- Blogs under one domain are one site, which gets one request at a time.
- Once three requests in a row to a site have run out of time, whether in connecting or before or
  during the answer, it's left for the rest of the run. Any other outcome starts the count again.
- A feed that was left keeps its schedule, and no pause is set. The next run that asks it does so
  before the site's others, the longest left first, also under `--retry`. It has its notice in the
  digest of each run that leaves it, as well as a failing feed's notice if it was already failing.
- After a 429, or a 503 with Retry-After, a pause of up to a minute is waited out once. Otherwise the
  whole site is left for as long as it asks (an hour by default, 30 days at most), even under `--retry`.
  That's counted from when the run's last answer came. `status` and failing feeds' notices give its end.
- A pause that would end over 30 days from now was set by a wrong clock, and is forgotten. One from a
  clock that was less far ahead is obeyed, and each digest names the feeds that it holds up.
- A redirect to a scheme, host or port that's not in the settings is a failure, whose notice gives
  the new address.
- A feed has 30 seconds and 16 MiB, and has to be in UTF-8, Latin-1 or Windows-1252. Valid UTF-8 is
  read as that. Otherwise the server's label decides, or the feed's own if the server gives none or
  says UTF-8 of text that mostly isn't.
- A feed's address can't have a fragment or a password, and any space or accent has to be
  percent-encoded. Otherwise the settings are refused.
