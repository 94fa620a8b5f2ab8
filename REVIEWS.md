# Reviews

## 7 January 2027, of fb12ab5

I ran the built program against local HTTP servers. Every bug below was seen with no edit to the
state, with `TZ` moving each run to the next day.

These held up: 34 forms of date, relative and accented links, gzip, redirects, cut-off feeds, bad
settings and arguments, a cut-off or linked state, lost output, piping `shelf` into `unshelve`, six
`--skip-empty` runs at once, a run killed midway, and a site that hangs. I found no story that
`--skip-empty` holds back, and no gap in the numbers. I didn't try HTTPS.

### Bugs, worst first

**1. A second feed that lags takes a correction out of a waiting story, and it's never shown.**
`stories_per_digest` is 1. Feeds A and B, in that order, carry a post with one id, link, title and
date. A also has an older post, so this one waits.

| Day | A's text | B's text |
|-|-|-|
| 1 | The flour recal covers one batch. | the same as A's |
| 2 | The flour recall covers one batch. Update: it now covers every batch sold since June. | The flour recall covers one batch. |
| 3 | as on day 2 | the same as A's |

- Right: the update is shown, in the new story or as a revision (rule 3). It is on day 2 if the story
  doesn't have to wait.
- Seen: digest 2 has "The flour recall covers one batch." and digest 3 says "Nothing new today.",
  though both feeds now have the update.

**2. An edit back to a version that the reader never saw isn't reported.** `stories_per_digest` is 1,
and a post waits behind an older one. On day 1 it says "The flour recall covers one batch." On day 2
it says "This post is being updated, please check back later." On day 3 it has its first text again.
Its id, link, title and date never change.

- Right: digest 3 shows it as revised (rule 3). README.md and NOTES.md only excuse an edit back to a
  version that was shown.
- Seen: digest 2 has the placeholder, and digest 3 says "Nothing new today." The real text is in no
  digest. The same happens if `start_days` shelved the post on day 1.

**3. Restoring state.json from a backup overwrites later digests, with no warning.** Make digests 1
and 2, and copy state.json. Make digest 3, with a post that then leaves its feed. Delete state.json
and run. The error says "Restore it", so put the copy back, and run again.

- Right: digest 3 survives, whether the run refuses or takes a later number. Rule 7 says that a
  missing state.json never costs a digest, and NOTES.md that every digest is kept. A backup is
  usually older than the last run.
- Seen: `show 3` says "there's no digest 3". The run exits with 0 and replaces digests/3 with
  "Nothing new today.", so the post is gone.

**4. An RSS item's description is ignored if its `content:encoded` is only a picture.** Two items have
the title "Photo of the day" and one link, and each has its own guid and date. Their descriptions are
"A heron on the canal" and, a day later, "Frost on my bicycle". Each has a `content:encoded` of just
`<![CDATA[<img src="1.png">]]>`, with its own picture.

- Right: both are new, each with its description. They differ in id, date and words.
- Seen: the first is shown with no text, and the second never is. Adding 25 words to the first's
  description isn't reported either. An item with a link of its own is shown, but with no text.

**5. A well-formed feed is refused if its doctype declares an entity with markup.** Put
`<!DOCTYPE rss [<!ENTITY sig "<b>Ann</b> <i>x</i>">]>` before an ordinary `<rss>`. This is rare, and
the reader is told.

- Right: its posts are shown, since it's RSS and doesn't even use the entity.
- Seen: the feed fails with "its answer isn't an RSS or Atom feed".

### For the owner to decide

I saw each of these. They may be deliberate, but could hurt a reader.

- **Under `--skip-empty`, a whole site can go unread for up to 30 days with no mail.** A feed that was
  already failing with 404 answered 429, with a Retry-After of 29 days. The site's working feed then
  wasn't asked, even under `--retry`, and the runs printed nothing. Should a long pause make a digest?
- **One failure puts a weekly feed off for 14 days.** A scheduled run while the laptop is offline is
  such a failure, for every feed that's due. The digest says so, but only `--retry` undoes it.
- **A date with no time is a day early west of Greenwich.** In New York on 7 January, `start_days` 0
  shelved a post dated `2027-01-07`, and `shelf` listed it under 2027-01-06. Should it keep its day?
- **One digest can have a post as both new and revised.** That happened when it was edited while it
  waited, and one feed gave its full text and another a summary.
- **An edit to every post is slow in a feed with no ids and one link or title.** Changing a footer's
  year took 11 s for 500 posts of 2,000 words, and 26 s for 300 of 8,000. With ids it took under 2 s.
- **The hidden posts that README.md lists are hidden with no notice.** You've settled these. I got one
  of three episodes, missed a second "Sunny" forecast, missed an undated "Line 7 is closed" after
  "Line 4 is closed", and lost a waiting story when its page was overwritten.

## 7 January 2027, a second review, of ef95773

The code hasn't changed since the review above, so its bugs are still open, and I don't repeat them. I
ran the built program against local HTTP and HTTPS servers, with `TZ` moving each run to the next day,
and never edited the state. I saw bugs 1, 2, 4 and 5 in a release build too.

These held up: HTTPS with a trusted, an untrusted and a misnamed certificate, redirects between http
and https, chunked answers, closed keep-alive connections, odd and large headers, odd addresses, dates
from year 0 to 9999 in a saved state, signals during a run, a closed standard output, settings behind a
link or a pipe, control characters, non-Latin text, and 15 typos in a post of a million words. I found
no panic, no slow run, and no link and text shown as new twice. I didn't try a failing name lookup.

### Bugs, worst first

**1. Of two posts that began with the same placeholder, one is lost.** `stories_per_digest` is 1.
Episodes 1 and 2 share the link `/show`, and each has its own guid, date and title. The feed also has an
older post, so they wait.

| Day | Episode 1 | Episode 2 |
|-|-|-|
| 1 | Show notes to come. | Show notes to come. |
| 2 and 3 | Ann talks to a beekeeper about swarms. | Bob visits a lighthouse in winter. |

- Right: both are shown, since they now differ in id, date, title and text (rules 2 and 9). Both are if
  nothing has to wait. README.md says that of episodes with one link and description you get the first.
- Seen: digest 2 has Episode 2, and digest 3 says "Nothing new today." Episode 1, which was the one
  waiting, is in no digest. If `start_days` shelved it on day 1, it's lost too, and the shelf is empty.

**2. A waiting revision quotes text that has since been corrected.** `stories_per_digest` is 1. Digest 1
shows "The flour recall covers one batch." On day 2 the post adds "Update: throw away batch 1234 too.",
and waits behind an older post. On day 3 the number is corrected to 1243, and the run reads that.

- Right: digest 3 quotes 1243. A touch-up updates a story that's unread, and NOTES.md only excuses a
  stale quote for a revision that's undone.
- Seen: digest 3 says `Added: "Update: throw away batch 1234 too"`.

**3. A redirect pauses the wrong site.** The settings list `A/moved`, `A/good` and `B/y`, on two sites.
`A/moved` redirects to `B/x`, as after a move to the other host. That answers 429, with a Retry-After
of a week.

- Right: B is left for a week, and `A/good` is asked, since A never asked for a pause (NOTES.md, "Asking").
- Seen: `A/good` isn't asked, that day or the next, "because its site wants a pause". `B/y` is asked the
  next day. And when B was paused, by a 429 from `B/y`, `A/moved` still sent a request to it.

**4. A skipped run can print to standard error, which cron mails.** Follow an https feed whose
certificate isn't trusted. After the digest that reports it, run `--skip-empty --retry`, or
`--skip-empty` when the feed is next due.

- Right: it prints nothing, as the ticket says, and as it does if the connection is refused.
- Seen: each such run prints "Tls.connect was rejected: the chain doesn't lead to a trusted root. …".
  Also, a skipped run that waited 13 s for another printed "waiting for the lock on digest-state/: end
  the run that has it. …", though that run was only waiting for a slow feed.

**5. A change of punctuation alone brings a post back as revised.** Change "The U.S. and the U.K.
signed the deal on Monday." to "The US and the UK signed the deal on Monday.", and nothing else.

- Right: nothing is shown, since NOTES.md says that punctuation and markup don't count (rule 3).
- Seen: it's revised, with `Added: "US and the UK"`. So is a post of 630 words with ten of "U.S.", a
  short one whose apostrophes and hyphen are mended, and one that only gains invisible `&shy;` hyphens.

**6. An Atom feed that mixes prefixes is read as empty, with no notice.** This is rare. Serve
`<feed xmlns="http://www.w3.org/2005/Atom" xmlns:a="http://www.w3.org/2005/Atom">` with its posts as
`<a:entry>`, or `<a:feed>` with them as `<entry>`.

- Right: its posts are shown, since XML makes those the same element, or else the feed is named as failing.
- Seen: "Nothing new today.", and `status` lists it as working. RSS 1.0 with `<rss:item>` is missed too.

**7. Some valid Atom entries get the wrong link or text.** These are rare too.

- `<link xml:base="http://x.example/b/" href="p"/>` should give `http://x.example/b/p`. It gave `/p` on
  the feed's own server.
- An entry with `<content type="image/png">` and a summary should show the summary. It showed the base64.

### For the owner to decide

I saw each of these. They may be deliberate, but could hurt a reader.

- **A second edit hides the first while a revision waits.** A post added "Update: it now covers every
  batch sold since June, so throw them all away.", and a day later "Thanks to Ann for the tip." The
  digest quoted only the thanks. Should it quote what changed since the version that was shown?
- **A waiting story keeps a headline that has been corrected.** "Mayor resigns" became "Mayor stays",
  with the same body, and the run that read that printed "Mayor resigns". NOTES.md only says so of the shelf.
- **A post can be new again in two ways that README.md doesn't list.** One is an Atom entry with
  `updated` and no `published`, which keeps its id and text while a typo is fixed in its title and
  link. The other is a feed that lists a touched-up entry beside its earlier version, under one id.
- **A feed with a dummy date is asked only weekly.** With every post dated "Mon, 01 Jan 0001", it was
  put on "every 7 days" at once, though an undated feed starts as daily. A busy one could drop posts
  between requests, and no digest would say so.
- **Keywords are strict about apostrophes, and loose about symbols.** "women's football" missed a title
  with a curly apostrophe, and "C" took "Learning C++" and "Learning C#".
- **A short pause is waited out once for each feed, not once for the site.** Five feeds that each asked
  for 2 s took 10 s, so thirty that ask for a minute would take half an hour. A 429 whose body is cut
  off sets no pause at all.
- **A self-closed `<iframe src="…"/>` in an RSS description hides all the text after it,** as it would in
  a browser. The post was shown with no text.
