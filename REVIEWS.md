# Reviews

## 7 January 2027, of fb12ab5

I ran the built program against local HTTP servers. Every bug below was seen with no edit to the
state, with `TZ` moving each run to the next day.

These held up: 34 forms of date, relative and accented links, gzip, redirects, cut-off feeds, bad
settings and arguments, a cut-off or linked state, lost output, piping `shelf` into `unshelve`, six
`--skip-empty` runs at once, a run killed midway, and a site that hangs. I found no story that
`--skip-empty` holds back, and no gap in the numbers. I didn't try HTTPS.

### Bugs, worst first

**1. A second feed that lags takes a correction out of a waiting story, and it's never shown.**
`stories_per_digest` is 1. Feeds A and B, in that order, carry a post with one id, link, title and
date. A also has an older post, so this one waits.

| Day | A's text | B's text |
|-|-|-|
| 1 | The flour recal covers one batch. | the same as A's |
| 2 | The flour recall covers one batch. Update: it now covers every batch sold since June. | The flour recall covers one batch. |
| 3 | as on day 2 | the same as A's |

- Right: the update is shown, in the new story or as a revision (rule 3). It is on day 2 if the story
  doesn't have to wait.
- Seen: digest 2 has "The flour recall covers one batch." and digest 3 says "Nothing new today.",
  though both feeds now have the update.

**2. An edit back to a version that the reader never saw isn't reported.** `stories_per_digest` is 1,
and a post waits behind an older one. On day 1 it says "The flour recall covers one batch." On day 2
it says "This post is being updated, please check back later." On day 3 it has its first text again.
Its id, link, title and date never change.

- Right: digest 3 shows it as revised (rule 3). README.md and NOTES.md only excuse an edit back to a
  version that was shown.
- Seen: digest 2 has the placeholder, and digest 3 says "Nothing new today." The real text is in no
  digest. The same happens if `start_days` shelved the post on day 1.

**3. Restoring state.json from a backup overwrites later digests, with no warning.** Make digests 1
and 2, and copy state.json. Make digest 3, with a post that then leaves its feed. Delete state.json
and run. The error says "Restore it", so put the copy back, and run again.

- Right: digest 3 survives, whether the run refuses or takes a later number. Rule 7 says that a
  missing state.json never costs a digest, and NOTES.md that every digest is kept. A backup is
  usually older than the last run.
- Seen: `show 3` says "there's no digest 3". The run exits with 0 and replaces digests/3 with
  "Nothing new today.", so the post is gone.

**4. An RSS item's description is ignored if its `content:encoded` is only a picture.** Two items have
the title "Photo of the day" and one link, and each has its own guid and date. Their descriptions are
"A heron on the canal" and, a day later, "Frost on my bicycle". Each has a `content:encoded` of just
`<![CDATA[<img src="1.png">]]>`, with its own picture.

- Right: both are new, each with its description. They differ in id, date and words.
- Seen: the first is shown with no text, and the second never is. Adding 25 words to the first's
  description isn't reported either. An item with a link of its own is shown, but with no text.

**5. A well-formed feed is refused if its doctype declares an entity with markup.** Put
`<!DOCTYPE rss [<!ENTITY sig "<b>Ann</b> <i>x</i>">]>` before an ordinary `<rss>`. This is rare, and
the reader is told.

- Right: its posts are shown, since it's RSS and doesn't even use the entity.
- Seen: the feed fails with "its answer isn't an RSS or Atom feed".

### For the owner to decide

I saw each of these. They may be deliberate, but could hurt a reader.

- **Under `--skip-empty`, a whole site can go unread for up to 30 days with no mail.** A feed that was
  already failing with 404 answered 429, with a Retry-After of 29 days. The site's working feed then
  wasn't asked, even under `--retry`, and the runs printed nothing. Should a long pause make a digest?
- **One failure puts a weekly feed off for 14 days.** A scheduled run while the laptop is offline is
  such a failure, for every feed that's due. The digest says so, but only `--retry` undoes it.
- **A date with no time is a day early west of Greenwich.** In New York on 7 January, `start_days` 0
  shelved a post dated `2027-01-07`, and `shelf` listed it under 2027-01-06. Should it keep its day?
- **One digest can have a post as both new and revised.** That happened when it was edited while it
  waited, and one feed gave its full text and another a summary.
- **An edit to every post is slow in a feed with no ids and one link or title.** Changing a footer's
  year took 11 s for 500 posts of 2,000 words, and 26 s for 300 of 8,000. With ids it took under 2 s.
- **The hidden posts that README.md lists are hidden with no notice.** You've settled these. I got one
  of three episodes, missed a second "Sunny" forecast, missed an undated "Line 7 is closed" after
  "Line 4 is closed", and lost a waiting story when its page was overwritten.
