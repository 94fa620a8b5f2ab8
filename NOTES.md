# Notes

## Open questions
- **What's a topic?** The spec doesn't say. The reader's keywords decide first, then the topic that
  they gave the feed, and then the entry's own first category.
- **Should a newly followed feed's old entries be shown?** They are, oldest first, since skipping
  them would lose stories. With dozens of feeds, the first backlog takes a while to read.
- **Is the title part of an entry's "text"?** Only if the entry has no link or no body. So an entry
  whose title alone has changed is never shown again.

## Rules that must always hold
1. I'm never shown an entry with the same link and text as new twice, even after a crash.
2. What doesn't fit in today's digest comes first in the next one, in order, and none of it is lost.
3. A renumbered or touched-up entry doesn't come back. One that's substantially edited comes back as
   revised.
4. A feed is only asked when it's due, and it's given the chance to answer that nothing has changed.
5. A failing feed is asked less often, but it's still asked, and every digest tells me about it.
6. If a digest may not have reached me, I'm told so, and I can still read it.
