# Glossary

The code, its claims and its tests use each of these words in just this sense.

## What feeds send
- A **post** is something that an author has published. No field says for sure which post is which.
- An **entry** is a post as one feed lists it at one time.
- A **version** is a link and text that a post has had. Its **fingerprint** is a hash of those, and of
  the title too if either is missing.
- An entry's **wording** is its text, or its title if it has no text.
- An edit is either **substantial** or a **touch-up**, as src/edits.stet measures it.

## What the reader gets
- A **story** is what a digest prints about a post. It's either new or a **revision**, which has a
  **quote** from a substantial edit.
- A story is **waiting** in the queue, **shelved**, or has been in a digest. In the first two cases it's
  **unread**, and later versions of its post can take its place.
- A version is **shown** once a digest has had that very link and text.
- A version is **covered** if it was shown, or if it's the **original** of a touch-up that was shown in
  its place.
- An unread revision is **undone** if its post goes back to a version that's covered, or to a touch-up
  of a shown one. Only its record knows that. The story stays, and keeps its quote.
- A version **has a story** if it's covered, or if an unread story has had it. It can't get another.

## Recognizing posts
- A feed's **history** has a **record** for each post that it remembers.
- An **arrival** is an entry that has just been read. It's **matched** with a record by their **clues**:
  the id, link, title, date and wording. What has become of it is its **verdict**.
- A record's **baseline** is the wording from which its post's touch-ups add up.
- A post is **title-only** if its wording is just its title, as with a picture.
- A **stamp** is an id, a link and a date. It finds a post in its own feed, however it's rewritten.
- A **repost key** is a link, a title and a date. It shows that two feeds carry the same post.
- A **twin** is a post whose story is another post's, because they've had the same link and text.
- A **sighting** is an entry that's new or has changed, with its verdict and the story that it would get.

## Digests
- A digest is **delivered** once it has been printed in full.
- A **mark** is an empty file which shows that a digest's state wasn't saved, or that it wasn't delivered.
- The **archive** is what the kept copies and their marks show. With the state's own count, which is
  behind after a restore, it makes up the **ledger**.
