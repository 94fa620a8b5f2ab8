// Which entries are new, which are revised and which are passed over.
import time
import server/scenarios { FakeResponse, Peers }
import ../feeds { Entry }
import ../samples { prose }
import ../main {
  digest, digest_after, following, only_titles_in, output_of, settings_for, titles_in, week,
  with_settings,
}
import ./fake_sites { Sites }
import ./posts { aged_post, article, first_day }

with scenarios
with Peers = Sites.new()

// ## Telling posts apart

fn forecast(id: Int, day: Int, degrees: Int) -> Entry {
  Entry {
    id: "{id}",
    link: "https://ann.example/forecast",
    title: "Forecast",
    text: "Cloudy with light winds and a high of {degrees} degrees",
    published: first_day + 24h * day,
  }
}

test "a forecast with a new id and date is new, unless its text has been shown" {
  following(["ann"], () => {
    expect only_titles_in(digest_after(24h, [forecast(id: 1, day: 1, degrees: 12)])) == "Forecast"
    expect only_titles_in(digest_after(24h, [forecast(id: 2, day: 2, degrees: 15)])) == "Forecast"
    expect only_titles_in(digest_after(24h, [forecast(id: 3, day: 3, degrees: 12)])) == ""
  })
}

test "a forecast that keeps its id or its date is only touched up" {
  following(["ann"], () => {
    expect only_titles_in(digest_after(24h, [forecast(id: 1, day: 1, degrees: 12)])) == "Forecast"
    (id, day) = each((1, 2), (2, 1))
    expect only_titles_in(digest_after(24h, [forecast(id, day, degrees: 15)])) == ""
  })
}

test "a post with no body doesn't come back when its title is corrected" {
  following(["ann"], () => {
    expect only_titles_in(digest_after(24h, [article(1, "Rye braed")])) == "Rye braed"
    expect only_titles_in(digest_after(24h, [article(1, "Rye bread")])) == ""
  })
}

test "a post that's retitled and doubled in length is revised" {
  following(["ann"], () => {
    expect only_titles_in(digest_after(24h, [article(1, "Rye", prose("a", 100))])) == "Rye"
    expect only_titles_in(digest_after(24h, [article(1, "Loaves", prose("a", 210))]))
      == "[revised] Loaves"
  })
}

test "a post that takes the id, link and date of one that has moved is new" {
  following(["ann"], () => {
    expect only_titles_in(digest_after(24h, [article(1, "Rye", prose("a", 100))])) == "Rye"
    listed = [article(1, "My trip", prose("b", 100)), article(2, "Rye", prose("a", 100))]
    expect only_titles_in(digest_after(24h, listed)) == "My trip"
  })
}

// ## Edits to a story that hasn't been read

const recall_text = "The flour recall covers one batch."

const placeholder = "This post is being updated, please check back later."

fn recall(text: Str) -> Entry { article(1, "Recall", text) }

fn older_post() -> Entry { aged_post(9, "Older", 1) }

test "a text that was replaced while it waited comes back as revised, unlike one that was shown" {
  with_settings(settings_for(["ann"], stories_per_digest: 1), () => {
    expect titles_in(digest_after(week, [recall(recall_text), older_post()])) == "Older"
    if each(false, true) { _ = output_of("catch-up") }
    second = digest_after(week, [recall(placeholder)])
    expect titles_in(second) == "Recall" and second.contains(placeholder)
    third = digest_after(week, [recall(recall_text)])
    expect titles_in(third) == "[revised] Recall" and third.contains("flour recall covers")
    expect titles_in(digest_after(week, [recall(placeholder)])) == ""
  })
}

// The episodes have one link.
fn episode(number: Int, text: Str) -> Entry {
  Entry {
    ..article(number, "Episode {number}", text),
    link: "https://ann.example/show",
    published: first_day + 1h * number,
  }
}

test "episodes that began with the same placeholder are each shown with their own notes" {
  with_settings(settings_for(["ann"], stories_per_digest: 1), () => {
    to_come = [2, 1].map(number => episode(number, "Show notes to come."))
    expect titles_in(digest_after(week, to_come + [older_post()])) == "Older"
    if each(false, true) { _ = output_of("catch-up") }
    notes: [Str] = ["Ann talks to a beekeeper about swarms.", "Bob visits a lighthouse in winter."]
    for at, text in notes {
      output = digest_after(week, [episode(2, notes[1]), episode(1, notes[0])])
      expect titles_in(output) == "Episode {at + 1}" and output.contains(text)
    }

    expect titles_in(digest()) == ""
  })
}

test "a waiting revision quotes its post as it has been corrected" {
  with_settings(settings_for(["ann"], stories_per_digest: 1), () => {
    expect titles_in(digest_after(week, [recall(recall_text)])) == "Recall"
    updated = "{recall_text} Update: throw away batch 1234 too."
    expect titles_in(digest_after(week, [recall(updated), older_post()])) == "Older"
    corrected = [recall(updated.replace("1234", "1243"))]
    if each(false, true) {
      _ = output_of("catch-up")
      listed = output_of("shelf")
      expect titles_in(digest_after(week, corrected)) == "" and output_of("shelf") == listed
      _ = output_of("unshelve 1")
    }

    output = digest_after(week, corrected)
    expect titles_in(output) == "[revised] Recall"
    expect output.contains(`Added: "Update: throw away batch 1243 too"`)
    expect titles_in(digest_after(week, corrected)) == ""
  })
}

// ## Photo blogs

fn photo(number: Int, description: Str, content: Str) -> Text {
  "<item><guid>{number}</guid><link>https://ann.example/photo</link>"
    + "<title>Photo of the day</title><pubDate>{time.format_http(first_day + 1h * number)}</pubDate>"
    + "<description>{description}</description>"
    + "<content:encoded><![CDATA[<img src=\"{number}.png\">{content}]]></content:encoded></item>"
}

test "a photo's description is its text, unless its content has words" {
  following(["ann"], () => {
    photos = [
      photo(3, "A short note", "Snow at last"),
      photo(2, "Frost on my bicycle", ""),
      photo(1, "A heron on the canal", ""),
    ]

    body = "<rss><channel>{photos.join("")}</channel></rss>"
    Peers.answer_with("ann", FakeResponse { body })
    output = digest()
    expect output.lines()[1] == "3 new, 0 revised."
    expect output.lines().filter(line => line.starts_with("  ") and not line.contains("https"))
      == ["  A heron on the canal", "  Frost on my bicycle", "  Snow at last"]
  })
}
