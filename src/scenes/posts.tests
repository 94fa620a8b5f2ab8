// Entries that several kinds of scene have a blog list.
import time
import ../feeds { Entry }
import ../samples { prose }

pub const first_day = time.Date { year: 2027, month: 3, day: 1 }.start_of_day()

// These all have one date, and the number is in both the id and the link.
pub fn article(number: Int, title: Str, text: Str = "") -> Entry {
  Entry { id: "{number}", link: "https://ann.example/{number}", title, text, published: first_day }
}

// It has no date unless it's given an age, in days before the first day.
pub fn aged_post(id: Int, title: Str, age: Int?) -> Entry {
  Entry {
    ..article(id, title, prose("p{title.size}w", 100)),
    published: age.map(days => first_day - 24h * days),
  }
}

pub fn first_posts() -> List<Entry> {
  [
    aged_post(4, "Undated", none),
    aged_post(3, "Week", 7),
    aged_post(2, "Eight", 8),
    aged_post(1, "Mnoth ago", 30),
  ]
}

pub fn days_ago(days: Int) -> Moment { Clock.now() - 24h * days }
