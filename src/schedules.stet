// When one feed is worth asking. It counts in calendar days, so it doesn't matter whether today's
// run is a little earlier than yesterday's.
import json { Json }
import time { Date }

const slowest_pace = 7
const longest_wait = 30
const days_remembered = 6

type Pace = Int where 1 <= it <= slowest_pace
pub type Wait = Int where 1 <= it <= longest_wait

pub type Schedule {
  pub readonly last_asked: Date? = none,
  pub readonly pace: Pace = 1,  // the days between requests while the feed works
  pub readonly wait: Wait = 1,  // the days from the last request to the next
  pub readonly trouble: Trouble? = none,
  posting_days: List<Date> = [],  // the last few days on which it published, in order
}
  // A feed that works is asked at its pace, and one that's failing less often.
  claim if @trouble is none { @wait == @pace } else { @wait > @pace }

pub Schedule is Json

pub data Trouble { since: Date, reason: Text }

pub fn Schedule.new() -> Schedule { Schedule {} }

// Whether the feed has ever been read. Each success leaves a day to count from, even with no posts.
pub fn Schedule.has_worked(self) -> Bool { not @posting_days.is_empty() }

pub fn Schedule.is_due(self, today: Date) -> Bool {
  claim if @last_asked is some(asked) {
    days = today.day_number() - asked.day_number()

    // However it has behaved, no feed goes unasked for over a month, or over a week if it works.
    (days < 30 or result)
      and (days < 7 or @trouble is not none or result)
      and not (result and 0 <= days < @wait)
  } else {
    result
  }

  asked = @last_asked else return true
  days = today.day_number() - asked.day_number()
  days >= @wait or days < 0  // A last request in the future means that the clock was wrong.
}

// `posted` has the day of each new entry, in any order.
pub fn Schedule.record_success(edit self, today: Date, posted: [Date]) {
  claim @last_asked == today and @trouble is none and @has_worked()

  var days = (@posting_days + posted).map(day => min(day, today))
  if days.is_empty() { days.push(today) }  // An empty feed's silence counts from the first look.
  days.sort()
  days.dedup()
  @posting_days = days.last_items(days_remembered)
  @pace = pace_for(@posting_days, today)
  @wait = @pace
  @trouble = none
  @last_asked = today
}

// Asks twice in a typical gap between posts, and slows down as a silence grows. The median gap lets
// a blog that comes back from a break be noticed after a few posts.
fn pace_for(posting_days: [Date], today: Date) -> Pace {
  latest = posting_days.last() else panic("there's always a day to count from")
  gaps = List.filled_by(posting_days.size - 1, at => {
    time.days_between(posting_days[at], posting_days[at + 1])
  })

  typical_gap = if gaps.is_empty() { 0 } else { gaps.sorted()[(gaps.size - 1) / 2] }
  max(typical_gap / 2, time.days_between(latest, today) / 4).clamp(1, slowest_pace)
}

// Each day of failure doubles the wait. `requested` is how long the server asked us to stay away.
pub fn Schedule.record_failure(edit self, today: Date, reason: Str, requested: Wait = 1) {
  claim @last_asked == today and @trouble is some(trouble) and trouble.reason == reason
  claim @has_worked() == (old self).has_worked()
  claim @pace == old @pace and @wait >= old @wait and @wait >= requested
  claim if old @last_asked != today { @wait >= min(2 * old @wait, 30) }

  is_repeat = @trouble is not none and @last_asked == today
  @wait = max(if is_repeat { @wait } else { min(2 * @wait, longest_wait) }, requested)
  @trouble = Trouble { since: @trouble?.since else today, reason }
  @last_asked = today
}

// Returns how many days are left until it's due.
pub fn Schedule.days_left(self, today: Date) -> Int {
  claim (result == 0) == @is_due(today) and 0 <= result <= 30

  asked = @last_asked else return 0
  if @is_due(today) { 0 } else { asked.day_number() + @wait - today.day_number() }
}
