// Finds the record, if any, of each entry that a feed lists.
//
// No one field can be trusted: feeds renumber their ids, change their links, give every entry the
// same link, and reuse titles. So it takes several fields that agree.
import ../stories { Fingerprint }
import ./clues { Arrival, Clues, Stamp, TitleAndDate, are_different_posts }
import ./closeness { Closeness, closeness_of }
import ./pictures
import ./records { Record }

// How many remembered entries with any one key, such as a title, are compared with a changed one.
// It keeps the work in proportion to the feed's size.
const max_candidates = 16

const edge_bytes = 40  // a few words at either end of a text

pub spec fn is_match(was: Record, now: Arrival) -> Bool {
  was.latest == now.fingerprint
    or closeness_of(was, pictures.read_as_before(was.clues(), now.clues)) is not none
    or share_stamp(was, now.clues)
}

spec fn share_stamp(was: Record, now: Clues) -> Bool {
  (was.id == now.id and was.link == now.link and was.published == now.published)
    and not (now.id.is_empty() or now.link.is_empty() or now.published is none)
}

// For each arrival, returns which record it's a version of, if any. Only exact copies share one.
pub fn match_up(records: [Record], arrivals: [Arrival]) -> List<Size?> {
  claim result.size == arrivals.size
  claim every at, found in result {
    if found is some(one) { one < records.size and is_match(records[one], arrivals[at]) }
  }

  claim every at, arrival in arrivals {
    if any was in records { was.latest == arrival.fingerprint and not was.is_twin } {
      result[at] is some(one) and records[one].latest == arrival.fingerprint
    }
  }

  exact = exact_matches(records, arrivals)
  var matches = copy exact, taken = Set<Size>()

  // Another post that has come to have a record's link and text leaves it free for its own.
  for at, found in exact {
    if found is some(one) and not are_different_posts(records[one].clues(), arrivals[at].clues) {
      taken.add(one)
    }
  }

  // The closest pairs go first. When a feed is renumbered, an old entry has to find its record
  // before the new entry that now has its number does, so the wording outranks the votes.
  var pairs = likely_pairs(records, arrivals, matches, taken)
  pairs.sort_by(pair => (-Int(pair.closeness.likeness), -pair.closeness.votes, -pair.record))

  // An entry is settled once it has a record with its fingerprint, its wording or its stamp.
  var is_settled = matches.map(found => found is not none)
  for pair in pairs {
    invariant is_settled.size == arrivals.size
      and every at, found in exact { found is none or (matches[at] == found and is_settled[at]) }

    if matches[pair.arrival] is none and taken.add(pair.record) {
      matches[pair.arrival] = pair.record
      is_settled[pair.arrival] = pair.closeness.likeness is not :different
        or records[pair.record].clues().stamp() == arrivals[pair.arrival].clues.stamp()
    }
  }

  // Stamps come last, since renumbering hands them on among posts that have one date.
  hand_over(heirs_by_stamp(records, arrivals, is_settled), taken, edit matches)
  matches
}

// Of several records with its fingerprint, an entry takes the one with its title, date and id, or
// some of those, which leaves the others for their own entries.
fn exact_matches(records: [Record], arrivals: [Arrival]) -> List<Size?> {
  claim result.size == arrivals.size
  claim every at, found in result {
    match found {
      some(one) => one < records.size and records[one].latest == arrivals[at].fingerprint
      none => every was in records { was.is_twin or was.latest != arrivals[at].fingerprint }
    }
  }

  var by_all = Map<(Fingerprint, TitleAndDate, Str), Size>()
  var by_title_and_date = Map<(Fingerprint, TitleAndDate), Size>()
  var by_id = Map<(Fingerprint, Str), Size>(), by_fingerprint = Map<Fingerprint, Size>()
  for at, record in records {
    by_all[(record.latest, record.clues().title_and_date(), record.id)] = at
    by_title_and_date[(record.latest, record.clues().title_and_date())] = at

    // A twin's text may never have been shown, so it mustn't pass another post off as unchanged.
    if record.is_twin { continue }
    by_id[(record.latest, record.id)] = at
    by_fingerprint[record.latest] = at
  }

  arrivals.map(now => {
    by_all.get((now.fingerprint, now.clues.title_and_date(), now.clues.id))
      else by_title_and_date.get((now.fingerprint, now.clues.title_and_date()))
      else by_id.get((now.fingerprint, now.clues.id))
      else by_fingerprint.get(now.fingerprint)
  })
}

// For each entry that isn't settled, maps the last record to have had its stamp to that entry.
fn heirs_by_stamp(records: [Record], arrivals: [Arrival], is_settled: [Bool]) -> Map<Size, Size> {
  claim every holder, heir in result {
    holder < records.size
      and heir < arrivals.size
      and is_settled.get(heir) == false
      and share_stamp(records[holder], arrivals[heir].clues)
  }

  var unsettled = Map<Stamp, Size>(), heirs = Map<Size, Size>()
  for at, arrival in arrivals {
    if not is_settled[at] and arrival.clues.stamp() is some(stamp) { unsettled[stamp] = at }
  }

  for at, record in reverse records {
    invariant every stamp, heir in unsettled {
      heir < arrivals.size
        and is_settled.get(heir) == false
        and arrivals[heir].clues.stamp() == stamp
    }

    stamp = record.clues().stamp() else continue
    if unsettled.swap_remove(stamp) is some(heir) { heirs[at] = heir }
  }

  heirs
}

// Gives each record that no entry has to its heir. That frees any record that the heir had matched
// without its wording, which may have an heir of its own.
fn hand_over(take heirs: Map<Size, Size>, taken: Set<Size>, edit matches: [Size?]) {
  claim every at, found in matches {
    found == (old matches)[at] or (found is some(holder) and (old heirs).get(holder) == at)
  }

  var free = heirs.keys().filter(holder => not taken.has(holder))
  while free.pop() is some(holder) {
    invariant every record, entry in heirs { (old heirs).get(record) == entry }
    invariant every at, found in matches {
      found == (old matches)[at] or (found is some(record) and (old heirs).get(record) == at)
    }

    heir = heirs.swap_remove(holder) else continue
    if matches[heir] is some(given_up) { free.push(given_up) }
    matches[heir] = holder
  }
}

data Pair { record: Size, arrival: Size, closeness: Closeness }

fn likely_pairs(
  records: [Record],
  arrivals: [Arrival],
  matches: [Size?],
  taken: Set<Size>,
) -> List<Pair> {
  claim every pair in result {
    pair.record < records.size
      and pair.arrival < arrivals.size
      and is_match(records[pair.record], arrivals[pair.arrival])
  }

  var index = Map<Text, List<Size>>()
  for at, record in records {
    if taken.has(at) { continue }
    for key in keys_of_record(record) { index.get_or_insert(key, []).push(at) }
  }

  ambiguous = ambiguous_titles(records.map(record => record.clues()))
    .union(ambiguous_titles(arrivals.map(arrival => arrival.clues)))
  var pairs = List<Pair>()
  for at, arrival in arrivals {
    if matches[at] is not none { continue }
    var candidates = Set<Size>()
    for key in keys_of(arrival.clues) {
      if index.get(key) is some(alike) { candidates.extend(alike.last_items(max_candidates)) }
    }

    is_ambiguous = ambiguous.has(arrival.clues.title_and_date())
    for candidate in candidates {
      was = records[candidate]
      now = pictures.read_as_before(was.clues(), arrival.clues)
      if is_ambiguous and now.is_title_only() and not share_id_or_link(was, now) { continue }
      closeness = closeness_of(was, now) else continue
      pairs.push(Pair { record: candidate, arrival: at, closeness })
    }
  }

  pairs
}

// Returns the titles and dates that don't single out a title-only post, which blank ones never do.
fn ambiguous_titles(posts: [Clues]) -> Set<TitleAndDate> {
  var met = Set<TitleAndDate>(), ambiguous = Set.of([TitleAndDate { title: "", published: none }])
  for post in posts {
    if post.is_title_only() and not met.add(post.title_and_date()) {
      _ = ambiguous.add(post.title_and_date())
    }
  }

  ambiguous
}

fn share_id_or_link(was: Record, now: Clues) -> Bool {
  (not now.id.is_empty() and was.id == now.id) or (not now.link.is_empty() and was.link == now.link)
}

// Two versions of a post have at least one of these in common.
fn keys_of(post: Clues) -> List<Text> {
  var keys: List<Text> = [wording_key(post.title, post.wording)]
  for (name, value) in [("id", post.id), ("link", post.link), ("title", post.title)] {
    if not value.is_empty() { keys.push("{name} {value}") }
  }

  // These pick an entry out from the many that may share its title.
  if post.published is some(date)
      and (not post.title.is_empty() or post.is_picture or post.is_title_only()) {
    keys.push("date {date} {post.title}")
  }

  if not post.title.is_empty() {
    keys.push("opening {post.wording.first_bytes(edge_bytes)} {post.title}")
    keys.push("closing {post.wording.last_bytes(edge_bytes)} {post.title}")
  }

  keys
}

// A post that has been touched up can also be found by its wording from before.
fn keys_of_record(record: Record) -> List<Text> {
  var keys = keys_of(record.clues())
  if record.wording() != record.baseline { keys.push(wording_key(record.title, record.baseline)) }

  keys
}

fn wording_key(title: Str, wording: Str) -> Text { "wording {stories.fingerprint(title, wording)}" }
