// Finds the record, if any, of each entry that a feed lists.
//
// No one field can be trusted: feeds renumber their ids, change their links, give every entry the
// same link, and reuse titles. So it takes several fields that agree.
import ../edits
import ../stories { Fingerprint }
import ./records { Caption, Record, Stamp, are_different_posts, dates_differ, gains_description }

// How many remembered entries with any one key, such as a title, are compared with a changed one.
// It keeps the work in proportion to the feed's size.
const max_candidates = 16

const edge_bytes = 40  // a few words at either end of a text

const alike_closeness = 10  // what alike wording adds, which is more than all of the votes

pub spec fn is_match(was: Record, now: Record) -> Bool {
  was.latest == now.latest or closeness_of(was, now) is not none or share_stamp(was, now)
}

spec fn share_stamp(was: Record, now: Record) -> Bool {
  (was.id == now.id and was.link == now.link and was.published == now.published)
    and not (now.id.is_empty() or now.link.is_empty() or now.published is none)
}

// For each of `seen`, returns which of `known` it's a version of, if any. Only exact copies share
// one.
pub fn match_up(known: [Record], seen: [Record]) -> List<Size?> {
  claim result.size == seen.size
  claim every at, found in result {
    if found is some(one) { one < known.size and is_match(known[one], seen[at]) }
  }

  claim every at, record in seen {
    if any was in known { was.latest == record.latest and not was.is_twin } {
      result[at] is some(one) and known[one].latest == record.latest
    }
  }

  exact = exact_matches(known, seen)
  var matches = copy exact, taken = Set<Size>()

  // Another post that has come to have a record's link and text leaves it free for its own.
  for at, found in exact {
    if found is some(one) and not are_different_posts(known[one], seen[at]) { taken.add(one) }
  }

  // The closest pairs go first. When a feed is renumbered, an old entry has to find its record
  // before the new entry that now has its number does.
  var pairs = likely_pairs(known, seen, matches, taken)
  pairs.sort_by(pair => (-pair.closeness, -pair.known))

  // An entry is settled once it has a record with its fingerprint, its wording or its stamp.
  var is_settled = matches.map(found => found is not none)
  for pair in pairs {
    invariant is_settled.size == seen.size
      and every at, found in exact { found is none or (matches[at] == found and is_settled[at]) }

    if matches[pair.seen] is none and taken.add(pair.known) {
      matches[pair.seen] = pair.known
      is_settled[pair.seen] =
        pair.closeness >= alike_closeness or known[pair.known].stamp() == seen[pair.seen].stamp()
    }
  }

  // Stamps come last, since renumbering hands them on among posts that have one date.
  hand_over(heirs_by_stamp(known, seen, is_settled), taken, edit matches)
  matches
}

// Of several records with its fingerprint, an entry takes the one with its title, date and id, or
// some of those, which leaves the others for their own entries.
fn exact_matches(known: [Record], seen: [Record]) -> List<Size?> {
  claim result.size == seen.size
  claim every at, found in result {
    match found {
      some(one) => one < known.size and known[one].latest == seen[at].latest
      none => every was in known { was.is_twin or was.latest != seen[at].latest }
    }
  }

  var by_all = Map<(Fingerprint, Caption, Text), Size>()
  var by_heading = Map<(Fingerprint, Caption), Size>()
  var by_id = Map<(Fingerprint, Text), Size>(), by_fingerprint = Map<Fingerprint, Size>()
  for at, record in known {
    by_all[(record.latest, record.heading(), record.id)] = at
    by_heading[(record.latest, record.heading())] = at

    // A twin's text may never have been shown, so it mustn't pass another post off as unchanged.
    if record.is_twin { continue }
    by_id[(record.latest, record.id)] = at
    by_fingerprint[record.latest] = at
  }

  seen.map(record => {
    by_all.get((record.latest, record.heading(), record.id))
      else by_heading.get((record.latest, record.heading()))
      else by_id.get((record.latest, record.id))
      else by_fingerprint.get(record.latest)
  })
}

// For each entry that isn't settled, maps the last record to have had its stamp to that entry.
fn heirs_by_stamp(known: [Record], seen: [Record], is_settled: [Bool]) -> Map<Size, Size> {
  claim every holder, heir in result {
    holder < known.size
      and heir < seen.size
      and is_settled.get(heir) == false
      and share_stamp(known[holder], seen[heir])
  }

  var unsettled = Map<Stamp, Size>(), heirs = Map<Size, Size>()
  for at, record in seen {
    if not is_settled[at] and record.stamp() is some(stamp) { unsettled[stamp] = at }
  }

  for at, record in reverse known {
    invariant every stamp, heir in unsettled {
      heir < seen.size and is_settled.get(heir) == false and seen[heir].stamp() == stamp
    }

    stamp = record.stamp() else continue
    if unsettled.swap_remove(stamp) is some(heir) { heirs[at] = heir }
  }

  heirs
}

// Gives each record that no entry has to its heir. That frees any record that the heir had matched
// without its wording, which may have an heir of its own.
fn hand_over(take heirs: Map<Size, Size>, taken: Set<Size>, edit matches: [Size?]) {
  claim every at, found in matches {
    found == (old matches)[at] or (found is some(holder) and (old heirs).get(holder) == at)
  }

  var free = heirs.keys().filter(holder => not taken.has(holder))
  while free.pop() is some(holder) {
    invariant every record, entry in heirs { (old heirs).get(record) == entry }
    invariant every at, found in matches {
      found == (old matches)[at] or (found is some(record) and (old heirs).get(record) == at)
    }

    heir = heirs.swap_remove(holder) else continue
    if matches[heir] is some(given_up) { free.push(given_up) }
    matches[heir] = holder
  }
}

data Pair { known: Size, seen: Size, closeness: Int }

fn likely_pairs(known: [Record], seen: [Record], matches: [Size?], taken: Set<Size>) -> List<Pair> {
  claim every pair in result {
    pair.known < known.size
      and pair.seen < seen.size
      and is_match(known[pair.known], seen[pair.seen])
  }

  var index = Map<Text, List<Size>>()
  for at, record in known {
    if taken.has(at) { continue }
    for key in keys_of(record) { index.get_or_insert(key, []).push(at) }
  }

  reused = reused_captions(known).union(reused_captions(seen))
  var pairs = List<Pair>()
  for at, record in seen {
    if matches[at] is not none { continue }
    var candidates = Set<Size>()
    for key in keys_of(record) {
      if index.get(key) is some(alike) { candidates.extend(alike.last_items(max_candidates)) }
    }

    is_reused = reused.has(record.heading())
    for candidate in candidates {
      was = known[candidate]
      is_anonymous = is_reused and (record.caption() is not none or gains_description(was, record))
      if is_anonymous and not share_id_or_link(was, record) { continue }
      closeness = closeness_of(was, record) else continue
      pairs.push(Pair { known: candidate, seen: at, closeness })
    }
  }

  pairs
}

// Returns the captions that don't single out an entry, which a blank one never does.
fn reused_captions(records: [Record]) -> Set<Caption> {
  var met = Set<Caption>(), reused = Set.of([Caption { title: "", published: none }])
  for caption in records.filter_map(record => record.caption()) {
    if not met.add(caption) { _ = reused.add(caption) }
  }

  reused
}

fn share_id_or_link(was: Record, now: Record) -> Bool {
  (not now.id.is_empty() and was.id == now.id) or (not now.link.is_empty() and was.link == now.link)
}

// Two versions of an entry have at least one of these in common.
fn keys_of(record: Record) -> List<Text> {
  var keys: List<Text> = ["wording {stories.fingerprint(record.title, record.reported_wording)}"]
  if record.touched_up_wording is some(latest) {
    keys.push("wording {stories.fingerprint(record.title, latest)}")
  }

  for (name, value) in [
    ("id", record.id[..]),
    ("link", record.link[..]),
    ("title", record.title[..]),
  ] {
    if not value.is_empty() { keys.push("{name} {value}") }
  }

  // These pick an entry out from the many that may share its title.
  if record.published is some(date)
      and (not record.title.is_empty() or record.is_picture or record.caption() is not none) {
    keys.push("date {date} {record.title}")
  }

  if not record.title.is_empty() {
    keys.push("opening {record.wording().first_bytes(edge_bytes)} {record.title}")
    keys.push("closing {record.wording().last_bytes(edge_bytes)} {record.title}")
  }

  keys
}

// Returns none unless these resemble each other enough. A higher number means a surer match.
//
// Two of the id, the link, the title and the wording have to agree. If the dates differ it takes
// three, so that this week's "Open thread" isn't taken for last week's. If the ids differ as well,
// nothing is enough, since today's forecast may be yesterday's but for one number.
fn closeness_of(was: Record, now: Record) -> Int? {
  // An id and a link are never enough to hide an entry, since a renumbered feed hands them on.
  claim result is none
    or (was.title == now.title and not now.title.is_empty())
    or was.reported_wording == now.reported_wording
    or was.touched_up_wording == now.reported_wording
    or are_alike(was.reported_wording, now.reported_wording)
    or gains_description(was, now)

  // Renumbering alone never makes these fields disagree.
  claim if was.title == now.title
      and (was.reported_wording == now.reported_wording or was.wording() == now.reported_wording)
      and was.published == now.published {
    result is not none
  }

  if are_different_posts(was, now) { return none }

  is_identical = was.reported_wording == now.reported_wording
    or was.touched_up_wording == now.reported_wording
    or gains_description(was, now)
  is_alike = is_identical or are_alike(was.reported_wording, now.reported_wording)
  has_same_title = was.title == now.title and (is_identical or not now.title.is_empty())

  // An id and a link may be one number, which a renumbered feed gives to another entry.
  if not (is_alike or has_same_title) { return none }

  votes = [
    not now.id.is_empty() and was.id == now.id,
    not now.link.is_empty() and was.link == now.link,
    has_same_title,
    is_alike,
  ].count(agrees => agrees)
  if votes < (if dates_differ(was.published, now.published) { 3 } else { 2 }) { return none }

  // The wording outranks the rest, since renumbering can't change it.
  votes + (if is_identical { 20 } else if is_alike { 10 } else { 0 })
}

// The sizes come first, so that one huge old entry isn't compared in full with each new one.
fn are_alike(before: Str, after: Str) -> Bool {
  before.size <= 4 * after.size and edits.compare(before, after).is_mostly_same()
}
