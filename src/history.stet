// Remembers one feed's entries, and recognizes them when the feed lists them again.
//
// No one field can be trusted: feeds renumber their ids, change their links, give every entry the
// same link, and reuse titles. So it takes several fields that agree.
import json { Json }
import ./backlog { Backlog }
import ./edits
import ./feeds { Entry }
import ./stories { Change, Fingerprint, Story }

// How many entries are remembered beyond the most that the feed has listed at once. The backlog
// still keeps an older one from being shown again with the same link and text.
const max_departed = 100

// How many remembered entries with any one key, such as a title, are compared with a changed one.
// It keeps the work in proportion to the feed's size.
const max_candidates = 16

const edge_bytes = 40  // a few words at either end of a text

const alike_closeness = 10  // what alike wording adds, which is more than all of the votes

pub type History {
  records: List<Record> = [],  // those that were listed most recently come last
  longest_listing: Size = 0,
}

pub History is Json

data Record {
  id: Text,
  link: Text,
  title: Text,
  published: Moment?,
  is_picture: Bool = false,
  latest: Fingerprint,
  reported: Fingerprint,  // the version by which its latest story can be found in the queue
  // That of the version which the latest is a touch-up of, or else its own. It's kept so that
  // touch-ups add up.
  reported_wording: Text,
  touched_up_wording: Text? = none,  // that of the latest version, if it's different
  told: List<Version> = [],  // as `told_versions` gave them when it was last edited
  revised_from: Text? = none,  // the wording before the edit that its unread story quotes
  is_undone: Bool = false,  // whether it has gone back to a seen version since that edit
  is_twin: Bool = false,  // whether the story that `reported` finds, or found, is another post's
}

data Version { fingerprint: Fingerprint, wording: Text }

// Its versions that a digest has shown, or that a story still to be read has now. The one that the
// entry had most recently comes last.
fn Record.told_versions(self, queue: Backlog) -> List<Version> {
  earlier = @told.filter(version => version.fingerprint != @latest)
  (earlier + [Version { fingerprint: @latest, wording: @wording() }]).filter(version => {
    queue.was_shown(version.fingerprint)
      or queue.unread(version.fingerprint)?.fingerprint == version.fingerprint
  })
}

fn Record.wording(self) -> Str {
  if @touched_up_wording is some(latest) { latest } else { @reported_wording }
}

// What an entry can still be known by when both its title and its wording have changed.
data Stamp { id: Text, link: Text, published: Moment }

fn Record.stamp(self) -> Stamp? {
  if @id.is_empty() or @link.is_empty() { return none }
  Stamp { id: @id, link: @link, published: try @published }
}

// The fingerprints are those of the version that was last reported.
pub type Verdict =
  | unchanged
  | new
  | touched_up(Fingerprint, Change?)  // with the quote that an unread revision should now have
  | revised(Fingerprint, Change)
  | already_seen  // changed to what a digest has shown, give or take a touch-up
  // Changed from a link and text that were another post's too. With no Change, it's new to the
  // reader.
  | parted(Change?)

// What shows that entries in different feeds are the same post.
pub data Headline { link: Text, title: Text, published: Moment? }

pub fn headline(link: Str, title: Str, published: Moment?) -> Headline? {
  if link.is_empty() or title.is_empty() { none } else { Headline { link, title, published } }
}

pub fn History.new() -> History { History {} }

pub fn History.headlines(self) -> List<Headline> {
  @records.filter_map(record => headline(record.link, record.title, record.published))
}

// The latest versions of entries that have changed too little to be given a story of their own.
pub fn History.touch_ups(self) -> List<Fingerprint> {
  claim every version in result { @has_touch_up(version) }

  @records.filter_map(record => if record.latest == record.reported { none } else { record.latest })
}

pub spec fn History.has_touch_up(self, version: Fingerprint) -> Bool {
  any record in @records { record.latest == version and record.reported != version }
}

// Whether a remembered entry has this one's link and text, or enough in common to be a version of
// it.
pub spec fn History.may_know(self, entry: Entry) -> Bool {
  any record in @records { is_match(record, record_of(entry)) }
}

// Whether a remembered entry bears out this verdict. It takes nothing to call an entry new.
pub spec fn History.supports(self, verdict: Verdict, entry: Entry) -> Bool {
  match verdict {
    :new => true
    :unchanged => any record in @records { record.latest == entry.fingerprint() }
    :touched_up(earlier, _) | :revised(earlier, _) => @links(entry, earlier)
    :already_seen | :parted(_) => @may_know(entry)
  }
}

// Whether the entry may be a version of the one whose story has this fingerprint.
pub spec fn History.links(self, entry: Entry, story: Fingerprint) -> Bool {
  any record in @records {
    record.reported == story and is_match(record, record_of(entry))
  }
}

spec fn is_match(was: Record, now: Record) -> Bool {
  was.latest == now.latest or closeness_of(was, now) is not none or share_stamp(was, now)
}

spec fn share_stamp(was: Record, now: Record) -> Bool {
  (was.id == now.id and was.link == now.link and was.published == now.published)
    and not (now.id.is_empty() or now.link.is_empty() or now.published is none)
}

spec fn stands_apart(entry: Entry, record: Record) -> Bool {
  not (entry.id.is_empty() or record.id.is_empty() or entry.id == record.id)
    and not (entry.published is none or record.published is none)
    and entry.published != record.published
    and entry.fingerprint() != record.latest
}

// Takes in all that the feed now lists, and returns a verdict for each entry.
pub fn History.observe(edit self, entries: [Entry], queue: Backlog) -> List<Verdict> {
  claim result.size == entries.size
  claim every at, verdict in result { (old self).supports(verdict, entries[at]) }
  claim every at, verdict in result { verdict is :new or (old self).may_know(entries[at]) }

  // An entry is never taken to be new while its link and text are remembered. If only a twin has
  // them, the queue knows whether they've had a story.
  claim every at, entry in entries {
    if any record in old @records { record.latest == entry.fingerprint() and not record.is_twin } {
      result[at] is :unchanged
    }
  }

  // One that has an id, a date and a fingerprint of its own is new, whatever else it resembles.
  claim every at, entry in entries {
    if every record in old @records { stands_apart(entry, record) } { result[at] is :new }
  }

  // Only a version of a remembered entry comes to count as a touch-up.
  claim every version: Fingerprint {
    if @has_touch_up(version) and not (old self).has_touch_up(version) {
      any entry in entries {
        entry.fingerprint() == version and (old self).may_know(entry)
      }
    }
  }

  seen = entries.map(record_of)
  matches = match_up(@records, seen)
  is_twin = find_twins(@records, queue)
  var verdicts = List<Verdict>(), listed = List<Record>(), copies = Set<(Size, Bool)>()
  for at, record in take seen {
    invariant listed.size == at and every done, kept in listed {
      kept.latest == entries[done].fingerprint()
        and (kept.reported == kept.latest or @may_know(entries[done]))
    }

    known = matches[at] else {
      verdicts.push(:new)
      is_hidden = queue.unread(record.latest) is some(story) and record.is_unlike(story)
      listed.push(Record { ..record, is_twin: is_hidden })
      continue
    }

    // Any number of copies may share a record, so its earlier wordings only go to the first with
    // its id and the first without.
    was = @records[known]
    keeps_wordings = copies.add((known, was.id == record.id))
    (verdict, kept) = update(was, record, is_twin[known], keeps_wordings, queue)
    listed.push(kept)
    verdicts.push(verdict)
  }

  matched = Set.of(matches.filter_map(known => known))
  var departed = List<Record>()
  for at, record in @records {
    invariant every kept in departed {
      any was in @records { kept.latest == was.latest and kept.reported == was.reported }
    }

    if not matched.has(at) { departed.push(Record { ..record, is_twin: is_twin[at] }) }
  }

  // A feed that has shrunk, as while its site is rebuilt, may list all of its entries again.
  @longest_listing = max(@longest_listing, entries.size)
  @records = departed.last_items(max_departed + @longest_listing - entries.size) + listed
  verdicts
}

fn record_of(entry: Entry) -> Record {
  fingerprint = entry.fingerprint()
  Record {
    id: entry.id,
    link: entry.link,
    title: entry.title,
    published: entry.published,
    is_picture: entry.is_picture,
    latest: fingerprint,
    reported: fingerprint,
    reported_wording: if entry.text.is_empty() { entry.title } else { entry.text },
  }
}

// Posts with one link and text get one story. For each record, returns whether that's another's.
fn find_twins(records: [Record], queue: Backlog) -> List<Bool> {
  claim result.size == records.size

  var best_fits = Map<Fingerprint, Fit>()
  for record in records {
    story = queue.unread(record.reported) else continue
    fit = record.fit(story)
    edit best = best_fits.get_or_insert(story.fingerprint, fit)
    if fit > best { best = fit }
  }

  records.map(record => {
    story = queue.unread(record.reported) else return record.is_twin
    record.fit(story) < best_fits[story.fingerprint] or record.is_unlike(story)
  })
}

// How well a post fits a story. Of two that are otherwise equal, the older was queued first.
data Fit { agreeing: Size, has_title: Bool, age: Duration }

Fit is Ordered

fn Record.fit(self, story: Story) -> Fit {
  has_title = @title == story.title
  Fit {
    agreeing: [has_title, @id == story.id, @published == story.published].count(agrees => agrees),
    has_title,
    age: Moment.epoch() - (@published else Moment.epoch()),
  }
}

// The story's post may be in another feed. It takes the title too, since two feeds that carry one
// post may each give it their own id and date.
fn Record.is_unlike(self, story: Story) -> Bool {
  @title != story.title and ids_differ(@id, story.id) and dates_differ(@published, story.published)
}

fn are_different_posts(was: Record, now: Record) -> Bool {
  ids_differ(was.id, now.id) and dates_differ(was.published, now.published)
}

fn ids_differ(one: Str, other: Str) -> Bool {
  not one.is_empty() and not other.is_empty() and one != other
}

fn dates_differ(one: Moment?, other: Moment?) -> Bool {
  one is not none and other is not none and one != other
}

// Returns what has become of a remembered entry, and the record to keep of it.
fn update(
  was: Record,
  take now: Record,
  is_twin: Bool,
  keeps_wordings: Bool,
  queue: Backlog,
) -> (Verdict, Record) {
  is_edited = was.latest != now.latest
  told = if is_edited { was.told_versions(queue) } else if keeps_wordings { was.told } else { [] }
  (verdict, baseline) = judge(was, now, told, is_twin, queue)
  is_revised = verdict is :revised(_, _) | :parted(_)

  // Going back to a version that was seen makes no story, and an earlier one may be waiting.
  if is_revised and not queue.was_covered(now.latest) {
    return (verdict, Record { ..now, told, revised_from: baseline })
  }

  is_unread = queue.unread(was.reported) is not none
  is_reworded = not is_revised and now.reported_wording != baseline
  kept = Record {
    ..now,
    reported: was.reported,
    reported_wording: if is_revised { now.reported_wording } else { baseline },
    touched_up_wording: if is_reworded { now.reported_wording } else { none },
    told,
    revised_from: if is_unread and keeps_wordings { was.revised_from } else { none },
    is_undone: is_unread and (was.is_undone or verdict is not :unchanged | :touched_up(_, _)),
    is_twin: is_twin or (is_unread and are_different_posts(was, now)),
  }

  (verdict, kept)
}

// Also returns the wording that the edit was measured from.
fn judge(
  was: Record,
  now: Record,
  told: [Version],
  is_twin: Bool,
  queue: Backlog,
) -> (Verdict, Text) {
  claim result.0 is not :new and (result.0 is :unchanged) == (was.latest == now.latest)
  claim if result.0 is :touched_up(earlier, _) | :revised(earlier, _) {
    earlier == was.reported and not is_twin
  }

  if was.latest == now.latest { return (:unchanged, was.reported_wording) }

  shown = told.filter(version => queue.was_shown(version.fingerprint))
  if is_twin and shown.is_empty() { return (:parted(none), was.reported_wording) }

  is_read = is_twin or queue.unread(was.reported) is none
  if gains_description(was, now) and not is_twin {
    if is_read {
      return (:revised(was.reported, :added(now.reported_wording)), "")
    }

    return (:touched_up(was.reported, none), now.reported_wording)
  }

  // Once its story has been read, an edit is measured from what the reader was shown.
  baseline = if is_read and shown.last() is some(last) {
    last.wording
  } else {
    was.reported_wording
  }

  change = substantial_change(baseline, now) else {
    if is_twin { return (:already_seen, baseline) }
    return (:touched_up(was.reported, requote(was, now, queue)), baseline)
  }

  // A waiting story is shown anyway, so it follows every edit.
  if is_read or queue.position(was.reported) is none {
    for version in reverse shown {
      if version.wording != baseline and substantial_change(version.wording, now) is none {
        return (:already_seen, version.wording)
      }
    }
  }

  (if is_twin { :parted(change) } else { :revised(was.reported, change) }, baseline)
}

// Whether these may be one picture, as an earlier build read it and with the description that it
// left out.
fn gains_description(was: Record, now: Record) -> Bool {
  now.is_picture and not was.is_picture and now.caption() is none and was.caption() == now.heading()
}

// Returns none unless the post has an unread revision, whose edit hasn't been undone.
fn requote(was: Record, now: Record, queue: Backlog) -> Change? {
  if was.is_undone { return none }
  story = try queue.unread(was.reported)
  quote = try story.revision
  before = try (was.revised_from else without_passage(was.wording(), quote))
  edits.compare(before, now.reported_wording).largest
}

// This stands in for the earlier wording if a revision came from another feed or an earlier build.
fn without_passage(wording: Str, quote: Change) -> Text? {
  :added(passage) = quote else return none
  (head, tail) = wording.cut_text(passage)
  "{head} {try tail}"
}

fn substantial_change(before: Str, now: Record) -> Change? {
  change = edits.compare(before, now.reported_wording)
  if change.is_substantial() { change.largest } else { none }
}

// For each of `seen`, returns which of `known` it's a version of, if any. Only exact copies share
// one.
fn match_up(known: [Record], seen: [Record]) -> List<Size?> {
  claim result.size == seen.size
  claim every at, found in result {
    if found is some(one) { one < known.size and is_match(known[one], seen[at]) }
  }

  claim every at, record in seen {
    if any was in known { was.latest == record.latest and not was.is_twin } {
      result[at] is some(one) and known[one].latest == record.latest
    }
  }

  exact = exact_matches(known, seen)
  var matches = copy exact, taken = Set<Size>()

  // Another post that has come to have a record's link and text leaves it free for its own.
  for at, found in exact {
    if found is some(one) and not are_different_posts(known[one], seen[at]) { taken.add(one) }
  }

  // The closest pairs go first. When a feed is renumbered, an old entry has to find its record
  // before the new entry that now has its number does.
  var pairs = likely_pairs(known, seen, matches, taken)
  pairs.sort_by(pair => (-pair.closeness, -pair.known))

  // An entry is settled once it has a record with its fingerprint, its wording or its stamp.
  var is_settled = matches.map(found => found is not none)
  for pair in pairs {
    invariant is_settled.size == seen.size
      and every at, found in exact { found is none or (matches[at] == found and is_settled[at]) }

    if matches[pair.seen] is none and taken.add(pair.known) {
      matches[pair.seen] = pair.known
      is_settled[pair.seen] =
        pair.closeness >= alike_closeness or known[pair.known].stamp() == seen[pair.seen].stamp()
    }
  }

  // Stamps come last, since renumbering hands them on among posts that have one date.
  hand_over(heirs_by_stamp(known, seen, is_settled), taken, edit matches)
  matches
}

// Of several records with its fingerprint, an entry takes the one with its title, date and id, or
// some of those, which leaves the others for their own entries.
fn exact_matches(known: [Record], seen: [Record]) -> List<Size?> {
  claim result.size == seen.size
  claim every at, found in result {
    match found {
      some(one) => one < known.size and known[one].latest == seen[at].latest
      none => every was in known { was.is_twin or was.latest != seen[at].latest }
    }
  }

  var by_all = Map<(Fingerprint, Caption, Text), Size>()
  var by_heading = Map<(Fingerprint, Caption), Size>()
  var by_id = Map<(Fingerprint, Text), Size>(), by_fingerprint = Map<Fingerprint, Size>()
  for at, record in known {
    by_all[(record.latest, record.heading(), record.id)] = at
    by_heading[(record.latest, record.heading())] = at

    // A twin's text may never have been shown, so it mustn't pass another post off as unchanged.
    if record.is_twin { continue }
    by_id[(record.latest, record.id)] = at
    by_fingerprint[record.latest] = at
  }

  seen.map(record => {
    by_all.get((record.latest, record.heading(), record.id))
      else by_heading.get((record.latest, record.heading()))
      else by_id.get((record.latest, record.id))
      else by_fingerprint.get(record.latest)
  })
}

// For each entry that isn't settled, maps the last record to have had its stamp to that entry.
fn heirs_by_stamp(known: [Record], seen: [Record], is_settled: [Bool]) -> Map<Size, Size> {
  claim every holder, heir in result {
    holder < known.size
      and heir < seen.size
      and is_settled.get(heir) == false
      and share_stamp(known[holder], seen[heir])
  }

  var unsettled = Map<Stamp, Size>(), heirs = Map<Size, Size>()
  for at, record in seen {
    if not is_settled[at] and record.stamp() is some(stamp) { unsettled[stamp] = at }
  }

  for at, record in reverse known {
    invariant every stamp, heir in unsettled {
      heir < seen.size and is_settled.get(heir) == false and seen[heir].stamp() == stamp
    }

    stamp = record.stamp() else continue
    if unsettled.swap_remove(stamp) is some(heir) { heirs[at] = heir }
  }

  heirs
}

// Gives each record that no entry has to its heir. That frees any record that the heir had matched
// without its wording, which may have an heir of its own.
fn hand_over(take heirs: Map<Size, Size>, taken: Set<Size>, edit matches: [Size?]) {
  claim every at, found in matches {
    found == (old matches)[at] or (found is some(holder) and (old heirs).get(holder) == at)
  }

  var free = heirs.keys().filter(holder => not taken.has(holder))
  while free.pop() is some(holder) {
    invariant every record, entry in heirs { (old heirs).get(record) == entry }
    invariant every at, found in matches {
      found == (old matches)[at] or (found is some(record) and (old heirs).get(record) == at)
    }

    heir = heirs.swap_remove(holder) else continue
    if matches[heir] is some(given_up) { free.push(given_up) }
    matches[heir] = holder
  }
}

data Pair { known: Size, seen: Size, closeness: Int }

fn likely_pairs(known: [Record], seen: [Record], matches: [Size?], taken: Set<Size>) -> List<Pair> {
  claim every pair in result {
    pair.known < known.size
      and pair.seen < seen.size
      and is_match(known[pair.known], seen[pair.seen])
  }

  var index = Map<Text, List<Size>>()
  for at, record in known {
    if taken.has(at) { continue }
    for key in record.keys() { index.get_or_insert(key, []).push(at) }
  }

  reused = reused_captions(known).union(reused_captions(seen))
  var pairs = List<Pair>()
  for at, record in seen {
    if matches[at] is not none { continue }
    var candidates = Set<Size>()
    for key in record.keys() {
      if index.get(key) is some(alike) { candidates.extend(alike.last_items(max_candidates)) }
    }

    is_reused = reused.has(record.heading())
    for candidate in candidates {
      was = known[candidate]
      is_anonymous = is_reused and (record.caption() is not none or gains_description(was, record))
      if is_anonymous and not share_id_or_link(was, record) { continue }
      closeness = closeness_of(was, record) else continue
      pairs.push(Pair { known: candidate, seen: at, closeness })
    }
  }

  pairs
}

// All that there is to go by when an entry with no body, such as a picture, is renumbered.
data Caption { title: Text, published: Moment? }

fn Record.caption(self) -> Caption? {
  if @wording() == @title { @heading() } else { none }
}

fn Record.heading(self) -> Caption { Caption { title: @title, published: @published } }

// Returns the captions that don't single out an entry, which a blank one never does.
fn reused_captions(records: [Record]) -> Set<Caption> {
  var met = Set<Caption>(), reused = Set.of([Caption { title: "", published: none }])
  for caption in records.filter_map(record => record.caption()) {
    if not met.add(caption) { _ = reused.add(caption) }
  }

  reused
}

fn share_id_or_link(was: Record, now: Record) -> Bool {
  (not now.id.is_empty() and was.id == now.id) or (not now.link.is_empty() and was.link == now.link)
}

// Two versions of an entry have at least one of these in common.
fn Record.keys(self) -> List<Text> {
  var keys: List<Text> = ["wording {stories.fingerprint(@title, @reported_wording)}"]
  if @touched_up_wording is some(latest) {
    keys.push("wording {stories.fingerprint(@title, latest)}")
  }

  for (name, value) in [("id", @id[..]), ("link", @link[..]), ("title", @title[..])] {
    if not value.is_empty() { keys.push("{name} {value}") }
  }

  // These pick an entry out from the many that may share its title.
  if @published is some(date) and (not @title.is_empty() or @is_picture or @caption() is not none) {
    keys.push("date {date} {@title}")
  }

  if not @title.is_empty() {
    keys.push("opening {@wording().first_bytes(edge_bytes)} {@title}")
    keys.push("closing {@wording().last_bytes(edge_bytes)} {@title}")
  }

  keys
}

// Returns none unless these resemble each other enough. A higher number means a surer match.
//
// Two of the id, the link, the title and the wording have to agree. If the dates differ it takes
// three, so that this week's "Open thread" isn't taken for last week's. If the ids differ as well,
// nothing is enough, since today's forecast may be yesterday's but for one number.
fn closeness_of(was: Record, now: Record) -> Int? {
  // An id and a link are never enough to hide an entry, since a renumbered feed hands them on.
  claim result is none
    or (was.title == now.title and not now.title.is_empty())
    or was.reported_wording == now.reported_wording
    or was.touched_up_wording == now.reported_wording
    or are_alike(was.reported_wording, now.reported_wording)
    or gains_description(was, now)

  // Renumbering alone never makes these fields disagree.
  claim if was.title == now.title
      and (was.reported_wording == now.reported_wording or was.wording() == now.reported_wording)
      and was.published == now.published {
    result is not none
  }

  if are_different_posts(was, now) { return none }

  is_identical = was.reported_wording == now.reported_wording
    or was.touched_up_wording == now.reported_wording
    or gains_description(was, now)
  is_alike = is_identical or are_alike(was.reported_wording, now.reported_wording)
  has_same_title = was.title == now.title and (is_identical or not now.title.is_empty())

  // An id and a link may be one number, which a renumbered feed gives to another entry.
  if not (is_alike or has_same_title) { return none }

  votes = [
    not now.id.is_empty() and was.id == now.id,
    not now.link.is_empty() and was.link == now.link,
    has_same_title,
    is_alike,
  ].count(agrees => agrees)
  if votes < (if dates_differ(was.published, now.published) { 3 } else { 2 }) { return none }

  // The wording outranks the rest, since renumbering can't change it.
  votes + (if is_identical { 20 } else if is_alike { 10 } else { 0 })
}

// The sizes come first, so that one huge old entry isn't compared in full with each new one.
fn are_alike(before: Str, after: Str) -> Bool {
  before.size <= 4 * after.size and edits.compare(before, after).is_mostly_same()
}
