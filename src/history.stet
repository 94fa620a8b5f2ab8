// Remembers one feed's entries, and says what has become of each when the feed lists them again.
//
// That takes three steps, each with a module in history/. `matching` finds each entry's record,
// `twins` finds the records whose story is another post's, and `judging` decides what an edit
// means.
import json { Json }
import ./backlog { Backlog }
import ./feeds { Entry }
import ./stories { Fingerprint }
import ./history/clues { arrival_of }
import ./history/judging { Judgment, Verdict, judge }
import ./history/matching { is_match, match_up }
import ./history/records { Record, record_of }
import ./history/twins { find_twins }

// How many entries are remembered beyond the most that the feed has listed at once. The backlog
// still keeps an older one from being shown again with the same link and text.
const max_departed = 100

pub type History {
  records: List<Record> = [],  // those that were listed most recently come last
  longest_listing: Size = 0,
}

pub History is Json

// What shows that entries in different feeds are the same post.
pub data RepostKey { link: Text, title: Text, published: Moment? }

pub fn repost_key(link: Str, title: Str, published: Moment?) -> RepostKey? {
  if link.is_empty() or title.is_empty() { none } else { RepostKey { link, title, published } }
}

pub fn History.new() -> History { History {} }

pub fn History.repost_keys(self) -> List<RepostKey> {
  @records.filter_map(record => repost_key(record.link, record.title, record.published))
}

// The latest versions of entries that have changed too little to be given a story of their own.
pub fn History.touch_ups(self) -> List<Fingerprint> {
  claim every version in result { @has_touch_up(version) }

  @records.filter_map(record => if record.latest == record.story { none } else { record.latest })
}

pub spec fn History.has_touch_up(self, version: Fingerprint) -> Bool {
  any record in @records { record.latest == version and record.story != version }
}

// Whether a remembered entry has this one's link and text, or enough in common to be a version of
// it.
pub spec fn History.may_recognize(self, entry: Entry) -> Bool {
  any record in @records { is_match(record, arrival_of(entry)) }
}

// Whether a remembered entry bears out this verdict. It takes nothing to call an entry new.
pub spec fn History.supports(self, verdict: Verdict, entry: Entry) -> Bool {
  match verdict {
    :new => true
    :unchanged => any record in @records { record.latest == entry.fingerprint() }
    :touched_up(earlier, _) | :revised(earlier, _) => @links(entry, earlier)
    :reverted | :parted(_) => @may_recognize(entry)
  }
}

// Whether the entry may be a version of the one whose story has this fingerprint.
pub spec fn History.links(self, entry: Entry, story: Fingerprint) -> Bool {
  any record in @records {
    record.story == story and is_match(record, arrival_of(entry))
  }
}

spec fn stands_apart(entry: Entry, record: Record) -> Bool {
  not (entry.id.is_empty() or record.id.is_empty() or entry.id == record.id)
    and not (entry.published is none or record.published is none)
    and entry.published != record.published
    and entry.fingerprint() != record.latest
}

// Takes in all that the feed now lists, and returns a verdict for each entry.
pub fn History.observe(edit self, entries: [Entry], queue: Backlog) -> List<Verdict> {
  claim result.size == entries.size
  claim every at, verdict in result { (old self).supports(verdict, entries[at]) }
  claim every at, verdict in result { verdict is :new or (old self).may_recognize(entries[at]) }

  // An entry is never taken to be new while its link and text are remembered. If only a twin has
  // them, the queue has to say whether they've had a story.
  claim every at, entry in entries {
    if any record in old @records { record.latest == entry.fingerprint() and not record.is_twin } {
      result[at] is :unchanged
    }
  }

  // One that has an id, a date and a fingerprint of its own is new, whatever else it resembles.
  claim every at, entry in entries {
    if every record in old @records { stands_apart(entry, record) } { result[at] is :new }
  }

  // Only a version of a remembered entry comes to count as a touch-up.
  claim every version: Fingerprint {
    if @has_touch_up(version) and not (old self).has_touch_up(version) {
      any entry in entries {
        entry.fingerprint() == version and (old self).may_recognize(entry)
      }
    }
  }

  arrivals = entries.map(entry => arrival_of(entry))
  matches = match_up(@records, arrivals)
  is_twin = find_twins(@records, queue)
  var verdicts = List<Verdict>(), listed = List<Record>(), copies = Set<(Size, Bool)>()
  for at, arrival in arrivals {
    invariant listed.size == at and every done, kept in listed {
      kept.latest == entries[done].fingerprint()
        and (kept.story == kept.latest or @may_recognize(entries[done]))
    }

    found = matches[at] else {
      verdicts.push(:new)
      record = record_of(arrival)
      is_hidden = twins.starts_as_twin(record, queue)
      listed.push(record.with_twin_flag(is_hidden))
      continue
    }

    // Any number of copies may share a record, so its earlier wordings only go to the first with
    // its id and the first without.
    was = @records[found]
    keeps_wordings = copies.add((found, was.id == arrival.clues.id))
    Judgment { verdict, step } = judge(was, arrival, is_twin[found], queue)
    listed.push(was.after(step, arrival, is_twin[found], keeps_wordings, queue))
    verdicts.push(verdict)
  }

  matched = Set.of(matches.filter_map(found => found))
  var departed = List<Record>()
  for at, record in @records {
    invariant every kept in departed {
      any was in @records { kept.latest == was.latest and kept.story == was.story }
    }

    if not matched.has(at) { departed.push(record.with_twin_flag(is_twin[at])) }
  }

  // A feed that has shrunk, as while its site is rebuilt, may list all of its entries again.
  @longest_listing = max(@longest_listing, entries.size)
  @records = departed.last_items(max_departed + @longest_listing - entries.size) + listed
  verdicts
}
