// What's known of the digests that have been made, from state.json and from the copies beside it.

// What the kept digests show. They run ahead of a state that has been restored from a backup.
pub data Archive { last: Size = 0, first_undelivered: Size? = none }

// `last_counted` and `last_delivered` are the numbers that the state has.
pub data Ledger { last_counted: Size, last_delivered: Size, archive: Archive }

// The number of the last digest that was made, or 0.
pub fn Ledger.highest(self) -> Size { max(@last_counted, @archive.last) }

// Returns that number if the state is older than that digest.
pub fn Ledger.restored_behind(self) -> Size? {
  if @highest() > @last_counted { @highest() } else { none }
}

// The digests that may not have reached the reader, of those that the state counts and then of any
// others.
pub fn Ledger.undelivered(self) -> List<Int> {
  numbers_from(@last_delivered + 1, @last_counted) + match @archive.first_undelivered {
    some(first) => numbers_from(max(first, @last_counted + 1), @archive.last)
    none => []
  }
}

fn numbers_from(first: Int, last: Int) -> List<Int> {
  claim every number: Int { result.has(number) == (first <= number <= last) }
  claim result.first() == if first <= last { some(first) } else { none }

  numbers = List.filled_by(max(last + 1 - first, 0), at => first + at)
  prove every number in first..=last { numbers[number - first] == number }
  numbers
}
