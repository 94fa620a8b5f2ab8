// The folder in which the state and a copy of each digest are kept between runs.
//
// A copy that state.json doesn't know of may be from a run that was cut short, or from before an
// older state.json was restored. So each digest has a mark, which is an empty file named for its
// number. That's in unsaved/ until a state that counts it is saved, and then in undelivered/ until
// it or a later one has been printed.
import error
import io
import json
import ./ledgers { Archive }
import ./state { State }

// Holding one keeps other runs out of the folder.
pub type Storage { folder: Path, _lock: io.Lock }

pub fn open(folder: Path) -> Storage {
  io.make_private_folders(folder)
  Storage { folder, _lock: io.lock("{folder}/") }
}

// Every command starts here. The one that saved the state may have been cut short before it moved
// the marks, and that has to be done before an older state can be restored.
pub fn Storage.load_and_move_marks(self) -> State {
  saved = @load()
  if @has_state() { @move_marks(saved) }
  saved
}

// A damaged file is never replaced by an empty state, since that would show everything again. Nor
// is a lost one, since the numbering would restart and overwrite the digests.
fn Storage.load(self) -> State {
  claim if succeeds {
    (last json.decode_saved<State> returned decoded and identical(result, decoded))
      or (io.read failed io.Error { reason: :missing, .. }
        and Storage.has_later_digest returned false)
  }

  saved = io.read("{@folder}/state.json") catch io.Error { reason: :missing, .. } {
    if @has_later_digest() {
      advice: LogLine = "Restore it, or move the folder away to start afresh"
      fail error.other("state.json is missing, but its folder has earlier digests. {advice}")
    }

    return State.new()
  }

  json.decode_saved<State>(saved) catch e { fail error.other("state.json is damaged: {e}") }
}

// Digest 1 doesn't show that there was ever a state, since a first run saves it beforehand.
fn Storage.has_later_digest(self) -> Bool { @numbers_in("digests").any(number => number >= 2) }

fn Storage.numbers_in(self, subfolder: Str) -> List<Size> {
  names = io.list_names("{@folder}/{subfolder}") catch io.Error { reason: :missing, .. } {
    return []
  }

  names.filter_map(name => Size.of(try name.parse_digits(10)))
}

fn Storage.has_state(self) -> Bool { io.exists("{@folder}/state.json") }

pub fn Storage.save(self, remembered: State) {
  // A fresh start replaces digest 1, even if it saves a state before it has a digest of its own.
  if not @has_state() and @numbers_in("digests").has(1) { @mark_unsaved(1) }
  io.save("{@folder}/state.json", json.encode(remembered))
  @move_marks(remembered)
}

// A digest only counts once a state that has its number is saved. Until then it may be replaced.
pub fn Storage.save_digest(self, number: Int, text: Str) {
  @mark_unsaved(number)
  io.make_folders("{@folder}/digests")
  io.save("{@folder}/digests/{number}", text)
}

fn Storage.mark_unsaved(self, number: Int) {
  io.make_folders("{@folder}/unsaved")
  io.save("{@folder}/unsaved/{number}", "")
}

fn Storage.move_marks(self, saved: State) {
  for number in @numbers_in("unsaved") {
    if number > saved.digests_made { continue }
    io.sync(@folder)  // A power cut mustn't undo the state and leave the mark moved.
    io.make_folders("{@folder}/undelivered")
    io.rename("{@folder}/unsaved/{number}", "{@folder}/undelivered/{number}")
  }

  for number in @numbers_in("undelivered") {
    if number <= saved.last_delivered { io.remove("{@folder}/undelivered/{number}") }
  }
}

// The answer is the same whether or not the marks have been moved since `saved` was saved.
pub fn Storage.archive(self, saved: State) -> Archive {
  if not @has_state() { return Archive {} }
  unsaved = @numbers_in("unsaved")
  cut_short = unsaved.filter(number => number > saved.digests_made)
  marked = @numbers_in("undelivered") + unsaved.filter(number => number <= saved.digests_made)
  Archive {
    last: @numbers_in("digests").filter(number => not cut_short.has(number)).max() else 0,
    first_undelivered: marked.filter(number => number > saved.last_delivered).min(),
  }
}

pub fn Storage.load_digest(self, number: Int, saved: State) -> Text {
  if not (1 <= number <= saved.ledger(@archive(saved)).highest()) {
    fail error.other("there's no digest {number}")
  }

  io.read_text("{@folder}/digests/{number}")
}
