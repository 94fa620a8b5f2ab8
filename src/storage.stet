// The folder in which the state is kept between runs.
import error
import io
import json
import ./state { State }

// Holding one keeps other runs out of the folder.
pub type Storage { folder: Path, _lock: io.Lock }

pub fn open(folder: Path) -> Storage {
  io.make_private_folders(folder)
  Storage { folder, _lock: io.lock("{folder}/") }
}

// A damaged file is never replaced by an empty state, since that would show everything again. Nor
// is a lost one, since the numbering would restart and overwrite the digests.
pub fn Storage.load(self) -> State {
  claim if succeeds {
    (last json.decode_saved<State> returned decoded and identical(result, decoded))
      or (io.read failed io.Error { reason: :missing, .. }
        and Storage.has_later_digest returned false)
  }

  saved = io.read("{@folder}/state.json") catch io.Error { reason: :missing, .. } {
    if @has_later_digest() {
      advice: LogLine = "Restore it, or move the folder away to start afresh"
      fail error.other("state.json is missing, but its folder has earlier digests. {advice}")
    }

    return State.new()
  }

  json.decode_saved<State>(saved) catch e { fail error.other("state.json is damaged: {e}") }
}

// Digest 1 doesn't show that there was ever a state, since a first run saves it beforehand.
fn Storage.has_later_digest(self) -> Bool {
  names = io.list_names("{@folder}/digests") catch io.Error { reason: :missing, .. } {
    return false
  }

  names.any(name => name.to_u64() is some(number) and number >= 2)
}

pub fn Storage.save(self, remembered: State) {
  io.save("{@folder}/state.json", json.encode(remembered))
}

// A digest only counts once a state that has its number is saved. Until then it may be replaced.
pub fn Storage.save_digest(self, number: Int, text: Str) {
  io.make_folders("{@folder}/digests")
  io.save("{@folder}/digests/{number}", text)
}

pub fn Storage.load_digest(self, number: Int) -> Text {
  made = @load().digests_made
  if not (1 <= number <= made) { fail error.other("there's no digest {number}") }
  io.read_text("{@folder}/digests/{number}")
}
