import system { FakeDisk }

with Fs, Disk, FileInfo, FileControl = FakeDisk.new()

type Number = Int where 0 <= it <= 4

// What the folder has of one digest.
type Kept = missing | unsaved | undelivered | delivered

test "the archive is the same before and after the marks are moved" (
  copies: [Kept; 4],
  counts: [Number; 2],
) {
  store = open("kept")
  (delivered, made) = (min(counts[0], counts[1]), max(counts[0], counts[1]))
  io.save("kept/state.json", "\{\"digests_made\":{made},\"last_delivered\":{delivered}}")
  for subfolder in ["digests", "unsaved", "undelivered"] { io.make_folders("kept/{subfolder}") }
  for at, kept in copies {
    if kept is not :missing { io.save("kept/digests/{at + 1}", "") }
    if kept is :unsaved | :undelivered { io.save("kept/{kept.name}/{at + 1}", "") }
  }

  before = store.archive(store.load())
  expect store.archive(store.load_and_move_marks()) == before
}
