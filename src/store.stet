// Keeps the records on disk, where a run and the operator's other commands all change them.
import error
import io
import json
import ./records { Records }

const records_file: Path = "state/records.json"
const run_lock_file: Path = "state/run.lock"

// Remembers which files this command has seen in state/, so that it can tell records that have gone
// from records that never were. No command ever removes either file.
pub shared port FolderMemory = FilesSeen { files_seen, note_records, note_run_lock }

pub data FilesSeen { has_records: Bool = false, has_run_lock: Bool = false }

pub fn FilesSeen.files_seen(self) -> FilesSeen { self }
pub fn FilesSeen.note_records(edit self) { @has_records = true }
pub fn FilesSeen.note_run_lock(edit self) { @has_run_lock = true }

// There have been records, and the halts and write-offs in them are now out of reach.
pub data Gone {}

pub Gone is Shown {
  fn text(self) -> LogLine {
    "the records in state/ are gone; put them back, and try again"
  }
}

// Returns empty records only if nothing shows that there have been any.
pub fn load() -> Records {
  seen = FolderMemory.files_seen()
  saved = io.read(records_file) catch io.Error { reason: :missing, .. } {
    if seen.has_records or is_broken_link("state") or is_broken_link(records_file) { fail Gone {} }
    return Records {}
  }

  // If the folder has been moved, another command may have started fresh records in a new one.
  FolderMemory.note_records()
  if io.exists(run_lock_file) {
    FolderMemory.note_run_lock()
  } else if seen.has_run_lock {
    fail Gone {}
  }

  json.decode_saved<Records>(saved) catch e {
    fail error.other("state/records.json is damaged: {e}")
  }
}

fn is_broken_link(path: Path) -> Bool { io.exists(path) and io.stat(path) is none }

// No other change comes between the read and the save, and the result survives a power cut.
pub fn update<T: Owned, E>(change: fn(edit Records) -> T fails E) -> T {
  if not FolderMemory.files_seen().has_records { io.make_folders("state") }
  _lock = io.lock("state/records.lock") catch io.Error { reason: :missing, .. } { fail Gone {} }
  var now = load()
  answer = change(edit now)
  save(now)
  answer
}

fn save(changed: Records) {
  io.save(records_file, "{json.pretty(json.encode(changed))}\n")
  FolderMemory.note_records()
}

// Keeps other runs out until the result is dropped. It's none if another run has the lock.
pub fn lock_run() -> io.Lock? {
  io.make_folders("state")

  // A run that was killed as it saved may have left a halt that a power cut would still undo.
  io.sync("state")
  io.lock(run_lock_file, wait: 0s) catch io.Error { reason: :busy, .. } { none }
}
