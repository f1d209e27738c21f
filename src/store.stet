// Keeps the records on disk, where a run and the operator's other commands all change them.
import error
import io
import json
import ./records { Records }

const records_file: Path = "state/records.json"

pub fn load() -> Records {
  saved = io.read(records_file) catch io.Error { reason: :missing, .. } { return Records {} }
  json.decode_saved<Records>(saved) catch e {
    fail error.other("state/records.json is damaged: {e}")
  }
}

// No other change comes between the read and the save, and the result survives a power cut.
pub fn update<T: Owned, E>(change: fn(edit Records) -> T fails E) -> T {
  io.make_folders("state")
  _lock = io.lock("state/records.lock")
  var now = load()
  answer = change(edit now)
  save(now)
  answer
}

fn save(changed: Records) {
  io.save(records_file, "{json.pretty(json.encode(changed))}\n")
}

// Keeps other runs out until the result is dropped. It's none if another run has the lock.
pub fn lock_run() -> io.Lock? {
  io.make_folders("state")

  // A run that was killed as it saved may have left a halt that a power cut would still undo.
  io.sync("state")
  io.lock("state/run.lock", wait: 0s) catch io.Error { reason: :busy, .. } { none }
}
