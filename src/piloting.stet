// Puts each gateway's pilot in the records, so that raising the new generation can't end it. A run
// does that before it begins a pilot, and after any survey that may have found one.
import ./board { Board }
import ./records { PilotStart }
import ./store

// Records that the new generation needs a release at this gateway, if there's a pilot.
pub fn save(name: Str) {
  fleet = Board.fleet()
  pilot = fleet.pilot else return
  if fleet.records.has_pilot(name, pilot.generation) { return }
  start = PilotStart { gateway: name, generation: pilot.generation }
  store.update((edit saved) => { saved.pilots.push_unique(start) })
  board.load_records()
}

// A gateway may be in its pilot without a run having begun it, as when the generation is added by
// hand.
pub fn save_if_found(name: Str) {
  if Board.fleet().pilot_stage(name) is :unsaved { save(name) }
}
