// The release command. releasing.stet has the rule that it goes by.
import io
import ../board { Board, Findings }
import ../config { Config }
import ../exits
import ../fleet { Fleet, Pilot }
import ../records { Records }
import ../releasing { NotReady }
import ../store

pub fn execute(setup: Config, names: [Text]) -> u8 {
  pilot =
    setup.fleet.pilot else return io.report(exits.bad_setup, "rotate: rotation.json has no pilot")
  with Board = Findings { latest: Frozen.of(setup.fleet) } {
    board.survey_all(setup.gateways.filter(gateway => names.has(gateway.name)))
    save_release(names, pilot)
  }
}

// Decides under the records' lock, so that a laptop that has just been written off doesn't count.
fn save_release(names: [Text], pilot: Pilot) -> u8 {
  // The decision is given the gateways' latest answers, and the records that were just read.
  claim before releasing.release(given, decided, tried) {
    decided == names
      and identical(tried, pilot)
      and last Board.fleet returned known
      and identical(given.gateways, known.gateways)
      and last store.load returned loaded
      and identical(given.records, loaded)
  }

  // Nothing is saved but what it decided on.
  claim before store.save(written) {
    last releasing.release returned releases
      and last store.load returned loaded
      and identical(written, Records { ..loaded, releases })
  }

  store.update((edit saved) => {
    saved.releases = releasing.release(Fleet { ..Board.fleet(), records: saved }, names, pilot)
  }) catch NotReady(not_ready) {
    for (name, shortfall) in not_ready.shortfalls {
      Log.line("rotate: {name} can't be released: {shortfall.message}")
    }

    return exits.unfinished
  }

  0
}
