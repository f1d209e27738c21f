// rotate: replaces the tokens that laptops use at their company's gateways.
import cli
import client
import io
import semaphore
import ./board { Board, Findings, ReadingTurn }
import ./command_line { Command, Options }
import ./commands/retire
import ./commands/run
import ./commands/status
import ./config { Config }
import ./exits
import ./fleet { Fleet, Pilot }
import ./records { Records }
import ./releasing { NotReady }
import ./gateway_api { GatewayApi }
import ./server_api { ServerApi }
import ./store { Files, Seen }
import ./switching
import ./tending
import ./visiting

// The functions that have the safety claims are the only ways to change a gateway or a laptop. An
// order goes through two: a `try_` function checks each try afresh, and its one caller first saves
// what has to be remembered.
claim never uses GatewayApi.add except [tending.try_adding]
claim never uses tending.try_adding except [tending.add_if_room]
claim never uses GatewayApi.retire except [tending.try_retiring_if_free, retire.try_retiring_now]
claim never uses tending.try_retiring_if_free except [tending.retire_if_free]
claim never uses retire.try_retiring_now except [retire.retire_now]
claim never uses retire.retire_now except [retire.execute]
claim never uses ServerApi.install except [switching.switch]
claim never uses ServerApi.connect except [switching.switch]
claim never uses switching.switch except [visiting.visit]

// What's known of a gateway comes from its own answers, and never from how a switch seemed to go.
claim never uses Board.set_survey except [board.survey]

// No command forgets a retirement order, since it may still arrive, or that there was a pilot.
claim never uses files except [files.read, store.update, store.lock_run]

claim before store.save(written) inside store.update {
  last store.load returned loaded
    and loaded.retirements.all(order => written.retirements.has(order))
    and loaded.pilots.all(start => written.pilots.has(start))
}

fn write_off(laptops: [Text], reason: Str) -> u8 {
  store.update((edit saved) => for laptop in laptops { saved.write_offs[laptop] = reason })
  0
}

data NotWrittenOff { laptop: Text }

fn reinstate(laptops: [Text]) -> u8 {
  store.update((edit saved) => {
    for laptop in laptops {
      if not saved.write_offs.has(laptop) { fail NotWrittenOff { laptop } }
    }

    saved.write_offs.retain((laptop, _) => not laptops.has(laptop))
  }) catch NotWrittenOff(mistake) {
    return io.report(exits.bad_setup, "rotate: {mistake.laptop} isn't written off")
  }

  0
}

fn release(setup: Config, names: [Text]) -> u8 {
  pilot =
    setup.fleet.pilot else return io.report(exits.bad_setup, "rotate: rotation.json has no pilot")
  with Board = Findings { latest: Frozen.of(setup.fleet) } {
    board.survey_all(setup.gateways.filter(gateway => names.has(gateway.name)))
    save_release(names, pilot)
  }
}

// Decides under the records' lock, so that a laptop that has just been written off doesn't count.
fn save_release(names: [Text], pilot: Pilot) -> u8 {
  // The decision is given the gateways' latest answers, and the records that were just read.
  claim before releasing.release(given, decided, tried) {
    decided == names
      and identical(tried, pilot)
      and last Board.fleet returned known
      and identical(given.gateways, known.gateways)
      and last store.load returned loaded
      and identical(given.records, loaded)
  }

  // Nothing is saved but what it decided on.
  claim before store.save(written) {
    last releasing.release returned releases
      and last store.load returned loaded
      and identical(written, Records { ..loaded, releases })
  }

  store.update((edit saved) => {
    saved.releases = releasing.release(Fleet { ..Board.fleet(), records: saved }, names, pilot)
  }) catch NotReady(not_ready) {
    for (name, shortfall) in not_ready.shortfalls {
      Log.line("rotate: {name} can't be released: {shortfall.message}")
    }

    return exits.unfinished
  }

  0
}

fn halt(gateways: [Text], reason: Str) -> u8 {
  store.update((edit saved) => for gateway in gateways { saved.halts[gateway] = reason })
  0
}

data NotHalted { gateway: Text }

fn resume(gateways: [Text]) -> u8 {
  store.update((edit saved) => {
    for gateway in gateways {
      if not saved.halts.has(gateway) { fail NotHalted { gateway } }
    }

    saved.halts.retain((gateway, _) => not gateways.has(gateway))
    saved.rows.retain((gateway, _) => not gateways.has(gateway))
  }) catch NotHalted(mistake) {
    return io.report(exits.bad_setup, "rotate: {mistake.gateway} isn't halted")
  }

  0
}

fn execute(command: Command) -> u8 {
  // Every command reads this, so that a write-off in the wrong folder is refused.
  setup = config.load() catch e { return io.report(exits.bad_setup, "rotate: {e}") }
  for name in command.named_gateways() {
    if not setup.fleet.gateways.has(name) {
      return io.report(exits.bad_setup, "rotate: {name} isn't a gateway in rotation.json")
    }
  }

  with Http = client.new_pool(quiet: true),
      ReadingTurn = semaphore.Semaphore.new(1),
      Seen = Files {} {
    match command {
      :run(details) => run.execute(setup, details)
      :status => status.execute(setup)
      :write_off(laptops, details) => write_off(laptops, details.reason)
      :reinstate(laptops) => reinstate(laptops)
      :release(gateways) => release(setup, gateways)
      :halt(gateways, details) => halt(gateways, details.reason)
      :resume(gateways) => resume(gateways)
      :retire(gateway, generation) => retire.execute(setup, gateway, generation)
    }
  }
}

fn main() -> u8 {
  options = cli.read<Options>("rotate") catch e { return cli.report(e) }
  execute(options.command) catch e { io.report(exits.io_failed, "rotate: {e}") }
}
