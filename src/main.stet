// rotate: replaces the tokens that laptops use at their company's gateways.
import cli
import client
import error
import io
import semaphore
import sockets
import tasks
import time
import ./board { Board, Findings, ReadingTurn }
import ./command_line { Command, Options, Run }
import ./commands/retire
import ./config { Config }
import ./exits
import ./fleet { Fleet, Pilot, SpareRoutes, is_locked_out }
import ./records { Records }
import ./releasing { NotReady }
import ./report { Report }
import ./rotation { Schedule }
import ./gateway_api { GatewayApi }
import ./server_api { ServerApi }
import ./store { Files, Seen }
import ./switching
import ./tending
import ./visiting

// The functions that have the safety claims are the only ways to change a gateway or a laptop. An
// order goes through two: a `try_` function checks each try afresh, and its one caller first saves
// what has to be remembered.
claim never uses GatewayApi.add except [tending.try_adding]
claim never uses tending.try_adding except [tending.add_if_room]
claim never uses GatewayApi.retire except [tending.try_retiring_if_free, retire.try_retiring_now]
claim never uses tending.try_retiring_if_free except [tending.retire_if_free]
claim never uses retire.try_retiring_now except [retire.retire_now]
claim never uses retire.retire_now except [retire.execute]
claim never uses ServerApi.install except [switching.switch]
claim never uses ServerApi.connect except [switching.switch]
claim never uses switching.switch except [visiting.visit]

// What's known of a gateway comes from its own answers, and never from how a switch seemed to go.
claim never uses Board.set_survey except [board.survey]

// No command forgets a retirement order, since it may still arrive, or that there was a pilot.
claim never uses files except [files.read, store.update, store.lock_run]

claim before store.save(written) inside store.update {
  last store.load returned loaded
    and loaded.retirements.all(order => written.retirements.has(order))
    and loaded.pilots.all(start => written.pilots.has(start))
}

// After a signal, the report calls the gateways and then the server, and has a minute to spare.
const max_report_time = config.max_call_time * 2 + 1m

fn print_report(setup: Config, spare_routes: SpareRoutes) -> u8 {
  // Success means just that every gateway answered its latest survey with the new generation alone,
  // and that nobody is locked out.
  claim if succeeds {
    last Board.fleet returned known
      and (result == 0)
        == ((every _, gateway in known.gateways {
          gateway.contact is :current and gateway.accepted == [setup.new_generation]
        }) and (every laptop: Text { not is_locked_out(known, laptop) }))
  }

  // The report is of the gateways' latest answers, and of records that were read for it.
  claim before Report.text(summary) {
    last Board.fleet returned known
      and identical(summary.fleet, known)
      and summary.new_generation == setup.new_generation
      and summary.spare_routes == spare_routes
  }

  claim before Board.fleet {
    last store.load returned loaded
      and last Board.set_records(given) returned _
      and identical(given, loaded)
  }

  Board.set_records(store.load())
  awake: Set<Text>? = setup.server.awake_laptops() catch e {
    board.log("management server", "{e}")
    none
  }

  summary = Report {
    fleet: Board.fleet(),
    new_generation: setup.new_generation,
    spare_routes,
    awake,
    problems: Board.problems(),
  }

  io.write_stdout(summary.text()) catch e { fail error.other("the report was lost: {e}") }

  is_success =
    summary.fleet.has_retired_all(setup.new_generation) and summary.fleet.locked_out().is_empty()
  if is_success { 0 } else { exits.unfinished }
}

fn status(setup: Config) -> u8 {
  with Board = Findings { latest: Frozen.of(setup.fleet) } {
    board.survey_all(setup.gateways)
    print_report(setup, :keep)
  }
}

// Returns none for a time that has passed, which is likelier to be a slip than a wish.
fn parse_deadline(text: Str, now: Moment) -> Moment? {
  deadline = if time.parse_duration(text) is some(length) {
    now + length
  } else {
    try time.parse(text)
  }

  if deadline >= now { deadline } else { none }
}

// Whenever it's canceled, it stops changing things and still prints the report.
fn work_and_report(setup: Config, schedule: Schedule, cuts_spare_routes: Bool) -> u8 {
  claim before tending.retire_if_free(_, target, spare_routes) {
    target == setup.new_generation
      and (spare_routes is :keep or (cuts_spare_routes and board.survey_all called))
  }

  rotation.work(setup, schedule) catch e {
    // A signal can cut short a read of the records. The report reads them again.
    if not tasks.is_canceled() { fail e }
  }

  rotation.save_last_trials()
  spare_routes: SpareRoutes = if cuts_spare_routes { :cut } else { :keep }
  if not tasks.is_canceled() {
    rotation.survey_at_end(setup.gateways)
    rotation.retire_remaining(setup, spare_routes)
  }

  // A signal may have skipped that survey, or cut it short. It also stops the cutting of routes, so
  // every laptop then keeps its generation alive.
  is_interrupted = tasks.is_canceled()
  tasks.uncanceled(forever, () => {
    if is_interrupted { rotation.survey_at_end(setup.gateways) }
    print_report(setup, if is_interrupted { :keep } else { spare_routes })
  })
}

fn run(setup: Config, options: Run) -> u8 {
  // Spare routes are cut only if the operator asked, and only once the waiting is over.
  claim before tending.retire_if_free(_, target, spare_routes) {
    target == setup.new_generation
      and (spare_routes is :keep or (options.cut_spare_routes and board.survey_all called))
  }

  claim before visiting.visit_laptops(_, poll, max_visits) {
    poll == options.poll and max_visits == options.at_once
  }

  deadline = parse_deadline(options.deadline, Clock.now()) else return io.report(
    exits.bad_setup,
    "rotate: --deadline must be a length of time, or a time in the future",
  )
  lock = store.lock_run()
  if lock is none {
    return io.report(exits.bad_setup, "rotate: another run is using this folder")
  }

  schedule = Schedule { deadline, poll: options.poll, max_visits: options.at_once }
  with Board = Findings { latest: Frozen.of(setup.fleet) } {
    (exit_code, signal) = sockets.until_signal(
      [:int, :term, :hup],
      max_report_time,
      () => work_and_report(setup, schedule, options.cut_spare_routes),
    )

    if signal is some(received) { Signals.exit_with_signal(received) }
    exit_code
  }
}

fn write_off(laptops: [Text], reason: Str) -> u8 {
  store.update((edit saved) => for laptop in laptops { saved.write_offs[laptop] = reason })
  0
}

data NotWrittenOff { laptop: Text }

fn reinstate(laptops: [Text]) -> u8 {
  store.update((edit saved) => {
    for laptop in laptops {
      if not saved.write_offs.has(laptop) { fail NotWrittenOff { laptop } }
    }

    saved.write_offs.retain((laptop, _) => not laptops.has(laptop))
  }) catch NotWrittenOff(mistake) {
    return io.report(exits.bad_setup, "rotate: {mistake.laptop} isn't written off")
  }

  0
}

fn release(setup: Config, names: [Text]) -> u8 {
  pilot =
    setup.fleet.pilot else return io.report(exits.bad_setup, "rotate: rotation.json has no pilot")
  with Board = Findings { latest: Frozen.of(setup.fleet) } {
    board.survey_all(setup.gateways.filter(gateway => names.has(gateway.name)))
    save_release(names, pilot)
  }
}

// Decides under the records' lock, so that a laptop that has just been written off doesn't count.
fn save_release(names: [Text], pilot: Pilot) -> u8 {
  // The decision is given the gateways' latest answers, and the records that were just read.
  claim before releasing.release(given, decided, tried) {
    decided == names
      and identical(tried, pilot)
      and last Board.fleet returned known
      and identical(given.gateways, known.gateways)
      and last store.load returned loaded
      and identical(given.records, loaded)
  }

  // Nothing is saved but what it decided on.
  claim before store.save(written) {
    last releasing.release returned releases
      and last store.load returned loaded
      and identical(written, Records { ..loaded, releases })
  }

  store.update((edit saved) => {
    saved.releases = releasing.release(Fleet { ..Board.fleet(), records: saved }, names, pilot)
  }) catch NotReady(not_ready) {
    for (name, shortfall) in not_ready.shortfalls {
      Log.line("rotate: {name} can't be released: {shortfall.message}")
    }

    return exits.unfinished
  }

  0
}

fn halt(gateways: [Text], reason: Str) -> u8 {
  store.update((edit saved) => for gateway in gateways { saved.halts[gateway] = reason })
  0
}

data NotHalted { gateway: Text }

fn resume(gateways: [Text]) -> u8 {
  store.update((edit saved) => {
    for gateway in gateways {
      if not saved.halts.has(gateway) { fail NotHalted { gateway } }
    }

    saved.halts.retain((gateway, _) => not gateways.has(gateway))
    saved.rows.retain((gateway, _) => not gateways.has(gateway))
  }) catch NotHalted(mistake) {
    return io.report(exits.bad_setup, "rotate: {mistake.gateway} isn't halted")
  }

  0
}

fn execute(command: Command) -> u8 {
  // Every command reads this, so that a write-off in the wrong folder is refused.
  setup = config.load() catch e { return io.report(exits.bad_setup, "rotate: {e}") }
  for name in command.named_gateways() {
    if not setup.fleet.gateways.has(name) {
      return io.report(exits.bad_setup, "rotate: {name} isn't a gateway in rotation.json")
    }
  }

  with Http = client.new_pool(quiet: true),
      ReadingTurn = semaphore.Semaphore.new(1),
      Seen = Files {} {
    match command {
      :run(details) => run(setup, details)
      :status => status(setup)
      :write_off(laptops, details) => write_off(laptops, details.reason)
      :reinstate(laptops) => reinstate(laptops)
      :release(gateways) => release(setup, gateways)
      :halt(gateways, details) => halt(gateways, details.reason)
      :resume(gateways) => resume(gateways)
      :retire(gateway, generation) => retire.execute(setup, gateway, generation)
    }
  }
}

fn main() -> u8 {
  options = cli.read<Options>("rotate") catch e { return cli.report(e) }
  execute(options.command) catch e { io.report(exits.io_failed, "rotate: {e}") }
}
