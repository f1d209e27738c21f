// rotate: replaces the tokens that laptops use at their company's gateways.
import cli
import client
import io
import system
import tasks
import ./board { Board, Findings }
import ./config { Config }
import ./report { Report }
import ./store

// Replaces a laptop fleet's tokens, as rotation.json in this folder says, without locking any out.
data Options { command: Command }

type Command =
  | status  // print the report, and change nothing
  // stop waiting for these laptops, and let them be locked out
  | write_off(laptops: Laptops, WriteOff)
  | reinstate(laptops: Laptops)  // undo a write-off

type Laptops = List<Text> where it.size > 0
type Reason = Text where not it.is_blank(), "can't be blank"

data WriteOff {
  reason: Reason,  // why, for the report
}

Options is cli.Cli { command as "COMMAND" }
WriteOff is cli.Cli { reason as "--reason TEXT" }

const exit_unfinished: u8 = 1
const exit_bad_setup: u8 = 2
const exit_io_failed: u8 = 3

fn survey_all(setup: Config) {
  _ = tasks.map(setup.gateways, gateway => board.survey(gateway) catch e {
    Log.line("{gateway.name}: {e}")
  })
}

fn print_report(setup: Config) -> u8 {
  Board.set_records(store.load() catch e { return io.report(exit_io_failed, "rotate: {e}") })
  awake: Set<Text>? = setup.server.awake_laptops() catch e {
    Log.line("management server: {e}")
    none
  }

  summary = Report { fleet: Board.fleet(), new_generation: setup.new_generation, awake }
  io.write_stdout(summary.text()) catch e {
    return io.report(exit_io_failed, "rotate: the report was lost: {e}")
  }

  if summary.fleet.has_retired_all(setup.new_generation) { 0 } else { exit_unfinished }
}

fn status(setup: Config) -> u8 {
  with Board = Findings { latest: setup.fleet } {
    survey_all(setup)
    print_report(setup)
  }
}

fn write_off(laptops: [Text], reason: Str) -> u8 {
  store.update(
    (edit saved) => for laptop in laptops { saved.write_offs[laptop] = reason }
  ) catch e {
    return io.report(exit_io_failed, "rotate: {e}")
  }

  0
}

data NotWrittenOff { laptop: Text }

fn reinstate(laptops: [Text]) -> u8 {
  store.update((edit saved) => {
    for laptop in laptops {
      if not saved.write_offs.has(laptop) { fail NotWrittenOff { laptop } }
    }

    saved.write_offs.retain((laptop, _) => not laptops.has(laptop))
  }) catch e {
    return match e {
      NotWrittenOff(refused) =>
        io.report(exit_bad_setup, "rotate: {refused.laptop} isn't written off")
      else => io.report(exit_io_failed, "rotate: {e}")
    }
  }

  0
}

fn main() -> u8 {
  options = cli.read<Options>("rotate") catch e { return cli.report(e) }

  // Every command reads this, so that a write-off in the wrong folder is refused.
  setup = config.load() catch e { return io.report(exit_bad_setup, "rotate: {e}") }
  with Http = client.new_pool(quiet: true) {
    match options.command {
      :status => status(setup)
      :write_off(laptops, details) => write_off(laptops, details.reason)
      :reinstate(laptops) => reinstate(laptops)
    }
  }
}
