// rotate: replaces the tokens that laptops use at their company's gateways.
import cli
import client
import io
import system
import tasks
import ./board { Board, Findings }
import ./config { Config }
import ./report { Report }

// Replaces a laptop fleet's tokens, as rotation.json in this folder says, without locking any out.
data Options { command: Command }

type Command =
  | status  // print the report, and change nothing

Options is cli.Cli { command as "COMMAND" }

const exit_unfinished: u8 = 1
const exit_bad_setup: u8 = 2
const exit_lost_output: u8 = 3

fn survey_all(setup: Config) {
  _ = tasks.map(setup.gateways, gateway => board.survey(gateway) catch e {
    Log.line("{gateway.name}: {e}")
  })
}

fn print_report(setup: Config) -> u8 {
  awake: Set<Text>? = setup.server.awake_laptops() catch e {
    Log.line("management server: {e}")
    none
  }

  summary = Report { fleet: Board.fleet(), new_generation: setup.new_generation, awake }
  io.write_stdout(summary.text()) catch e {
    return io.report(exit_lost_output, "rotate: the report was lost: {e}")
  }

  if summary.fleet.has_retired_all(setup.new_generation) { 0 } else { exit_unfinished }
}

fn status() -> u8 {
  setup = config.load() catch e { return io.report(exit_bad_setup, "rotate: {e}") }
  with Board = Findings { latest: setup.fleet } {
    survey_all(setup)
    print_report(setup)
  }
}

fn main() -> u8 {
  options = cli.read<Options>("rotate") catch e { return cli.report(e) }
  with Http = client.new_pool(quiet: true) {
    match options.command {
      :status => status()
    }
  }
}
