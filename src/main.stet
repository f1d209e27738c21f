// rotate: replaces the tokens that laptops use at their company's gateways.
// This file starts the commands, which are in commands/. It also has the claims about the whole
// program, since those have to be beside main.
import cli
import client
import io
import semaphore
import ./board { Board, ReadingTurn }
import ./command_line { Command, Options }
import ./commands/halt
import ./commands/release
import ./commands/retire
import ./commands/run
import ./commands/status
import ./commands/write_off
import ./config
import ./exits
import ./gateway_api { GatewayApi }
import ./server_api { ServerApi }
import ./store { FilesSeen, FolderMemory }
import ./switching
import ./tending
import ./visiting

// The functions that have the safety claims are the only ways to change a gateway or a laptop. An
// order goes through two: a `try_` function checks each try afresh, and its one caller first saves
// what has to be remembered.
claim never uses GatewayApi.add except [tending.try_adding]
claim never uses tending.try_adding except [tending.add_if_room]
claim never uses GatewayApi.retire except [tending.try_retiring_if_free, retire.try_retiring_now]
claim never uses tending.try_retiring_if_free except [tending.retire_if_free]
claim never uses retire.try_retiring_now except [retire.retire_now]
claim never uses retire.retire_now except [retire.execute]
claim never uses ServerApi.install except [switching.switch]
claim never uses ServerApi.connect except [switching.switch]
claim never uses switching.switch except [visiting.visit]

// What's known of a gateway comes from its own answers, and never from how a switch seemed to go.
claim never uses Board.set_survey except [board.survey]

// No command forgets a retirement order, since it may still arrive, or that there was a pilot.
claim never uses files except [files.read, store.update, store.lock_run]

claim before store.save(written) inside store.update {
  last store.load returned loaded
    and loaded.retirements.all(order => written.retirements.has(order))
    and loaded.pilots.all(start => written.pilots.has(start))
}

fn execute(command: Command) -> u8 {
  // Every command reads this, so that a write-off in the wrong folder is refused.
  setup = config.load() catch e { return io.report(exits.bad_setup, "rotate: {e}") }
  for name in command.named_gateways() {
    if not setup.fleet.gateways.has(name) {
      return io.report(exits.bad_setup, "rotate: {name} isn't a gateway in rotation.json")
    }
  }

  with Http = client.new_pool(quiet: true),
      ReadingTurn = semaphore.Semaphore.new(1),
      FolderMemory = FilesSeen {} {
    match command {
      :run(details) => run.execute(setup, details)
      :status => status.execute(setup)
      :write_off(laptops, details) => write_off.execute(laptops, details.reason)
      :reinstate(laptops) => write_off.undo(laptops)
      :release(gateways) => release.execute(setup, gateways)
      :halt(gateways, details) => halt.execute(gateways, details.reason)
      :resume(gateways) => halt.undo(gateways)
      :retire(gateway, generation) => retire.execute(setup, gateway, generation)
    }
  }
}

fn main() -> u8 {
  options = cli.read<Options>("rotate") catch e { return cli.report(e) }
  execute(options.command) catch e { io.report(exits.io_failed, "rotate: {e}") }
}
