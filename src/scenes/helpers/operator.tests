// Commands that scenes often give, with the answers that they expect.
import server/scenarios { CommandResult, Peers, checkpoint, read_file, run_command }
import ./company { Company }

with scenarios
with Peers = Company {}

pub const quick_run = "run --deadline 3s --poll 200ms"

pub const quick_cutting_run = "run --deadline 3s --poll 200ms --cut-spare-routes"

pub fn write_off_laptop(name: Str) {
  Peers.written_off.add(name)
  expect run_command("write-off {name} --reason lost") == CommandResult {}
}

pub fn reinstate_laptop(name: Str) {
  expect run_command("reinstate {name}") == CommandResult {}
  Peers.written_off.swap_remove(name)
}

pub fn halt_gateway(name: Str) {
  expect run_command("halt {name} --reason audit") == CommandResult {}
}

pub fn resume_gateway(name: Str) { expect run_command("resume {name}") == CommandResult {} }

// Expects the command to exit with this code and message, and to leave the records as they were.
pub fn expect_no_save(command: Str, exit_code: Int, message: Str) {
  before = read_file("state/records.json")
  result = run_command(command)
  expect result.exit_code == exit_code and result.stdout.is_empty()
  expect result.stderr.contains(message) and read_file("state/records.json") == before
}

// Expects the command to exit with this code, and to send and record no order.
pub fn expect_no_order(command: Str, exit_code: Int, message: Str = "") {
  since = checkpoint()
  expect_no_save(command, exit_code, message)
  expect since.outgoing_calls("").size == since.outgoing_calls("GET /status").size
}
