// The command line and the setup. The tests of each feature are in scenes/.
import server/scenarios { Peers, checkpoint, read_file, run_command }
import ./scenes/helpers/company { Company }
import ./scenes/helpers/setup { spoil_config, with_company }

with scenarios
with Peers = Company {}

test "a mistake in the setup is named" {
  (good, bad, message) = each(
    (`"vpn"`, `"wifi"`, "lists wifi twice"),
    (`"vpn"`, `"../vpn"`, "must be letters, digits, - and _"),
    (`"vpn"`, `"dialup"`, "can't use keys/gateway-dialup"),
    (`"management"`, `"wireless"`, "needs a management gateway"),
    ("http", "ftp", "needs an http or https URL"),
  )
  with_company(2, () => {
    spoil_config(good, bad)
    result = run_command("status")
    expect result.exit_code == 2 and result.stderr.contains(message)
  })
}

test "a setup with no way in is refused" {
  Peers.set_gateways(["mdm-1", "mdm-2"])
  with_company(2, () => {
    result = run_command("status")
    expect result.exit_code == 2 and result.stderr.contains("a wireless or remote_access one")
  })
}

test "a command line that makes no sense is refused before any service is called" {
  command = each(
    "run",
    "run --deadline 2020-01-01T00:00:00Z",
    "run --deadline 1m --at-once 0",
    "run --deadline 1m --poll 0s",
    "write-off --reason lost",
    "write-off bo",
    "write-off bo --reason=",
    "halt --reason audit",
    "halt vpn",
    "halt vpn --reason=",
    "halt vpn --reason ' '",
    "halt vpn lan --reason audit",
    "resume",
    "resume vpn",
    "resume lan",
    "release",
    "release wifi",
    "retire",
    "retire vpn",
    "retire lan 1",
    "retire vpn 1.5",
    "retire vpn -1",
    "retire vpn one",
    "retire vpn 1 2",
  )
  with_company(2, () => {
    since = checkpoint()
    expect run_command(command).exit_code == 2
    expect since.outgoing_calls("").is_empty() and read_file("state/records.json") is none
  })
}

test "the help says that a write-off revokes nothing" {
  with_company(2, () => {
    expect run_command(each("--help", "write-off --help")).stdout.contains("nothing is revoked")
  })
}
