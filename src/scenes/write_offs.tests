// Writing laptops off, and reinstating them.
import server/scenarios {
  CommandResult, Peers, check_all_or_nothing, check_concurrent, run_command, set_peer,
  start_command, wait,
}
import ./helpers/company { Company }
import ./helpers/operator { reinstate_laptop, write_off_laptop }
import ./helpers/setup { set_every_service, with_company }

with scenarios
with Peers = Company {}

test "a laptop that's written off keeps nothing alive, until it's reinstated" {
  Peers.enroll("bo", is_awake: false)
  with_company(2, () => {
    before = run_command("status")
    expect run_command("write-off bo b0 --reason stolen") == CommandResult {}
    report = run_command("status").stdout
    expect not report.contains("kept alive")
    expect report.contains("Written off: bo: stolen (still accepted at wifi, vpn, mdm)\n")
    expect report.contains("Written off: b0: stolen (no gateway has listed this laptop)\n")

    expect run_command("reinstate bo cy")
      == CommandResult { exit_code: 2, stderr: "rotate: cy isn't written off\n" }
    expect run_command("reinstate bo b0") == CommandResult {}
    expect run_command("status") == before
  })
}

test "the report says where a laptop that's written off can still get in" {
  Peers.accept_everywhere([2])
  Peers.enroll("ann", is_awake: false, generation: 2)
  Peers.link("ann", "wifi", 1)
  with_company(2, () => {
    expect run_command("write-off ann --reason stolen") == CommandResult {}
    result = run_command("status")
    expect result.exit_code == 0 and result.stdout == """
      wifi accepts generation 2.
      vpn accepts generation 2.
      mdm accepts generation 2.
      Written off: ann: stolen (still accepted at vpn, mdm)
      Every old generation is retired.

      """
  })
}

test "a gateway that has fallen silent is still named for a laptop that it last accepted" {
  for name in ["bo", "cy"] { Peers.enroll(name, is_awake: false) }
  with_company(2, () => {
    write_off_laptop("bo")
    process = start_command("run --deadline 1m")
    wait(30s)
    set_peer("vpn", :down)
    expect process.wait_for_exit(2m) == 1
    expect process.stdout().contains("Written off: bo: lost (still accepted at wifi, vpn, mdm)\n")
  })
}

test "while no service answers, a write-off is listed with no note" {
  with_company(2, () => {
    set_every_service(:down)
    expect run_command("write-off bo --reason stolen") == CommandResult {}
    result = run_command(each("status", "run --deadline 1s --cut-spare-routes"))
    expect result.exit_code == 1 and result.stdout == """
      wifi didn't answer.
      vpn didn't answer.
      mdm didn't answer.
      Written off: bo: stolen
      The rotation is unfinished.

      """
  })
}

test "reinstating a laptop leaves the other write-offs, and the retirements" {
  with_company(2, () => {
    expect run_command("run --deadline 1m").exit_code == 0
    write_off_laptop("ann")
    before = run_command("status")
    write_off_laptop("bo")
    reinstate_laptop("bo")
    expect run_command("status") == before
  })
}

test "two write-offs at once are both kept" {
  with_company(
    2,
    () => check_concurrent("write-off ann --reason lost", "write-off bo --reason sold"),
  )
}

test "whatever fails, a write-off is saved whole or not at all" {
  with_company(2, () => check_all_or_nothing("write-off ann bo --reason lost", reads: ["status"]))
}
