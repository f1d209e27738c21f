// When a run adds and retires generations.
import tasks
import server/scenarios {
  Behavior, CommandResult, Peers, checkpoint, run_command, set_disk_fault, set_peer,
  set_peer_behavior, start_command, wait,
}
import ./helpers/company { Company, gateway_names }
import ./helpers/operator { reinstate_laptop, write_off_laptop }
import ./helpers/reading { gateways_accepting, is_on, untimed }
import ./helpers/setup { with_company, write_config }

with scenarios
with Peers = Company {}

test "an absent laptop keeps its own generations alive, and the others are retired" {
  Peers.enroll("cy", is_awake: false, gateways: ["wifi", "mdm"])
  with_company(2, () => {
    started = Clock.now()
    result = run_command("run --deadline 1m")
    expect 1m <= Clock.now() - started < 65s
    expect result.exit_code == 1
    expect untimed(result.stdout) == """
      wifi accepts generations 1 and 2.
        Generation 1 is kept alive by 1 laptop:
          cy: absent, no other route
      vpn accepts generation 2.
        Generation 1 is retired.
      mdm accepts generations 1 and 2.
        Generation 1 is kept alive by 1 laptop:
          cy: absent, no other route
      The rotation is unfinished.
      """
    expect run_command("status").stdout == result.stdout
  })
}

test "a write-off lets a waiting run finish" {
  Peers.enroll("cy", is_awake: false)
  with_company(2, () => {
    process = start_command("run --deadline 8h")
    wait(1m)
    expect run_command("run --deadline 1m")
      == CommandResult { exit_code: 2, stderr: "rotate: another run is using this folder\n" }
    write_off_laptop("cy")
    expect process.wait_for_exit(20s) == 0
    expect Peers.accepted.all((_, accepted) => accepted == [2])
    expect untimed(process.stdout()) == """
      wifi accepts generation 2.
        Generation 1 is retired.
      vpn accepts generation 2.
        Generation 1 is retired.
      mdm accepts generation 2.
        Generation 1 is retired.
      Written off: cy: lost
      Every old generation is retired.
      """
  })
}

test "a laptop that was reinstated since the last poll isn't locked out" {
  Peers.accept_everywhere([1, 2])
  Peers.enroll("cy", is_awake: false)
  with_company(2, () => {
    write_off_laptop("cy")

    // The run reads the write-off at once, and decides when the gateways answer, before it polls.
    for name in gateway_names {
      set_peer_behavior(name, Behavior { path: "/status", delay: 5s })
    }

    process = start_command("run --deadline 1m --poll 30s")
    wait(2s)
    reinstate_laptop("cy")
    expect process.wait_for_exit(2m) == 1
    expect Peers.accepted.all((_, accepted) => accepted == [1, 2])
    expect not process.stdout().contains("Written off")
  })
}

test "a full gateway gets the new generation once it has room, and a later one is left alone" {
  Peers.accepted = Map.of_pairs([("wifi", [1, 2]), ("vpn", [1, 4]), ("mdm", [1, 2])])
  Peers.enroll("cy", is_awake: false, gateways: ["vpn", "mdm"])
  with_company(3, () => {
    report = run_command("run --deadline 1m").stdout
    expect Peers.accepted == Map.of_pairs([("wifi", [3]), ("vpn", [1, 4]), ("mdm", [1, 2])])
    expect report.contains("already past generation 3") and report.contains("has no room")
  })
}

test "a gateway that is past the new generation is left alone, even if it has room" {
  accepted = each<List<Int>>([3], [1, 3], [2, 3])
  Peers.accept_everywhere(accepted)
  Peers.enroll("ann", is_awake: true, generation: accepted[0])
  Peers.enroll("bo", is_awake: false, generation: 3)
  with_company(2, () => {
    since = checkpoint()
    result = run_command("run --deadline 20s --cut-spare-routes")
    expect result.exit_code == 1 and result.stdout.count("already past generation 2") == 3
    expect since.outgoing_calls(each("PUT", "DELETE", "POST")).is_empty()
  })
}

test "a retirement that the gateway hasn't carried out isn't reported as done" {
  with_company(2, () => {
    set_peer_behavior("vpn", Behavior { path: "/generations/1", response: :status(500) })
    result = run_command("run --deadline 1m")
    expect result.exit_code == 1
    expect result.stdout.contains(
      "vpn accepts generations 1 and 2.\n  Generation 1 may be retired at"
    )
  })
}

test "a retirement isn't reported as done just because its gateway has fallen silent" {
  with_company(2, () => {
    set_peer_behavior("vpn", Behavior { path: "/generations/1", response: :status(500) })
    process = start_command("run --deadline 1m")
    wait(30s)
    set_peer("vpn", :down)
    expect process.wait_for_exit(1m) == 1
    expect process.stdout()
      .contains("it accepted generations 1 and 2.\n  Generation 1 may be retired at")
  })
}

test "a run, a write-off and a reinstatement at once lose none of each other's records" {
  Peers.accept_everywhere([1, 2])
  with_company(2, () => {
    write_off_laptop("ann")
    commands: [Str] = ["run --deadline 10s", "write-off bo --reason sold", "reinstate ann"]
    results = simulate(only: [], () => tasks.map(commands, command => run_command(command)))
    expect results.all(result => result.exit_code == 0)
    report = run_command("status").stdout
    expect report.count("Generation 1 is retired") == 3
    expect report.count("Written off") == 1 and report.contains("Written off: bo: sold")
  })
}

test "a gateway that has stopped answering is reported as it last was, and the run is unfinished" {
  Peers.enroll("cy", is_awake: false, gateways: ["wifi", "mdm"])
  with_company(2, () => {
    process = start_command("run --deadline 2m")
    wait(30s)
    set_peer("vpn", :down)
    wait(30s)
    write_off_laptop("cy")
    expect process.wait_for_exit(2m) == 1
    expect process.stdout().contains(
      "vpn didn't answer. When it last did, it accepted generation 2.\n  Generation 1 is retired"
    )
    expect process.stdout().ends_with("The rotation is unfinished.\n")
    expect Peers.accepted.all((_, accepted) => accepted == [2])
  })
}

test "the report lists the retirements of earlier rotations too" {
  with_company(2, () => {
    expect run_command("run --deadline 1m").exit_code == 0
    write_config(3)
    expect untimed(run_command("run --deadline 1m").stdout).starts_with(
      "wifi accepts generation 3.\n  Generation 1 is retired.\n  Generation 2 is retired.\nvpn"
    )
  })
}

test "an order that can't be saved isn't sent, and is tried again" {
  Peers.accept_everywhere([1, 2])
  Peers.enroll("cy", is_awake: false)
  with_company(2, () => {
    process = start_command("run --deadline 8h")
    wait(1m)
    set_disk_fault(:full)
    Peers.enroll("cy", is_awake: false, generation: 2)
    wait(1m)
    expect gateways_accepting(1) == gateway_names
    set_disk_fault(:ok)
    expect process.wait_for_exit(20s) == 0 and gateways_accepting(1).is_empty()
  })
}

test "a gateway that's out for hours is tried until it's back, and may take 9 s to answer" {
  Peers.enroll("ann", is_awake: true)
  with_company(2, () => {
    set_peer("vpn", :down)
    process = start_command("run --deadline 8h --poll 1m")
    wait(2h)
    set_peer("vpn", :slow(9s))
    expect process.wait_for_exit(10m) == 0 and is_on("ann", 2)
  })
}
