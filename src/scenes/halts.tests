// Halting gateways by hand, and resuming them.
import random
import server/scenarios {
  Behavior, CommandResult, Peers, check_all_or_nothing, check_concurrent, checkpoint, run_command,
  set_peer_behavior, start_command, wait, write_file,
}
import ./helpers/company { Company, gateway_names }
import ./helpers/operator { expect_no_save, halt_gateway, resume_gateway, write_off_laptop }
import ./helpers/reading { gateways_accepting, is_on, untimed }
import ./helpers/setup { pick, set_every_service, with_company, write_config }

with scenarios
with Peers = Company {}

// Returns the gateways for which the laptop holds a token of this generation.
fn given_tokens(laptop: Str, generation: Int) -> List<Text> {
  gateway_names.filter(gateway => Peers.laptops[laptop].tokens.has((gateway, generation)))
}

test "gateways are halted and resumed while no service answers" {
  with_company(2, () => {
    set_every_service(:down)
    write_file("state/records.json", `{"write_offs": {"cy": "left in a taxi"}, "retirements": []}`)
    since = checkpoint()
    expect run_command("halt mdm vpn --reason 'calls drop'") == CommandResult {}
    expect_no_save("resume mdm wifi", 2, "wifi isn't halted")
    expect_no_save("halt wifi lan --reason audit", 2, "lan isn't a gateway")
    expect since.outgoing_calls("").is_empty()

    result = run_command("run --deadline 1s --cut-spare-routes")
    expect result.exit_code == 1 and result.stdout == """
      wifi didn't answer.
      vpn didn't answer.
        Halted: calls drop
      mdm didn't answer.
        Halted: calls drop
      Written off: cy: left in a taxi
      The rotation is unfinished.

      """

    resume_gateway("mdm")
    resumed = run_command("status")
    expect resumed.exit_code == 1 and resumed.stdout == """
      wifi didn't answer.
      vpn didn't answer.
        Halted: calls drop
      mdm didn't answer.
      Written off: cy: left in a taxi
      The rotation is unfinished.

      """
  })
}

test "today's records open, and a halt of a gateway that has been dropped isn't reported" {
  with_company(2, () => {
    set_every_service(:down)
    write_file(
      "state/records.json",
      """
        \{"write_offs": \{"cy": "stolen"\}, "retirements": [], "releases": [], "refusals": [],
        "halts": \{"vpn": "calls drop", "lan": "unplugged"\}, "rows": \{\},
        "pilots": [\{"gateway": "mdm", "generation": 2\}]\}
        """,
    )
    halt_gateway("vpn")
    expect_no_save("reinstate cy bo", 2, "bo")
    result = run_command("status")
    expect result.exit_code == 1 and result.stdout == """
      wifi didn't answer.
      vpn didn't answer.
        Halted: audit
      mdm didn't answer.
      Written off: cy: stolen
      The rotation is unfinished.

      """
    expect_no_save("release wifi", 2, "pilot")
    expect_no_save("run --deadline 2020-01-01T00:00:00Z", 2, "deadline")
  })
}

test "halting again replaces the reason, and the halt lasts into a later rotation" {
  with_company(2, () => {
    expect run_command("run --deadline 1m").exit_code == 0
    expect run_command("halt vpn vpn --reason first") == CommandResult {}
    halt_gateway("vpn")
    expect run_command("status").exit_code == 0
    write_config(3)
    expect untimed(run_command("run --deadline 1m").stdout)
      .contains("vpn accepts generation 2.\n  Halted: audit\n  Generation 1 is retired.\n")
  })
}

test "nothing changes at a halted gateway, which is still a route, and the others carry on" {
  accepted = each<List<Int>>([1], [0, 1], [1, 2])
  Peers.accepted["mdm"] = accepted
  Peers.enroll("ann", is_awake: true)
  Peers.enroll("bo", is_awake: false)
  with_company(2, () => {
    halt_gateway("mdm")
    process = start_command("run --deadline 8h")
    wait(1m)
    expect Peers.laptops["ann"].tokens.size == 5
    expect run_command("status").stdout.count("bo: absent, has another route") == 2

    write_off_laptop("bo")
    wait(1m)
    expect Peers.accepted == Map.of_pairs([("wifi", [2]), ("vpn", [2]), ("mdm", accepted)])

    resume_gateway("mdm")
    expect process.wait_for_exit(30s) == 0 and is_on("ann", 2)
  })
}

test "a halt lets the switch that has begun finish, and no other begins" {
  Peers.accept_everywhere([1, 2])
  Peers.order_delay_ms = 5000
  for name in ["ann", "bo"] {
    Peers.enroll(name, is_awake: true, generation: 2)
    Peers.link(name, "vpn", 1)
  }

  with_company(2, () => {
    since = checkpoint()
    process = start_command("run --deadline 1m --poll 1s --at-once 1")
    wait(2s)
    halt_gateway("vpn")
    expect process.wait_for_exit(2m) == 1
    expect is_on("bo", 2) and since.outgoing_calls("POST /tokens").size == 1
  })
}

test "a gateway that was halted since the last poll has nothing retired" {
  Peers.accept_everywhere([1, 2])
  with_company(2, () => {
    set_peer_behavior("vpn", Behavior { path: "/status", delay: 5s })
    process = start_command("run --deadline 1m --poll 30s")
    wait(2s)
    halt_gateway("vpn")
    expect process.wait_for_exit(2m) == 1 and gateways_accepting(1) == ["vpn"]
    expect process.stdout().contains("  Halted: audit\n  No laptop keeps generation 1 alive.\n")
  })
}

test "a run waits for a laptop that a halt holds back, and switches it at the poll after resume" {
  Peers.accept_everywhere([2])
  Peers.enroll("ann", is_awake: true, generation: 2)
  Peers.link("ann", "wifi", 1)
  with_company(2, () => {
    halt_gateway("wifi")
    _ = start_command("run --deadline 8h --poll 10m")
    wait(15m)
    expect not is_on("ann", 2)

    // So the server's answer can't be what starts the switch.
    set_peer_behavior("server", Behavior { path: "/awake", response: :status(500) })
    resume_gateway("wifi")
    wait(6m)
    expect is_on("ann", 2)
  })
}

test "no share of --at-once is kept for a halted gateway" {
  for number in 0..8 { Peers.enroll("laptop-{number}", is_awake: true) }
  with_company(2, () => {
    halt_gateway("vpn")
    set_peer_behavior("server", Behavior { path: "/install", response: :stall })
    since = checkpoint()
    _ = run_command("run --deadline 2s --at-once 6")
    expect since.outgoing_calls("POST /install").size == 6
  })
}

test "a halt and a resumption at once are both kept" {
  with_company(2, () => {
    halt_gateway("wifi")
    check_concurrent("halt vpn --reason audit", "resume wifi")
  })
}

test "whatever fails, a halt is saved whole or not at all" {
  with_company(2, () => check_all_or_nothing("halt wifi vpn --reason audit", reads: ["status"]))
}

test "a laptop that's written off or halted while it sleeps isn't switched when it wakes" {
  (command, switched) =
    each<(Text, List<Text>)>(("write-off bo", []), ("halt vpn", ["wifi", "mdm"]))
  Peers.order_delay_ms = 10
  Peers.enroll("bo", is_awake: false)
  with_company(2, () => {
    set_peer_behavior("server", Behavior { path: "/awake", delay: 1s })
    process = start_command("run --deadline 17s")
    wait(10500ms)
    if command == "halt vpn" { halt_gateway("vpn") } else { write_off_laptop("bo") }
    wait(1s)
    Peers.laptops["bo"].is_awake = true
    expect process.wait_for_exit(10s) is not none and given_tokens("bo", 2) == switched
  })
}

test "whenever a hold is put on a sleeping laptop, and however slow the services, it's obeyed" (
  seed: u64,
) {
  set_time_limit(300s)
  var rng = random.new(seed)
  Peers.order_delay_ms = 10
  Peers.enroll("bo", is_awake: false)
  with_company(2, () => {
    for name in gateway_names + ["server"] {
      path = if name == "server" { "/awake" } else { "/status" }
      set_peer_behavior(name, Behavior { path, delay: 100ms * rng.below(15) })
    }

    _ = start_command("run --deadline 1h --poll {rng.between(2, 6)}s")
    wait(100ms * rng.below(150))
    halted: Text? = if rng.chance(0.5) { pick(edit rng, gateway_names) } else { none }
    if halted is some(name) { halt_gateway(name) } else { write_off_laptop("bo") }
    Peers.laptops["bo"].is_awake = true
    wait(15s)
    expect given_tokens("bo", 2)
      == gateway_names.filter(name => halted is some(other) and other != name)
  })
}
