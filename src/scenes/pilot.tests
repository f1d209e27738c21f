// What a pilot holds back, and releasing it.
import server/scenarios {
  Behavior, CommandResult, Peers, check_concurrent, checkpoint, read_file, run_command, set_peer,
  set_peer_behavior, start_command, wait,
}
import ./helpers/company { Company, gateway_names }
import ./helpers/operator {
  expect_no_save, halt_gateway, quick_cutting_run, quick_run, resume_gateway, write_off_laptop,
}
import ./helpers/reading {
  gateways_accepting, is_on, listed_keepers, listed_lines, pilot_line, reasons_to_stay, section_of,
}
import ./helpers/setup { spoil_config, with_company, with_pilot, write_config }

with scenarios
with Peers = Company {}

test "a pilot has to list one or more different laptops" {
  value = each("[]", `["ann", "ann"]`, `"ann"`, "[1]", "[null]", "null", "true", "\{\}")
  with_company(2, () => {
    write_config(2, pilot: ["ann"])
    spoil_config(`["ann"]`, value)
    expect_no_save("status", 2, "pilot")
    if value == `["ann", "ann"]` { expect_no_save("status", 2, "different laptops") }
  })
}

test "only pilot laptops are switched, and a run waits for the others" {
  with_pilot(:bo_and_ann, () => {
    (since, started) = (checkpoint(), Clock.now())
    result = run_command(quick_run)
    expect is_on("ann", 2) and since.outgoing_calls("POST /tokens").size == 3
    expect result.exit_code == 1 and Clock.now() - started >= 3s
    expect result.stdout.starts_with("""
      wifi accepts generations 1 and 2.
        In its pilot. Switched: ann. Not switched: bo.
        Generation 1 is kept alive by 2 laptops:
          bo: absent, has another route
          cy: awake, has another route
      vpn accepts
      """)
  })
}

test "the pilot's lists are in the operator's order, with strangers and without write-offs" {
  Peers.accepted["wifi"] = [1, 2]
  for name in ["ann", "bo", "ed"] { Peers.enroll(name, is_awake: false, generation: 2) }
  Peers.enroll("cy", is_awake: false)
  with_company(2, () => {
    write_config(2, pilot: ["zoe", "ed", "cy", "bo", "ann", "di"])
    for name in ["bo", "di"] { write_off_laptop(name) }
    halt_gateway("wifi")
    report = run_command("status").stdout
    expect section_of(report, "wifi")[..2]
      == ["  Halted: audit", "  In its pilot. Switched: ed, ann. Not switched: zoe, cy."]
    expect report.count("In its pilot") == 1
  })
}

test "a gateway that has fallen silent is still reported as in its pilot" {
  with_pilot(:bo_and_ann, () => {
    process = start_command("run --deadline 1m")
    wait(30s)
    set_peer("vpn", :down)
    expect process.wait_for_exit(2m) == 1
    expect process.stdout().contains("it accepted generations 1 and 2.\n  In its pilot.")
    expect section_of(run_command("status").stdout, "vpn").is_empty()
  })
}

test "the pilot holds back no move between old generations" {
  Peers.order_delay_ms = 10
  Peers.accept_everywhere([1, 2])
  Peers.enroll("ann", is_awake: true, generation: 2)
  Peers.enroll("cy", is_awake: true)
  with_company(3, () => {
    write_config(3, pilot: ["ann"])
    report = run_command(quick_run).stdout
    expect is_on("ann", 3) and is_on("cy", 2)
    for name in gateway_names {
      expect Peers.accepted[name] == [2, 3] and listed_keepers(report, name, 2) == ["cy"]
    }
  })
}

test "a gateway leaves its pilot when its old generation comes free and is retired" {
  with_pilot(:bo_and_ann, () => {
    // Cy has lost the wireless already, so keeps nothing alive there.
    Peers.accepted["wifi"] = [1, 2]
    Peers.link("cy", "wifi", 0)
    _ = start_command("run --deadline 8h")
    wait(1m)
    expect not Peers.can_use("cy", "wifi")
    write_off_laptop("bo")
    wait(20s)
    expect gateways_accepting(1) == ["vpn", "mdm"] and Peers.can_use("cy", "wifi")
    expect Peers.laptops["bo"].tokens.size == 3
  })
}

test "a release lets the other laptops follow, at that gateway and for that generation" {
  with_pilot(:bo_and_ann, () => {
    expect run_command(quick_run).exit_code == 1
    process = start_command(quick_run)
    wait(1s)
    for _ in 0..2 { expect run_command("release wifi") == CommandResult {} }
    expect process.wait_for_exit(5s) == 1
    expect Peers.laptops["cy"].connected == Map.of_pairs([("wifi", 2), ("vpn", 1), ("mdm", 1)])
    expect gateway_names.filter(name => pilot_line(process.stdout(), name) is none) == ["wifi"]

    Peers.laptops["bo"].is_awake = true
    expect run_command("release vpn mdm") == CommandResult {}
    expect run_command(quick_run).exit_code == 0

    write_config(3, pilot: ["bo", "ann"])
    report = run_command(quick_run).stdout
    expect is_on("cy", 2)
    for name in gateway_names {
      expect pilot_line(report, name) == "In its pilot. Switched: bo, ann. Not switched: none."
    }
  })
}

test "a release needs a pilot laptop on the new generation that isn't written off" {
  with_pilot(:bo_and_ann, () => {
    Peers.laptops["ann"].fails_at = "vpn"
    report = run_command(quick_run).stdout
    expect pilot_line(report, "vpn") == "In its pilot. Switched: none. Not switched: bo, ann."

    // A laptop outside the pilot is no help.
    Peers.enroll("new", is_awake: false, generation: 2)
    expect_no_save("release wifi vpn", 1, "vpn can't be released: it lists no pilot laptop")
    expect pilot_line(run_command("status").stdout, "wifi") is not none

    expect run_command("write-off ann --reason stolen") == CommandResult {}
    expect_no_save("release wifi", 1, "wifi")
    expect pilot_line(run_command("status").stdout, "wifi")
      == "In its pilot. Switched: none. Not switched: bo."
  })
}

test "a release asks only its own gateways, and names each that falls short" {
  with_pilot(:bo_and_ann, () => {
    Peers.enroll("ann", is_awake: true, generation: 2)
    Peers.accepted["mdm"] = [1, 2]
    set_peer("wifi", :down)
    result = run_command("release wifi mdm vpn")
    expect result.exit_code == 1 and result.stdout.is_empty() and result.stderr.ends_with("""
      rotate: wifi can't be released: it didn't answer
      rotate: vpn can't be released: it doesn't accept the new generation

      """)
    expect read_file("state/records.json") is none

    since = checkpoint()
    expect_no_save("release mdm lan", 2, "lan")
    expect run_command("release mdm mdm") == CommandResult {}
    expect since.outgoing_calls("").size == 1
  })
}

test "a release lifts no halt, and a later one that falls short doesn't undo it" {
  with_pilot(:bo_and_ann, () => {
    _ = run_command(quick_run)
    halt_gateway("wifi")
    expect run_command("release wifi") == CommandResult {}
    write_off_laptop("ann")
    expect_no_save("release wifi", 1, "wifi")
    report = run_command(quick_run).stdout
    expect is_on("cy", 1) and pilot_line(report, "wifi") is none
  })
}

test "a run switches the other laptops at the poll after a release" {
  with_pilot(:bo_and_ann, () => {
    _ = start_command("run --deadline 8h --poll 10m")
    wait(5m)
    set_peer_behavior("server", Behavior { path: "/awake", response: :status(500) })
    expect run_command("release wifi vpn mdm") == CommandResult {}
    wait(6m)
    expect is_on("cy", 2)
  })
}

test "a release and a write-off of its only pilot laptop take turns" {
  with_pilot(:bo_and_ann, () => {
    _ = run_command(quick_run)
    check_concurrent("release wifi", "write-off ann --reason stolen")
  })
}

test "spare routes stay at a gateway in its pilot, and everywhere while one is halted" {
  Peers.order_delay_ms = 10
  for name in ["ann", "bo"] { Peers.enroll(name, is_awake: name == "ann") }
  with_company(2, () => {
    write_config(2, pilot: ["ann"])
    for reason in ["it is in its pilot.", "a gateway is halted."] {
      if reason == "a gateway is halted." {
        expect run_command("release wifi") == CommandResult {}
        halt_gateway("mdm")
      }

      report = run_command(quick_cutting_run).stdout
      expect gateways_accepting(1) == gateway_names
      for name in gateway_names {
        expect listed_keepers(report, name, 1) == ["bo"]
        expect reasons_to_stay(report, name) == if name == "mdm" { [] } else { ["{reason}"] }
      }
    }

    resume_gateway("mdm")
    report = run_command(quick_cutting_run).stdout
    expect gateways_accepting(1) == ["vpn", "mdm"] and not report.contains("spare routes stay")
    for name in ["vpn", "mdm"] {
      expect listed_lines(report, name, "Generation 1 is kept") == ["bo: absent, no other route"]
    }
  })
}

test "the pilot is given as the reason even if no laptop is on a newer generation" {
  Peers.enroll("ann", is_awake: false)
  with_company(2, () => {
    write_config(2, pilot: ["ann"])
    expect reasons_to_stay(run_command(quick_cutting_run).stdout, "vpn") == ["it is in its pilot."]
  })
}

test "a halt after the deadline still stops routes being cut, unless its gateway has been dropped" {
  Peers.set_gateways(gateway_names + ["vpn-2"])
  Peers.accept_everywhere([1, 2])
  Peers.enroll("ann", is_awake: false, generation: 2)
  Peers.enroll("bo", is_awake: false)
  with_company(2, () => {
    set_peer("mdm", :slow(5s))
    process = start_command("run --deadline 0s --cut-spare-routes")
    wait(2s)
    halt_gateway("vpn-2")
    expect process.wait_for_exit(1m) == 1 and gateways_accepting(1).size == 4

    write_config(2, gateways: gateway_names)
    _ = run_command("run --deadline 0s --cut-spare-routes")
    expect Peers.accepted["wifi"] == [2]
  })
}
