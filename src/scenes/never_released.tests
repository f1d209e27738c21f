// What happens if the new generation is raised during a pilot.
import server/scenarios {
  CommandResult, Peers, run_command, set_disk_fault, set_peer, start_command, wait, wait_for,
  write_file,
}
import ./helpers/company { Company, gateway_names }
import ./helpers/operator { expect_no_order, quick_run }
import ./helpers/reading { gateways_accepting, is_on, pilot_line, reasons_to_stay, section_of }
import ./helpers/setup {
  GatewayName, set_every_gateway, set_every_service, with_company, with_pilot, write_config,
}

with scenarios
with Peers = Company {}

test "raising the new generation moves nobody to one that was never released" {
  with_pilot(:ann_alone, () => {
    expect run_command(quick_run).exit_code == 1 and is_on("ann", 2)
    write_config(3, pilot: ["ann"])
    result = run_command(quick_run)
    expect result.exit_code == 1 and is_on("bo", 1)
    expect result.stdout == run_command("status").stdout and result.stdout.contains("""
      vpn accepts generations 1 and 2.
        Generation 2 was never released, so no laptop is moved to it.
        Generation 3 has no room until generation 1 is retired.
        Generation 1 is kept alive by 1 laptop:
          bo: awake, has another route
        Generation 2 is kept alive by 1 laptop:
          ann: awake, has another route
      mdm accepts
      """)

    expect_no_order("retire vpn 1", 1, "in its pilot. Put new_generation back to 2 and release it")
    report = run_command("run --deadline 0s --cut-spare-routes").stdout
    expect gateways_accepting(1) == gateway_names

    // The reason is given under each of the two old generations.
    expect reasons_to_stay(report, "vpn") == ["it is in its pilot.", "it is in its pilot."]

    write_config(2, pilot: ["ann"])
    expect run_command("release wifi vpn mdm") == CommandResult {}
    write_config(3, pilot: ["ann"])
    expect run_command(quick_run).exit_code == 1 and is_on("bo", 2) and is_on("ann", 3)
  })
}

type Ending = deadline | last_round_alone | signal | kill

test "however a pilot ends and whatever follows, just the released gateways move on" (
  ending: Ending,
  was_added_by_hand: Bool,
  released: Set<GatewayName>,
  cuts: Bool,
  is_raised_twice: Bool,
) {
  set_time_limit(300s)
  with_pilot(:ann_alone, () => {
    if was_added_by_hand or ending is :last_round_alone { Peers.accept_everywhere([1, 2]) }

    if ending is :last_round_alone {
      for name in gateway_names {
        Peers.link("ann", name, 2)
        set_peer(name, :slow(1s))
      }
    }

    process =
      start_command("run --deadline {if ending is :last_round_alone { "0s" } else { "3s" }}")
    wait_for(2s, () => is_on("ann", 2))
    if ending is :signal { process.signal(:int) }
    if ending is :kill { process.signal(:kill) }
    expect process.wait_for_exit(10s) is not none
    set_every_gateway(:ok)
    for name in released {
      expect run_command("release {name.name}") == CommandResult {}
    }

    for generation in 3..=(if is_raised_twice { 4 } else { 3 }) {
      write_config(generation, pilot: ["ann"])
      report =
        run_command("run --deadline 3s {if cuts { "--cut-spare-routes" } else { "" }}").stdout
      for gateway in GatewayName.all {
        is_held = not released.has(gateway)
        expect Peers.working_token("bo", gateway.name) == if is_held { 1 } else { 2 }
        expect section_of(report, gateway.name).any(line => line.contains("2 was never released"))
          == is_held
      }
    }
  })
}

test "a pilot that's first found after Ctrl-C is saved, and reported even of a silent gateway" {
  Peers.accept_everywhere([1, 2])
  with_pilot(:ann_alone, () => {
    Peers.enroll("ann", is_awake: true, generation: 2)
    set_every_gateway(:down)
    interrupted = start_command("run --deadline 1h --poll 1h")
    wait(1m)
    set_every_gateway(:ok)
    interrupted.signal(:int)
    expect interrupted.wait_for_exit(5s) == 130
    for name in gateway_names {
      expect pilot_line(interrupted.stdout(), name)
        == "In its pilot. Switched: ann. Not switched: none."
    }

    write_config(3, pilot: ["ann"])
    expect run_command(quick_run).exit_code == 1 and is_on("bo", 1)

    process = start_command(quick_run)
    wait(1s)
    set_peer("vpn", :down)
    expect process.wait_for_exit(10s) == 1 and process.stdout().contains("""
      vpn didn't answer. When it last did, it accepted generations 1 and 2.
        Generation 2 was never released, so no laptop is moved to it.

      """)
  })
}

test "whatever fails during a pilot, raising the new generation doesn't get around it" {
  set_time_limit(300s)
  Peers.set_gateways(["wifi", "mdm"])
  for name in ["ann", "bo"] { Peers.enroll(name, is_awake: true, Peers.accepted.keys()) }
  with_company(2, () => {
    write_config(2, pilot: ["ann"])
    _ = simulate(() => run_command("run --deadline 1s"))
    wait(1m)
    write_config(3, pilot: ["ann"])
    expect run_command("run --deadline 10s").exit_code == 1 and is_on("bo", 1)
  })
}

test "an unreleased generation can be withdrawn by hand, or let out by removing the pilot" {
  is_withdrawn = each(true, false)
  with_pilot(:ann_alone, () => {
    _ = run_command(quick_run)
    if is_withdrawn {
      // Ann is still listed on 2 at the VPN.
      Peers.accept_everywhere([1])
      for name in ["wifi", "mdm"] { Peers.laptops["ann"].connected[name] = 1 }
      write_config(3, pilot: ["ann"])
    } else {
      write_config(3)
    }

    expect not run_command(quick_run).stdout.contains("never released") and is_on("ann", 3)
    expect is_on("bo", if is_withdrawn { 1 } else { 3 })
  })
}

test "not even a pilot laptop is moved to a generation that was never released" {
  with_pilot(:ann_alone, () => {
    Peers.laptops["ann"].is_awake = false
    _ = run_command(quick_run)
    Peers.laptops["ann"].is_awake = true
    write_config(3, pilot: ["ann"])
    expect run_command(quick_run).exit_code == 1 and is_on("ann", 1)
  })
}

test "a pilot that can't be saved doesn't begin, and is tried again" {
  Peers.accepted["vpn"] = [1, 2]
  with_pilot(:ann_alone, () => {
    set_every_gateway(:down)
    process = start_command("run --deadline 1h")
    wait(1s)
    set_disk_fault(:full)
    set_every_gateway(:ok)
    wait(1m)
    expect gateways_accepting(2) == ["vpn"]
      and is_on("ann", 1)
      and process.stderr().contains("state")
    set_disk_fault(:ok)
    wait(6s)
    expect is_on("ann", 2)
  })
}

test "records from before pilots were saved are still read and obeyed" {
  with_pilot(:ann_alone, () => {
    write_config(3, pilot: ["ann"])
    set_every_service(:down)
    write_file(
      "state/records.json",
      """
        \{"write_offs": \{"cy": "stolen"\}, "halts": \{"vpn": "audit"\}, "refusals": [], "rows": \{\},
        "retirements": [\{"gateway": "mdm", "generation": 1, "ordered_at": "2027-01-08T21:21:25Z"\}],
        "releases": [\{"gateway": "mdm", "generation": 2\}]\}
        """,
    )
    for command in ["run --deadline 1s --poll 200ms", "status"] {
      result = run_command(command)
      expect result.exit_code == 1 and result.stdout == """
        wifi didn't answer.
        vpn didn't answer.
          Halted: audit
        mdm didn't answer.
        Written off: cy: stolen
        The rotation is unfinished.

        """
    }
  })
}

test "a generation that had no pilot needs no release when the next one has" {
  with_pilot(:ann_alone, () => {
    write_config(2)
    Peers.laptops["bo"].is_awake = false
    expect run_command(quick_run).exit_code == 1
    Peers.laptops["bo"].is_awake = true
    write_config(3, pilot: ["ann"])
    expect run_command(quick_run).exit_code == 1 and is_on("bo", 2) and is_on("ann", 3)
  })
}
