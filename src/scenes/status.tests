// What the report says, and when it calls a rotation a success.
import server/scenarios {
  Behavior, CommandResult, Peers, run_command, set_peer, set_peer_behavior, write_file,
}
import ./helpers/company { Company, gateway_names }
import ./helpers/operator { write_off_laptop }
import ./helpers/setup { set_every_service, with_company, write_config }

with scenarios
with Peers = Company {}

test "status lists who keeps each old generation alive" {
  Peers.enroll("cy", is_awake: false, gateways: ["wifi", "mdm"])
  Peers.enroll("bo", is_awake: true)
  Peers.accepted["wifi"] = [0, 1]
  Peers.accepted["mdm"] = [1, 2]
  with_company(2, () => {
    expect run_command("status") == CommandResult {
      exit_code: 1,
      stdout: """
        wifi accepts generations 0 and 1.
          Generation 2 has no room until generation 0 is retired.
          No laptop keeps generation 0 alive.
          Generation 1 is kept alive by 2 laptops:
            bo: awake, has another route
            cy: absent, no other route
        vpn accepts generation 1.
          Generation 2 hasn't been added.
          Generation 1 is kept alive by 1 laptop:
            bo: awake, has another route
        mdm accepts generations 1 and 2.
          Generation 1 is kept alive by 2 laptops:
            bo: awake, no other route
            cy: absent, no other route
        The rotation is unfinished.

        """,
    }
  })
}

test "a service that doesn't answer is never taken for good news" {
  Peers.enroll("bo", is_awake: true)
  with_company(1, () => {
    expect run_command("status").exit_code == 0
    set_peer("vpn", :down)
    silent_gateway = run_command("status")
    expect silent_gateway.exit_code == 1 and silent_gateway.stdout.contains("vpn didn't answer.\n")

    write_config(2)
    set_peer("server", :stall)
    expect run_command("status").stdout.contains("bo: not known to be awake, no other route\n")
  })
}

test "a call that a service rejects is logged with its status" {
  Peers.enroll("ann", is_awake: true)
  with_company(2, () => {
    write_file("keys/gateway-vpn", "wrong")
    set_peer_behavior("server", Behavior { path: "/install", response: :status(403) })
    result = run_command("run --deadline 20s")
    expect result.stderr.count("vpn: the peer refused it: 401\n") == 2
    expect result.stdout.contains("its last switch failed: the peer refused it: 403\n")
  })
}

test "a write-off isn't called a mistake while a gateway that might know the laptop is silent" {
  with_company(2, () => {
    write_off_laptop("cy")
    set_peer("vpn", :down)
    expect run_command("status").stdout.contains("Written off: cy: lost\n")
  })
}

test "a survey that can't be trusted counts as no answer" {
  body = each(
    `{"gateway": "wifi", "generations": [1], "laptops": {}}`,
    `{"gateway": "vpn", "generations": [1]}`,
    `{"gateway": "vpn", "generations": [1], "laptops": null}`,
    `{"gateway": "vpn", "generations": [1, 1], "laptops": {}}`,
    `{"gateway": "vpn", "generations": [1, 2, 3], "laptops": {}}`,
  )
  with_company(1, () => {
    set_peer_behavior("vpn", Behavior { body })
    expect run_command("status").stdout.contains("vpn didn't answer.\n")
  })
}

test "a laptop's name can't forge a line of the report" {
  Peers.enroll("x\nEvery old generation is retired.", is_awake: false)
  with_company(2, () => {
    expect not run_command("status").stdout.contains("\nEvery old")
  })
}

// ## Locked-out laptops

test "a rotation isn't a success while a laptop that was reinstated too late has no route" {
  Peers.enroll("ann", is_awake: true)
  for name in ["bo", "cy"] { Peers.enroll(name, is_awake: false) }
  with_company(2, () => {
    for name in ["bo", "cy"] { write_off_laptop(name) }
    finished = run_command("run --deadline 1m")
    expect finished.exit_code == 0
    expect finished.stdout.ends_with(
      "Written off: bo: lost\nWritten off: cy: lost\nEvery old generation is retired.\n"
    )

    expect run_command("reinstate bo cy") == CommandResult {}
    command = each("status", "run --deadline 10s")
    for (name, count) in [("bo", "2 laptops have"), ("cy", "1 laptop has")] {
      result = run_command(command)
      expect result.exit_code == 1
      expect result.stdout.lines().last()
        == "Every old generation is retired, but {count} no route to management."
      write_off_laptop(name)
    }

    expect run_command(command).exit_code == 0
  })
}

test "a laptop isn't locked out if it has lost only a spare route, or has lost no token" {
  Peers.accept_everywhere([2])
  Peers.enroll("ann", is_awake: false, generation: 2)
  Peers.link("ann", "wifi", 1)
  Peers.enroll("printer", is_awake: false, gateways: ["wifi"], generation: 2)
  with_company(2, () => {
    result = run_command("status")
    expect result.exit_code == 0 and result.stdout.ends_with("\nEvery old generation is retired.\n")
  })
}

test "while no service answers, a late reinstatement just leaves the rotation unfinished" {
  orders = gateway_names.map(
    name => `{"gateway": "` + name + `", "generation": 1, "ordered_at": "2027-01-08T21:21:25Z"}`
  )
  with_company(2, () => {
    set_every_service(:down)
    write_file(
      "state/records.json",
      `{"write_offs": {"cy": "left in a taxi"}, "retirements": [` + orders.join(", ") + "]\}",
    )
    expect run_command("reinstate cy") == CommandResult {}
    result = run_command("status")
    expect result.exit_code == 1 and result.stdout == """
      wifi didn't answer.
      vpn didn't answer.
      mdm didn't answer.
      The rotation is unfinished.

      """
  })
}
