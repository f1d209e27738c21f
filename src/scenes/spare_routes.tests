// What --cut-spare-routes does.
// Nothing is cut at a gateway until a laptop is on a newer generation, so most of these have ann.
import server/scenarios {
  Behavior, CommandResult, Peers, run_command, set_peer, set_peer_behavior, start_command, wait,
}
import ./helpers/company { Company }
import ./helpers/operator { quick_cutting_run, write_off_laptop }
import ./helpers/reading { gateways_accepting, is_on, untimed }
import ./helpers/setup { with_company }

with scenarios
with Peers = Company {}

test "a spare route is cut only at the deadline, and a later run restores it" {
  Peers.enroll("ann", is_awake: true)
  Peers.enroll("bo", is_awake: false)
  Peers.enroll("cy", is_awake: false, gateways: ["vpn", "mdm"])
  with_company(2, () => {
    process = start_command("run --deadline 1m --cut-spare-routes")
    wait(55s)
    expect Peers.accepted["wifi"] == [1, 2]
    expect process.wait_for_exit(10s) == 1
    expect untimed(process.stdout()) == """
      wifi accepts generation 2.
        Generation 1 is retired.
        It no longer accepts the token of 1 laptop:
          bo: absent, has another route
      vpn accepts generations 1 and 2.
        Generation 1 is kept alive by 2 laptops:
          bo: absent, no other route
          cy: absent, no other route
      mdm accepts generations 1 and 2.
        Generation 1 is kept alive by 2 laptops:
          bo: absent, no other route
          cy: absent, no other route
      The rotation is unfinished.
      """

    for name in ["bo", "cy"] { Peers.laptops[name].is_awake = true }
    expect run_command("run --deadline 5m").exit_code == 0 and is_on("bo", 2) and is_on("cy", 2)
  })
}

test "a run waits for a laptop whose route was cut, though nothing is left to retire" {
  Peers.accept_everywhere([2])
  Peers.enroll("bo", is_awake: false, generation: 2)
  Peers.laptops["bo"].connected["wifi"] = 1
  with_company(2, () => {
    started = Clock.now()
    expect run_command("run --deadline 1m").exit_code == 0 and Clock.now() - started >= 1m
  })
}

test "no route is cut by an interrupted run, or on the strength of a silent gateway" {
  Peers.enroll("ann", is_awake: true)
  Peers.enroll("bo", is_awake: false)
  with_company(2, () => {
    process = start_command("run --deadline 1m --cut-spare-routes")
    wait(30s)
    if each(true, false) { process.signal(:int) } else { set_peer("vpn", :down) }
    _ = process.wait_for_exit(2m)
    expect Peers.accepted.all((_, accepted) => accepted == [1, 2])
  })
}

test "an order that may still arrive is remembered by the next run" {
  Peers.enroll("ann", is_awake: true)
  Peers.enroll("bo", is_awake: false)
  Peers.enroll("cy", is_awake: false, gateways: ["wifi", "mdm"])
  with_company(2, () => {
    set_peer_behavior("vpn", Behavior { path: "/generations/1", response: :status(500) })
    _ = run_command("run --deadline 20s --cut-spare-routes")

    // The VPN still accepts bo's token, but that isn't a reason to cut his wireless.
    write_off_laptop("cy")
    _ = run_command("run --deadline 20s --cut-spare-routes")
    expect Peers.accepted["wifi"] == [1, 2]
  })
}

test "a laptop that could spare either of two routes is listed under both" {
  Peers.accepted = Map.of_pairs([("wifi", [1, 2]), ("vpn", [1, 2]), ("mdm", [2])])
  Peers.enroll("ann", is_awake: false, generation: 2)
  Peers.enroll("bo", is_awake: false, gateways: ["wifi"])
  Peers.enroll("cy", is_awake: false, gateways: ["vpn"])
  Peers.enroll("di", is_awake: false, gateways: ["wifi", "vpn"])
  for name in ["bo", "cy", "di"] { Peers.link(name, "mdm", 2) }
  with_company(2, () => {
    expect run_command("run --deadline 0s --cut-spare-routes") == CommandResult {
      exit_code: 1,
      stdout: """
        wifi accepts generations 1 and 2.
          Generation 1 is kept alive by 1 laptop:
            bo: absent, no other route
          Generation 1 is also a spare route for 1 laptop:
            di: absent, has another route
        vpn accepts generations 1 and 2.
          Generation 1 is kept alive by 1 laptop:
            cy: absent, no other route
          Generation 1 is also a spare route for 1 laptop:
            di: absent, has another route
        mdm accepts generation 2.
        The rotation is unfinished.

        """,
    }
  })
}

test "spare routes are listed even if no laptop keeps their generation alive" {
  Peers.accept_everywhere([1, 2])
  Peers.enroll("ann", is_awake: false, generation: 2)
  for name in ["cy", "bo", "stolen"] { Peers.enroll(name, is_awake: false) }
  with_company(2, () => {
    write_off_laptop("stolen")
    set_peer_behavior("wifi", Behavior { path: "/generations/1", response: :status(500) })
    expect untimed(run_command("run --deadline 0s --cut-spare-routes").stdout).starts_with("""
      wifi accepts generations 1 and 2.
        Generation 1 may be retired at any moment.
        No laptop keeps generation 1 alive.
        Generation 1 is also a spare route for 2 laptops:
          bo: absent, has another route
          cy: absent, has another route
      vpn accepts
      """)
  })
}

test "no route is cut at a gateway whose new tokens have worked for nobody" {
  Peers.order_delay_ms = 10
  for name in ["ann", "bo", "cy", "di", "ed"] {
    Peers.enroll(name, is_awake: true)
    Peers.laptops[name].fails_at = "vpn"
  }

  with_company(2, () => {
    result = run_command(quick_cutting_run)
    expect gateways_accepting(1) == ["vpn"] and result.exit_code == 1
    why = "its last switch failed: no connection with generation 2 was seen"
    expect untimed(result.stdout) == """
      wifi accepts generation 2.
        Generation 1 is retired.
      vpn accepts generations 1 and 2.
        Generation 1 is kept alive by 5 laptops:
          ann: awake, has another route; {why}
          bo: awake, has another route; {why}
          cy: awake, has another route; {why}
          di: awake, has another route; {why}
          ed: awake, has another route; {why}
        Its spare routes stay, since no laptop is on a newer generation.
      mdm accepts generation 2.
        Generation 1 is retired.
      The rotation is unfinished.
      """
  })
}

test "spare routes stay until some laptop is on a newer generation" {
  Peers.order_delay_ms = 10
  for name in ["ann", "bo"] { Peers.enroll(name, is_awake: false) }
  with_company(2, () => {
    expect untimed(run_command(quick_cutting_run).stdout) == """
      wifi accepts generations 1 and 2.
        Generation 1 is kept alive by 2 laptops:
          ann: absent, has another route
          bo: absent, has another route
        Its spare routes stay, since no laptop is on a newer generation.
      vpn accepts generations 1 and 2.
        Generation 1 is kept alive by 2 laptops:
          ann: absent, has another route
          bo: absent, has another route
        Its spare routes stay, since no laptop is on a newer generation.
      mdm accepts generations 1 and 2.
        Generation 1 is kept alive by 2 laptops:
          ann: absent, no other route
          bo: absent, no other route
      The rotation is unfinished.
      """

    Peers.laptops["ann"].is_awake = true
    expect untimed(run_command(quick_cutting_run).stdout) == """
      wifi accepts generation 2.
        Generation 1 is retired.
        It no longer accepts the token of 1 laptop:
          bo: absent, has another route
      vpn accepts generations 1 and 2.
        Generation 1 is kept alive by 1 laptop:
          bo: absent, no other route
      mdm accepts generations 1 and 2.
        Generation 1 is kept alive by 1 laptop:
          bo: absent, no other route
      The rotation is unfinished.
      """
  })
}
