// Kills, power cuts, lost calls, and commands that run at the same time.
// The fake company checks at every call that nobody is locked out and no gateway is overfull.
import tasks
import server/scenarios { Behavior, Peers, run_command, set_peer_behavior, wait }
import ./helpers/company { Company, gateway_names }
import ./helpers/operator { halt_gateway, quick_cutting_run, quick_run, resume_gateway }
import ./helpers/reading { gateways_accepting, halt_line, is_on }
import ./helpers/setup {
  set_every_service, with_bad_tokens, with_bo_behind, with_company, write_config,
}

with scenarios
with Peers = Company {}

test "whatever fails, nobody is locked out and the next run finishes the job" {
  set_time_limit(300s)
  Peers.enroll("ann", is_awake: true, gateways: ["wifi", "mdm"])
  Peers.enroll("bo", is_awake: false)
  with_company(2, () => {
    _ = simulate(() => run_command("run --deadline 15s --cut-spare-routes"))
    _ = run_command("run --deadline 15s --cut-spare-routes")
    expect Peers.accepted["mdm"] == [1, 2] and is_on("ann", 2)

    Peers.laptops["bo"].is_awake = true
    expect run_command("run --deadline 5m").exit_code == 0 and is_on("bo", 2)
  })
}

test "whatever fails as routes are cut, a laptop keeps one of its two ways to management" {
  set_time_limit(300s)
  Peers.set_gateways(["mdm-1", "mdm-2", "wifi"])
  Peers.accept_everywhere([1, 2])
  Peers.enroll("ann", is_awake: false, Peers.accepted.keys(), generation: 2)
  Peers.enroll("bo", is_awake: false, Peers.accepted.keys())
  with_company(2, () => {
    _ = simulate(() => run_command("run --deadline 0s --cut-spare-routes"))

    // With the order turned round, only the saved records say which of the two was given up.
    write_config(2, gateways: Peers.accepted.keys().reversed())
    _ = run_command("run --deadline 0s --cut-spare-routes")
    expect gateways_accepting(1).size == 2 and Peers.has_route("bo")
  })
}

test "calls that are lost, or carried out late, lock nobody out of a two-step rotation" {
  set_time_limit(300s)
  Peers.accept_everywhere([1, 2])
  Peers.enroll("ann", is_awake: true)
  Peers.enroll("bo", is_awake: false)
  with_company(3, () => {
    set_every_service(:flaky(30))
    simulate(only: [], () => {
      for _ in 0..2 { _ = run_command("run --deadline 1m --cut-spare-routes") }
    })

    set_every_service(:ok)
    Peers.laptops["bo"].is_awake = true
    expect run_command("run --deadline 5m").exit_code == 0 and is_on("ann", 3) and is_on("bo", 3)
  })
}

test "whatever fails, bad tokens halt their gateway, and it can be resumed and finished" {
  set_time_limit(300s)
  for name in gateway_names {
    Peers.accepted[name] = if name == "vpn" { [1, 2] } else { [2] }
  }

  with_bad_tokens(["ann", "bo"], 2, () => {
    for name in ["ann", "bo"] {
      for gateway in ["wifi", "mdm"] { Peers.link(name, gateway, 2) }
    }

    _ = simulate(() => run_command("run --deadline 1s --at-once 1"))
    expect halt_line(run_command(quick_run).stdout, "vpn")
      == "Halted: new tokens were refused for ann, bo"

    for name in ["ann", "bo"] { Peers.laptops[name].fails_at = none }
    resume_gateway("vpn")
    expect run_command(quick_run).exit_code == 0
  })
}

test "a run's own halt, an operator's and a resumption at once lose none of each other's records" {
  set_time_limit(300s)
  Peers.accept_everywhere([1, 2])
  delay = 1ms * each(0, 10, 20, 30)
  with_bad_tokens(["ann"], 1, () => {
    halt_gateway("wifi")
    commands: [Str] = ["run --deadline 20s", "halt mdm --reason audit", "resume wifi"]
    results = simulate(only: [], () => tasks.map(commands, command => {
      if command != commands[0] { wait(delay) }
      run_command(command)
    }))

    expect results.map(result => result.exit_code) == [1, 0, 0]
    report = run_command("status").stdout
    expect gateway_names.filter(name => halt_line(report, name) is not none) == ["vpn", "mdm"]
  })
}

test "whatever fails, retire succeeds only if it's done, and bo keeps one of his two ways in" {
  set_time_limit(300s)
  with_bo_behind(() => {
    result = simulate(() => run_command("retire vpn 1"))
    is_retired = not Peers.accepted["vpn"].has(1)
    expect is_retired or result.exit_code != 0
    if is_retired {
      expect run_command("status").stdout.contains("Generation 1 is retired")
    }

    // The fake company would notice if this locked him out.
    is_wifi_retired = run_command("retire wifi 1").exit_code == 0
    expect (run_command("retire vpn 1").exit_code == 0) != is_wifi_retired
    expect gateways_accepting(1).size == 2 and Peers.has_route("bo")
  })
}

test "an order that's carried out late locks nobody out" {
  with_bo_behind(() => {
    set_peer_behavior("vpn", Behavior { path: "/generations/1", response: :late(1m) })
    expect run_command("retire vpn 1").exit_code == 1
    expect run_command(each("retire wifi 1", quick_cutting_run)).exit_code == 1
    wait(2m)
    expect gateways_accepting(1) == ["wifi", "mdm"]
  })
}

test "two retirements and a run that cuts routes, all at once, take just one of bo's ways in" {
  set_time_limit(300s)
  delay = 1ms * each(0, 5, 10, 20)
  with_bo_behind(() => {
    commands: [Str] = ["run --deadline 0s --cut-spare-routes", "retire vpn 1", "retire wifi 1"]
    results = simulate(only: [], () => tasks.map(commands, command => {
      if command == commands[0] { wait(delay) }
      run_command(command)
    }))

    expect gateways_accepting(1).size == 2 and Peers.has_route("bo")
    for (name, result) in [("vpn", results[1]), ("wifi", results[2])] {
      expect result.exit_code == if Peers.accepted[name].has(1) { 1 } else { 0 }
    }

    expect run_command("status").stdout.count("ordered at") == 1
  })
}

test "a retirement and a write-off at once are both kept, even as the laptop is being switched" {
  set_time_limit(300s)
  delay = 1ms * each(0, 20, 40, 60)
  with_bo_behind(() => {
    Peers.laptops["bo"].is_awake = true
    commands: [Str] = ["run --deadline 20s", "retire vpn 1", "write-off cy --reason sold"]
    results = simulate(only: [], () => tasks.map(commands, command => {
      if command != commands[0] { wait(delay) }
      run_command(command)
    }))

    expect results.map(result => result.exit_code) == [0, 0, 0] and is_on("bo", 2)
    report = run_command("status").stdout
    expect report.count("Generation 1 is retired") == 3 and report.contains("Written off: cy")
  })
}
