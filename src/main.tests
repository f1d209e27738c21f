// These tests run the real main against the fake company, on a simulated network, disk and clock.
import tasks
import time
import server/scenarios {
  Behavior, Peers, checkpoint, read_file, run_command, set_peer_behavior, wait,
}
import ./scenes/helpers/company { Company, gateway_names }
import ./scenes/helpers/operator {
  halt_gateway, quick_cutting_run, quick_run, resume_gateway, write_off_laptop,
}
import ./scenes/helpers/reading { gateways_accepting, halt_line, is_on, listed_keepers }
import ./scenes/helpers/setup {
  set_every_service, spoil_config, with_bad_tokens, with_bo_behind, with_company, write_config,
}

with scenarios
with Peers = Company {}

test "a mistake in the setup is named" {
  (good, bad, message) = each(
    (`"vpn"`, `"wifi"`, "lists wifi twice"),
    (`"vpn"`, `"../vpn"`, "must be letters, digits, - and _"),
    (`"vpn"`, `"dialup"`, "can't use keys/gateway-dialup"),
    (`"management"`, `"wireless"`, "needs a management gateway"),
    ("http", "ftp", "needs an http or https URL"),
  )
  with_company(2, () => {
    spoil_config(good, bad)
    result = run_command("status")
    expect result.exit_code == 2 and result.stderr.contains(message)
  })
}

test "a setup with no way in is refused" {
  Peers.set_gateways(["mdm-1", "mdm-2"])
  with_company(2, () => {
    result = run_command("status")
    expect result.exit_code == 2 and result.stderr.contains("a wireless or remote_access one")
  })
}

test "a command line that makes no sense is refused before any service is called" {
  command = each(
    "run",
    "run --deadline 2020-01-01T00:00:00Z",
    "run --deadline 1m --at-once 0",
    "run --deadline 1m --poll 0s",
    "write-off --reason lost",
    "write-off bo",
    "write-off bo --reason=",
    "halt --reason audit",
    "halt vpn",
    "halt vpn --reason=",
    "halt vpn --reason ' '",
    "halt vpn lan --reason audit",
    "resume",
    "resume vpn",
    "resume lan",
    "release",
    "release wifi",
    "retire",
    "retire vpn",
    "retire lan 1",
    "retire vpn 1.5",
    "retire vpn -1",
    "retire vpn one",
    "retire vpn 1 2",
  )
  with_company(2, () => {
    since = checkpoint()
    expect run_command(command).exit_code == 2
    expect since.outgoing_calls("").is_empty() and read_file("state/records.json") is none
  })
}

test "the help says that a write-off revokes nothing" {
  with_company(2, () => {
    expect run_command(each("--help", "write-off --help")).stdout.contains("nothing is revoked")
  })
}

test "a deadline is a length of time, or a time that's still to come" {
  now = time.parse("2027-03-01T09:00:00Z") else panic("it's a time")
  expect parse_deadline("2d", now) == now + 48h
  expect parse_deadline("2027-03-01T12:00:00+01:00", now) == now + 2h
  expect parse_deadline(each("2026-03-01T12:00:00Z", "-1s", "Friday", ""), now) is none
}

// ## Faults and generated fleets
// The fake company checks at every call that nobody is locked out and no gateway is overfull.

test "whatever fails, nobody is locked out and the next run finishes the job" {
  set_time_limit(300s)
  Peers.enroll("ann", is_awake: true, gateways: ["wifi", "mdm"])
  Peers.enroll("bo", is_awake: false)
  with_company(2, () => {
    _ = simulate(() => run_command("run --deadline 15s --cut-spare-routes"))
    _ = run_command("run --deadline 15s --cut-spare-routes")
    expect Peers.accepted["mdm"] == [1, 2] and is_on("ann", 2)

    Peers.laptops["bo"].is_awake = true
    expect run_command("run --deadline 5m").exit_code == 0 and is_on("bo", 2)
  })
}

test "whatever fails as routes are cut, a laptop keeps one of its two ways to management" {
  set_time_limit(300s)
  Peers.set_gateways(["mdm-1", "mdm-2", "wifi"])
  Peers.accept_everywhere([1, 2])
  Peers.enroll("ann", is_awake: false, Peers.accepted.keys(), generation: 2)
  Peers.enroll("bo", is_awake: false, Peers.accepted.keys())
  with_company(2, () => {
    _ = simulate(() => run_command("run --deadline 0s --cut-spare-routes"))

    // With the order turned round, only the saved records say which of the two was given up.
    write_config(2, gateways: Peers.accepted.keys().reversed())
    _ = run_command("run --deadline 0s --cut-spare-routes")
    expect gateways_accepting(1).size == 2 and Peers.has_route("bo")
  })
}

test "calls that are lost, or carried out late, lock nobody out of a two-step rotation" {
  set_time_limit(300s)
  Peers.accept_everywhere([1, 2])
  Peers.enroll("ann", is_awake: true)
  Peers.enroll("bo", is_awake: false)
  with_company(3, () => {
    set_every_service(:flaky(30))
    simulate(only: [], () => {
      for _ in 0..2 { _ = run_command("run --deadline 1m --cut-spare-routes") }
    })

    set_every_service(:ok)
    Peers.laptops["bo"].is_awake = true
    expect run_command("run --deadline 5m").exit_code == 0 and is_on("ann", 3) and is_on("bo", 3)
  })
}

test "whatever fails, bad tokens halt their gateway, and it can be resumed and finished" {
  set_time_limit(300s)
  for name in gateway_names {
    Peers.accepted[name] = if name == "vpn" { [1, 2] } else { [2] }
  }

  with_bad_tokens(["ann", "bo"], 2, () => {
    for name in ["ann", "bo"] {
      for gateway in ["wifi", "mdm"] { Peers.link(name, gateway, 2) }
    }

    _ = simulate(() => run_command("run --deadline 1s --at-once 1"))
    expect halt_line(run_command(quick_run).stdout, "vpn")
      == "Halted: new tokens were refused for ann, bo"

    for name in ["ann", "bo"] { Peers.laptops[name].fails_at = none }
    resume_gateway("vpn")
    expect run_command(quick_run).exit_code == 0
  })
}

test "a run's own halt, an operator's and a resumption at once lose none of each other's records" {
  set_time_limit(300s)
  Peers.accept_everywhere([1, 2])
  delay = 1ms * each(0, 10, 20, 30)
  with_bad_tokens(["ann"], 1, () => {
    halt_gateway("wifi")
    commands: [Str] = ["run --deadline 20s", "halt mdm --reason audit", "resume wifi"]
    results = simulate(only: [], () => tasks.map(commands, command => {
      if command != commands[0] { wait(delay) }
      run_command(command)
    }))

    expect results.map(result => result.exit_code) == [1, 0, 0]
    report = run_command("status").stdout
    expect gateway_names.filter(name => halt_line(report, name) is not none) == ["vpn", "mdm"]
  })
}

test "whatever fails, retire succeeds only if it's done, and bo keeps one of his two ways in" {
  set_time_limit(300s)
  with_bo_behind(() => {
    result = simulate(() => run_command("retire vpn 1"))
    is_retired = not Peers.accepted["vpn"].has(1)
    expect is_retired or result.exit_code != 0
    if is_retired {
      expect run_command("status").stdout.contains("Generation 1 is retired")
    }

    // The fake company would notice if this locked him out.
    is_wifi_retired = run_command("retire wifi 1").exit_code == 0
    expect (run_command("retire vpn 1").exit_code == 0) != is_wifi_retired
    expect gateways_accepting(1).size == 2 and Peers.has_route("bo")
  })
}

test "an order that's carried out late locks nobody out" {
  with_bo_behind(() => {
    set_peer_behavior("vpn", Behavior { path: "/generations/1", response: :late(1m) })
    expect run_command("retire vpn 1").exit_code == 1
    expect run_command(each("retire wifi 1", quick_cutting_run)).exit_code == 1
    wait(2m)
    expect gateways_accepting(1) == ["wifi", "mdm"]
  })
}

test "two retirements and a run that cuts routes, all at once, take just one of bo's ways in" {
  set_time_limit(300s)
  delay = 1ms * each(0, 5, 10, 20)
  with_bo_behind(() => {
    commands: [Str] = ["run --deadline 0s --cut-spare-routes", "retire vpn 1", "retire wifi 1"]
    results = simulate(only: [], () => tasks.map(commands, command => {
      if command == commands[0] { wait(delay) }
      run_command(command)
    }))

    expect gateways_accepting(1).size == 2 and Peers.has_route("bo")
    for (name, result) in [("vpn", results[1]), ("wifi", results[2])] {
      expect result.exit_code == if Peers.accepted[name].has(1) { 1 } else { 0 }
    }

    expect run_command("status").stdout.count("ordered at") == 1
  })
}

test "a retirement and a write-off at once are both kept, even as the laptop is being switched" {
  set_time_limit(300s)
  delay = 1ms * each(0, 20, 40, 60)
  with_bo_behind(() => {
    Peers.laptops["bo"].is_awake = true
    commands: [Str] = ["run --deadline 20s", "retire vpn 1", "write-off cy --reason sold"]
    results = simulate(only: [], () => tasks.map(commands, command => {
      if command != commands[0] { wait(delay) }
      run_command(command)
    }))

    expect results.map(result => result.exit_code) == [0, 0, 0] and is_on("bo", 2)
    report = run_command("status").stdout
    expect report.count("Generation 1 is retired") == 3 and report.contains("Written off: cy")
  })
}

table Links | gateways: List<Text> {
  office    | ["wifi", "mdm"]
  remote    | ["vpn", "mdm"]
  both      | ["wifi", "vpn", "mdm"]
}

type OrderCount = Int where 0 <= it <= 12
data Sample { links: Links, is_behind: Bool, orders: OrderCount, is_written_off: Bool }
type Samples = List<Sample> where it.size <= 5

test "the report matches what the company really has" (samples: Samples, cuts: Bool) {
  set_time_limit(300s)
  Peers.accept_everywhere([1, 2])
  for index, sample in samples {
    Peers.enroll(
      "l{index}",
      sample.orders > 0,
      sample.links.gateways,
      if sample.is_behind { 1 } else { 2 },
    )
    Peers.laptops["l{index}"].orders_left = sample.orders
  }

  with_company(3, () => {
    for index, sample in samples {
      if sample.is_written_off { write_off_laptop("l{index}") }
    }

    result =
      run_command(if cuts { "run --deadline 1m --cut-spare-routes" } else { "run --deadline 1m" })
    expect (result.exit_code == 0) == Peers.accepted.all((_, accepted) => accepted == [3])
    for gateway, other in Map.of_pairs([("wifi", "vpn"), ("vpn", "wifi"), ("mdm", "none")]) {
      for generation in 1..=2 {
        may_cut = cuts and Peers.has_moved_on(gateway, generation)
        keepers = Peers.laptops.keys().filter(name => {
          Peers.can_use(name, gateway)
            and Peers.laptops[name].connected[gateway] == generation
            and not Peers.written_off.has(name)
            and not (may_cut and Peers.can_use(name, other) and Peers.can_use(name, "mdm"))
        })

        expect listed_keepers(result.stdout, gateway, generation) == keepers

        // Nothing that could have been retired is still accepted.
        if Peers.accepted[gateway] is [older, _] and older == generation {
          expect not keepers.is_empty()
        }
      }
    }
  })
}
