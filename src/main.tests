// These tests run the real main against the fake company, on a simulated network, disk and clock.
import server/scenarios {
  Behavior, CommandResult, Peers, check_all_or_nothing, check_concurrent, checkpoint, read_file,
  start_command, wait, peer_address, remove_file, run_command, set_peer, set_peer_behavior,
  write_file,
}
import ./company { Company, config_text, gateway_names }

with scenarios
with Peers = Company {}

fn with_company(new_generation: Int, scene: fn()) {
  scenarios.run(main, autostart: false, () => {
    names = Peers.accepted.keys()
    write_file("rotation.json", config_text(new_generation, names))
    write_file("keys/server", "key-of-server\n")
    for name in names { write_file("keys/gateway-{name}", "key-of-{name}\n") }
    scene()
  })
}

// ## Status

test "status lists who keeps each old generation alive" {
  Peers.enroll("cy", is_awake: false, gateways: ["wifi", "mdm"])
  Peers.enroll("bo", is_awake: true)
  Peers.accepted["wifi"] = [0, 1]
  Peers.accepted["mdm"] = [1, 2]
  with_company(2, () => {
    expect run_command("status") == CommandResult {
      exit_code: 1,
      stdout: """
        wifi accepts generations 0 and 1.
          Generation 2 has no room until generation 0 is retired.
          No laptop keeps generation 0 alive.
          Generation 1 is kept alive by 2 laptops:
            bo: awake, has another route
            cy: absent, no other route
        vpn accepts generation 1.
          Generation 2 hasn't been added.
          Generation 1 is kept alive by 1 laptop:
            bo: awake, has another route
        mdm accepts generations 1 and 2.
          Generation 1 is kept alive by 2 laptops:
            bo: awake, no other route
            cy: absent, no other route
        The rotation is unfinished.

        """,
    }
  })
}

test "a service that doesn't answer is never taken for good news" {
  Peers.enroll("bo", is_awake: true)
  with_company(1, () => {
    expect run_command("status").exit_code == 0
    set_peer("vpn", :down)
    silent_gateway = run_command("status")
    expect silent_gateway.exit_code == 1 and silent_gateway.stdout.contains("vpn didn't answer.\n")

    write_file("rotation.json", config_text(2))
    set_peer("server", :stall)
    expect run_command("status").stdout.contains("bo: not known to be awake, no other route\n")
  })
}

test "a refusal is logged with its status" {
  Peers.enroll("ann", is_awake: true)
  with_company(2, () => {
    write_file("keys/gateway-vpn", "wrong")
    set_peer_behavior("server", Behavior { path: "/install", response: :status(403) })
    result = run_command("run --deadline 20s")
    expect result.stderr.count("vpn: the peer refused it: 401\n") == 2
    expect result.stdout.contains("its last switch failed: the peer refused it: 403\n")
  })
}

test "a write-off isn't called a mistake while a gateway that might know the laptop is silent" {
  with_company(2, () => {
    write_off_laptop("cy")
    set_peer("vpn", :down)
    expect run_command("status").stdout.contains("Written off: cy: lost\n")
  })
}

test "a survey that can't be trusted counts as no answer" {
  body = each(
    `{"gateway": "wifi", "generations": [1], "laptops": {}}`,
    `{"gateway": "vpn", "generations": [1]}`,
    `{"gateway": "vpn", "generations": [1], "laptops": null}`,
    `{"gateway": "vpn", "generations": [1, 1], "laptops": {}}`,
    `{"gateway": "vpn", "generations": [1, 2, 3], "laptops": {}}`,
  )
  with_company(1, () => {
    set_peer_behavior("vpn", Behavior { body })
    expect run_command("status").stdout.contains("vpn didn't answer.\n")
  })
}

test "a laptop's name can't forge a line of the report" {
  Peers.enroll("x\nEvery old generation is retired.", is_awake: false)
  with_company(2, () => {
    expect not run_command("status").stdout.contains("\nEvery old")
  })
}

test "a mistake in the setup is named" {
  (good, bad, message) = each(
    (`"vpn"`, `"wifi"`, "lists wifi twice"),
    (`"vpn"`, `"../vpn"`, "must be letters, digits, - and _"),
    (`"vpn"`, `"dialup"`, "can't use keys/gateway-dialup"),
    (`"management"`, `"wireless"`, "needs a management gateway"),
    ("http", "ftp", "needs an http or https URL"),
  )
  with_company(2, () => {
    write_file("rotation.json", config_text(2).replace(good, bad))
    result = run_command("status")
    expect result.exit_code == 2 and result.stderr.contains(message)
  })
}

// ## Write-offs

test "a laptop that's written off keeps nothing alive, until it's reinstated" {
  Peers.enroll("bo", is_awake: false)
  with_company(2, () => {
    before = run_command("status")
    expect run_command("write-off bo b0 --reason stolen") == CommandResult {}
    report = run_command("status").stdout
    expect not report.contains("kept alive")
    expect report.contains("Written off: bo: stolen\n")
    expect report.contains("Written off: b0: stolen (no gateway has listed this laptop)\n")

    expect run_command("reinstate bo cy")
      == CommandResult { exit_code: 2, stderr: "rotate: cy isn't written off\n" }
    expect run_command("reinstate bo b0") == CommandResult {}
    expect run_command("status") == before
  })
}

test "damaged records are refused, and not overwritten" {
  with_company(2, () => {
    write_file("state/records.json", "\{")
    result = run_command(each("status", "write-off bo --reason lost", "reinstate bo"))
    expect result.exit_code == 3 and result.stderr.contains("state/records.json is damaged")
    expect read_file("state/records.json") == "\{"
  })
}

test "two write-offs at once are both kept" {
  with_company(
    2,
    () => check_concurrent("write-off ann --reason lost", "write-off bo --reason sold"),
  )
}

test "whatever fails, a write-off is saved whole or not at all" {
  with_company(2, () => check_all_or_nothing("write-off ann bo --reason lost", reads: ["status"]))
}

// ## Adding and retiring generations

// Returns the report without the times of the retirements.
fn untimed(report: Str) -> Text {
  report.lines()
    .map(line => if line.cut_text(" (ordered at") is (start, some(_)) {
      "{start}."
    } else {
      "{line}"
    })
    .join("\n")
}

fn write_off_laptop(name: Str) {
  Peers.written_off.add(name)
  expect run_command("write-off {name} --reason lost") == CommandResult {}
}

fn reinstate_laptop(name: Str) {
  expect run_command("reinstate {name}") == CommandResult {}
  Peers.written_off.swap_remove(name)
}

test "an absent laptop keeps its own generations alive, and the others are retired" {
  Peers.enroll("cy", is_awake: false, gateways: ["wifi", "mdm"])
  with_company(2, () => {
    started = Clock.now()
    result = run_command("run --deadline 1m")
    expect 1m <= Clock.now() - started < 65s
    expect result.exit_code == 1
    expect untimed(result.stdout) == """
      wifi accepts generations 1 and 2.
        Generation 1 is kept alive by 1 laptop:
          cy: absent, no other route
      vpn accepts generation 2.
        Generation 1 is retired.
      mdm accepts generations 1 and 2.
        Generation 1 is kept alive by 1 laptop:
          cy: absent, no other route
      The rotation is unfinished.
      """
    expect run_command("status").stdout == result.stdout
  })
}

test "a write-off lets a waiting run finish" {
  Peers.enroll("cy", is_awake: false)
  with_company(2, () => {
    process = start_command("run --deadline 8h")
    wait(1m)
    expect run_command("run --deadline 1m")
      == CommandResult { exit_code: 2, stderr: "rotate: another run is using this folder\n" }
    write_off_laptop("cy")
    expect process.wait_for_exit(20s) == 0
    expect Peers.accepted.all((_, accepted) => accepted == [2])
    expect untimed(process.stdout()) == """
      wifi accepts generation 2.
        Generation 1 is retired.
      vpn accepts generation 2.
        Generation 1 is retired.
      mdm accepts generation 2.
        Generation 1 is retired.
      Written off: cy: lost
      Every old generation is retired.
      """
  })
}

test "a laptop that was reinstated since the last poll isn't locked out" {
  for name in gateway_names { Peers.accepted[name] = [1, 2] }
  Peers.enroll("cy", is_awake: false)
  with_company(2, () => {
    write_off_laptop("cy")

    // The run reads the write-off at once, and decides when the gateways answer, before it polls.
    for name in gateway_names {
      set_peer_behavior(name, Behavior { path: "/status", delay: 5s })
    }

    process = start_command("run --deadline 1m --poll 30s")
    wait(2s)
    reinstate_laptop("cy")
    expect process.wait_for_exit(2m) == 1
    expect Peers.accepted.all((_, accepted) => accepted == [1, 2])
    expect not process.stdout().contains("Written off")
  })
}

test "a full gateway gets the new generation once it has room, and a later one is left alone" {
  Peers.accepted = Map.of_pairs([("wifi", [1, 2]), ("vpn", [1, 4]), ("mdm", [1, 2])])
  Peers.enroll("cy", is_awake: false, gateways: ["vpn", "mdm"])
  with_company(3, () => {
    report = run_command("run --deadline 1m").stdout
    expect Peers.accepted == Map.of_pairs([("wifi", [3]), ("vpn", [1, 4]), ("mdm", [1, 2])])
    expect report.contains("already past generation 3") and report.contains("has no room")
  })
}

test "a gateway that is past the new generation is left alone, even if it has room" {
  accepted = each<List<Int>>([3], [1, 3], [2, 3])
  for name in gateway_names { Peers.accepted[name] = accepted }
  Peers.enroll("ann", is_awake: true, generation: accepted[0])
  with_company(2, () => {
    since = checkpoint()
    result = run_command("run --deadline 20s --cut-spare-routes")
    expect result.exit_code == 1 and result.stdout.count("already past generation 2") == 3
    expect since.outgoing_calls(each("PUT", "DELETE", "POST")).is_empty()
  })
}

test "a retirement that the gateway hasn't carried out isn't reported as done" {
  with_company(2, () => {
    set_peer_behavior("vpn", Behavior { path: "/generations/1", response: :status(500) })
    result = run_command("run --deadline 1m")
    expect result.exit_code == 1
    expect result.stdout.contains(
      "vpn accepts generations 1 and 2.\n  Generation 1 may be retired at"
    )
  })
}

test "a gateway that has stopped answering is reported as it last was, and the run is unfinished" {
  Peers.enroll("cy", is_awake: false, gateways: ["wifi", "mdm"])
  with_company(2, () => {
    process = start_command("run --deadline 2m")
    wait(30s)
    set_peer("vpn", :down)
    wait(30s)
    write_off_laptop("cy")
    expect process.wait_for_exit(2m) == 1
    expect process.stdout().contains(
      "vpn didn't answer. When it last did, it accepted generation 2.\n  Generation 1 is retired"
    )
    expect process.stdout().ends_with("The rotation is unfinished.\n")
    expect Peers.accepted.all((_, accepted) => accepted == [2])
  })
}

test "the report lists the retirements of earlier rotations too" {
  with_company(2, () => {
    expect run_command("run --deadline 1m").exit_code == 0
    write_file("rotation.json", config_text(3))
    expect untimed(run_command("run --deadline 1m").stdout).starts_with(
      "wifi accepts generation 3.\n  Generation 1 is retired.\n  Generation 2 is retired.\nvpn"
    )
  })
}

test "Ctrl-C prints the report" {
  Peers.enroll("cy", is_awake: false)
  with_company(2, () => {
    process = start_command("run --deadline 8h")
    wait(1m)
    process.signal(:int)
    expect process.wait_for_exit(5s) == 130
    expect process.stdout() == run_command("status").stdout
  })
}

test "a deadline is a length of time, or a time that's still to come" {
  now = time.parse("2027-03-01T09:00:00Z") else panic("it's a time")
  expect parse_deadline("2d", now) == now + 48h
  expect parse_deadline("2027-03-01T12:00:00+01:00", now) == now + 2h
  expect parse_deadline(each("2026-03-01T12:00:00Z", "-1s", "Friday", ""), now) is none
}

// ## Switching laptops

fn is_on(name: Str, generation: Int) -> Bool {
  Peers.laptops[name].connected.all(
    (gateway, used) => used == generation and Peers.can_use(name, gateway)
  )
}

test "laptops are switched as they wake, and the run ends when the last one has" {
  Peers.enroll("ann", is_awake: true)
  Peers.enroll("Bo's Mac/..&#", is_awake: false, gateways: ["vpn", "mdm"])
  with_company(2, () => {
    process = start_command("run --deadline 8h")
    wait(2m)
    expect is_on("ann", 2) and Peers.accepted["wifi"] == [2] and Peers.accepted["vpn"] == [1, 2]

    Peers.laptops["Bo's Mac/..&#"].is_awake = true
    expect process.wait_for_exit(30s) == 0
    expect is_on("Bo's Mac/..&#", 2)
    expect untimed(process.stdout()) == """
      wifi accepts generation 2.
        Generation 1 is retired.
      vpn accepts generation 2.
        Generation 1 is retired.
      mdm accepts generation 2.
        Generation 1 is retired.
      Every old generation is retired.
      """
  })
}

test "a laptop may fall asleep at any step, and finish when it next wakes" {
  Peers.enroll("ann", is_awake: true)
  orders = each(1..6)
  Peers.laptops["ann"].orders_left = orders
  with_company(2, () => {
    report = run_command("run --deadline 1m").stdout
    for index, gateway in gateway_names {
      expect Peers.accepted[gateway].has(1) == (orders < 2 * (index + 1))
    }

    expect report.contains("ann: absent")
    Peers.laptops["ann"].is_awake = true
    Peers.laptops["ann"].orders_left = none
    expect run_command("run --deadline 1m").exit_code == 0 and is_on("ann", 2)
  })
}

test "a laptop whose new token doesn't work stays on the old one, and the report says why" {
  Peers.enroll("ann", is_awake: true)
  Peers.laptops["ann"].fails_at = "wifi"
  with_company(2, () => {
    result = run_command("run --deadline 2m")
    expect Peers.accepted == Map.of_pairs([("wifi", [1, 2]), ("vpn", [2]), ("mdm", [2])])
    expect result.stdout.contains(
      "ann: awake, has another route; its last switch failed: no connection with generation 2 was seen\n"
    )
    expect result.stderr.count("couldn't switch ann") == 1
  })
}

test "laptops that are two generations behind get there in two steps" {
  for name in gateway_names { Peers.accepted[name] = [1, 2] }
  Peers.enroll("ann", is_awake: true)
  Peers.enroll("bo", is_awake: true, generation: 2)
  with_company(3, () => {
    expect run_command("run --deadline 5m").exit_code == 0
    expect is_on("ann", 3) and is_on("bo", 3)
  })
}

test "a laptop that's written off is given no new token" {
  Peers.enroll("stolen", is_awake: true)
  Peers.enroll("bo", is_awake: false)
  with_company(2, () => {
    write_off_laptop("stolen")
    expect run_command("run --deadline 1m").exit_code == 1
    expect Peers.laptops["stolen"].tokens.size == 3
  })
}

test "many laptops are switched at once, and a gateway that hangs holds up no other" {
  for number in 0..20 { Peers.enroll("laptop-{number}", is_awake: true) }
  with_company(2, () => {
    set_peer("wifi", :stall)

    // One at a time, these laptops would take 80 s.
    _ = start_command("run --deadline 1h")
    wait(25s)
    expect Peers.accepted == Map.of_pairs([("wifi", [1]), ("vpn", [2]), ("mdm", [2])])
  })
}

test "--at-once is how many laptops are switched at the same time" {
  (option, at_once) = each(("--at-once 1", 1), ("--at-once 5", 5), ("", 64), ("--at-once 70", 70))
  for name in gateway_names { Peers.accepted[name] = [1, 2] }
  for number in 0..at_once + 3 { Peers.enroll("laptop-{number}", is_awake: true) }
  with_company(2, () => {
    // No switch ends within the ten seconds that a call has, so this counts those that overlap.
    set_peer_behavior("server", Behavior { path: "/install", response: :stall })
    since = checkpoint()
    _ = run_command("run --deadline 9s --poll 1s {option}")
    expect since.outgoing_calls("POST /install").size == at_once
  })
}

test "one at a time, every laptop still gets its turn, even behind one that keeps failing" {
  for name in ["ann", "bo", "cy"] { Peers.enroll(name, is_awake: true) }
  failing = each("ann", "bo", "cy")
  Peers.laptops[failing].fails_at = "wifi"
  with_company(2, () => {
    expect run_command("run --deadline 1m --at-once 1").exit_code == 1
    expect Peers.laptops.all((name, _) => is_on(name, 2) == (name != failing))
  })
}

test "--poll is how often each service is asked, and doesn't move the deadline" {
  (option, polls) = each(("--poll 2s", 29), ("", 12), ("--poll 25s", 3), ("--poll 1h", 1))
  for name in gateway_names { Peers.accepted[name] = [1, 2] }
  Peers.enroll("cy", is_awake: false)
  with_company(2, () => {
    (since, started) = (checkpoint(), Clock.now())
    _ = run_command("run --deadline 58s {option}")
    expect 58s <= Clock.now() - started < 59s

    // Each is asked once more for the report.
    expect since.outgoing_calls("GET /awake").size == polls + 1
    expect since.outgoing_calls("GET /status").size == 3 * (polls + 1)
  })
}

test "a command line that makes no sense is refused before any service is called" {
  command = each(
    "run",
    "run --deadline 2020-01-01T00:00:00Z",
    "run --deadline 1m --at-once 0",
    "run --deadline 1m --poll 0s",
    "write-off --reason lost",
    "write-off bo",
    "write-off bo --reason=",
  )
  with_company(2, () => {
    since = checkpoint()
    expect run_command(command).exit_code == 2
    expect since.outgoing_calls("").is_empty() and read_file("state/records.json") is none
  })
}

test "no token or key is printed or saved" {
  Peers.enroll("ann", is_awake: true)
  Peers.laptops["ann"].tokens.retain((held, _) => held.0 != "wifi")
  with_company(2, () => {
    result = run_command("run --deadline 1m")
    expect result.stdout.contains("its last switch failed")
    for text in [
      result.stdout,
      result.stderr,
      read_file("state/records.json") else panic("it's saved"),
    ] {
      expect not text.contains("secret-") and not text.contains("key-of-")
    }
  })
}

// ## Cutting spare routes

test "a spare route is cut only at the deadline, and a later run restores it" {
  Peers.enroll("bo", is_awake: false)
  Peers.enroll("cy", is_awake: false, gateways: ["vpn", "mdm"])
  with_company(2, () => {
    process = start_command("run --deadline 1m --cut-spare-routes")
    wait(55s)
    expect Peers.accepted["wifi"] == [1, 2]
    expect process.wait_for_exit(10s) == 1
    expect untimed(process.stdout()) == """
      wifi accepts generation 2.
        Generation 1 is retired.
        It no longer accepts the token of 1 laptop:
          bo: absent, has another route
      vpn accepts generations 1 and 2.
        Generation 1 is kept alive by 2 laptops:
          bo: absent, no other route
          cy: absent, no other route
      mdm accepts generations 1 and 2.
        Generation 1 is kept alive by 2 laptops:
          bo: absent, no other route
          cy: absent, no other route
      The rotation is unfinished.
      """

    for name in ["bo", "cy"] { Peers.laptops[name].is_awake = true }
    expect run_command("run --deadline 5m").exit_code == 0 and is_on("bo", 2) and is_on("cy", 2)
  })
}

test "a run waits for a laptop whose route was cut, though nothing is left to retire" {
  for name in gateway_names { Peers.accepted[name] = [2] }
  Peers.enroll("bo", is_awake: false, generation: 2)
  Peers.laptops["bo"].connected["wifi"] = 1
  with_company(2, () => {
    started = Clock.now()
    expect run_command("run --deadline 1m").exit_code == 0 and Clock.now() - started >= 1m
  })
}

test "no route is cut by an interrupted run, or on the strength of a silent gateway" {
  Peers.enroll("bo", is_awake: false)
  with_company(2, () => {
    process = start_command("run --deadline 1m --cut-spare-routes")
    wait(30s)
    if each(true, false) { process.signal(:int) } else { set_peer("vpn", :down) }
    _ = process.wait_for_exit(2m)
    expect Peers.accepted.all((_, accepted) => accepted == [1, 2])
  })
}

test "an order that may still arrive is remembered by the next run" {
  Peers.enroll("bo", is_awake: false)
  Peers.enroll("cy", is_awake: false, gateways: ["wifi", "mdm"])
  with_company(2, () => {
    set_peer_behavior("vpn", Behavior { path: "/generations/1", response: :status(500) })
    _ = run_command("run --deadline 20s --cut-spare-routes")

    // The VPN still accepts bo's token, but that isn't a reason to cut his wireless.
    write_off_laptop("cy")
    _ = run_command("run --deadline 20s --cut-spare-routes")
    expect Peers.accepted["wifi"] == [1, 2]
  })
}

// ## Several gateways of each role

const two_of_each: List<Text> = ["wifi-1", "mdm-1", "vpn-1", "wifi-2", "mdm-2", "vpn-2"]

fn gateways_accepting(generation: Int) -> List<Text> {
  Peers.accepted.keys().filter(name => Peers.accepted[name].has(generation))
}

test "a laptop is switched at each of its gateways, and keeps alive only those" {
  Peers.set_gateways(two_of_each)
  Peers.enroll("ann", is_awake: true, two_of_each)
  Peers.enroll("cy", is_awake: false, ["wifi-2", "mdm-1"])
  with_company(2, () => {
    expect run_command("run --deadline 1m").exit_code == 1 and is_on("ann", 2)
    expect gateways_accepting(1) == ["mdm-1", "wifi-2"]

    Peers.laptops["cy"].is_awake = true
    expect run_command("run --deadline 1m").exit_code == 0 and is_on("cy", 2)
  })
}

test "spare routes are cut in the operator's order, down to one way in and one to management" {
  (names, kept) = each<(List<Text>, List<Text>)>(
    (two_of_each, ["mdm-2", "vpn-2"]),
    (two_of_each.reversed(), ["mdm-1", "wifi-1"]),
  )
  Peers.set_gateways(names)
  Peers.enroll("bo", is_awake: false, names)
  with_company(2, () => {
    expect run_command("run --deadline 20s --cut-spare-routes").exit_code == 1
    expect gateways_accepting(1) == kept

    // What's left is enough to bring the rest back.
    Peers.laptops["bo"].is_awake = true
    expect run_command("run --deadline 5m").exit_code == 0 and is_on("bo", 2)
  })
}

test "a second gateway is no spare route for a laptop that it doesn't let through" {
  Peers.set_gateways(["wifi-1", "mdm-1", "wifi-2", "mdm-2"])
  Peers.enroll("bo", is_awake: false, ["wifi-1", "mdm-1"])
  Peers.enroll("cy", is_awake: false, ["wifi-2", "mdm-2"])
  with_company(2, () => {
    report = run_command("run --deadline 20s --cut-spare-routes").stdout
    expect gateways_accepting(1).size == 4 and report.count("absent, no other route") == 4
  })
}

// ## Faults and generated fleets
// The fake company checks at every call that nobody is locked out and no gateway is overfull.

test "whatever fails, nobody is locked out and the next run finishes the job" {
  set_time_limit(300s)
  Peers.enroll("ann", is_awake: true, gateways: ["wifi", "mdm"])
  Peers.enroll("bo", is_awake: false)
  with_company(2, () => {
    _ = simulate(() => run_command("run --deadline 15s --cut-spare-routes"))
    _ = run_command("run --deadline 15s --cut-spare-routes")
    expect Peers.accepted["mdm"] == [1, 2] and is_on("ann", 2)

    Peers.laptops["bo"].is_awake = true
    expect run_command("run --deadline 5m").exit_code == 0 and is_on("bo", 2)
  })
}

test "whatever fails as routes are cut, a laptop keeps one of its two ways to management" {
  set_time_limit(300s)
  Peers.set_gateways(["mdm-1", "mdm-2", "wifi"])
  for name in Peers.accepted.keys() { Peers.accepted[name] = [1, 2] }
  Peers.enroll("bo", is_awake: false, Peers.accepted.keys())
  with_company(2, () => {
    _ = simulate(() => run_command("run --deadline 0s --cut-spare-routes"))

    // With the order turned round, only the saved records say which of the two was given up.
    write_file("rotation.json", config_text(2, Peers.accepted.keys().reversed()))
    _ = run_command("run --deadline 0s --cut-spare-routes")
    expect gateways_accepting(1).size == 2 and Peers.has_route("bo")
  })
}

test "calls that are lost, or carried out late, lock nobody out of a two-step rotation" {
  set_time_limit(300s)
  for name in gateway_names { Peers.accepted[name] = [1, 2] }
  Peers.enroll("ann", is_awake: true)
  Peers.enroll("bo", is_awake: false)
  with_company(3, () => {
    for name in gateway_names + ["server"] { set_peer(name, :flaky(30)) }
    simulate(only: [], () => {
      for _ in 0..2 { _ = run_command("run --deadline 1m --cut-spare-routes") }
    })

    for name in gateway_names + ["server"] { set_peer(name, :ok) }
    Peers.laptops["bo"].is_awake = true
    expect run_command("run --deadline 5m").exit_code == 0 and is_on("ann", 3) and is_on("bo", 3)
  })
}

table Links | gateways: List<Text> {
  office    | ["wifi", "mdm"]
  remote    | ["vpn", "mdm"]
  both      | ["wifi", "vpn", "mdm"]
}

type OrderCount = Int where 0 <= it <= 12
data Sample { links: Links, is_behind: Bool, orders: OrderCount, is_written_off: Bool }
type Samples = List<Sample> where it.size <= 5

// Returns the laptops that the report lists under this gateway's generation.
fn listed_keepers(report: Str, gateway: Str, generation: Int) -> List<Text> {
  var names = List<Text>(), section = "", heading = ""
  for line in report.lines() {
    if not line.starts_with(" ") {
      section = line
    } else if not line.starts_with("    ") {
      heading = line
    } else if section.starts_with("{gateway} ")
        and heading.starts_with("  Generation {generation} is kept") {
      names.push(line.trim().cut(':').0)
    }
  }

  names
}

test "the report matches what the company really has" (samples: Samples, cuts: Bool) {
  set_time_limit(300s)
  for name in gateway_names { Peers.accepted[name] = [1, 2] }
  for index, sample in samples {
    Peers.enroll(
      "l{index}",
      sample.orders > 0,
      sample.links.gateways,
      if sample.is_behind { 1 } else { 2 },
    )
    Peers.laptops["l{index}"].orders_left = sample.orders
  }

  with_company(3, () => {
    for index, sample in samples {
      if sample.is_written_off { write_off_laptop("l{index}") }
    }

    result =
      run_command(if cuts { "run --deadline 1m --cut-spare-routes" } else { "run --deadline 1m" })
    expect (result.exit_code == 0) == Peers.accepted.all((_, accepted) => accepted == [3])
    for gateway, other in Map.of_pairs([("wifi", "vpn"), ("vpn", "wifi"), ("mdm", "none")]) {
      for generation in 1..=2 {
        keepers = Peers.laptops.keys().filter(name => {
          Peers.can_use(name, gateway)
            and Peers.laptops[name].connected[gateway] == generation
            and not Peers.written_off.has(name)
            and not (cuts and Peers.can_use(name, other) and Peers.can_use(name, "mdm"))
        })

        expect listed_keepers(result.stdout, gateway, generation) == keepers

        // Nothing that could have been retired is still accepted.
        if Peers.accepted[gateway] is [older, _] and older == generation {
          expect not keepers.is_empty()
        }
      }
    }
  })
}
