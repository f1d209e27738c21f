// When switches begin, in what order, and how many at once.
import random
import server/scenarios {
  Behavior, Peers, checkpoint, run_command, set_peer, set_peer_behavior, start_command, wait,
}
import ./helpers/company { Company, gateway_names }
import ./helpers/operator { write_off_laptop }
import ./helpers/reading { gateways_accepting, is_on, switched_at }
import ./helpers/setup { pick, set_every_gateway, with_company }

with scenarios
with Peers = Company {}

test "a run that's shorter than one poll switches a laptop that's awake" {
  Peers.order_delay_ms = 10
  Peers.enroll("ann", is_awake: true)
  with_company(2, () => {
    expect run_command("run --deadline 3s").exit_code == 0
    expect is_on("ann", 2) and gateways_accepting(1).is_empty()
  })
}

test "a gateway's first answer starts its switches, even if the server has stopped listing" {
  Peers.accept_everywhere([1, 2])
  Peers.enroll("ann", is_awake: true)
  with_company(2, () => {
    set_peer("vpn", :down)
    _ = start_command("run --deadline 8h --poll 10m")
    wait(5m)
    set_peer_behavior("server", Behavior { path: "/awake", response: :status(500) })
    set_peer("vpn", :ok)
    wait(6m)
    expect is_on("ann", 2)
  })
}

test "a gateway that's back from an outage doesn't wait for another poll either" {
  Peers.accept_everywhere([1, 2])
  Peers.enroll("ann", is_awake: false)
  with_company(2, () => {
    _ = start_command("run --deadline 8h --poll 10m")
    wait(5m)
    set_peer("vpn", :down)
    Peers.laptops["ann"].is_awake = true
    wait(10m)

    // At the next poll, the server answers before the gateway does.
    set_peer("vpn", :slow(2s))
    wait(6m)
    expect is_on("ann", 2)
  })
}

test "a switch to a generation that's just been added doesn't wait for a poll behind an older one" {
  Peers.enroll("ann", is_awake: true)
  Peers.link("ann", "wifi", 0)

  // The switch to generation 1 is under way when 2 is added, or else has succeeded or failed.
  delay = each(1s, 5s)
  if delay == 5s and each(true, false) { Peers.laptops["ann"].fails_at = "wifi" }
  with_company(2, () => {
    for name in gateway_names {
      set_peer_behavior(name, Behavior { path: "/generations/2", delay })
    }

    _ = start_command("run --deadline 8h --poll 1h")
    wait(4s)
    Peers.laptops["ann"].fails_at = none
    wait(20s)
    expect is_on("ann", 2)
  })
}

test "in whatever order the services answer, one poll switches each awake laptop, once" (
  seed: u64,
) {
  set_time_limit(300s)
  var rng = random.new(seed)
  names = List.filled_by(rng.between(1, 3), number => "l{number}")
  for name in names { Peers.enroll(name, is_awake: true) }
  for name in gateway_names {
    Peers.accepted[name] = pick<List<Int>>(edit rng, [[1], [0, 1], [1, 2]])
  }

  with_company(2, () => {
    for name in gateway_names + ["server"] {
      path = if name == "server" { "/awake" } else { pick(edit rng, ["/status", "/generations/2"]) }
      set_peer_behavior(name, Behavior { path, delay: pick(edit rng, [0s, 5ms, 1500ms, 9s]) })
    }

    since = checkpoint()
    _ = start_command("run --deadline 8h --poll 1h --at-once {rng.between(1, 4)}")
    wait(1m)
    expect names.all(name => is_on(name, 2))

    // A switch asks this before and after, so one gateway's news has repeated no other's work.
    expect since.outgoing_calls("GET /connection").size == 2 * gateway_names.size * names.size
  })
}

test "a laptop that keeps failing is tried less and less often" {
  Peers.accept_everywhere([1, 2])
  Peers.enroll("ann", is_awake: true, generation: 2)
  Peers.link("ann", "wifi", 1)
  with_company(2, () => {
    set_peer_behavior("server", Behavior { path: "/install", response: :status(409) })
    since = checkpoint()
    _ = run_command("run --deadline 115s --poll 1s")

    // The first try, and one after each wait of 2, 4, 8, 16, 32 and 32 polls.
    expect since.outgoing_calls("POST /install").size == 7
  })
}

test "many laptops are switched at once, and a gateway that hangs holds up no other" {
  for number in 0..20 { Peers.enroll("laptop-{number}", is_awake: true) }
  with_company(2, () => {
    set_peer("wifi", :stall)

    // One at a time, these laptops would take 80 s.
    _ = start_command("run --deadline 1h")
    wait(25s)
    expect Peers.accepted == Map.of_pairs([("wifi", [1]), ("vpn", [2]), ("mdm", [2])])
  })
}

test "a gateway that answers surveys, but hangs when it's asked for a token, holds up no other" {
  for number in 0..20 { Peers.enroll("laptop-{number}", is_awake: true) }
  with_company(2, () => {
    set_peer_behavior("wifi", Behavior { path: "/tokens", response: :stall })

    // With no gateway in trouble, these laptops would take 20 s.
    _ = start_command("run --deadline 1h --at-once 6")
    wait(1m)
    expect Peers.accepted == Map.of_pairs([("wifi", [1, 2]), ("vpn", [2]), ("mdm", [2])])
  })
}

test "whichever call is slow at one gateway, the others finish within a minute and a half" (
  seed: u64,
) {
  set_time_limit(300s)
  var rng = random.new(seed)
  troubled = pick(edit rng, gateway_names)
  path = pick<Text>(edit rng, ["/status", "/connection", "/tokens", "/generations/2"])
  response = pick<scenarios.PeerResponse>(edit rng, [:stall, :slow(9s), :slow(1m)])
  for number in 0..12 { Peers.enroll("laptop-{number}", is_awake: true) }
  with_company(2, () => {
    set_peer_behavior(troubled, Behavior { path, response })
    _ = start_command("run --deadline 1h --at-once 3")
    wait(90s)
    expect Peers.accepted.all((name, accepted) => name == troubled or accepted == [2])
  })
}

test "--at-once is how many laptops are switched at the same time" {
  (option, at_once) = each(("--at-once 1", 1), ("--at-once 5", 5), ("", 64), ("--at-once 70", 70))
  Peers.accept_everywhere([1, 2])
  for number in 0..at_once + 3 { Peers.enroll("laptop-{number}", is_awake: true) }
  with_company(2, () => {
    // No switch ends within the ten seconds that a call has, so this counts those that overlap.
    set_peer_behavior("server", Behavior { path: "/install", response: :stall })
    since = checkpoint()
    _ = run_command("run --deadline 9s --poll 1s {option}")
    expect since.outgoing_calls("POST /install").size == at_once
  })
}

test "a gateway keeps to its share of --at-once only until all are ready, or for one poll" {
  (vpn, at_first) = each<(scenarios.PeerResponse, Int)>((:slow(1s), 6), (:down, 2))
  Peers.accept_everywhere([1, 2])
  for number in 0..8 {
    Peers.enroll("laptop-{number}", is_awake: true, generation: 2)
    Peers.link("laptop-{number}", "wifi", 1)
  }

  with_company(2, () => {
    set_peer("vpn", vpn)
    set_peer_behavior("server", Behavior { path: "/install", response: :stall })
    since = checkpoint()
    _ = start_command("run --deadline 1h --at-once 6")
    for (pause, count) in [(500ms, 2), (4s, at_first), (1s, 6)] {
      wait(pause)
      expect since.outgoing_calls("POST /install").size == count
    }
  })
}

test "one at a time, every laptop still gets its turn, even behind one that keeps failing" {
  for name in ["ann", "bo", "cy"] { Peers.enroll(name, is_awake: true) }
  failing = each("ann", "bo", "cy")
  Peers.laptops[failing].fails_at = "wifi"
  with_company(2, () => {
    expect run_command("run --deadline 1m --at-once 1").exit_code == 1
    expect Peers.laptops.all((name, _) => is_on(name, 2) == (name != failing))
  })
}

test "after an outage, a laptop that has just woken goes before those that are always on" {
  Peers.accept_everywhere([1, 2])
  Peers.enroll("bo", is_awake: false)
  for number in 0..10 { Peers.enroll("desk-{number}", is_awake: true) }
  with_company(2, () => {
    set_every_gateway(:down)
    _ = start_command("run --deadline 1h --at-once 1")
    wait(1m)
    Peers.laptops["bo"].is_awake = true
    wait(10s)
    set_every_gateway(:ok)

    // Each laptop takes 6 s.
    wait(25s)
    expect is_on("bo", 2)
  })
}

type Holdup = outage | no_new_generation | write_off

test "whatever has held them up, laptops are switched with the latest to wake first" (
  seed: u64,
  holdup: Holdup,
) {
  var rng = random.new(seed), names = List.filled_by(4, number => "l{number}")
  Peers.accepted["mdm"] = [2]

  // Only the wireless is left to switch, and cy sleeps on, so that its old generation stays.
  for name in names + ["cy"] {
    Peers.enroll(name, is_awake: false, gateways: ["wifi"])
    Peers.link(name, "mdm", 2)
  }

  with_company(2, () => {
    match holdup {
      :outage => set_peer("wifi", :down)
      :no_new_generation =>
        set_peer_behavior("wifi", Behavior { path: "/generations/2", response: :status(500) })
      :write_off => for name in names { write_off_laptop(name) }
    }

    process = start_command("run --deadline 90s --at-once 1")
    rng.shuffle(edit names)
    for name in names {
      wait(1s * rng.between(6, 12))
      Peers.laptops[name].is_awake = true
    }

    wait(6s)
    set_peer("wifi", :ok)
    if holdup is :write_off {
      expect run_command("reinstate {names.join(" ")}").exit_code == 0
    }

    expect process.wait_for_exit(2m) == 1
    expect switched_at("wifi", process.stderr()) == names.reversed()
  })
}

test "--poll is how often each service is asked, and doesn't move the deadline" {
  (option, polls) = each(("--poll 2s", 29), ("", 12), ("--poll 25s", 3), ("--poll 1h", 1))
  Peers.accept_everywhere([1, 2])
  Peers.enroll("cy", is_awake: false)
  with_company(2, () => {
    (since, started) = (checkpoint(), Clock.now())
    _ = run_command("run --deadline 58s {option}")
    expect 58s <= Clock.now() - started < 59s

    // Each is asked once more for the report.
    expect since.outgoing_calls("GET /awake").size == polls + 1
    expect since.outgoing_calls("GET /status").size == 3 * (polls + 1)
  })
}
