// What a switch does to a laptop, and what happens when it fails.
import json
import server/scenarios {
  Behavior, Peers, checkpoint, read_file, run_command, set_peer, set_peer_behavior, start_command,
  wait,
}
import ./helpers/company { Company, gateway_names }
import ./helpers/operator { reinstate_laptop, write_off_laptop }
import ./helpers/reading { gateways_accepting, is_on, listed_keepers, untimed }
import ./helpers/setup { with_company }

with scenarios
with Peers = Company {}

test "laptops are switched as they wake, and the run ends when the last one has" {
  Peers.enroll("ann", is_awake: true)
  Peers.enroll("Bo's Mac/..&#", is_awake: false, gateways: ["vpn", "mdm"])
  with_company(2, () => {
    process = start_command("run --deadline 8h")
    wait(2m)
    expect is_on("ann", 2) and Peers.accepted["wifi"] == [2] and Peers.accepted["vpn"] == [1, 2]

    Peers.laptops["Bo's Mac/..&#"].is_awake = true
    expect process.wait_for_exit(30s) == 0
    expect is_on("Bo's Mac/..&#", 2)
    expect untimed(process.stdout()) == """
      wifi accepts generation 2.
        Generation 1 is retired.
      vpn accepts generation 2.
        Generation 1 is retired.
      mdm accepts generation 2.
        Generation 1 is retired.
      Every old generation is retired.
      """
  })
}

test "a laptop may fall asleep at any step, and finish when it next wakes" {
  Peers.enroll("ann", is_awake: true)
  orders = each(1..6)
  Peers.laptops["ann"].orders_left = orders
  with_company(2, () => {
    since = checkpoint()
    report = run_command("run --deadline 1m").stdout

    // Each switch takes two orders, and whichever gateway is ready first goes first.
    finished = since.outgoing_calls("POST /install")
      .first_items(orders / 2)
      .map(call => "{json.parse(call.body).at("gateway").text()}")
    expect Set.of(finished).size == orders / 2
    for gateway in gateway_names {
      expect Peers.accepted[gateway].has(1) == not finished.has(gateway)
    }

    expect report.contains("ann: absent")
    Peers.laptops["ann"].is_awake = true
    Peers.laptops["ann"].orders_left = none
    expect run_command("run --deadline 1m").exit_code == 0 and is_on("ann", 2)
  })
}

test "a laptop whose new token doesn't work stays on the old one, and the report says why" {
  Peers.enroll("ann", is_awake: true)
  Peers.laptops["ann"].fails_at = "wifi"
  with_company(2, () => {
    result = run_command("run --deadline 2m")
    expect Peers.accepted == Map.of_pairs([("wifi", [1, 2]), ("vpn", [2]), ("mdm", [2])])
    expect result.stdout.contains(
      "ann: awake, has another route; its last switch failed: no connection with generation 2 was seen\n"
    )
    expect result.stderr.count("couldn't switch ann") == 1
  })
}

test "a laptop that goes back to its old token keeps it alive, until it's switched again" {
  Peers.enroll("ann", is_awake: true)
  Peers.enroll("cy", is_awake: false)
  with_company(2, () => {
    process = start_command("run --deadline 8h")
    wait(1m)
    expect is_on("ann", 2)
    Peers.laptops["ann"].connected["mdm"] = 1
    Peers.laptops["ann"].is_awake = false
    write_off_laptop("cy")
    wait(1m)
    expect gateways_accepting(1) == ["mdm"]

    Peers.laptops["ann"].is_awake = true
    expect process.wait_for_exit(30s) == 0 and is_on("ann", 2)
  })
}

test "laptops that are two generations behind get there in two steps" {
  Peers.accept_everywhere([1, 2])
  Peers.enroll("ann", is_awake: true)
  Peers.enroll("bo", is_awake: true, generation: 2)
  with_company(3, () => {
    expect run_command("run --deadline 5m").exit_code == 0
    expect is_on("ann", 3) and is_on("bo", 3)
  })
}

test "a laptop that can't hold a third token keeps its working one, and stays in the report" {
  room = each(2, 3)
  Peers.accept_everywhere([3])
  Peers.accepted["wifi"] = [1, 3]
  Peers.enroll("ann", is_awake: true, generation: 3)
  Peers.laptops["ann"].tokens.retain((held, _) => held.0 != "wifi")
  Peers.laptops["ann"].max_tokens = room

  // She was given generation 2, but never connected with it.
  for generation in [2, 1] { Peers.link("ann", "wifi", generation) }
  with_company(3, () => {
    report = run_command("run --deadline 1m").stdout
    expect Peers.can_use("ann", "wifi") and is_on("ann", 3) == (room == 3)
    expect listed_keepers(report, "wifi", 1) == if room == 3 { [] } else { ["ann"] }
  })
}

test "a laptop that's written off is given no new token" {
  Peers.enroll("stolen", is_awake: true)
  Peers.enroll("bo", is_awake: false)
  with_company(2, () => {
    write_off_laptop("stolen")
    expect run_command("run --deadline 1m").exit_code == 1
    expect Peers.laptops["stolen"].tokens.size == 3
  })
}

test "a write-off during a run stops the laptop's tokens, and reinstating it starts them again" {
  Peers.enroll("ann", is_awake: false, gateways: ["wifi", "mdm"])
  Peers.enroll("cy", is_awake: false)
  with_company(2, () => {
    _ = start_command("run --deadline 8h")
    wait(20s)
    write_off_laptop("ann")
    wait(6s)
    Peers.laptops["ann"].is_awake = true
    wait(1m)
    expect Peers.laptops["ann"].tokens.size == 2

    reinstate_laptop("ann")
    wait(20s)
    expect is_on("ann", 2)
  })
}

test "a laptop that's enrolled during a run counts, and one that has left no longer does" {
  Peers.enroll("cy", is_awake: false)
  with_company(2, () => {
    set_peer_behavior("wifi", Behavior { path: "/generations/2", response: :status(500) })
    process = start_command("run --deadline 8h")
    wait(20s)
    for name in ["bo", "di"] {
      Peers.enroll(name, is_awake: false, gateways: ["mdm"], generation: 2)
      Peers.link(name, "wifi", 1)
    }

    Peers.laptops.swap_remove("cy")
    set_peer("wifi", :ok)
    wait(20s)
    expect gateways_accepting(1) == ["wifi"]
    Peers.laptops.clear()
    expect process.wait_for_exit(20s) == 0
  })
}

test "a failure that a later switch has overcome isn't in the report" {
  Peers.accept_everywhere([1, 2])
  Peers.enroll("ann", is_awake: true)
  Peers.enroll("cy", is_awake: false)
  Peers.laptops["ann"].fails_at = "wifi"
  with_company(3, () => {
    process = start_command("run --deadline 2m")
    wait(20s)
    Peers.laptops["ann"].fails_at = none
    expect process.wait_for_exit(2m) == 1 and process.stderr().contains("couldn't switch ann")
    expect process.stdout().count("ann: awake") == 3 and not process.stdout().contains("failed")
  })
}

test "a laptop's name reaches each service as it is" {
  name = each("a+b c", "100%25", "?laptop=ann", "Zoë\"\\", "..", " ")
  Peers.enroll(name, is_awake: true)
  with_company(2, () => {
    expect run_command("run --deadline 1m").exit_code == 0 and is_on(name, 2)
  })
}

test "a laptop that the server lists twice is switched, and so are the others" {
  for name in ["ann", "bo"] { Peers.enroll(name, is_awake: true) }
  with_company(2, () => {
    body = `{"laptops": ["ann", "bo", "ann"]}`
    set_peer_behavior("server", Behavior { path: "/awake", body })
    expect run_command("run --deadline 1m").exit_code == 0 and is_on("ann", 2) and is_on("bo", 2)
  })
}

test "in whatever order a run starts up, a laptop that's written off is given no token" {
  Peers.accept_everywhere([1, 2])
  Peers.enroll("stolen", is_awake: true)
  with_company(2, () => {
    write_off_laptop("stolen")
    _ = simulate(only: [], () => run_command("run --deadline 1s --poll 200ms"))
    expect Peers.laptops["stolen"].tokens.size == 3
  })
}

test "no token or key is printed or saved" {
  Peers.enroll("ann", is_awake: true)
  Peers.laptops["ann"].tokens.retain((held, _) => held.0 != "wifi")
  with_company(2, () => {
    result = run_command("run --deadline 1m")
    expect result.stdout.contains("its last switch failed")
    for text in [
      result.stdout,
      result.stderr,
      read_file("state/records.json") else panic("it's saved"),
    ] {
      expect not text.contains("secret-") and not text.contains("key-of-")
    }
  })
}

test "a bad reply to a request for a token is neither installed nor printed" {
  (response, body) = each<(scenarios.PeerResponse, Text)>(
    (:ok, `{"token": ""}`),
    (:ok, `secret-1234`),
    (:ok, `"secret-1234"`),
    (:ok, `{"token": "secret-1234`),
    (:ok, `{"token": secret-1234}`),
    (:ok, `{"token": ["secret-1234"]}`),
    (:ok, `{"token": {"secret-1234": 1}}`),
    (:ok, `{"secret-1234": {"a": }}`),
    (:status(500), `{"token": "secret-1234", "error": "secret-1234"}`),
    (:status(400), `{"message": "secret-1234"}`),
  )
  Peers.enroll("ann", is_awake: true)
  with_company(2, () => {
    set_peer_behavior("wifi", Behavior { path: "/tokens", response, body })
    result = run_command("run --deadline 30s")
    expect result.stdout.contains("its last switch failed") and gateways_accepting(1) == ["wifi"]
    expect Peers.laptops["ann"].tokens.count((held, _) => held.0 == "wifi") == 1
    expect not result.stdout.contains("secret-") and not result.stderr.contains("secret-")
  })
}
