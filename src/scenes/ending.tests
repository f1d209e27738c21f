// How a run ends: at its deadline, or after a signal.
import random
import unix
import server/scenarios {
  Behavior, Peers, move_clock, run_command, set_peer, set_peer_behavior, start_command, wait,
}
import ./helpers/company { Company, gateway_names }
import ./helpers/operator { write_off_laptop }
import ./helpers/reading { gateways_accepting }
import ./helpers/setup { pick, with_company }

with scenarios
with Peers = Company {}

test "Ctrl-C prints the report" {
  Peers.enroll("cy", is_awake: false)
  with_company(2, () => {
    process = start_command("run --deadline 8h")
    wait(1m)
    process.signal(:int)
    expect process.wait_for_exit(5s) == 130
    expect process.stdout() == run_command("status").stdout
  })
}

test "Ctrl-C prints the report even if it comes as the records are being read" {
  Peers.enroll("cy", is_awake: false)
  with_company(2, () => {
    write_off_laptop("bo")
    process = start_command("run --deadline 8h --poll 1ms")
    wait(100ms)
    simulate(only: [], () => {
      wait(10ms)
      process.signal(:int)
      expect process.wait_for_exit(5s) == 130
    })

    expect process.stdout() == run_command("status").stdout
  })
}

test "Ctrl-C prints the report even if it comes after the deadline, while a service hangs" {
  (service, path, left) = each<(Text, Text, List<Text>)>(
    ("mdm", "/status", ["wifi", "vpn", "mdm"]),
    ("wifi", "/generations/1", ["wifi", "vpn", "mdm"]),
    ("server", "/awake", ["mdm"]),
  )
  Peers.accept_everywhere([1, 2])
  Peers.enroll("bo", is_awake: false, generation: 2)
  Peers.link("bo", "mdm", 1)
  with_company(2, () => {
    set_peer_behavior(service, Behavior { path, response: :stall })
    process = start_command("run --deadline 0s")
    wait(5s)
    process.signal(:int)
    expect process.wait_for_exit(1m) == 130 and gateways_accepting(1) == left
    expect process.stdout().ends_with("The rotation is unfinished.\n")
  })
}

test "Ctrl-C prints the report even if the services are busy, and ask to be tried later" {
  with_company(2, () => {
    process = start_command("run --deadline 8h --poll 1h")
    wait(1m)
    busy = Behavior { response: :status(503), headers: [("retry-after", "17")], delay: 9500ms }
    for name in gateway_names + ["server"] { set_peer_behavior(name, busy) }
    process.signal(:int)
    expect process.wait_for_exit(3m) == 130
    expect process.stdout().ends_with("The rotation is unfinished.\n")
  })
}

fn draw_trouble(edit rng: random.Rng) -> Behavior {
  Behavior {
    response: pick<scenarios.PeerResponse>(edit rng, [
      :ok,
      :stall,
      :drop,
      :status(429),
      :status(500),
      :status(503),
    ]),
    headers: [("retry-after", "{rng.below(40)}")],
    delay: 1s * rng.below(12),
    send_duration: pick(edit rng, [0s, 0s, 5s, 1h]),
  }
}

test "whatever the services do, the report comes about a minute after Ctrl-C at most" (seed: u64) {
  var rng = random.new(seed)
  with_company(2, () => {
    process = start_command("run --deadline 8h --poll 1h")
    wait(1m)
    for name in gateway_names + ["server"] { set_peer_behavior(name, draw_trouble(edit rng)) }
    process.signal(:int)
    expect process.wait_for_exit(65s) == 130
    expect process.stdout().ends_with("The rotation is unfinished.\n")
  })
}

test "a second Ctrl-C doesn't wait for the report" {
  with_company(2, () => {
    set_peer("vpn", :stall)
    process = start_command("run --deadline 8h")
    for _ in 0..2 {
      wait(1s)
      process.signal(:int)
    }

    expect process.wait_for_exit(1s) == 130
  })
}

test "the last round retires what has come free, unless a signal ended the run" {
  (signal, exit_code) =
    each<(unix.SignalKind?, Int)>((none, 0), (:int, 130), (:term, 143), (:hup, 129))
  Peers.accept_everywhere([1, 2])
  Peers.enroll("cy", is_awake: false)
  with_company(2, () => {
    process = start_command("run --deadline 1m --poll 1h")
    wait(30s)
    Peers.enroll("cy", is_awake: false, generation: 2)
    if signal is some(kind) { process.signal(kind) }
    expect process.wait_for_exit(1m) == exit_code
    left = if signal is none { 0 } else { 3 }
    expect gateways_accepting(1).size == left
    expect process.stdout().count("No laptop keeps generation 1 alive.") == left
  })
}

test "in the last round, a gateway that fails holds up no other" {
  Peers.accept_everywhere([1, 2])
  with_company(2, () => {
    set_peer_behavior("wifi", Behavior { path: "/generations/1", response: :status(500) })
    expect run_command("run --deadline 0s").exit_code == 1
    expect gateways_accepting(1) == ["wifi"]
  })
}

test "a deadline that passed while this machine slept is noticed at the next poll" {
  Peers.enroll("cy", is_awake: false)
  with_company(2, () => {
    process = start_command("run --deadline 8h")
    wait(1m)
    move_clock(9h)
    expect process.wait_for_exit(6s) == 1
  })
}
