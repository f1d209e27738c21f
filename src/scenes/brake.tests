// How a run halts a gateway by itself, when its new tokens keep being refused.
import json
import server/scenarios {
  Behavior, Peers, checkpoint, run_command, set_disk_fault, set_peer_behavior, start_command, wait,
}
import ./helpers/company { Company }
import ./helpers/operator {
  expect_no_save, halt_gateway, quick_cutting_run, quick_run, resume_gateway,
}
import ./helpers/reading { gateways_accepting, halt_line, switched_at }
import ./helpers/setup { spoil_config, with_bad_tokens, with_company, write_config }

with scenarios
with Peers = Company {}

fn twenty_laptops() -> List<Text> { List.filled_by(20, number => "l{number.zero_pad(2)}") }

// Returns the laptops that have been told to connect at the VPN, once for each order.
fn told_to_connect(since: scenarios.Checkpoint) -> List<Text> {
  since.outgoing_calls("POST /connect")
    .filter(call => call.body.contains(`"gateway":"vpn"`))
    .map(call => "{json.parse(call.body).at("laptop").text()}")
}

test "halt_after has to be a whole number from 1 up" {
  value = each("0", "-1", "1.5", `"3"`, "[3]", "null", "true")
  with_company(2, () => {
    write_config(2, halt_after: 3)
    spoil_config(`"halt_after":3`, `"halt_after":` + value)
    expect_no_save("status", 2, "halt_after")
  })
}

test "a run halts a gateway at once when enough laptops in a row are refused there" {
  with_bad_tokens(twenty_laptops(), 3, () => {
    since = checkpoint()
    result = run_command("{quick_run} --at-once 1")
    told = told_to_connect(since)
    expect told.size == 3 and gateways_accepting(1) == ["vpn"] and result.exit_code == 1

    reason = "new tokens were refused for {told.sorted().join(", ")}"
    expect halt_line(result.stdout, "vpn") == "Halted: {reason}"
    expect result.stderr.count("vpn: halted: {reason}\n") == 1
  })
}

test "refusals that end after a halt don't change its reason" {
  with_bad_tokens(twenty_laptops(), 3, () => {
    since = checkpoint()
    result = run_command(quick_run)
    expect told_to_connect(since).size > 3 and result.stderr.count("halted") == 1
    expect halt_line(result.stdout, "vpn")?.count(",") == 2
  })
}

test "no other failure halts a gateway" {
  with_bad_tokens(["ann", "bo", "cy"], 1, () => {
    match each("/connect", "/install", "/tokens", "sleep") {
      "sleep" => for name in Peers.laptops.keys() { Peers.laptops[name].orders_left = 1 }
      "/tokens" => set_peer_behavior("vpn", Behavior { path: "/tokens", response: :status(500) })
      path => set_peer_behavior("server", Behavior { path, response: :status(500) })
    }

    result = run_command(quick_run)
    expect result.stderr.contains("couldn't switch") and not result.stdout.contains("Halted")
  })
}

test "finding that a laptop has already switched doesn't start a row afresh" {
  Peers.accept_everywhere([1, 2])
  with_bad_tokens(["bo", "cy", "ann"], 2, () => {
    process = start_command("run --deadline 1s --at-once 1")

    // The VPN has been surveyed, and cy's turn there is still to come.
    wait(15ms)
    Peers.link("cy", "vpn", 2)
    expect process.wait_for_exit(5s) == 1 and switched_at("vpn", process.stderr()).is_empty()
    expect halt_line(process.stdout(), "vpn") == "Halted: new tokens were refused for ann, bo"
  })
}

test "a run's halt lasts until it's resumed" {
  with_bad_tokens(twenty_laptops(), 3, () => {
    first = run_command("{quick_run} --at-once 1").stdout
    since = checkpoint()
    second = run_command(quick_run).stdout
    expect since.outgoing_calls("POST /tokens").is_empty()
    expect halt_line(first, "vpn") is some(line) and halt_line(second, "vpn") == line

    for name in Peers.laptops.keys() { Peers.laptops[name].fails_at = none }
    resume_gateway("vpn")
    expect run_command(quick_run).exit_code == 0
  })
}

test "a success starts a row afresh, and only first refusals count, even across runs" {
  with_bad_tokens(["ann", "bo", "cy", "di"], 2, () => {
    for name in Peers.laptops.keys() { Peers.laptops[name].is_awake = false }
    Peers.laptops["cy"].fails_at = none
    since = checkpoint()
    process = start_command(quick_run)
    for name in ["ann", "cy", "bo"] {
      Peers.laptops[name].is_awake = true
      wait(500ms)
      expect told_to_connect(since).has(name)
    }

    expect process.wait_for_exit(5s) == 1 and not process.stdout().contains("Halted")
    expect not run_command(quick_run).stdout.contains("Halted")
    for name in ["ann", "bo"] {
      expect told_to_connect(since).count(told => told == name) > 3
    }

    Peers.laptops["di"].is_awake = true
    expect halt_line(run_command(quick_run).stdout, "vpn")
      == "Halted: new tokens were refused for bo, di"
  })
}

test "resuming during a run starts the row afresh, and the same laptops don't halt it again" {
  with_bad_tokens(["ann", "bo", "cy", "di"], 2, () => {
    process = start_command("run --deadline 1m --poll 1s --at-once 1")
    for reason in ["cy, di", "ann, bo"] {
      wait(10s)
      expect halt_line(run_command("status").stdout, "vpn")
        == "Halted: new tokens were refused for {reason}"
      resume_gateway("vpn")
    }

    expect process.wait_for_exit(1m) == 1 and not process.stdout().contains("Halted")
  })
}

test "resuming one gateway leaves another's row alone" {
  with_bad_tokens(["ann", "bo"], 2, () => {
    Peers.laptops["bo"].is_awake = false
    expect not run_command(quick_run).stdout.contains("Halted")
    expect Peers.laptops["ann"].connected == Map.of_pairs([("wifi", 2), ("vpn", 1), ("mdm", 2)])

    halt_gateway("wifi")
    resume_gateway("wifi")
    Peers.laptops["bo"].is_awake = true
    expect halt_line(run_command(quick_run).stdout, "vpn")
      == "Halted: new tokens were refused for ann, bo"
  })
}

test "a run's halt doesn't replace one that it hasn't noticed yet" {
  with_bad_tokens(["ann"], 1, () => {
    Peers.order_delay_ms = 1000
    process = start_command("run --deadline 1m --poll 1h")
    wait(500ms)
    halt_gateway("vpn")
    expect process.wait_for_exit(2m) == 1 and process.stderr().contains("vpn: halted")
    expect halt_line(process.stdout(), "vpn") == "Halted: audit"
  })
}

test "a run that has no halt_after records no refusal, but its successes still end a row" {
  for name in ["bo", "cy"] { Peers.enroll(name, is_awake: false) }
  with_bad_tokens(["ann"], 2, () => {
    _ = run_command(quick_run)
    write_config(2)
    for name in ["bo", "cy"] { Peers.laptops[name].is_awake = true }
    Peers.laptops["cy"].fails_at = "vpn"
    _ = run_command(quick_run)

    write_config(2, halt_after: 1)
    expect halt_line(run_command(quick_run).stdout, "vpn")
      == "Halted: new tokens were refused for cy"
  })
}

test "a halt is saved at once, so a kill doesn't lose it" {
  with_bad_tokens(["ann"], 1, () => {
    process = start_command("run --deadline 8h --poll 1h")
    wait(1s)
    process.signal(:kill)
    _ = process.wait_for_exit(1s)
    expect halt_line(run_command("status").stdout, "vpn") is not none
  })
}

test "a run obeys and reports a halt that it can't save" {
  with_bad_tokens(twenty_laptops(), 3, () => {
    _ = run_command("run --deadline 0s")
    set_disk_fault(:full)
    since = checkpoint()
    result = run_command("{quick_cutting_run} --at-once 1")
    expect told_to_connect(since).size == 3 and halt_line(result.stdout, "vpn") is not none
    expect result.exit_code == 1 and result.stderr.contains("halts may not be saved")
  })
}

test "a halt that couldn't be saved is saved at a later poll, or as the run ends" {
  with_bad_tokens(["ann"], 1, () => {
    Peers.laptops["ann"].is_awake = false
    process = start_command("run --deadline 25m --poll 10m")
    wait(1m)
    set_disk_fault(:full)
    Peers.laptops["ann"].is_awake = true
    ending = each("poll", "deadline", "signal")
    wait(if ending == "poll" { 10m } else { 20m })
    set_disk_fault(:ok)
    expect halt_line(run_command("status").stdout, "vpn") is none

    if ending == "signal" { process.signal(:int) }
    wait(10m)
    expect halt_line(run_command("status").stdout, "vpn") is not none
  })
}
