// Generated companies, checked against a slow model of what the commands should do.
// Each has two to six gateways, at any stage of a rotation to generation 3, and several runs.
import random
import server/scenarios { Peers, run_command, set_peer }
import ./helpers/company { Company, Laptop, gateway_names, is_route }
import ./helpers/operator {
  expect_no_order, halt_gateway, reinstate_laptop, resume_gateway, write_off_laptop,
}
import ./helpers/reading { halt_line, listed_lines, pilot_line, section_of }
import ./helpers/setup { pick, with_company, write_config }

with scenarios
with Peers = Company {}

const stages: List<List<Int>> = [[1], [2], [1, 2], [1, 2], [1, 3], [2, 3], [2, 3], [3], [2, 4], [4]]

fn found_company(edit rng: random.Rng) {
  var names: List<Text> = ["mdm", pick<Text>(edit rng, ["wifi", "vpn"])]
  for number in 0..rng.below(5) { names.push("{pick(edit rng, gateway_names)}-{number}") }
  rng.shuffle(edit names)
  Peers.set_gateways(names)
  for name in names { Peers.accepted[name] = pick(edit rng, stages) }

  for number in reverse 0..rng.between(1, 4) {
    laptop = "l{number}"
    Peers.enroll(laptop, is_awake: false, gateways: [])
    for gateway in names {
      if rng.chance(0.2) { continue }

      // No gateway accepts generation 0.
      generation = if rng.chance(0.1) { 0 } else { pick(edit rng, Peers.accepted[gateway]) }
      Peers.link(laptop, gateway, generation)

      // It may have gone on to a generation that was then withdrawn.
      if generation > 0 and not Peers.accepted[gateway].has(generation + 1) and rng.chance(0.2) {
        Peers.link(laptop, gateway, generation + 1)
      }
    }
  }
}

fn change_laptops(edit rng: random.Rng) {
  for name in Peers.laptops.keys() {
    Peers.laptops[name].is_awake = rng.chance(0.4)
    Peers.laptops[name].orders_left = if rng.chance(0.6) { rng.between(1, 8) } else { none }
    Peers.laptops[name].fails_at = if rng.chance(0.2) {
      pick(edit rng, Peers.accepted.keys())
    } else {
      none
    }

    if Peers.written_off.has(name) {
      if rng.chance(0.5) { reinstate_laptop(name) }
    } else if rng.chance(0.2) {
      write_off_laptop(name)
    }
  }

  Peers.note_lockouts()
}

// Returns the lines that the report should have for the laptops that need a gateway's generation,
// or whose latest token it is, if it's gone.
fn expected_lines(gateway: Str, generation: Int, silent: [Text], cuts: Bool) -> List<Text> {
  var lines = List<Text>()
  for name in Peers.laptops.keys().sorted() {
    is_latest = Peers.laptops[name].connected.get(gateway) == generation
    if not is_latest and Peers.working_token(name, gateway) != generation { continue }
    has_spare = Peers.has_route(name, avoided: silent + ["{gateway}"])
    if Peers.written_off.has(name) or (cuts and has_spare) { continue }
    presence = if Peers.can_reach(name) { "awake" } else { "absent" }
    lines.push("{name}: {presence}, {if has_spare { "has another" } else { "no other" }} route")
  }

  lines
}

fn may_not_cut(gateway: Str) -> Bool { not Peers.halted.is_empty() or Peers.is_in_pilot(gateway) }

fn expected_pilot_line(gateway: Str) -> Text? {
  if not Peers.is_in_pilot(gateway) { return none }
  lists = [true, false].map(is_switched => {
    names = Peers.pilot.filter(name => {
      is_on_new = Peers.laptops.get(name) is some(laptop) and laptop.connected.get(gateway) == 3
      not Peers.written_off.has(name) and is_on_new == is_switched
    })

    if names.is_empty() { "none" } else { names.join(", ") }
  })

  "In its pilot. Switched: {lists[0]}. Not switched: {lists[1]}."
}

fn expect_true_report(report: Str, gateway: Str, silent: [Text], cuts: Bool) {
  accepted = Peers.accepted[gateway]
  var stranded = List<Text>(), held_back = 0
  for generation in 0..=4 {
    if generation == 3 and accepted.has(3) { continue }
    listed = listed_lines(report, gateway, "Generation {generation} is kept")
    is_held_back = cuts and (may_not_cut(gateway) or not Peers.has_moved_on(gateway, generation))
    if accepted.has(generation) {
      expect listed == expected_lines(gateway, generation, silent, cuts and not is_held_back)
      if is_held_back and listed.any(line => line.ends_with("has another route")) { held_back += 1 }

      // Every other laptop that's on it is named too.
      expect listed_lines(report, gateway, "Generation {generation} is also a spare route")
        == expected_lines(gateway, generation, silent, cuts: false)
          .filter(line => not listed.has(line))

      // Nothing that could have been retired is still accepted.
      expect not listed.is_empty() or generation == accepted.max() or Peers.halted.has(gateway)
    } else {
      expect listed.is_empty()
      stranded.append(expected_lines(gateway, generation, silent, cuts: false))
    }
  }

  expect pilot_line(report, gateway) == expected_pilot_line(gateway)
  expect listed_lines(report, gateway, "It no longer accepts") == stranded.sorted()
  expect section_of(report, gateway).count(line => line.starts_with("  Its spare routes stay"))
    == held_back
}

// Each write-off names just the gateways that answered, and that the laptop can really use.
fn expect_true_write_offs(report: Str, silent: [Text]) {
  for name in Peers.written_off {
    open = Peers.accepted.keys()
      .filter(gateway => Peers.can_get_in(name, gateway) and not silent.has(gateway))
    note = if not open.is_empty() {
      " (still accepted at {open.join(", ")})"
    } else if silent.is_empty() and Peers.laptops[name].connected.is_empty() {
      " (no gateway has listed this laptop)"
    } else {
      ""
    }

    expect report.contains("\nWritten off: {name}: lost{note}\n")
  }
}

// Every switch that the log announces has been seen by its gateway.
fn expect_true_log(log: Str) {
  for line in log.lines() {
    [_, service, name, "connected", "with", "generation", number] =
      line.words().list() else continue
    seen = Peers.laptops[name.trim_chars(`"`)].connected[service.trim_suffix(":")]
    expect number.to_int() is some(generation) and seen >= generation
  }
}

fn count_lockouts() -> Int {
  Peers.laptops.count((name, laptop) => {
    not Peers.written_off.has(name)
      and not Peers.has_route(name)
      and laptop.connected.any((gateway, _) => not Peers.can_use(name, gateway))
  })
}

fn check_one_run(edit rng: random.Rng) {
  cuts = rng.chance(0.5)
  silent: List<Text> = if rng.chance(0.25) { [pick(edit rng, Peers.accepted.keys())] } else { [] }
  (accepted_before, links_before) = (Peers.accepted, Peers.links())
  pilots_before = Peers.accepted.keys().filter(gateway => Peers.is_in_pilot(gateway))

  for name in silent { set_peer(name, :down) }
  deadline = pick<Text>(edit rng, ["0s", "23s", "23s"])
  result = run_command("run --deadline {deadline} {if cuts { "--cut-spare-routes" } else { "" }}")
  for name in silent { set_peer(name, :ok) }

  is_done = silent.is_empty() and Peers.accepted.all((_, accepted) => accepted == [3])
  expect result.exit_code == if is_done and count_lockouts() == 0 { 0 } else { 1 }
  expect_true_log(result.stderr)
  expect_true_write_offs(result.stdout, silent)
  for gateway, before in accepted_before {
    expect (halt_line(result.stdout, gateway) is not none) == Peers.halted.has(gateway)
    if silent.has(gateway) or before.has(4) {
      expect Peers.accepted[gateway] == before
    } else {
      expect_true_report(result.stdout, gateway, silent, cuts)
    }
  }

  // A link is lost only on request, and then a route is left whose gateways all answered, and the
  // gateway still works for somebody.
  for (name, gateway) in links_before {
    if Peers.can_get_in(name, gateway) or Peers.written_off.has(name) { continue }
    expect cuts and Peers.has_route(name, avoided: silent)
    expect Peers.halted.is_empty() and not pilots_before.has(gateway)
    expect Peers.laptops.any((other, _) => Peers.can_use(other, gateway))
  }
}

test "in any company, each run is safe and reports the truth, and the last finishes" (seed: u64) {
  set_time_limit(300s)
  var rng = random.new(seed)
  found_company(edit rng)
  with_company(3, () => {
    for _ in 0..3 {
      change_laptops(edit rng)
      check_one_run(edit rng)
    }

    for name in Peers.laptops.keys() {
      Peers.laptops[name] = Laptop {
        ..Peers.laptops[name],
        is_awake: true,
        orders_left: none,
        fails_at: none,
      }

      Peers.go_back(name)
      if not Peers.has_route(name) { write_off_laptop(name) }
    }

    _ = run_command("run --deadline 2m")
    for gateway, accepted in Peers.accepted {
      if accepted.has(4) { continue }
      expect accepted == [3]
      for name, laptop in Peers.laptops {
        if Peers.written_off.has(name) or not laptop.connected.has(gateway) { continue }
        expect Peers.can_use(name, gateway)
      }
    }
  })
}

fn change_holds(edit rng: random.Rng) {
  for gateway in Peers.accepted.keys() {
    if Peers.halted.has(gateway) {
      if rng.chance(0.6) {
        resume_gateway(gateway)
        Peers.halted.swap_remove(gateway)
      }
    } else if rng.chance(0.15) {
      halt_gateway(gateway)
      Peers.halted.add(gateway)
    }

    if rng.chance(0.6) { continue }
    has_passed = Peers.accepted[gateway].has(3) and Peers.laptops.any((name, laptop) => {
      Peers.pilot.has(name)
        and not Peers.written_off.has(name)
        and laptop.connected.get(gateway) == 3
    })

    expect run_command("release {gateway}").exit_code == if has_passed { 0 } else { 1 }
    if has_passed { Peers.unreleased.swap_remove(gateway) }
  }
}

test "in any company, whatever is held back, each run is safe and reports the truth" (seed: u64) {
  set_time_limit(300s)
  var rng = random.new(seed)
  found_company(edit rng)
  Peers.pilot = Peers.laptops.keys().filter(_ => rng.chance(0.5)) + ["stranger"]
  rng.shuffle(edit Peers.pilot)
  Peers.unreleased = Map.of(Peers.accepted.keys(), name => (name, 3))
  with_company(3, () => {
    write_config(3, pilot: Peers.pilot)
    for _ in 0..3 {
      change_laptops(edit rng)
      change_holds(edit rng)
      check_one_run(edit rng)
    }
  })
}

// Whether the laptop would have a route if the silent gateways let everyone through.
fn could_have_route(name: Str, silent: [Text]) -> Bool {
  is_route(
    Peers.accepted.keys().filter(gateway => silent.has(gateway) or Peers.can_get_in(name, gateway))
  )
}

// A plain version of the decision, from what the company really has.
fn may_retire(gateway: Str, generation: Int, silent: [Text]) -> Bool {
  [older, newer] = Peers.accepted[gateway] else return false
  if older != generation or newer > 3 or silent.has(gateway) or Peers.halted.has(gateway) {
    return false
  }

  Peers.laptops.all((name, _) => {
    Peers.working_token(name, gateway) != generation
      or Peers.written_off.has(name)
      or not could_have_route(name, silent)
      or (Peers.has_route(name, avoided: silent + ["{gateway}"])
        and not may_not_cut(gateway)
        and Peers.has_moved_on(gateway, generation))
  })
}

fn check_one_retirement(edit rng: random.Rng, gateway: Str) {
  generation = if rng.chance(0.8) { Peers.accepted[gateway][0] } else { rng.below(6) }
  silent: List<Text> = if rng.chance(0.2) { [pick(edit rng, Peers.accepted.keys())] } else { [] }
  is_allowed = may_retire(gateway, generation, silent)
  var expected = copy Peers.accepted
  if is_allowed { expected[gateway].retain(kept => kept != generation) }
  is_gone = not silent.has(gateway)
    and not expected[gateway].has(generation)
    and expected[gateway].any(kept => kept > generation)

  for name in silent { set_peer(name, :down) }
  command = "retire {gateway} {generation}"
  if is_allowed {
    expect run_command(command).exit_code == 0
  } else if is_gone {
    expect_no_order(command, 0)
  } else {
    expect_no_order(command, 1, "at {gateway}:\n  ")
  }

  for name in silent { set_peer(name, :ok) }
  expect Peers.accepted == expected
}

test "in any company, retire goes ahead just when no rule forbids it" (seed: u64) {
  set_time_limit(300s)
  var rng = random.new(seed)
  found_company(edit rng)
  with_company(3, () => {
    if rng.chance(0.3) {
      Peers.pilot = Peers.laptops.keys()
      Peers.unreleased = Map.of(Peers.accepted.keys(), name => (name, 3))
      write_config(3, pilot: Peers.pilot)
      change_holds(edit rng)
    }

    change_laptops(edit rng)
    for gateway in Peers.accepted.keys() { check_one_retirement(edit rng, gateway) }
    check_one_run(edit rng)
  })
}

test "in any company that has retired everything, the lockouts decide the outcome" (seed: u64) {
  var rng = random.new(seed)
  found_company(edit rng)
  Peers.accept_everywhere([3])
  with_company(3, () => {
    change_laptops(edit rng)
    result = run_command(pick<Text>(edit rng, ["status", "run --deadline 0s"]))
    expect result.exit_code == if count_lockouts() == 0 { 0 } else { 1 }
    expect result.stdout.lines().last() == match count_lockouts() {
      0 => "Every old generation is retired."
      1 => "Every old generation is retired, but 1 laptop has no route to management."
      count => "Every old generation is retired, but {count} laptops have no route to management."
    }
  })
}
