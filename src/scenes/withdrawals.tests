// Generations that the operator has withdrawn by hand.
import random
import server/scenarios { Peers, checkpoint, run_command }
import ./helpers/company { Company, gateway_names }
import ./helpers/operator { expect_no_order, quick_run, write_off_laptop }
import ./helpers/reading { gateways_accepting, is_on, listed_keepers, listed_lines, section_of }
import ./helpers/setup { pick, with_company, with_pilot, write_config }

with scenarios
with Peers = Company {}

// A pilot has switched bo to generation 2, which is then withdrawn by hand at these gateways. The
// new generation is now 3, with no pilot. Ann is awake and on 1.
fn with_withdrawal(gateways: [Text], scene: fn()) {
  with_pilot(:bo_alone, () => {
    expect run_command(quick_run).exit_code == 1 and is_on("bo", 2)
    for name in gateways { Peers.accepted[name] = [1] }
    Peers.note_lockouts()
    write_config(3)
    scene()
  })
}

test "a laptop that sleeps on a withdrawn generation keeps its way back alive" {
  with_withdrawal(gateway_names, () => {
    Peers.laptops["bo"].is_awake = false
    result = run_command(quick_run)
    expect result.exit_code == 1 and is_on("ann", 3) and gateways_accepting(1) == gateway_names
    for name in gateway_names {
      expect result.stdout.contains("""
        {name} accepts generations 1 and 3.
          Generation 1 is kept alive by 1 laptop:
            bo: absent, no other route
          It no longer accepts the token of 1 laptop:
            bo: absent, no other route

        """)
    }

    for name in gateway_names { expect_no_order("retire {name} 1", 1, "off:\n    bo\n") }
    expect run_command("run --deadline 0s --cut-spare-routes").exit_code == 1
    expect gateways_accepting(1) == gateway_names

    Peers.go_back("bo")
    Peers.laptops["bo"].is_awake = true
    expect run_command(quick_run).exit_code == 0 and is_on("bo", 3)
  })
}

test "a laptop that's awake on a withdrawn generation is told to keep its way back" {
  with_withdrawal(["vpn"], () => {
    since = checkpoint()
    expect run_command(quick_run).exit_code == 0 and is_on("bo", 3)
    installs = since.outgoing_calls("POST /install")
      .filter(call => call.body.contains(`"laptop":"bo","gateway":"vpn"`))
    expect installs.size == 1 and installs[0].body.contains(`"keep":1`)
  })
}

test "a laptop that never held the older token keeps it alive, and stays in the report" {
  with_withdrawal(["vpn"], () => {
    Peers.enroll("cy", is_awake: true, generation: 2)
    report = run_command(quick_run).stdout
    expect gateways_accepting(1) == ["vpn"] and listed_keepers(report, "vpn", 1) == ["cy"]
    expect listed_lines(report, "vpn", "It no longer accepts") == ["cy: awake, has another route"]
  })
}

test "no generation is added between a withdrawn one and the way back from it" {
  Peers.enroll("bo", is_awake: false)
  Peers.link("bo", "mdm", 3)
  with_company(2, () => {
    report = run_command(quick_run).stdout
    expect gateways_accepting(2) == ["wifi", "vpn"]
      and section_of(report, "mdm")[0]
        == "  Generation 2 can't be added while a laptop is listed on a later one."

    write_off_laptop("bo")
    expect run_command(quick_run).exit_code == 0
  })
}

test "whatever is withdrawn, and whichever number is next, nobody is locked out" (seed: u64) {
  set_time_limit(300s)
  var rng = random.new(seed)
  for name in ["ann", "bo"] { Peers.enroll(name, is_awake: true) }
  Peers.order_delay_ms = 10
  with_company(2, () => {
    write_config(3, pilot: ["bo"])
    expect run_command("run --deadline 3s").exit_code == 1 and is_on("bo", 3)
    for name in gateway_names {
      if rng.chance(0.7) { Peers.accepted[name] = [1] }
    }

    Peers.laptops["bo"].is_awake = rng.chance(0.5)
    write_config(rng.between(2, 4))
    for _ in 0..3 {
      _ = run_command(pick<Text>(edit rng, [
        "run --deadline 8s",
        "run --deadline 8s --cut-spare-routes",
        "retire {pick(edit rng, gateway_names)} 1",
      ]))
    }

    Peers.go_back("bo")
    Peers.laptops["bo"].is_awake = true
    write_config(4)
    expect run_command("run --deadline 2m").exit_code == 0 and is_on("ann", 4) and is_on("bo", 4)
  })
}
