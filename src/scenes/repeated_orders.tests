// When an order to add or retire a generation is tried again.
import server/scenarios {
  Behavior, CommandResult, Peers, checkpoint, run_command, set_peer, set_peer_behavior,
  start_command, wait, wait_for,
}
import ./helpers/company { Company }
import ./helpers/operator { halt_gateway, reinstate_laptop, write_off_laptop }
import ./helpers/reading { gateways_accepting }
import ./helpers/setup { GatewayName, put_off_orders, with_bo_behind, with_company, write_config }

with scenarios
with Peers = Company {}

fn orders_to(gateway: Str, path: Str, since: scenarios.Checkpoint) -> Int {
  since.outgoing_calls("").count(call => call.peer == gateway and call.contains(path))
}

test "a run doesn't repeat an order to retire after a halt or a reinstatement" {
  (halts, reinstates) = (each(true, false), each(true, false))
  with_bo_behind(() => {
    write_off_laptop("bo")
    for name in ["wifi", "vpn"] { halt_gateway(name) }
    put_off_orders("mdm", 1, each<scenarios.PeerResponse>(:status(503), :stall))
    since = checkpoint()
    process = start_command("run --deadline 13s --poll 200ms")
    wait(1s)
    set_peer("mdm", :ok)
    if halts { halt_gateway("mdm") }
    if reinstates { reinstate_laptop("bo") }
    expect process.wait_for_exit(20s) == 1

    is_forbidden = halts or reinstates
    expect since.outgoing_calls("DELETE").size == if is_forbidden { 1 } else { 2 }
    expect Peers.accepted["mdm"].has(1) == is_forbidden
  })
}

test "retire doesn't repeat its order after a halt, and says why" {
  with_bo_behind(() => {
    put_off_orders("vpn", 1)
    process = start_command("retire vpn 1")
    wait(1s)
    set_peer("vpn", :ok)
    halt_gateway("vpn")
    expect process.wait_for_exit(10s) == 1 and Peers.accepted["vpn"] == [1, 2]
    expect process.stderr().contains("vpn is halted (audit). Resume it first.")
  })
}

test "retire still repeats its order after another retirement, if the gateways' new answers allow it" {
  with_bo_behind(() => {
    put_off_orders("vpn", 1)
    process = start_command("retire vpn 1")
    wait(1s)
    set_peer("vpn", :ok)
    Peers.link("bo", "wifi", 2)
    expect run_command("retire wifi 1") == CommandResult {}
    expect process.wait_for_exit(10s) == 0 and gateways_accepting(1) == ["mdm"]
  })
}

test "retire succeeds if its first try was carried out, though a halt stops the second" {
  with_bo_behind(() => {
    set_peer_behavior("vpn", Behavior { path: "/generations/1", response: :slow(15s) })
    process = start_command("retire vpn 1")
    wait(1s)
    Peers.accepted["vpn"] = [2]
    halt_gateway("vpn")
    expect process.wait_for_exit(11s) == 0
  })
}

test "a run doesn't repeat an order to add a generation after a halt" {
  with_company(2, () => {
    put_off_orders("vpn", 2)
    process = start_command("run --deadline 13s --poll 200ms")
    wait(1s)
    set_peer("vpn", :ok)
    halt_gateway("vpn")
    expect process.wait_for_exit(20s) == 1 and Peers.accepted["vpn"] == [1]
  })
}

// Each sends the VPN an order. Bo is written off, and has the wireless too.
table Sender | command: Str                           | generation: Int | cuts: Bool {
  adding     | "run --deadline 25s --poll 1s"         | 3               | false
  waiting    | "run --deadline 25s --poll 1s"         | 1               | false
  last_round | "run --deadline 0s"                    | 1               | false
  cutting    | "run --deadline 0s --cut-spare-routes" | 1               | true
  retire     | "retire vpn 1"                         | 1               | true
}

type Setback = busy | too_many_calls | no_answer | hangs_up

test "whatever sends an order and whatever delays it, it's tried again just if it's still allowed" (
  sender: Sender,
  setback: Setback,
  is_third_try: Bool,
  halted: Set<GatewayName>,
  reinstates: Bool,
) {
  set_time_limit(300s)
  with_bo_behind(() => {
    // Cy makes sure that the wireless stays.
    Peers.enroll("cy", is_awake: false, gateways: ["wifi", "mdm"])
    write_off_laptop("bo")
    if sender is :adding {
      Peers.accepted["vpn"] = [2]
      write_config(3)
    }

    path = "/generations/{sender.generation}"
    match setback {
      :busy => put_off_orders("vpn", sender.generation)
      :too_many_calls => put_off_orders("vpn", sender.generation, :status(429))
      :no_answer => put_off_orders("vpn", sender.generation, :stall)
      :hangs_up => set_peer_behavior("vpn", Behavior { path, response: :drop, delay: 5s })
    }

    since = checkpoint()
    _ = start_command(sender.command)
    tries = if is_third_try { 2 } else { 1 }
    wait_for(15s, () => orders_to("vpn", path, since) == tries)
    set_peer("vpn", :ok)
    for name in halted { halt_gateway(name.name) }
    if reinstates { reinstate_laptop("bo") }
    wait(30s)

    needs_cut = reinstates and sender is not :adding
    is_allowed = not halted.has(:vpn) and (not needs_cut or (sender.cuts and halted.is_empty()))
    expect orders_to("vpn", path, since) == if is_allowed { tries + 1 } else { tries }
  })
}
