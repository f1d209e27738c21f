// The retire command.
import json
import server/scenarios {
  Behavior, CommandResult, Peers, checkpoint, read_file, run_command, set_disk_fault, set_peer,
  set_peer_behavior, start_command, wait, write_file,
}
import ../records { Records }
import ./helpers/company { Company, gateway_names }
import ./helpers/operator {
  expect_no_order, halt_gateway, quick_run, reinstate_laptop, resume_gateway, write_off_laptop,
}
import ./helpers/reading { gateways_accepting, is_on, section_of, untimed }
import ./helpers/setup { set_every_service, with_bo_behind, with_company, write_config }

with scenarios
with Peers = Company {}

test "retire doesn't wait for a sleeping laptop, which a run switches when it wakes" {
  with_bo_behind(() => {
    (since, started) = (checkpoint(), Clock.now())
    expect run_command("retire vpn 1") == CommandResult {}
    expect gateways_accepting(1) == ["wifi", "mdm"] and gateways_accepting(2) == gateway_names
    expect since.outgoing_calls("").size == since.outgoing_calls("GET /status").size + 1

    [order] = json.decode_saved<Records>(read_file("state/records.json") else "").retirements
      else panic("there's one order")
    expect started <= order.ordered_at <= Clock.now()
    result = run_command("status")
    expect result.exit_code == 1 and result.stdout.contains("""
      vpn accepts generation 2.
        Generation 1 is retired (ordered at {order.ordered_at}).
        It no longer accepts the token of 1 laptop:
          bo: absent, has another route
      mdm accepts
      """)

    expect_no_order("retire vpn 1", 0)
    Peers.laptops["bo"].is_awake = true
    expect run_command("run --deadline 1m").exit_code == 0 and is_on("bo", 2)
  })
}

test "retire orders nothing for any other generation, or at a halted gateway" {
  with_bo_behind(() => {
    expect_no_order("retire vpn 2", 1, "at vpn:\n  That's the newest generation that it accepts.")
    expect_no_order("retire vpn 3", 1, "at vpn:\n  It accepts neither that generation nor a later")
    expect_no_order("retire vpn 0", 0)
    halt_gateway("vpn")
    expect_no_order("retire vpn 1", 1, "vpn is halted (audit). Resume it first.")
    expect_no_order("retire vpn 0", 0)
    expect not run_command("status").stdout.contains("ordered at")
  })
}

test "retire leaves alone a gateway that's past the new generation, and adds none to a full one" {
  with_bo_behind(() => {
    write_config(1)
    expect_no_order("retire vpn 1", 1, "at vpn:\n  It's past the new_generation in rotation.json")
    expect_no_order("retire vpn 0", 0)
    write_config(3)
    expect run_command("retire vpn 1") == CommandResult {} and Peers.accepted["vpn"] == [2]
  })
}

test "while no service answers, retire orders nothing, and an earlier order isn't taken for done" {
  with_company(2, () => {
    set_every_service(:down)
    expect_no_order("retire vpn 1", 1, "vpn didn't answer.")
    expect_no_order("retire lan 1", 2, "lan")
    order = `{"gateway": "wifi", "generation": 1, "ordered_at": "2027-01-08T21:21:25Z"}`
    write_file(
      "state/records.json",
      `{"write_offs": {"cy": "left in a taxi"}, "retirements": [` + order + "]\}",
    )
    expect_no_order("retire wifi 1", 1, "wifi didn't answer.")
    result = run_command("status")
    expect result.exit_code == 1 and result.stdout == """
      wifi didn't answer.
      vpn didn't answer.
      mdm didn't answer.
      Written off: cy: left in a taxi
      The rotation is unfinished.

      """
  })
}

test "retire doesn't believe a gateway that goes on accepting the generation, and can be repeated" {
  with_bo_behind(() => {
    Peers.stubborn.add("vpn")
    expect run_command("retire vpn 1") == CommandResult {
      exit_code: 1,
      stderr: "rotate: vpn was ordered to retire generation 1, but hasn't done so; try again\n",
    }

    pending = section_of(run_command("status").stdout, "vpn")[0]
    expect pending.starts_with("  Generation 1 may be retired at any moment (ordered at")

    wait(1m)
    Peers.stubborn.clear()
    expect run_command("retire vpn 1") == CommandResult {}
    expect section_of(run_command("status").stdout, "vpn").filter(line => line.contains("ordered"))
      == [pending.replace("may be retired at any moment", "is retired")]
  })
}

test "retire works during a run" {
  with_bo_behind(() => {
    process = start_command(quick_run)
    wait(1s)
    expect run_command("retire wifi 1") == CommandResult {}
    expect process.wait_for_exit(5s) == 1 and gateways_accepting(1) == ["vpn", "mdm"]
    expect untimed(process.stdout())
      .starts_with("wifi accepts generation 2.\n  Generation 1 is retired.\n")
  })
}

test "retire names the laptops that would be locked out, and goes ahead once they're dealt with" {
  with_bo_behind(() => {
    Peers.enroll("al\nx", is_awake: false)
    since = checkpoint()
    expect run_command("retire mdm 1") == CommandResult {
      exit_code: 1,
      stderr: """
        rotate: can't retire generation 1 at mdm:
          These laptops have no other route to management. Have a run switch them, or write them off:
            "al\\x0ax"
            bo

        """,
    }

    expect since.outgoing_calls("DELETE").is_empty() and read_file("state/records.json") is none
    Peers.enroll("al\nx", is_awake: false, generation: 2)
    write_off_laptop("bo")
    expect run_command("retire mdm 1") == CommandResult {} and Peers.accepted["mdm"] == [2]
  })
}

test "retire doesn't count on a route that's gone, may go at any moment or is silent" {
  with_bo_behind(() => {
    message: Text = match each("gone", "going", "silent") {
      "gone" => {
        expect run_command("retire wifi 1") == CommandResult {}
        "at vpn:\n  These laptops have no other route"
      }
      "going" => {
        Peers.stubborn.add("wifi")
        expect run_command("retire wifi 1").exit_code == 1
        "No route counts on generation 1 at wifi, which may be retired at any moment.\n"
      }
      else => {
        set_peer("wifi", each<scenarios.PeerResponse>(:down, :stall))
        "No route counts through wifi, which didn't answer.\n"
      }
    }

    expect_no_order("retire vpn 1", 1, message)
  })
}

test "retire cuts no spare route under a halt, in a pilot, or before a laptop has switched" {
  with_bo_behind(() => {
    write_config(2, pilot: ["ann"])
    Peers.link("ann", "vpn", 1)
    halt_gateway("mdm")
    expect_no_order("retire vpn 1", 1, "since a gateway is halted. Resume mdm first.\n")
    resume_gateway("mdm")
    expect_no_order("retire vpn 1", 1, "since it is in its pilot. Release it first.\n")
    write_config(2)
    expect_no_order("retire vpn 1", 1, "on a newer generation. Have a run switch one first.\n")

    write_config(2, pilot: ["ann"])
    Peers.link("ann", "vpn", 2)
    expect run_command("release vpn") == CommandResult {}
    expect run_command("retire vpn 1") == CommandResult {}
  })
}

test "nothing at another gateway stops retire where no laptop has a route to lose" {
  with_bo_behind(() => {
    write_config(2, pilot: ["ann"])
    Peers.enroll("printer", is_awake: false, gateways: ["vpn"])
    Peers.note_lockouts()
    write_off_laptop("bo")
    halt_gateway("mdm")
    set_peer("wifi", :down)
    expect run_command("retire vpn 1").exit_code == 0 and Peers.accepted["vpn"] == [2]
  })
}

test "retire goes by what has happened while it waited for a slow gateway" {
  with_bo_behind(() => {
    Peers.enroll("cy", is_awake: false, gateways: ["vpn", "mdm"])
    write_off_laptop("cy")
    set_peer("wifi", :slow(5s))
    since = checkpoint()
    process = start_command("retire vpn 1")
    wait(2s)
    change = each("reinstated", "halted", "retired")
    match change {
      "reinstated" => reinstate_laptop("cy")
      "halted" => halt_gateway("vpn")
      else => Peers.accepted["vpn"] = [2]
    }

    expect process.wait_for_exit(10s) == if change == "retired" { 0 } else { 1 }
    expect since.outgoing_calls("DELETE").is_empty()
  })
}

test "retire asks the gateways again if another retirement has been ordered since they answered" {
  with_bo_behind(() => {
    set_peer("mdm", :slow(5s))
    process = start_command("retire vpn 1")
    wait(1s)

    // Its first answer from the wireless has bo on the generation that now goes.
    set_peer("mdm", :ok)
    Peers.link("bo", "wifi", 2)
    expect run_command("retire wifi 1") == CommandResult {}
    expect process.wait_for_exit(10s) == 0 and gateways_accepting(1) == ["mdm"]
  })
}

test "after an order that seems to have failed, the gateway's answer decides" {
  (response, exit_code) =
    each<(scenarios.PeerResponse, Int)>((:status(500), 1), (:stall, 1), (:slow(15s), 0))
  with_bo_behind(() => {
    set_peer_behavior("vpn", Behavior { path: "/generations/1", response })
    result = run_command("retire vpn 1")
    expect result.exit_code == exit_code and result.stdout.is_empty()
    expect Peers.accepted["vpn"].has(1) == (exit_code == 1)
  })
}

test "retire doesn't succeed if its gateway obeys and then falls silent" {
  with_bo_behind(() => {
    set_peer_behavior("vpn", Behavior { path: "/generations/1", delay: 5s })
    process = start_command("retire vpn 1")
    wait(2s)
    set_peer_behavior("vpn", Behavior { path: "/status", response: :status(500) })
    expect process.wait_for_exit(1m) == 1 and Peers.accepted["vpn"] == [2]
    expect process.stderr().contains("vpn was ordered to retire generation 1, but hasn't answered")
  })
}

test "retire sends no order that it can't save, and saves nothing if it has none to send" {
  with_bo_behind(() => {
    write_off_laptop("cy")
    expect_no_order("retire mdm 1", 1)
    set_disk_fault(:full)
    expect_no_order("retire vpn 1", 3, "state/")
    expect_no_order("retire vpn 0", 0)
  })
}
