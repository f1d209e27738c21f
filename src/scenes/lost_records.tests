// Records that are damaged, or that go away.
import file_details
import io
import server/scenarios {
  Peers, checkpoint, main_host, read_file, run_command, start_command, wait, write_file,
}
import ./helpers/company { Company, gateway_names }
import ./helpers/operator { expect_no_save, halt_gateway, quick_run, write_off_laptop }
import ./helpers/reading { gateways_accepting }
import ./helpers/setup { put_off_orders, with_company, write_config }

with scenarios
with Peers = Company {}

type Loss = linked_folder | folder | file | linked_file

// Puts the links in place, before there are any records.
fn prepare_for(loss: Loss) {
  main_host()
    .run_function(
      () => match loss {
        :linked_folder => {
          io.make_folders("share")
          file_details.make_symlink("share", "state")
        }
        :linked_file => {
          io.make_folders("state")
          io.save("state/real.json", "\{\}")
          file_details.make_symlink("real.json", "state/records.json")
        }
        :folder | :file => {}
      } catch e {
        panic("the test's disk works: {e}")
      }
    )
}

fn lose_records(loss: Loss) {
  main_host()
    .run_function(
      () => match loss {
        :linked_folder => io.rename("share", "moved")
        :folder => io.rename("state", "moved")
        :file => io.remove("state/records.json")
        :linked_file => io.remove("state/real.json")
      } catch e {
        panic("the test's disk works: {e}")
      }
    )
}

test "damaged records are refused, and not overwritten" {
  with_company(2, () => {
    write_file("state/records.json", "\{")
    result = run_command(
      each(
        "status",
        "run --deadline 1s",
        "write-off bo --reason lost",
        "reinstate bo",
        "halt vpn --reason audit",
        "resume vpn",
        "retire vpn 0",
        "retire vpn 1",
      )
    )
    expect result.exit_code == 3 and result.stdout.is_empty()
    expect result.stderr.contains("state/records.json is damaged")
    expect read_file("state/records.json") == "\{"
  })
}

test "records that can't be read aren't taken for none, and a run then changes nothing" {
  Peers.enroll("ann", is_awake: true)
  with_company(2, () => {
    write_file(each("state/records.json", "state/records.json/is-a-folder"), "\{")
    since = checkpoint()
    result = run_command(each("status", "run --deadline 1m"))
    expect result.exit_code == 3 and result.stdout.is_empty()
    expect since.outgoing_calls(each("PUT", "DELETE", "POST")).is_empty()
  })
}

test "records that are damaged during a run end it" {
  Peers.enroll("ann", is_awake: true)
  Peers.enroll("cy", is_awake: false)
  with_company(2, () => {
    process = start_command("run --deadline 8h --cut-spare-routes")
    wait(1m)
    write_file("state/records.json", "\{")
    expect process.wait_for_exit(10s) == 3 and gateways_accepting(1) == gateway_names
  })
}

test "a run whose records go away ends with 3, and changes nothing that they held back" {
  loss = each(Loss.all)
  Peers.order_delay_ms = 10
  for name in ["ann", "bo", "cy"] { Peers.enroll(name, is_awake: name != "bo") }
  with_company(2, () => {
    prepare_for(loss)
    write_off_laptop("cy")
    halt_gateway("vpn")
    process = start_command(quick_run)
    wait(1s)
    lose_records(loss)
    expect process.wait_for_exit(1s) == 3 and process.stdout().is_empty()
    expect process.stderr().lines().last() is some(line) and line.contains("state")
    expect Peers.accepted["vpn"] == [1] and Peers.laptops["cy"].tokens.size == 3
    expect read_file("state/records.json") is none
  })
}

test "a run doesn't take fresh records in a new folder for its own" {
  Peers.enroll("ann", is_awake: true)
  Peers.enroll("bo", is_awake: false)
  with_company(2, () => {
    halt_gateway("vpn")
    process = start_command("run --deadline 8s")
    wait(1s)
    lose_records(:folder)
    halt_gateway("wifi")
    expect process.wait_for_exit(10s) == 3 and process.stdout().is_empty()
    expect Peers.accepted["vpn"] == [1]
  })
}

// What might lead a run to do something, once its records have gone.
type Temptation = waking | free_generation | busy_gateway | refusal_to_save | signal | new_folder

test "however and whenever a run loses its records, it changes nothing more" (
  loss: Loss,
  temptation: Temptation,
  starts_with_records: Bool,
  polls_again: Bool,
) {
  set_time_limit(300s)
  Peers.accepted["wifi"] = [1, 2]
  Peers.enroll("bo", is_awake: false, gateways: ["vpn", "mdm"])
  Peers.enroll("ann", is_awake: temptation is :refusal_to_save, gateways: ["vpn", "mdm"])
  Peers.laptops["ann"].fails_at = "vpn"
  with_company(2, () => {
    write_config(2, halt_after: 1)
    prepare_for(loss)
    if starts_with_records { write_off_laptop("cy") }
    if temptation is :busy_gateway { put_off_orders("vpn", 2) }

    // Nobody uses the wireless, so the run saves an order to retire there.
    process = start_command("run --deadline 10s --poll {if polls_again { "1s" } else { "1h" }}")
    wait(500ms)
    lose_records(loss)
    since = checkpoint()
    starts_afresh = temptation is :new_folder and loss is :folder
    match temptation {
      :waking => Peers.laptops["bo"].is_awake = true
      :free_generation => Peers.laptops.clear()
      :signal => process.signal(:int)
      :new_folder => if starts_afresh { halt_gateway("wifi") }
      :busy_gateway | :refusal_to_save => {}
    }

    expect process.wait_for_exit(15s) == if temptation is :signal { 130 } else { 3 }
    expect process.stdout().is_empty() and process.stderr().contains("state")
    for call in ["PUT", "DELETE"] { expect since.outgoing_calls(call).is_empty() }
    expect Peers.laptops.get("bo") is none or Peers.laptops["bo"].tokens.size == 2
    expect (read_file("state/records.json") is not none) == starts_afresh
    if loss is :folder {
      expect (read_file("state/records.lock") is not none) == starts_afresh
    }
  })
}

test "a link to nothing isn't taken for a folder that has never had records" {
  loss = each<Loss>(:linked_folder, :linked_file)
  with_company(2, () => {
    prepare_for(loss)
    halt_gateway("vpn")
    lose_records(loss)
    command = each("status", "run --deadline 1m", "retire vpn 1", "write-off bo --reason lost")
    expect_no_save(command, 3, "state")
  })
}
