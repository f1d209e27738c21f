// Companies that have several gateways of each role.
import server/scenarios { Peers, run_command }
import ./helpers/company { Company }
import ./helpers/reading { gateways_accepting, is_on }
import ./helpers/setup { with_company }

with scenarios
with Peers = Company {}

const two_of_each: List<Text> = ["wifi-1", "mdm-1", "vpn-1", "wifi-2", "mdm-2", "vpn-2"]

test "a laptop is switched at each of its gateways, and keeps alive only those" {
  Peers.set_gateways(two_of_each)
  Peers.enroll("ann", is_awake: true, two_of_each)
  Peers.enroll("cy", is_awake: false, ["wifi-2", "mdm-1"])
  with_company(2, () => {
    expect run_command("run --deadline 1m").exit_code == 1 and is_on("ann", 2)
    expect gateways_accepting(1) == ["mdm-1", "wifi-2"]

    Peers.laptops["cy"].is_awake = true
    expect run_command("run --deadline 1m").exit_code == 0 and is_on("cy", 2)
  })
}

test "spare routes are cut in the operator's order, down to one way in and one to management" {
  (names, kept) = each<(List<Text>, List<Text>)>(
    (two_of_each, ["mdm-2", "vpn-2"]),
    (two_of_each.reversed(), ["mdm-1", "wifi-1"]),
  )
  Peers.set_gateways(names)
  Peers.enroll("ann", is_awake: true, names)
  Peers.enroll("bo", is_awake: false, names)
  with_company(2, () => {
    expect run_command("run --deadline 20s --cut-spare-routes").exit_code == 1
    expect gateways_accepting(1) == kept

    // What's left is enough to bring the rest back.
    Peers.laptops["bo"].is_awake = true
    expect run_command("run --deadline 5m").exit_code == 0 and is_on("bo", 2)
  })
}

test "a second gateway is no spare route for a laptop that it doesn't let through" {
  Peers.set_gateways(["wifi-1", "mdm-1", "wifi-2", "mdm-2"])
  Peers.enroll("ann", is_awake: true, Peers.accepted.keys())
  Peers.enroll("bo", is_awake: false, ["wifi-1", "mdm-1"])
  Peers.enroll("cy", is_awake: false, ["wifi-2", "mdm-2"])
  with_company(2, () => {
    report = run_command("run --deadline 20s --cut-spare-routes").stdout
    expect is_on("ann", 2)
    expect gateways_accepting(1).size == 4 and report.count("absent, no other route") == 4
  })
}
