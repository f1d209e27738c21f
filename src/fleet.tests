import ./sample_fleet { gateway, halfway }

test "every laptop on a generation keeps it alive, until it's written off" {
  var fleet = halfway()
  expect fleet.keepers("wifi", 1, :keep) == ["bo", "cy"]
  fleet.records.write_offs["cy"] = "stolen"
  expect fleet.keepers("wifi", 1, :keep) == ["bo"]
}

test "where spare routes may be cut, only a last route keeps a generation alive" {
  expect halfway().keepers("wifi", 1, :cut) == ["cy"]
  expect halfway().keepers("vpn", 1, :cut).is_empty()
  expect halfway().keepers("mdm", 1, :cut) == ["bo", "cy"]
}

test "no route is spare until a laptop is on a newer generation that the gateway accepts" {
  var fleet = halfway()
  fleet.records.write_offs["ann"] = "stolen"
  expect fleet.keepers("vpn", 1, :cut).is_empty()
  fleet.gateways["vpn"] = gateway(:remote_access, [1, 2], [("ann", each(0, 1, 3)), ("bo", 1)])
  expect fleet.keepers("vpn", 1, :cut) == ["bo"]
}

test "a laptop is stranded if its generation is gone, unless it's written off" {
  var fleet = halfway()
  expect fleet.stranded("wifi").is_empty()
  fleet.gateways["wifi"].accepted = [2]
  expect fleet.stranded("wifi") == ["bo", "cy"]
  fleet.records.write_offs["cy"] = "stolen"
  expect fleet.stranded("wifi") == ["bo"]
}

test "a laptop counts as on the newest accepted generation that isn't later than its own" {
  (listed, counted) = each<(Generation, Generation?)>((0, none), (1, 1), (2, 1), (3, 3), (4, 3))
  var fleet = halfway()
  fleet.gateways["vpn"] = gateway(:remote_access, [1, 3], [("bo", listed)])
  generation = each<Generation>(1, 3)
  expect fleet.keepers("vpn", generation, :keep).has("bo") == (generation == counted)
}

test "a route isn't spare if the other one is in doubt" {
  var fleet = halfway()
  match each("silent", "not accepted", "withdrawn", "being retired") {
    "withdrawn" => fleet.gateways["vpn"] = gateway(:remote_access, [1, 3], [("bo", 2)])
    "silent" => fleet.gateways["vpn"].contact = :stale
    "not accepted" => fleet.gateways["vpn"].accepted = [2]
    else => fleet.records.retirements.push(records.Retirement {
      gateway: "vpn",
      generation: 1,
      ordered_at: Moment.epoch(),
    })
  }

  expect fleet.keepers("wifi", 1, :cut) == ["bo", "cy"]
}

test "a gateway's stage follows the new generation, the saved pilots and the releases" {
  (new_generation, is_saved, unreleased) = each<(Generation, Bool, PilotStage)>(
    (1, true, :outside),
    (2, false, :unsaved),
    (2, true, :under_way),
    (3, false, :outside),
    (3, true, :never_released(2)),
  )
  var fleet = halfway()
  if is_saved {
    fleet.records.pilots.push(records.PilotStart { gateway: "vpn", generation: 2 })
  }

  expect fleet.pilot_stage("vpn") == :outside

  fleet.pilot = Pilot { laptops: Set.of(["ann"]), generation: new_generation }
  expect fleet.pilot_stage("vpn") == unreleased

  fleet.records.releases.push(records.Release { gateway: "vpn", generation: 2 })
  expect fleet.pilot_stage("vpn") == :outside
}
