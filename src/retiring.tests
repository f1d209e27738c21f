import ./fleet { Generations, Pilot }
import ./sample_fleet { gateway, halfway }

// Returns what stands in the way of retiring a generation in a rotation to generation 2.
fn obstacle_to(take fleet: Fleet, name: Str, generation: Generation = 1) -> Obstacle? {
  order(edit fleet, name, generation, 2, Moment.epoch()) catch e { return e }
  none
}

test "a spare route goes at once, and a second order keeps the time of the first" {
  var fleet = halfway()
  for delay in [0s, 1h] { order(edit fleet, "vpn", 1, 2, Moment.epoch() + delay) }
  expect fleet.records.retirements
    == [records.Retirement { gateway: "vpn", generation: 1, ordered_at: Moment.epoch() }]
}

test "a last route stays, until its laptop is written off" {
  var fleet = halfway()
  expect obstacle_to(fleet, "wifi") == :routes(["cy"], none)
  expect obstacle_to(fleet, "mdm") == :routes(["bo", "cy"], none)
  fleet.records.write_offs["cy"] = "stolen"
  expect obstacle_to(fleet, "wifi") is none
}

test "a route that's in doubt may be a laptop's last, but is never the one that it's left with" {
  var fleet = halfway()
  doubted = each("wifi", "mdm")
  match each("silent", "never answered", "being retired") {
    "silent" => fleet.gateways[doubted].contact = :stale
    "never answered" => fleet.gateways[doubted] = Gateway { role: fleet.gateways[doubted].role }
    else => fleet.records.add_retirement(doubted, 1, Moment.epoch())
  }

  expect obstacle_to(fleet, "vpn") == :routes(["bo"], none)
}

test "a laptop that has no route has none to lose" {
  var fleet = halfway()
  fleet.gateways["mdm"] = gateway(:management, [2], [("ann", 2), (each("bo", "di"), 1)])
  expect obstacle_to(fleet, "vpn") is none
}

test "the rules about spare routes apply only while some laptop has one to lose" {
  var fleet = halfway()
  reason = each(ReasonToStay.all)
  match reason {
    :halt => fleet.records.halts["mdm"] = "audit"
    :pilot => fleet.pilot = Pilot { laptops: Set.of(["ann"]), generation: 2 }
    :untried => fleet.gateways["wifi"] = gateway(:wireless, [1, 2], [("bo", 1), ("cy", 1)])
  }

  expect obstacle_to(fleet, "wifi") == :routes(["cy"], reason)
  fleet.records.write_offs["bo"] = "stolen"
  expect obstacle_to(fleet, "wifi") == :routes(["cy"], none)
  fleet.records.write_offs["cy"] = "stolen"
  expect obstacle_to(fleet, "wifi") is none
}

test "only the older of two goes, and not at a gateway that's past the new generation" {
  (accepted, generation, expected) = each<(Generations, Generation, Obstacle?)>(
    ([], 1, :not_older_of_two),
    ([1], 1, :not_older_of_two),
    ([1, 2], 2, :not_older_of_two),
    ([1, 2], 3, :not_older_of_two),
    ([1, 3], 1, :ahead),
    ([0, 1], 0, none),
  )
  var fleet = halfway()
  fleet.gateways["vpn"].accepted = accepted
  expect obstacle_to(fleet, "vpn", generation) == expected
}
