// Decides whether a generation that the operator names may be retired without waiting for laptops.
import ./fleet {
  Fleet, Gateway, Generation, ReasonToStay, counts_as_on, has_route, was_never_released, in_pilot,
  may_have_route,
}
import ./records { Records }

pub type Obstacle =
  | silent
  | not_older_of_two
  | ahead
  | halted(reason: Text)
  // These laptops might lose their last route, or else others have spare ones that can't be cut.
  | routes(at_risk: List<Text>, spare_ones_stay: ReasonToStay?)

// Whether the gateway's last answer has a later generation, and not this one.
pub fn is_gone(gateway: Gateway, generation: Generation) -> Bool {
  gateway.contact is not :unknown
    and not gateway.accepted.has(generation)
    and gateway.accepted.any(kept => kept > generation)
}

// Whether retiring the generation might take a route from a laptop that isn't written off.
spec fn relies_on(fleet: Fleet, name: Str, generation: Generation, laptop: Str) -> Bool {
  fleet.gateways.get(name) is some(gateway)
    and counts_as_on(gateway, laptop, generation)
    and not fleet.records.write_offs.has(laptop)
    and may_have_route(fleet, laptop)
}

// The older of two goes, unless its gateway is to be left alone or a rule about routes forbids it.
spec fn may_go(
  fleet: Fleet,
  name: Str,
  generation: Generation,
  new_generation: Generation,
) -> Bool {
  require fleet.gateways.has(name)

  fleet.gateways[name].contact is :current
    and not fleet.records.halts.has(name)
    and fleet.gateways[name].accepted is [older, newer]
    and older == generation
    and newer <= new_generation
    and every laptop: Text {
      if relies_on(fleet, name, generation, laptop) {
        has_route(fleet, laptop, name)
          and (every other, _ in fleet.gateways { not fleet.records.halts.has(other) })
          and not in_pilot(fleet, name)
          and not was_never_released(fleet, name)
          and any _, listed in fleet.gateways[name].laptops { listed == newer }
      }
    }
}

// Returns what stands in the way of retiring the generation now, if anything does.
pub fn obstacle(
  fleet: Fleet,
  name: Str,
  generation: Generation,
  new_generation: Generation,
) -> Obstacle? {
  require fleet.gateways.has(name)
  claim (result is none) == may_go(fleet, name, generation, new_generation)

  gateway = fleet.gateways[name]
  if gateway.contact is not :current { return :silent }
  if gateway.is_ahead_of(new_generation) { return :ahead }
  if not (gateway.accepted is [older, _] and older == generation) { return :not_older_of_two }
  if fleet.records.halts.get(name) is some(reason) { return :halted(reason) }

  users =
    fleet.keepers(name, generation, :keep).filter(laptop => fleet.may_reach_management(laptop))
  at_risk = users.filter(laptop => not fleet.has_route_around(name, laptop))
  has_spare_routes = users.any(laptop => fleet.has_route_around(name, laptop))
  reason = if has_spare_routes { fleet.why_spare_routes_stay(name, generation) } else { none }
  if not at_risk.is_empty() or reason is not none { return :routes(at_risk, reason) }
  none
}

// Puts the order in the records, or fails with what stands in its way.
pub fn order(
  edit fleet: Fleet,
  name: Str,
  generation: Generation,
  new_generation: Generation,
  now: Moment,
) {
  require fleet.gateways.has(name)
  claim succeeds == may_go(old fleet, name, generation, new_generation)

  // Nobody who had a route to management is left without one, unless they're written off.
  claim every laptop: Text {
    if has_route(old fleet, laptop, none) and not (old fleet).records.write_offs.has(laptop) {
      has_route(fleet, laptop, none)
    }
  }

  // Just that order is recorded, and nothing else changes.
  claim if succeeds { fleet.records.has_retirement(name, generation) }
  claim (old fleet).records.retirements.all(kept => fleet.records.retirements.has(kept))
  claim every recorded in fleet.records.retirements {
    (old fleet).records.retirements.has(recorded)
      or (succeeds and recorded.gateway == name and recorded.generation == generation)
  }

  claim identical(fleet.records, Records {
    ..(old fleet).records,
    retirements: fleet.records.retirements,
  })

  if obstacle(fleet, name, generation, new_generation) is some(found) { fail found }
  fleet.records.add_retirement(name, generation, now)
}
