// Decides when a gateway gets the new generation, and when it gives up an old one.
import ./fleet {
  Fleet, Generation, SpareRoutes, counts_as_on, has_route, was_never_released, in_pilot,
}
import ./records { Records }

pub fn should_add(fleet: Fleet, name: Str, new_generation: Generation) -> Bool {
  require fleet.gateways.has(name)

  // There's room for it, and it's the newest, so it can't be one that the gateway has left behind.
  claim if result {
    fleet.gateways[name].contact is :current
      and not fleet.records.halts.has(name)
      and fleet.gateways[name].accepted.size <= 1
      and every generation in fleet.gateways[name].accepted { generation < new_generation }
  }

  // A gateway that has answered, and has only older generations and room for another, does get it
  // unless it's halted, or that would hide a laptop's way back.
  claim if fleet.gateways[name].contact is :current and not fleet.records.halts.has(name) {
    match fleet.gateways[name].accepted {
      [] => result
      [only] =>
        result == (only < new_generation and not fleet.would_hide_way_back(name, new_generation))
      else => not result
    }
  }

  gateway = fleet.gateways[name]
  gateway.contact is :current
    and not fleet.is_halted(name)
    and gateway.accepted.size < 2
    and gateway.accepted.all(generation => generation < new_generation)
    and not fleet.would_hide_way_back(name, new_generation)
}

// Returns the generation that the gateway can do without, if there is one. It's only ever the older
// of two, so that laptops always have a generation to move up to.
pub fn retirable(
  fleet: Fleet,
  name: Str,
  new_generation: Generation,
  spare_routes: SpareRoutes,
) -> Generation? {
  require fleet.gateways.has(name)

  // A gateway that is silent, halted or past the new generation is left alone.
  claim if result is not none {
    fleet.gateways[name].contact is :current
      and not fleet.records.halts.has(name)
      and every generation in fleet.gateways[name].accepted { generation <= new_generation }
  }

  // Otherwise the older of two goes as soon as nobody needs it.
  claim if fleet.gateways[name].contact is :current
      and not fleet.records.halts.has(name)
      and fleet.gateways[name].accepted is [older, newer]
      and newer <= new_generation {
    result == if fleet.keepers(name, older, spare_routes).is_empty() { older } else { none }
  }

  gateway = fleet.gateways[name]
  if gateway.contact is not :current or gateway.is_ahead_of(new_generation) { return none }
  if fleet.is_halted(name) { return none }
  [older, _] = gateway.accepted else return none
  if fleet.keepers(name, older, spare_routes).is_empty() { older } else { none }
}

// Decides on a retirement and puts it in the records, so that later decisions allow for it.
pub fn order_retirement(
  edit fleet: Fleet,
  name: Str,
  new_generation: Generation,
  spare_routes: SpareRoutes,
  now: Moment,
) -> Generation? {
  require fleet.gateways.has(name)

  // Nobody who had a route to management is left without one, unless they're written off.
  claim every laptop: Text {
    if has_route(old fleet, laptop, none) and not (old fleet).records.write_offs.has(laptop) {
      has_route(fleet, laptop, none)
    }
  }

  // That holds even for a laptop whose route was in doubt: whoever loses a token has a sure route
  // left, and has lost a spare one only if the operator asked for that.
  claim if result is some(retired) {
    every laptop: Text {
      if counts_as_on((old fleet).gateways[name], laptop, retired)
          and not (old fleet).records.write_offs.has(laptop) {
        spare_routes is :cut and has_route(fleet, laptop, none)
      }
    }
  }

  // Nor is a spare route cut unless the gateway is left with a laptop whose token it accepts.
  claim if result is some(retired) {
    every laptop: Text {
      if counts_as_on(fleet.gateways[name], laptop, retired)
          and not fleet.records.write_offs.has(laptop) {
        any _, newer in fleet.gateways[name].laptops {
          newer > retired and fleet.gateways[name].accepted.has(newer)
        }
      }
    }
  }

  // While any gateway is halted, or this one is in its pilot, only write-offs lose a token.
  claim if result is some(retired) {
    every laptop: Text {
      if counts_as_on(fleet.gateways[name], laptop, retired)
          and not fleet.records.write_offs.has(laptop) {
        not in_pilot(old fleet, name)
          and not was_never_released(old fleet, name)
          and every other, _ in fleet.gateways { not fleet.records.halts.has(other) }
      }
    }
  }

  // The gateway keeps a newer generation, and the new one is never retired.
  claim if result is some(retired) {
    retired < new_generation and fleet.gateways[name].accepted.any(kept => kept > retired)
  }

  claim result == retirable(old fleet, name, new_generation, spare_routes)

  // The order is recorded, and nothing else changes.
  claim if result is some(retired) {
    fleet.records.retirements.any(order => order.gateway == name and order.generation == retired)
  }

  claim (old fleet).records.retirements.all(order => fleet.records.retirements.has(order))
  claim identical(fleet.gateways, (old fleet).gateways)
  claim identical(fleet.records, Records {
    ..(old fleet).records,
    retirements: fleet.records.retirements,
  })

  generation = try retirable(fleet, name, new_generation, spare_routes)
  fleet.records.add_retirement(name, generation, now)
  generation
}
