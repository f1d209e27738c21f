// Decides when a gateway gets the new generation, and when it gives up an old one.
import ./fleet { Fleet, Gateway, Generation, SpareRoutes }
import ./records { Retirement }

pub fn should_add(gateway: Gateway, new_generation: Generation) -> Bool {
  gateway.contact is :current
    and gateway.accepted.size < 2
    and gateway.accepted.all(generation => generation < new_generation)
}

// Returns the generation that the gateway can do without, if there is one. It's only ever the older
// of two, so that laptops always have a generation to move up to.
pub fn retirable(
  fleet: Fleet,
  name: Str,
  new_generation: Generation,
  spare_routes: SpareRoutes,
) -> Generation? {
  require fleet.gateways.has(name)

  gateway = fleet.gateways[name]
  if gateway.contact is not :current or gateway.is_ahead_of(new_generation) { return none }
  [older, _] = gateway.accepted else return none
  if fleet.keepers(name, older, spare_routes).is_empty() { older } else { none }
}

// Decides on a retirement and puts it in the records, so that later decisions allow for it.
pub fn order_retirement(
  edit fleet: Fleet,
  name: Str,
  new_generation: Generation,
  spare_routes: SpareRoutes,
  now: Moment,
) -> Generation? {
  require fleet.gateways.has(name)

  generation = try retirable(fleet, name, new_generation, spare_routes)
  if not fleet.records.has_retirement(name, generation) {
    fleet.records.retirements.push(Retirement { gateway: name, generation, ordered_at: now })
  }

  generation
}
