// What is known about the gateways and their laptops, and the routes that follow from it.
import ./records { Records }

pub type Generation = Int where 0 <= it

pub type Generations = List<Generation>
  where it.size < 2 or (it.size == 2 and it[0] < it[1]), "must be at most two, in ascending order"

pub type Role = wireless | remote_access | management

// Whether a gateway answered the latest survey, only an earlier one, or none at all.
pub type Contact = current | stale | unknown

pub data Gateway {
  role: Role,
  contact: Contact = :unknown,
  accepted: Generations = [],
  // The generation that each laptop is *listed on*, which is that of its latest successful
  // connection. Only the gateway's own word goes in here, which is why a switch can't count before
  // the laptop has connected. A laptop that's just *on* a generation is one that counts as on it,
  // which differs if the listed one is no longer accepted. See `counts_as_on`.
  laptops: Frozen<Map<Text, Generation>> = Frozen.of(Map()),
}

// The laptops that try the new generation first, in the operator's order.
pub data Pilot { laptops: Set<Text>, generation: Generation }

pub data Fleet { gateways: Map<Text, Gateway>, records: Records = Records {}, pilot: Pilot? = none }

// Whether a generation may be retired while laptops that have another route are still on it.
pub type SpareRoutes = keep | cut

// The spec functions define a route, a lockout and being in a pilot, for the claims. They
// deliberately call none of the code below.
pub spec fn lets_through(fleet: Fleet, name: Str, laptop: Str) -> Bool {
  fleet.gateways.get(name) is some(gateway)
    and gateway.contact is :current
    and gateway.laptops.get(laptop) is some(generation)
    and gateway.accepted.has(generation)
    and every order in fleet.records.retirements {
      order.gateway != name or order.generation != generation
    }
}

pub spec fn has_route(fleet: Fleet, laptop: Str, avoided: Str?) -> Bool {
  (any name, gateway in fleet.gateways {
    name != avoided
      and gateway.role is :wireless | :remote_access
      and lets_through(fleet, name, laptop)
  })
    and (any name, gateway in fleet.gateways {
      name != avoided and gateway.role is :management and lets_through(fleet, name, laptop)
    })
}

// Whether this is the token that the laptop would get in with: the one that it's listed on, or the
// first that works as it goes back from that.
pub spec fn counts_as_on(gateway: Gateway, laptop: Str, generation: Generation) -> Bool {
  gateway.laptops.get(laptop) is some(listed)
    and generation <= listed
    and gateway.accepted.has(generation)
    and every other in gateway.accepted { other <= generation or other > listed }
}

// A route may exist even if it can't be relied on: a silent gateway might let anyone through, an
// order to retire might never be carried out, and a laptop might still hold an older token.
spec fn may_let_through(gateway: Gateway, laptop: Str) -> Bool {
  gateway.contact is not :current
    or (gateway.laptops.get(laptop) is some(listed)
      and any generation in gateway.accepted { generation <= listed })
}

pub spec fn may_have_route(fleet: Fleet, laptop: Str) -> Bool {
  (any _, gateway in fleet.gateways {
    gateway.role is :wireless | :remote_access and may_let_through(gateway, laptop)
  })
    and (any _, gateway in fleet.gateways {
      gateway.role is :management and may_let_through(gateway, laptop)
    })
}

pub spec fn is_locked_out(fleet: Fleet, laptop: Str) -> Bool {
  not fleet.records.write_offs.has(laptop)
    and (any _, gateway in fleet.gateways {
      gateway.laptops.get(laptop) is some(generation) and not gateway.accepted.has(generation)
    })
    and not has_route(fleet, laptop, none)
}

pub spec fn in_pilot(fleet: Fleet, name: Str) -> Bool {
  fleet.pilot is some(pilot)
    and fleet.gateways.get(name) is some(gateway)
    and gateway.accepted.has(pilot.generation)
    and (any older in gateway.accepted { older < pilot.generation })
    and every release in fleet.records.releases {
      release.gateway != name or release.generation != pilot.generation
    }
}

// Whether the gateway was in its pilot for a generation that's no longer the new one, and has never
// been released for it.
pub spec fn was_never_released(fleet: Fleet, name: Str) -> Bool {
  fleet.pilot is some(pilot)
    and fleet.gateways.get(name) is some(gateway)
    and any start in fleet.records.pilots {
      start.gateway == name
        and start.generation < pilot.generation
        and gateway.accepted.has(start.generation)
        and (any older in gateway.accepted { older < start.generation })
        and every release in fleet.records.releases {
          release.gateway != name or release.generation != start.generation
        }
    }
}

// Returns the generation that a laptop gets in with, if it's listed on this one. When its token is
// refused, it goes back to the older ones that it holds.
pub fn working_generation(accepted: Generations, listed: Generation) -> Generation? {
  accepted.last_where(generation => generation <= listed)
}

// Returns the accepted generation that the laptop counts as on.
fn Gateway.generation_of(self, laptop: Str) -> Generation? {
  claim every generation: Generation {
    (result == generation) == counts_as_on(self, laptop, generation)
  }

  working_generation(@accepted, try @laptops.get(laptop))
}

pub fn Fleet.is_written_off(self, laptop: Str) -> Bool { @records.write_offs.has(laptop) }

pub fn Fleet.is_halted(self, name: Str) -> Bool { @records.halts.has(name) }

// Where a gateway stands with the pilot, by its last answer.
pub type PilotStage =
  // There's no pilot, or the gateway hasn't begun it, or has left it.
  | outside
  // It's in its pilot, but the records don't say so yet.
  | unsaved
  // It's in its pilot, and the records say so.
  | under_way
  // It was still in its pilot for this generation when the new one was raised.
  | never_released(Generation)

pub fn Fleet.pilot_stage(self, name: Str) -> PilotStage {
  require @gateways.has(name)
  claim (result is :unsaved | :under_way) == in_pilot(self, name)
  claim (result is :under_way)
    == (in_pilot(self, name)
      and @pilot is some(pilot)
      and @records.has_pilot(name, pilot.generation))
  claim (result is :never_released(_)) == was_never_released(self, name)

  pilot = @pilot else return :outside
  [_, newer] = @gateways[name].accepted else return :outside
  if newer > pilot.generation or @records.has_release(name, newer) { return :outside }

  is_saved = @records.has_pilot(name, newer)
  if newer == pilot.generation {
    if is_saved { :under_way } else { :unsaved }
  } else {
    if is_saved { :never_released(newer) } else { :outside }
  }
}

// Returns the pilot laptops that the gateway lists on the new generation, and then the rest. Those
// that are written off are in neither list.
pub fn Fleet.pilot_progress(self, name: Str, pilot: Pilot) -> (List<Text>, List<Text>) {
  require @gateways.has(name)
  claim every laptop: Text {
    result.0.has(laptop)
      == (pilot.laptops.has(laptop)
        and not @records.write_offs.has(laptop)
        and @gateways[name].laptops.get(laptop) == pilot.generation)
  }

  claim every laptop: Text {
    result.1.has(laptop)
      == (pilot.laptops.has(laptop)
        and not @records.write_offs.has(laptop)
        and not result.0.has(laptop))
  }

  laptops = pilot.laptops.keys().filter(laptop => not @is_written_off(laptop))
  enrolled = @gateways[name].laptops
  (
    laptops.filter(laptop => enrolled.get(laptop) == pilot.generation),
    laptops.filter(laptop => enrolled.get(laptop) != pilot.generation),
  )
}

// Whether every gateway has answered, and none has this laptop.
pub fn Fleet.is_stranger(self, laptop: Str) -> Bool {
  @gateways.all((_, gateway) => gateway.contact is not :unknown and not gateway.laptops.has(laptop))
}

// Returns the gateways whose last answers would let the laptop in, in the operator's order. This is
// for a warning, so a gateway counts even if the route through it is in doubt.
pub fn Fleet.gateways_open_to(self, laptop: Str) -> List<Text> {
  claim every name: Text {
    result.has(name)
      == (@gateways.get(name) is some(gateway)
        and any generation in gateway.accepted { counts_as_on(gateway, laptop, generation) })
  }

  var open = List<Text>()
  for name, gateway in @gateways {
    if gateway.generation_of(laptop) is not none { open.push(name) }
  }

  open
}

// Whether the gateway can be relied on to let the laptop through.
fn Fleet.admits(self, name: Str, gateway: Gateway, laptop: Str) -> Bool {
  generation = gateway.laptops.get(laptop) else return false
  gateway.contact is :current
    and gateway.accepted.has(generation)
    and not @records.has_retirement(name, generation)
}

// Whether the laptop can reach management without going through this gateway, if one is given.
pub fn Fleet.has_route_around(self, avoided: Str?, laptop: Str) -> Bool {
  claim result == has_route(self, laptop, avoided)

  has_access = @gateways.any((name, gateway) => {
    name != avoided and gateway.role is not :management and @admits(name, gateway, laptop)
  })

  has_management = @gateways.any((name, gateway) => {
    name != avoided and gateway.role is :management and @admits(name, gateway, laptop)
  })

  has_access and has_management
}

fn Gateway.may_admit(self, laptop: Str) -> Bool {
  @contact is not :current or @generation_of(laptop) is not none
}

// Returns false only if the gateways' answers rule out every route.
pub fn Fleet.may_reach_management(self, laptop: Str) -> Bool {
  claim result == may_have_route(self, laptop)

  @gateways.any((_, gateway) => gateway.role is not :management and gateway.may_admit(laptop))
    and @gateways.any((_, gateway) => gateway.role is :management and gateway.may_admit(laptop))
}

// Whether any laptop, even one that's written off, is listed on a newer generation that's accepted.
// Until then, nothing shows that the newer tokens work.
pub fn Gateway.has_laptop_past(self, generation: Generation) -> Bool {
  claim result == any _, listed in @laptops { listed > generation and @accepted.has(listed) }

  @laptops.any((_, listed) => listed > generation and @accepted.has(listed))
}

pub table ReasonToStay | words: Str {
  halt                 | "a gateway is halted"
  pilot                | "it is in its pilot"
  untried              | "no laptop is on a newer generation"
}

// Returns the first reason why a generation's spare routes can't be cut, even on request.
pub fn Fleet.why_spare_routes_stay(self, name: Str, generation: Generation) -> ReasonToStay? {
  require @gateways.has(name)
  claim (result is none)
    == ((every other, _ in @gateways { not @records.halts.has(other) })
      and not in_pilot(self, name)
      and not was_never_released(self, name)
      and @gateways[name].has_laptop_past(generation))

  if @gateways.any((other, _) => @is_halted(other)) { return :halt }
  if @pilot_stage(name) is not :outside { return :pilot }
  if @gateways[name].has_laptop_past(generation) { none } else { :untried }
}

// Returns the laptops that keep a gateway's generation alive.
pub fn Fleet.keepers(
  self,
  name: Str,
  generation: Generation,
  spare_routes: SpareRoutes,
) -> List<Text> {
  require @gateways.has(name)
  claim every laptop: Text {
    result.has(laptop)
      == (counts_as_on(@gateways[name], laptop, generation)
        and not @records.write_offs.has(laptop)
        and (spare_routes is :keep
          or @why_spare_routes_stay(name, generation) is not none
          or not has_route(self, laptop, name)))
  }

  may_cut = spare_routes is :cut and @why_spare_routes_stay(name, generation) is none
  var keepers = List<Text>()
  gateway = @gateways[name]
  for laptop, listed in gateway.laptops {
    if working_generation(gateway.accepted, listed) != generation or @is_written_off(laptop) {
      continue
    }

    if not may_cut or not @has_route_around(name, laptop) { keepers.push(laptop) }
  }

  keepers
}

// Returns the other laptops on that generation, apart from those written off. Any of them may come
// to keep it alive, once its other route has been cut.
pub fn Fleet.spare_users(
  self,
  name: Str,
  generation: Generation,
  spare_routes: SpareRoutes,
) -> List<Text> {
  require @gateways.has(name)
  claim every laptop: Text {
    result.has(laptop)
      == (counts_as_on(@gateways[name], laptop, generation)
        and not @records.write_offs.has(laptop)
        and not @keepers(name, generation, spare_routes).has(laptop))
  }

  keepers = Set.of(@keepers(name, generation, spare_routes))
  @keepers(name, generation, :keep).filter(laptop => not keepers.has(laptop))
}

// Returns the laptops, apart from those written off, that are listed on a generation that's gone.
pub fn Fleet.stranded(self, name: Str) -> List<Text> {
  require @gateways.has(name)
  claim every laptop: Text {
    result.has(laptop)
      == (@gateways[name].laptops.get(laptop) is some(listed)
        and not @gateways[name].accepted.has(listed)
        and not @records.write_offs.has(laptop))
  }

  gateway = @gateways[name]
  gateway.laptops.keys().filter(laptop => {
    not gateway.accepted.has(gateway.laptops[laptop]) and not @is_written_off(laptop)
  })
}

// Whether adding the generation would make a laptop count as on it, in place of its real way back.
// That happens if the laptop is listed on a later one, which has been withdrawn.
pub fn Fleet.would_hide_way_back(self, name: Str, added: Generation) -> Bool {
  require @gateways.has(name)
  claim result
    == (not @gateways[name].accepted.is_empty() and any laptop, listed in @gateways[name].laptops {
      listed > added and not @records.write_offs.has(laptop)
    })

  gateway = @gateways[name]
  not gateway.accepted.is_empty()
    and gateway.laptops.any((laptop, listed) => listed > added and not @is_written_off(laptop))
}

// Returns the laptops that are stranded at some gateway, and have no route to management left.
pub fn Fleet.locked_out(self) -> Set<Text> {
  claim every laptop: Text { result.has(laptop) == is_locked_out(self, laptop) }

  var locked_out = Set<Text>()
  for name, _ in @gateways {
    invariant every found in locked_out { is_locked_out(self, found) }
    invariant every done, gateway in @gateways {
      every laptop, listed in gateway.laptops {
        if not _rest.has(done)
            and not gateway.accepted.has(listed)
            and is_locked_out(self, laptop) {
          locked_out.has(laptop)
        }
      }
    }

    locked_out.extend(@stranded(name).filter(laptop => not @has_route_around(none, laptop)))
  }

  locked_out
}

// Returns none while the gateway is silent.
pub fn Gateway.newest(self) -> Generation? {
  if @contact is :current { @accepted.last() } else { none }
}

// A gateway that has a later generation belongs to a later rotation.
pub fn Gateway.is_ahead_of(self, new_generation: Generation) -> Bool {
  @accepted.any(generation => generation > new_generation)
}

pub fn Fleet.has_retired_all(self, new_generation: Generation) -> Bool {
  @gateways.all(
    (_, gateway) => gateway.contact is :current and gateway.accepted == [new_generation]
  )
}
