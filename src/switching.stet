// Moves one laptop to a newer token at one gateway.
import error
import ./fleet { Fleet, Generation, Generations, was_never_released, in_pilot, working_generation }
import ./gateway_api { GatewayApi }
import ./server_api { ServerApi }

// Returns the generation that the laptop should move to at this gateway, if it should move. While
// the gateway is full of old generations, that's the newer of them, so that the older can go.
pub fn destination(
  fleet: Fleet,
  name: Str,
  laptop: Str,
  new_generation: Generation,
) -> Generation? {
  require fleet.gateways.has(name)

  // A laptop only ever moves up, to the newest generation that the gateway has just said it
  // accepts. That one is never retired while it's the newest.
  claim if result is some(target) {
    fleet.gateways[name].contact is :current
      and not fleet.records.write_offs.has(laptop)
      and target <= new_generation
      and fleet.gateways[name].accepted.has(target)
      and fleet.gateways[name].accepted.all(generation => generation <= target)
      and fleet.gateways[name].laptops.get(laptop) is some(listed)
      and listed < target
  }

  // No laptop that could move up is passed over.
  claim if fleet.gateways[name].contact is :current
      and not fleet.records.write_offs.has(laptop)
      and fleet.gateways[name].accepted.all(generation => generation <= new_generation)
      and fleet.gateways[name].laptops.get(laptop) is some(listed)
      and fleet.gateways[name].accepted.any(generation => generation > listed) {
    result is not none
  }

  gateway = fleet.gateways[name]
  if fleet.is_written_off(laptop) or gateway.contact is not :current { return none }
  if gateway.is_ahead_of(new_generation) { return none }
  newest = try gateway.accepted.last()
  listed = try gateway.laptops.get(laptop)
  if listed < newest { newest } else { none }
}

pub spec fn is_held_back(fleet: Fleet, name: Str, laptop: Str) -> Bool {
  fleet.records.halts.has(name)
    or was_never_released(fleet, name)
    or (in_pilot(fleet, name)
      and fleet.pilot is some(pilot)
      and not (pilot.laptops.has(laptop) and fleet.records.has_pilot(name, pilot.generation)))
}

// Returns the laptop's destination, unless its switch is held back.
pub fn due_switch(fleet: Fleet, name: Str, laptop: Str, new_generation: Generation) -> Generation? {
  require fleet.gateways.has(name)
  claim result
    == if is_held_back(fleet, name, laptop) {
      none
    } else {
      destination(fleet, name, laptop, new_generation)
    }

  if fleet.is_halted(name) { return none }
  may_move = match fleet.pilot_stage(name) {
    :outside => true
    // A pilot waits until it's in the records, so that whatever happens to the run, the next one
    // knows of it.
    :unsaved => false
    :under_way => fleet.pilot is some(pilot) and pilot.laptops.has(laptop)
    :never_released(_) => false
  }

  if may_move { destination(fleet, name, laptop, new_generation) } else { none }
}

pub type Outcome = switched | already_switched

pub data Refused { generation: Generation }

pub Refused is Shown {
  fn text(self) -> LogLine { "no connection with generation {@generation} was seen" }
}

// The laptop keeps its working token throughout, so this can stop at any point and start again.
pub fn switch(
  server: ServerApi,
  gateway: GatewayApi,
  accepted: Generations,
  laptop: Str,
  generation: Generation,
) -> Outcome {
  // A switch is reported only if the gateway's latest word is that the laptop has connected.
  claim if succeeds {
    last GatewayApi.latest_connection(witness, asked) returned listed
      and witness.name == gateway.name
      and asked == laptop
      and listed >= generation
  }

  // A refusal is reported just if the laptop has tried the token, and is then listed on an older
  // one.
  claim (fails Refused)
    == (ServerApi.connect returned _
      and GatewayApi.latest_connection.calls.size == 2
      and last GatewayApi.latest_connection returned listed
      and listed < generation)

  // The laptop is told to keep the token that last worked, or the one that it would go back to if
  // that has been withdrawn. The new one never takes its place.
  claim before ServerApi.install(_, who, place, installed, _, kept) {
    last GatewayApi.latest_connection(witness, asked) returned listed
      and witness.name == place
      and asked == who
      and kept <= listed
      and (accepted.has(kept) or (kept == listed and every other in accepted { other > listed }))
      and (every other in accepted { other <= kept or other > listed })
      and kept < installed
  }

  // It's given the token that this gateway issued for it, and nobody else's.
  claim before ServerApi.install(_, who, place, installed, token, _) {
    who == laptop
      and place == gateway.name
      and installed == generation
      and last GatewayApi.issue_token(issuer, owner, issued_for) returned issued
      and issuer.name == place
      and owner == who
      and issued_for == installed
      and issued == token
  }

  // It's told to connect only after it has confirmed that it holds both.
  claim before ServerApi.connect(_, who, place, tried) {
    ServerApi.install(laptop: who, gateway: place, generation: tried) returned _
  }

  // The survey may be a poll old, and the way back has to be the token that works now.
  listed = gateway.latest_connection(laptop)
  if listed >= generation { return :already_switched }

  // If none of its tokens works here, as after its spare route has been cut, it has no way back to
  // lose. But an install has to keep a token that the laptop holds, and the dead one that it last
  // connected with is the only one that it's known to.
  way_back = working_generation(accepted, listed) else listed

  token = gateway.issue_token(laptop, generation)
  server.install(laptop, gateway.name, generation, token, keep: way_back)

  // Reconnecting can cut off the reply, and a laptop can be wrong about its own success. So the
  // gateway decides, whatever this call says.
  complaint: LogLine? = {
    server.connect(laptop, gateway.name, generation)
    none
  } catch e {
    ": {e}"
  }

  connected = gateway.latest_connection(laptop)
  if connected < generation and complaint is none { fail Refused { generation } }
  if connected != generation {
    detail: LogLine = complaint else ""
    fail error.other("no connection with generation {generation} was seen{detail}")
  }

  :switched
}
