// Decides whether gateways may leave their pilot.
import ./fleet { Fleet, Pilot }
import ./records { Release }

pub table Shortfall | message: LogLine {
  silent            | "it didn't answer"
  not_accepted      | "it doesn't accept the new generation"
  no_pilot_laptop   | "it lists no pilot laptop on the new generation, apart from any written off"
}

pub data NotReady { shortfalls: List<(Text, Shortfall)> }

spec fn has_passed(fleet: Fleet, name: Str, pilot: Pilot) -> Bool {
  fleet.gateways.get(name) is some(gateway)
    and gateway.contact is :current
    and gateway.accepted.has(pilot.generation)
    and any laptop in pilot.laptops {
      gateway.laptops.get(laptop) == pilot.generation and not fleet.records.write_offs.has(laptop)
    }
}

fn shortfall(fleet: Fleet, name: Str, pilot: Pilot) -> Shortfall? {
  require fleet.gateways.has(name)
  claim (result is none) == has_passed(fleet, name, pilot)

  gateway = fleet.gateways[name]
  if gateway.contact is not :current { return :silent }
  if not gateway.accepted.has(pilot.generation) { return :not_accepted }
  (switched, _) = fleet.pilot_progress(name, pilot)
  if switched.is_empty() { :no_pilot_laptop } else { none }
}

// Returns the recorded releases with these gateways' added, or fails if any of them falls short.
pub fn release(fleet: Fleet, names: [Text], pilot: Pilot) -> List<Release> {
  require every name in names { fleet.gateways.has(name) }
  claim succeeds == every name in names { has_passed(fleet, name, pilot) }

  // Just those gateways are released, and for just that generation.
  claim if succeeds {
    every release: Release {
      result.has(release)
        == (fleet.records.releases.has(release)
          or (names.has(release.gateway) and release.generation == pilot.generation))
    }
  }

  shortfalls = names.filter_map(name => (name, try shortfall(fleet, name, pilot)))
  if not shortfalls.is_empty() { fail NotReady { shortfalls } }

  var releases = fleet.records.releases
  for gateway in names {
    releases.push_unique(Release { gateway, generation: pilot.generation })
  }

  releases
}
