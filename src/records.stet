// What has to be remembered between runs. The gateways know everything else.
import json { Json }
import ./fleet { Generation }

pub data Records {
  // The reason that the operator gave for each laptop.
  write_offs: Map<Text, Text> = Map(),
  retirements: List<Retirement> = [],
  // The reason for each halted gateway.
  halts: Map<Text, Text> = Map(),
  releases: List<Release> = [],
  refusals: Set<Refusal> = Set(),
  // For each gateway, the laptops first refused since its last successful switch or resumption.
  rows: Map<Text, Set<Text>> = Map(),
  pilots: List<PilotStart> = [],
}

pub Records is Json { is_saved = true }

// An order to retire a generation. A gateway may carry one out late, or without replying, so from
// the moment that it's recorded no route may rely on that generation.
pub data Retirement { gateway: Text, generation: Generation, ordered_at: Moment }

pub fn Records.has_retirement(self, gateway: Str, generation: Generation) -> Bool {
  @retirements.any(order => order.gateway == gateway and order.generation == generation)
}

// An order that's given again keeps its first time.
pub fn Records.add_retirement(edit self, gateway: Str, generation: Generation, now: Moment) {
  if @has_retirement(gateway, generation) { return }
  @retirements.push(Retirement { gateway, generation, ordered_at: now })
}

// The operator's word that laptops outside the pilot may be switched to this generation.
pub data Release { gateway: Text, generation: Generation }

pub fn Records.has_release(self, gateway: Str, generation: Generation) -> Bool {
  @releases.any(release => release.gateway == gateway and release.generation == generation)
}

// A run has found the gateway in its pilot for this generation, or has been about to put it there.
pub data PilotStart { gateway: Text, generation: Generation }

pub fn Records.has_pilot(self, gateway: Str, generation: Generation) -> Bool {
  @pilots.any(start => start.gateway == gateway and start.generation == generation)
}

// A laptop tried this token, and its gateway then still showed it on an older generation.
pub data Refusal { gateway: Text, generation: Generation, laptop: Text }
