// Chooses which awake laptop to switch next, and at which gateway.
import ./fleet { Generation }

// A switch that keeps failing waits twice as long each time, up to 2 to this power polls.
const max_doublings = 5

// The generation tells switches apart, so that one to an older generation, which has failed or is
// under way, doesn't keep a newer one out of the line.
pub data Visit { gateway: Text, laptop: Text, generation: Generation }

type Setback { failures: Int, due_at: MonotonicTime }

// The laptop with the lowest rank goes first.
type Place { visit: Visit, rank: (Int, Int) }

pub type Lineup {
  poll: Duration,
  // While there is one, no gateway has more visits than this under way.
  share: Int?,
  // Numbers the laptops in the order in which they woke, even those that have no switch due yet.
  awake: Map<Text, Int> = Map(),
  wakings: Int = 0,
  // A laptop that sleeps starts afresh when it wakes.
  setbacks: Map<Visit, Setback> = Map(),
  // Each gateway has its own line, in which the next to be visited is the last.
  lines: Map<Text, List<Place>> = Map(),
  // The visit that each laptop has under way, and how many are at each gateway.
  visiting: Map<Text, Visit> = Map(),
  visits_at: Map<Text, Int> = Map(),
}

pub fn Lineup.new(poll: Duration, share: Int? = none) -> Lineup { Lineup { poll, share } }

pub fn Lineup.end_shares(edit self) { @share = none }

pub fn Lineup.awake_laptops(self) -> List<Text> { @awake.keys() }

pub fn Lineup.set_awake(edit self, laptops: [Text]) {
  var awake = Map<Text, Int>()
  for laptop in laptops {
    if not @awake.has(laptop) { @wakings += 1 }
    awake[laptop] = @awake.get(laptop) else @wakings
  }

  @setbacks.retain((visit, _) => awake.has(visit.laptop))
  @awake = awake
}

// Replaces a gateway's line, with laptops that are awake. Those that woke most recently go first,
// because one that has been up for hours is likely to stay up, and those that have failed go last.
pub fn Lineup.set_line(edit self, gateway: Str, due: [Visit], now: MonotonicTime) {
  var line = List<Place>()
  for visit in due {
    setback = @setbacks.get(visit) else Setback { failures: 0, due_at: now }
    if setback.due_at > now or @visiting.get(visit.laptop) == visit { continue }
    line.push(Place { visit, rank: (setback.failures, -@awake[visit.laptop]) })
  }

  line.sort_with((a, b) => a.rank > b.rank)
  @lines[gateway] = line
}

// The gateway with the fewest visits under way goes first, so a slow one can't keep the others
// waiting. Only one of a laptop's links is ever being changed.
pub fn Lineup.start_visit(edit self) -> Visit? {
  fronts = @lines.filter_map((gateway, line) => {
    if @share is some(share) and (@visits_at.get(gateway) else 0) >= share { return none }
    at = try line.find_last_where(place => not @visiting.has(place.visit.laptop))
    (gateway, at)
  })

  (gateway, at) =
    try fronts.min_by(((name, at)) => (@visits_at.get(name) else 0, @lines[name][at].rank))
  visit = @lines[gateway].remove(at).visit
  @visiting[visit.laptop] = visit
  @visits_at.increment(gateway)
  visit
}

pub fn Lineup.end_visit(edit self, visit: Visit, has_failed: Bool, now: MonotonicTime) {
  @visiting.swap_remove(visit.laptop)
  @visits_at[visit.gateway] -= 1
  if has_failed and @awake.has(visit.laptop) {
    failures = (@setbacks.get(visit)?.failures else 0) + 1
    pause = @poll * (1 << min(failures, max_doublings))
    @setbacks[visit] = Setback { failures, due_at: now + pause }
  } else {
    @setbacks.swap_remove(visit)
  }
}
