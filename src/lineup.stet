// Chooses which awake laptop to switch next, and at which gateway.

// A switch that keeps failing waits twice as long each time, up to 2 to this power polls.
const max_doublings = 5

pub data Visit { gateway: Text, laptop: Text }

type Setback { failures: Int, due_at: MonotonicTime }

// The laptop with the lowest rank goes first.
type Place { laptop: Text, rank: (Int, Int) }

pub type Lineup {
  poll: Duration,
  // Numbers the laptops in the order in which they woke, even those that have no switch due yet.
  awake: Map<Text, Int> = Map(),
  wakings: Int = 0,
  // A laptop that sleeps starts afresh when it wakes.
  setbacks: Map<Visit, Setback> = Map(),
  // Each gateway has its own line, in which the next to be visited is the last.
  lines: Map<Text, List<Place>> = Map(),
  // The gateway at which each laptop is being switched, and how many are at each gateway.
  visiting: Map<Text, Text> = Map(),
  visits_at: Map<Text, Int> = Map(),
}

pub fn Lineup.new(poll: Duration) -> Lineup { Lineup { poll } }

// Replaces the laptops that are in line. Those that woke most recently go first, because one that
// has been up for hours is likely to stay up, and those that have failed go last.
pub fn Lineup.refresh(edit self, laptops: [Text], due: [Visit], now: MonotonicTime) {
  var awake = Map<Text, Int>()
  for laptop in laptops {
    if not @awake.has(laptop) { @wakings += 1 }
    awake[laptop] = @awake.get(laptop) else @wakings
  }

  @setbacks.retain((visit, _) => awake.has(visit.laptop))
  @lines.clear()
  for visit in due {
    setback = @setbacks.get(visit) else Setback { failures: 0, due_at: now }
    if setback.due_at > now or @visiting.get(visit.laptop) == visit.gateway { continue }
    place = Place { laptop: visit.laptop, rank: (setback.failures, -awake[visit.laptop]) }
    @lines.get_or_insert(visit.gateway, []).push(place)
  }

  for _, edit line in @lines { line.sort_with((a, b) => a.rank > b.rank) }
  @awake = awake
}

// The gateway with the fewest visits under way goes first, so a slow one can't keep the others
// waiting. Only one of a laptop's links is ever being changed.
pub fn Lineup.start_visit(edit self) -> Visit? {
  fronts = @lines.filter_map((gateway, line) => {
    at = try line.find_last_where(place => not @visiting.has(place.laptop))
    (gateway, at)
  })

  (gateway, at) =
    try fronts.min_by(((name, at)) => (@visits_at.get(name) else 0, @lines[name][at].rank))
  laptop = @lines[gateway].remove(at).laptop
  @visiting[laptop] = gateway
  @visits_at.increment(gateway)
  Visit { gateway, laptop }
}

pub fn Lineup.end_visit(edit self, visit: Visit, has_failed: Bool, now: MonotonicTime) {
  @visiting.swap_remove(visit.laptop)
  @visits_at[visit.gateway] -= 1
  if has_failed and @awake.has(visit.laptop) {
    failures = (@setbacks.get(visit)?.failures else 0) + 1
    pause = @poll * (1 << min(failures, max_doublings))
    @setbacks[visit] = Setback { failures, due_at: now + pause }
  } else {
    @setbacks.swap_remove(visit)
  }
}
