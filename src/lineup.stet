// Chooses which awake laptop to visit next.

// A laptop that keeps failing waits twice as long each time, up to 2 to this power polls.
const max_doublings = 5

type Turn { woke_at: MonotonicTime, due_at: MonotonicTime, failures: Int = 0 }

pub type Lineup {
  poll: Duration,
  // Every awake laptop, even if it has no switch due yet. One that sleeps starts afresh when it
  // wakes.
  turns: Map<Text, Turn> = Map(),
  // The next to be visited is the last.
  waiting: List<Text> = [],
  visiting: Set<Text> = Set(),
}

pub fn Lineup.new(poll: Duration) -> Lineup { Lineup { poll } }

// Replaces the laptops that are in line. Those that woke most recently go first, because one that
// has been up for hours is likely to stay up, and those that have failed go last.
pub fn Lineup.refresh(edit self, awake: [Text], due: [Text], now: MonotonicTime) {
  turns =
    Map.of(awake, laptop => (laptop, @turns.get(laptop) else Turn { woke_at: now, due_at: now }))
  @waiting = due.filter(laptop => turns[laptop].due_at <= now and not @visiting.has(laptop))
  @waiting.sort_by(laptop => (-turns[laptop].failures, turns[laptop].woke_at - now))
  @turns = turns
}

pub fn Lineup.start_visit(edit self) -> Text? {
  laptop = try @waiting.pop()
  @visiting.add(laptop)
  laptop
}

pub fn Lineup.end_visit(edit self, laptop: Str, has_failed: Bool, now: MonotonicTime) {
  @visiting.swap_remove(laptop)
  edit turn = @turns.get(laptop) else return
  turn.failures = if has_failed { turn.failures + 1 } else { 0 }

  // After a success there's no pause, since another gateway may have become ready meanwhile.
  turn.due_at = if has_failed {
    now + @poll * (1 << min(turn.failures, max_doublings))
  } else {
    now
  }
}
