// Chooses which awake laptop to visit next.

// A laptop that keeps failing waits twice as long each time, up to 2 to this power polls.
const max_doublings = 5

type Turn { woke_at: MonotonicTime, due_at: MonotonicTime, failures: Int = 0 }

pub type Lineup {
  poll: Duration,
  // The awake laptops that have a switch due. One that sleeps starts afresh when it wakes.
  turns: Map<Text, Turn> = Map(),
  // The next to be visited is the last.
  waiting: List<Text> = [],
  visiting: Set<Text> = Set(),
}

pub fn Lineup.new(poll: Duration) -> Lineup { Lineup { poll } }

// Replaces the laptops that are in line. Those that woke most recently go first, because one that
// has been up for hours is likely to stay up, and those that have failed go last.
pub fn Lineup.refresh(edit self, laptops: [Text], now: MonotonicTime) {
  turns =
    Map.of(laptops, laptop => (laptop, @turns.get(laptop) else Turn { woke_at: now, due_at: now }))
  @waiting =
    turns.keys().filter(laptop => turns[laptop].due_at <= now and not @visiting.has(laptop))
  @waiting.sort_by(laptop => (-turns[laptop].failures, turns[laptop].woke_at - now))
  @turns = turns
}

pub fn Lineup.start_visit(edit self) -> Text? {
  laptop = try @waiting.pop()
  @visiting.add(laptop)
  laptop
}

pub fn Lineup.end_visit(edit self, laptop: Str, has_failed: Bool, now: MonotonicTime) {
  @visiting.swap_remove(laptop)
  edit turn = @turns.get(laptop) else return
  turn.failures = if has_failed { turn.failures + 1 } else { 0 }

  // After a success there's no pause, since another gateway may have become ready meanwhile.
  turn.due_at = if has_failed {
    now + @poll * (1 << min(turn.failures, max_doublings))
  } else {
    now
  }
}

test "a laptop that has just woken goes first, and one that has failed goes last" {
  start = Clock.monotonic()
  var lineup = Lineup.new(5s)
  lineup.refresh(["failing"], start)
  expect lineup.start_visit() == "failing"
  lineup.end_visit("failing", has_failed: true, start)
  lineup.refresh(["early", "failing"], start + 5s)
  lineup.refresh(["late", "early", "failing"], start + 10s)
  expect List.filled_by(4, _ => lineup.start_visit()) == ["late", "early", "failing", none]
}

test "a laptop isn't visited twice at once, even if it sleeps and wakes meanwhile" {
  now = Clock.monotonic()
  var lineup = Lineup.new(5s)
  lineup.refresh(["ann"], now)
  expect lineup.start_visit() == "ann"
  lineup.refresh([], now + 5s)
  lineup.refresh(["ann"], now + 10s)
  expect lineup.start_visit() is none
}

test "failures are tried again less and less often, until the laptop next wakes" {
  start = Clock.monotonic()
  var lineup = Lineup.new(1s), visited_at = List<Int>()
  for second in 0..100 {
    now = start + 1s * second
    lineup.refresh(if second == 96 { [] } else { ["ann"] }, now)
    if lineup.start_visit() is none { continue }
    visited_at.push(second)
    lineup.end_visit("ann", has_failed: true, now)
  }

  expect visited_at == [0, 2, 6, 14, 30, 62, 94, 97, 99]
}
