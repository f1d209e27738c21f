fn Lineup.all_due(edit self, laptops: [Text], now: MonotonicTime) {
  @refresh(awake: laptops, due: laptops, now)
}

test "a laptop that has just woken goes first, and one that has failed goes last" {
  start = Clock.monotonic()
  var lineup = Lineup.new(5s)
  lineup.all_due(["failing"], start)
  expect lineup.start_visit() == "failing"
  lineup.end_visit("failing", has_failed: true, start)
  lineup.all_due(["early", "failing"], start + 5s)
  lineup.all_due(["late", "early", "failing"], start + 10s)
  expect List.filled_by(4, _ => lineup.start_visit()) == ["late", "early", "failing", none]
}

test "a laptop isn't visited twice at once, even if it sleeps and wakes meanwhile" {
  now = Clock.monotonic()
  var lineup = Lineup.new(5s)
  lineup.all_due(["ann"], now)
  expect lineup.start_visit() == "ann"
  lineup.all_due([], now + 5s)
  lineup.all_due(["ann"], now + 10s)
  expect lineup.start_visit() is none
}

test "failures are tried again less and less often, until the laptop next wakes" {
  start = Clock.monotonic()
  var lineup = Lineup.new(1s), visited_at = List<Int>()
  for second in 0..100 {
    now = start + 1s * second
    lineup.all_due(if second == 96 { [] } else { ["ann"] }, now)
    if lineup.start_visit() is none { continue }
    visited_at.push(second)
    lineup.end_visit("ann", has_failed: true, now)
  }

  expect visited_at == [0, 2, 6, 14, 30, 62, 94, 97, 99]
}
