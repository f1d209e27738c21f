fn wifi(laptop: Str) -> Visit { Visit { gateway: "wifi", laptop, generation: 2 } }
fn vpn(laptop: Str) -> Visit { Visit { gateway: "vpn", laptop, generation: 2 } }

// Does what a poll of the server does.
fn Lineup.refresh(edit self, laptops: [Text], due: [Visit], now: MonotonicTime) {
  @set_awake(laptops)
  for gateway in ["wifi", "vpn"] {
    @set_line(gateway, due.filter(visit => visit.gateway == gateway), now)
  }
}

fn Lineup.all_due(edit self, laptops: [Text], now: MonotonicTime) {
  @refresh(laptops, laptops.map(laptop => wifi(laptop)), now)
}

test "a laptop that has just woken goes first, and one that has failed goes last" {
  start = Clock.monotonic()
  var lineup = Lineup.new(5s)
  lineup.all_due(["failing"], start)
  expect lineup.start_visit() == wifi("failing")
  lineup.end_visit(wifi("failing"), has_failed: true, start)
  lineup.all_due(["early", "failing"], start + 5s)
  lineup.all_due(["late", "early", "failing"], start + 10s)
  expect List.filled_by(4, _ => lineup.start_visit())
    == [wifi("late"), wifi("early"), wifi("failing"), none]
}

test "a laptop isn't visited twice at once, even if it sleeps and wakes meanwhile" {
  now = Clock.monotonic()
  var lineup = Lineup.new(5s)
  lineup.all_due(["ann"], now)
  expect lineup.start_visit() == wifi("ann")
  lineup.all_due([], now + 5s)
  lineup.all_due(["ann"], now + 10s)
  expect lineup.start_visit() is none
}

test "failures are tried again less and less often, until the laptop next wakes" {
  start = Clock.monotonic()
  var lineup = Lineup.new(1s), visited_at = List<Int>()
  for second in 0..100 {
    now = start + 1s * second
    lineup.all_due(if second == 96 { [] } else { ["ann"] }, now)
    if lineup.start_visit() is none { continue }
    visited_at.push(second)
    lineup.end_visit(wifi("ann"), has_failed: true, now)
  }

  expect visited_at == [0, 2, 6, 14, 30, 62, 94, 97, 99]
}

test "a laptop is at one gateway at a time, and a failure there delays it at no other" {
  now = Clock.monotonic()
  var lineup = Lineup.new(5s)
  lineup.refresh(["ann"], [wifi("ann"), vpn("ann")], now)
  expect lineup.start_visit() == wifi("ann") and lineup.start_visit() is none
  lineup.refresh(["ann"], [wifi("ann"), vpn("ann")], now + 5s)
  expect lineup.start_visit() is none
  lineup.end_visit(wifi("ann"), has_failed: true, now + 5s)
  expect lineup.start_visit() == vpn("ann")
  lineup.end_visit(vpn("ann"), has_failed: false, now + 6s)
  expect lineup.start_visit() is none
}

test "one at a time, a laptop has all of its switches before the next laptop has any" {
  now = Clock.monotonic()
  var lineup = Lineup.new(5s)
  lineup.refresh(["early", "late"], [wifi("early"), wifi("late"), vpn("early"), vpn("late")], now)
  for visit in [wifi("late"), vpn("late"), wifi("early"), vpn("early")] {
    expect lineup.start_visit() == visit
    lineup.end_visit(visit, has_failed: false, now)
  }
}

test "the gateway with the fewest visits under way goes next" {
  var lineup = Lineup.new(5s)
  due = [vpn("ann"), wifi("bo"), wifi("cy")]
  lineup.refresh(["ann", "bo", "cy"], due, Clock.monotonic())
  expect List.filled_by(3, _ => lineup.start_visit()) == [wifi("cy"), vpn("ann"), wifi("bo")]
}

test "in a large fleet, one poll is enough to give every laptop its turn" {
  now = Clock.monotonic()
  laptops = List.filled_by(50_000, number => "laptop-{number}")
  var lineup = Lineup.new(5s)
  lineup.all_due(laptops, now)
  for laptop in reverse laptops {
    expect lineup.start_visit() == wifi(laptop)
    lineup.end_visit(wifi(laptop), has_failed: false, now)
  }
}
