test "a deadline is a length of time, or a time that's still to come" {
  now = time.parse("2027-03-01T09:00:00Z") else panic("it's a time")
  expect parse_deadline("2d", now) == now + 48h
  expect parse_deadline("2027-03-01T12:00:00+01:00", now) == now + 2h
  expect parse_deadline(each("2026-03-01T12:00:00Z", "-1s", "Friday", ""), now) is none
}
