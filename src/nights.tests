fn date(text: Str) -> Date { Date.parse(text) else panic("that's a date") }

// The clocks there go forward on 14 March 2027, and back on 7 November.
fn night_in_new_york(timestamp: Str) -> Date {
  new_york = zone.parse_posix("EST5EDT,M3.2.0,M11.1.0") else panic("that's a zone")
  night_at(new_york.to_local(time.parse(timestamp) else panic("that's a time")))
}

test "a night lasts from noon to noon, local time" {
  expect night_in_new_york("2026-12-31T11:59:59-05:00") == date("2026-12-30")
  expect night_in_new_york("2026-12-31T12:00:00-05:00") == date("2026-12-31")
  expect night_in_new_york("2026-12-31T23:59:59-05:00") == date("2026-12-31")
  expect night_in_new_york("2027-01-01T00:00:00-05:00") == date("2026-12-31")
  expect night_in_new_york("2027-01-01T11:59:59-05:00") == date("2026-12-31")
}

test "a short or a long night counts as one" {
  (last_good, tonight) = each(
    ("2027-03-13T03:00:00-05:00", "2027-03-14T03:00:00-04:00"),
    ("2027-11-06T03:00:00-04:00", "2027-11-07T03:00:00-05:00"),
    ("2027-01-06T00:01:00-05:00", "2027-01-06T23:59:00-05:00"),
    ("2027-01-05T23:59:00-05:00", "2027-01-07T00:01:00-05:00"),
  )
  expect age(night_in_new_york(last_good), night_in_new_york(tonight)) == 1
}

test "an age counts every night since the last good run" {
  expect age(date("2027-01-07"), date("2027-01-07")) == 0
  expect age(date("2028-02-28"), date("2028-03-01")) == 2
  expect age(date("2027-01-07"), date("2127-01-07")) == 36_524
}

test "a list from the future has no age" {
  expect age(date("2027-01-08"), date("2027-01-07")) is none
}

test "a list expires once its age is more than the limit" {
  (last_good, age) = each(("2027-03-01", 0), ("2027-02-28", 1), ("2025-02-28", 731))
  expect not has_expired(date(last_good), date("2027-03-01"), each(age, age + 1))
  if age > 0 {
    expect has_expired(date(last_good), date("2027-03-01"), each(age - 1, 0))
  }
}

test "nothing expires without a limit, or if it's from the future" {
  (first, last) = (date("0000-01-01"), date("9999-12-31"))
  expect not has_expired(first, last, none)
  expect not has_expired(first, last, Int.max_value())
  expect not has_expired(last, first, 0)
}
