import ./helpers { Place, berlin, moment_at, watch_clock_for }

// Reads a window in Berlin's time zone, and gives its ends in UTC.
fn read(from: Str, until: Str, now: Str = "2027-01-07T11:00:00.4Z") -> Text {
  window = span(from, until, moment_at(now), berlin()).window()
  [window.from, window.until].map(end => zone.format("%m-%d %H:%M:%S", end)).join(" to ")
}

expect read("now", "+1h30m") == "01-07 11:00:00 to 01-07 12:30:00"
expect read("2027-02-01T03:00:00+01:00", "04:00") == "02-01 02:00:00 to 02-01 03:00:00"

test "a time of day is the next one, and the end follows the start" {
  expect read("13:00", "13:00") == "01-07 12:00:00 to 01-07 12:00:00"
  expect read("23:00", "01:00") == "01-07 22:00:00 to 01-08 00:00:00"
  expect read("12:00", "14:00") == "01-08 11:00:00 to 01-08 13:00:00"
  expect read("now", "02:00") == "01-07 11:00:00 to 01-08 01:00:00"
}

test "a fraction of a second doesn't put the end on the next date" {
  expect read("13:00:00.7", "13:00:00.2") == "01-07 12:00:00 to 01-07 12:00:00"
}

test "a window keeps to its night when the clocks change" {
  expect read("02:30", "03:00", now: "2027-03-27T20:00:00Z") == "03-28 01:00:00 to 03-28 01:00:00"
  expect read("02:30", "03:00", now: "2027-10-30T20:00:00Z") == "10-31 00:30:00 to 10-31 02:00:00"
}

test "nonsense is refused" {
  expect read(
    each("soon", "25:00", "+", "90m", "+3h", "1969-01-01T00:00:00Z"),
    "+2h",
  ) fails Refusal { .. }
  expect read(each("now", "+200y", "9999-12-31T22:00:00Z"), "1999-01-01T00:00:00Z") fails Refusal {
    ..,
  }

  expect read("9999-12-31T22:00:00Z", "01:00") fails Refusal { .. }
}

test "a window that ends in the repeated hour ends at the next showing of that time" {
  (from, until) = each(
    ("00:10", "10-31 00:45"),
    ("00:50", "10-31 01:45"),
    ("01:10", "10-31 01:45"),
    ("01:50", "11-01 01:45"),
  )
  expect read("2027-10-31T{from}:00Z", "02:45") == "10-31 {from}:00 to {until}:00"
}

test "a start that comes twice means the first, so a nightly job doesn't run again" {
  expect read("02:30", "05:00", now: "2027-10-31T01:10:00Z") == "11-01 01:30:00 to 11-01 04:00:00"
}

test "around any change of the clocks, a window from a timestamp ends when they next reach its end" {
  place = each(Place.all)
  (local, change) = (place.zone(), place.change(is_autumn: each(false, true)))
  for start_step in -5..=5 {
    for end_step in -5..=5 {
      start = change + 15m * start_step
      wall = local.to_local(change).plus(15m * end_step) else panic("it's in 2027")
      window = span(time.format(start), "{wall.time}", start, local).window()
      expect window.until == watch_clock_for(wall.time, start, local)
    }
  }
}
