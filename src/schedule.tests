import ./helpers { utc }

fn nightly(booked: Str) -> Schedule {
  recurrence = Recurrence.parse("daily", "02:00", "05:00", is_throughout: false)
  Schedule.new("backup", recurrence, utc(booked), Zone.new_utc())
}

// The start of the occurrence that opens at this time.
fn Schedule.opens(edit self, now: Str, local: Zone = Zone.new_utc()) -> Moment? {
  @advance(utc(now), local)?.from
}

test "an occurrence opens once, as soon as it starts" {
  var schedule = nightly("01-07T12:00:00")
  expect schedule.opens("01-08T01:59:59.999") is none
  expect schedule.opens("01-08T02:00:00") == utc("01-08T02:00:00")
  expect schedule.opens("01-08T02:00:00") is none
  expect schedule.next.window.from == utc("01-09T02:00:00")
}

test "of several that were missed, only the latest opens" {
  var schedule = nightly("01-07T12:00:00")
  expect schedule.opens("03-10T01:00:00") == utc("03-09T02:00:00")
  expect schedule.opens("03-10T01:00:00") is none
}

test "a schedule only goes back with the date if that's over two days before its latest start" {
  var schedule = nightly("01-10T03:00:00")
  expect schedule.opens("01-10T03:00:00") == utc("01-10T02:00:00")
  for now in ["01-10T01:00:00", "01-10T02:00:00", "01-08T02:00:00", "01-09T03:00:00"] {
    expect schedule.opens(now) is none and schedule.next.window.from == utc("01-11T02:00:00")
  }

  expect schedule.opens("01-08T01:59:59") is none
  expect schedule.opens("01-08T02:00:00") == utc("01-08T02:00:00")
}

test "a schedule that was booked under a wrong date doesn't wait for that date" {
  var schedule = nightly("12-25T12:00:00")
  expect schedule.opens("01-07T12:00:00") is none
  expect schedule.opens("01-08T06:00:00") == utc("01-08T02:00:00")
}

test "in another zone a schedule keeps its local times, and no day has a second occurrence" {
  new_york = zone.parse_posix("EST5") else panic("it's a valid rule")
  var schedule = nightly("01-08T02:00:00")
  expect schedule.opens("01-08T02:00:00") is not none
  expect schedule.opens("01-08T07:00:00", new_york) is none
  expect schedule.opens("01-09T02:00:00", new_york) is none
  expect schedule.opens("01-09T07:00:00", new_york) == utc("01-09T07:00:00")
}
