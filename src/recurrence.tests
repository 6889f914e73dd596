import ./helpers { Place, berlin, moment_at }

fn read(days: Str, from: Str = "02:00", until: Str = "05:00") -> Recurrence {
  Recurrence.parse(days, from, until, is_throughout: false)
}

test "days print from Monday on, and seconds only if they aren't zero" {
  expect read("sun,mon,fri,mon", "02:00:00", "23:59:07").words() == "mon,fri,sun 02:00 23:59:07"
  expect read(each("daily", "sun,sat,fri,thu,wed,tue,mon")).words() == "daily 02:00 05:00"
  expect Recurrence { ..read("sat"), is_throughout: true }.words() == "sat 02:00 05:00 throughout"
}

test "other days are refused" {
  days = each("", "weekly", "mon,,tue", "mon,", "Mon", "monday", "mon-fri", "daily,mon", "mon tue")
  expect read(days) fails Refusal { .. }
}

test "other times are refused" {
  text = each("", "now", "+1h", "24:00", "2:00", "02:60", "23:59:60", "02:00:00.0", "02:00Z")
  expect read("daily", from: text) fails Refusal { .. }
  expect read("daily", until: text) fails Refusal { .. }
}

fn shown(occurrence: Occurrence) -> Text {
  ends = [occurrence.window.from, occurrence.window.until]
  ends.map(end => berlin().format("%m-%d %T%:z", end)).join(" to ")
}

test "the first occurrence is the earliest that isn't over, even if it began yesterday" {
  (now, first) = each(
    ("2027-01-09T01:00:00.999+01:00", "01-08 18:00:00+01:00 to 01-09 01:00:00+01:00"),
    ("2027-01-09T01:00:01+01:00", "01-09 18:00:00+01:00 to 01-10 01:00:00+01:00"),
    ("2027-01-10T01:00:01+01:00", "01-15 18:00:00+01:00 to 01-16 01:00:00+01:00"),
  )
  expect shown(read("sat,fri", "18:00", "01:00").first_not_over(moment_at(now), berlin())) == first
}

test "a day has one occurrence when the clocks skip its times, or show them twice" {
  nightly = read("daily", "02:30", "02:45")
  spring = nightly.first_not_over(moment_at("2027-03-27T12:00:00Z"), berlin())
  expect shown(spring) == "03-28 03:00:00+02:00 to 03-28 03:00:00+02:00"
  autumn = nightly.first_not_over(moment_at("2027-10-30T12:00:00Z"), berlin())
  expect shown(autumn) == "10-31 02:30:00+02:00 to 10-31 02:45:00+02:00"
  next = nightly.after(autumn.date, berlin())
  expect shown(next) == "11-01 02:30:00+01:00 to 11-01 02:45:00+01:00"
}

// Watches the clock a minute at a time, until it has reached the end of this date's occurrence.
fn watch_for_end(recurrence: Recurrence, date: Date, start: Moment, local: Zone) -> Moment {
  end_date = shifted(date, if recurrence.until < recurrence.from { 1 } else { 0 })
  var moment = start
  loop {
    wall = local.to_local(moment)
    if (wall.date, wall.time) >= (end_date, to_time_of_day(recurrence.until)) { return moment }
    moment += 1m
  }
}

// Watches the clock a minute at a time, and lists each occurrence as it starts.
fn watch_for_occurrences(recurrence: Recurrence, start: Moment, local: Zone) -> List<Occurrence> {
  var found = List<Occurrence>(), date = local.to_local(start).date
  var moment = start - 48h
  while moment < start + 24h * 20 {
    wall = local.to_local(moment)
    if (wall.date, wall.time) >= (date, to_time_of_day(recurrence.from)) {
      weekday = zone.format("%a", date.start_of_day()).lower_ascii()
      if recurrence.words().contains(weekday) or recurrence.words().starts_with("daily") {
        until = watch_for_end(recurrence, date, moment, local)
        found.push(Occurrence { date, window: Window { from: moment, until } })
      }

      date = date.plus_days(1) else panic("it's in 2027")
    } else {
      moment += 1m
    }
  }

  found
}

type Quarters = Int where -6 <= it <= 6

test "around any change of the clocks, occurrences are those seen by watching the clock" (
  place: Place,
  is_autumn: Bool,
  days: Days,
  from: Quarters,
  until: Quarters,
) {
  local = place.zone()
  change = place.change(is_autumn).round_down(15m)
  wall = local.to_local(change).time
  recurrence = Recurrence {
    days,
    from: to_clock_time(wall.plus(15m * from)),
    until: to_clock_time(wall.plus(15m * until)),
    is_throughout: false,
  }

  seen = watch_for_occurrences(recurrence, change - 24h * 10, local)
  for at in 1..seen.size {
    expect recurrence.after(seen[at - 1].date, local) == seen[at]
  }

  for step in -100..=100 {
    now = change + 15m * step
    expect recurrence.first_not_over(now, local) == seen.first_where(it => it.window.until >= now)
    expect recurrence.last_started(seen[0], now, local)
      == seen.last_where(it => it.window.from <= now)
  }
}

test "a change of the clocks alters the length of an occurrence or a window by no more than they moved" {
  place = each(Place.all)
  (local, change) = (place.zone(), place.change(is_autumn: each(false, true)))
  moved = 1s * (local.offset_at(change).seconds - local.offset_at(change - 1s).seconds).abs()
  times_of_day = List.filled_by(13, i => local.to_local(change).time.plus(15m * (i - 6)))
  for from in times_of_day {
    for until in times_of_day {
      usual = 1s * (to_clock_time(until) - to_clock_time(from)).floor_mod(86_400)
      daily = read("daily", time_word(to_clock_time(from)), time_word(to_clock_time(until)))
      for now in [change - 36h, change - 12h, change + 12h] {
        window = times.span("{from}", "{until}", now, local).window()
        expect usual - moved <= window.until - window.from <= usual + moved

        // It's just the same as the next occurrence to start.
        var next = daily.first_not_over(now, local)
        if next.window.from <= now { next = daily.after(next.date, local) }
        expect next.window == window
      }
    }
  }
}
