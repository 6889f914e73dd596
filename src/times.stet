// Reads the ends of a window as a person writes them.
import time { Date, TimeOfDay }
import zone { LocalTime, Zone }
import ./plan { Window }
import ./protocol { Refusal, Span }

type Edge = start | end

// Each end is `now`, a time from now such as `+90m`, an RFC 3339 timestamp, or a local time of day.
pub fn span(from: Str, until: Str, now: Moment, local: Zone) -> Span {
  // A time of day is the next one to come, so a chore can book tomorrow's window in today's.
  soonest = now.round_down(1s) + 1s
  if (parse_time_of_day(from), parse_time_of_day(until)) is (some(start), some(end)) {
    window = next_window(start, end, soonest, local)
      else fail Refusal { message: protocol.out_of_range }
    return Span.between(window.from.seconds(), window.until.seconds())
  }

  start = moment(from, :start, now, not_before: soonest, local)
  end = moment(until, :end, now, not_before: start, local)
  Span.between(start.seconds(), end.seconds())
}

// A fraction of a second is dropped, so that it can't put an end on the next date.
fn parse_time_of_day(text: Str) -> TimeOfDay? {
  shown = try TimeOfDay.parse(text)
  TimeOfDay.from_ms_since_midnight(shown.ms_since_midnight() / 1000 * 1000)
}

fn moment(text: Str, edge: Edge, now: Moment, not_before: Moment, local: Zone) -> Moment {
  if text == "now" { return now }
  if text.strip_prefix("+") is some(rest) and time.parse_duration(rest) is some(delay) {
    return now + delay
  }

  if time.parse(text) is some(exact) { return exact }
  wanted = parse_time_of_day(text) else fail Refusal {
    message: "\"{text}\" isn't a time. Write now, +90m, 02:30 or 2027-03-01T02:30:00Z",
  }

  (_, found) = next_showing(wanted, edge, not_before, local)
    else fail Refusal { message: protocol.out_of_range }
  found
}

fn next_window(from: TimeOfDay, until: TimeOfDay, not_before: Moment, local: Zone) -> Window? {
  (date, _) = try next_showing(from, :start, not_before, local)
  window_on(date, from, until, local)
}

// The window that starts at `from` on this date. The times alone say which date it ends on, so a
// change of the clocks can't cost it a day. It's none if it would end after the year 9999.
pub fn window_on(date: Date, from: TimeOfDay, until: TimeOfDay, local: Zone) -> Window? {
  end_date = if until < from { try date.plus_days(1) } else { date }
  Window {
    from: first_reached(LocalTime { date, time: from }, local),
    until: first_reached(LocalTime { date: end_date, time: until }, local),
  }
}

// Returns the date that it's for and the moment. The clock shows another date if it skipped
// midnight.
fn next_showing(wanted: TimeOfDay, edge: Edge, not_before: Moment, local: Zone) -> (Date, Moment)? {
  // When the clocks change across midnight, a time of the day before may still be to come.
  today = local.to_local(not_before).date
  var date = today.plus_days(-1) else today
  loop {
    wall = LocalTime { date, time: wanted }
    first = first_reached(wall, local)
    moments: List<Moment> = match (edge, local.to_moment(wall)) {
      // A start is never the second showing, so that a nightly job doesn't run twice.
      (:end, :ambiguous(_, second)) => [first, second]

      // A window that starts with the change is already past the times that were skipped.
      (:end, :skipped(_, _)) if first <= not_before => []
      else => [first]
    }

    for found in moments {
      if found.seconds() >= not_before.seconds() { return (date, found) }
    }

    date = try date.plus_days(1)
  }
}

// A time that comes twice means the first, and one that's skipped means the moment of the change.
fn first_reached(wall: LocalTime, local: Zone) -> Moment {
  match local.to_moment(wall) {
    :unique(first) | :ambiguous(first, _) => first
    :skipped(earlier, _) => local.next_change(earlier) else panic("a change skipped this time")
  }
}
